// The round is the run of shells that have been eaten since anything last went wrong.
import ./happening { Happening }

// Tips go up once for each `step` shells in the round, as far as `top_rate` times the usual.
pub const step = 10
pub const top_rate = 4

pub type TipRate = Int where 1 <= it <= top_rate

pub data Round { length: Int = 0, longest: Int = 0 } where 0 <= length <= longest

pub fn Round.after(self, happening: Happening) -> Round {
  claim (result.length > @length) == (happening is :ate(_))
  claim if happening is :mishap(_) { result.length == 0 } else { result.length >= @length }
  claim result.length <= @length + 1
  claim result.longest == max(@longest, result.length)

  length = match happening {
    :ate(_) => @length + 1
    :mishap(_) => 0
    else => @length
  }

  Round { length, longest: max(@longest, length) }
}

pub fn Round.tip_rate(self) -> TipRate {
  claim result == 1 + [10, 20, 30].count(mark => @length >= mark)

  min(1 + @length / step, top_rate)
}
