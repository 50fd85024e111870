// A plate is a run of shells that someone has ordered. How it went decides their tip, and whether
// they ask for another.
import ./people { Kind, Standing, largest_plate }
import ./shell { Fill }

// What a soggy shell or a missed turn takes off a plate's mark.
pub const mishap_penalty = 15

// What a regular adds to a pleasing plate's tip, after the round has multiplied it.
pub const regular_tip = 5

pub type Mark = Int where 0 <= it <= 100

pub data Plate { eaten: Int = 0, total_fill: Int = 0, mishaps: Size = 0 }
  where 0 <= eaten <= largest_plate and 0 <= total_fill <= 100 * eaten

pub fn Plate.with_bite(self, fill: Fill) -> Plate {
  require @eaten < largest_plate
  claim never panics

  Plate { eaten: @eaten + 1, total_fill: @total_fill + fill, mishaps: @mishaps }
}

pub fn Plate.with_mishaps(self, count: Size) -> Plate {
  Plate { eaten: @eaten, total_fill: @total_fill, mishaps: @mishaps + count }
}

// How much the plate has pleased so far: its average fill, less its mishaps.
pub fn Plate.mark(self) -> Mark {
  claim never panics
  claim result == if @eaten == 0 { 0 } else { max(@total_fill / @eaten - 15 * @mishaps, 0) }

  if @eaten == 0 { return 0 }
  max(@total_fill / @eaten - mishap_penalty * @mishaps, 0)
}

pub fn Plate.pleases(self, kind: Kind, standing: Standing) -> Bool {
  claim never panics
  claim result
    == (@eaten > 0 and @total_fill >= (kind.standard_as(standing) + 15 * @mishaps) * @eaten)

  // Even brimming shells can't make up for four mishaps, and a flawless plate pleases anybody.
  claim if @mishaps >= 4 or @eaten == 0 { not result }
  claim if @mishaps == 0 and @eaten > 0 {
    result == (@total_fill >= kind.standard_as(standing) * @eaten)
  }

  @mark() >= kind.standard_as(standing)
}

// In rupees, before the round multiplies it.
pub fn Plate.tip(self, kind: Kind, standing: Standing) -> Int {
  claim never panics
  claim (result > 0) == @pleases(kind, standing)
  claim 0 <= result <= 6

  // A mark in the fifties earns ₹1, one in the sixties ₹2, and so on.
  claim if @pleases(kind, standing) { result == @mark() / 10 - 4 }

  if @pleases(kind, standing) { 1 + (@mark() - 50) / 10 } else { 0 }
}

pub type Farewell = full | unimpressed | closing_time | fed_up
pub type Verdict = another | leave(Farewell)

// What someone does when they've finished their plate number `plates`.
pub fn Plate.verdict(self, kind: Kind, standing: Standing, plates: Int, is_open: Bool) -> Verdict {
  claim (result == :another)
    == (@pleases(kind, standing) and plates < kind.appetite_as(standing) and is_open)
  claim result != :leave(:fed_up)
  claim (result == :leave(:unimpressed)) == not @pleases(kind, standing)
  claim (result == :leave(:full))
    == (@pleases(kind, standing) and plates >= kind.appetite_as(standing))

  if not @pleases(kind, standing) { return :leave(:unimpressed) }
  if plates >= kind.appetite_as(standing) { return :leave(:full) }
  if is_open { :another } else { :leave(:closing_time) }
}

// Serving someone better never costs the vendor a second plate or a tip.
pub proof fn better_plates_please_more(
  worse: Plate,
  better: Plate,
  kind: Kind,
  standing: Standing,
) {
  require better.eaten == worse.eaten
  require better.total_fill >= worse.total_fill and better.mishaps <= worse.mishaps
  claim better.mark() >= worse.mark()
  claim better.tip(kind, standing) >= worse.tip(kind, standing)
  claim if worse.pleases(kind, standing) { better.pleases(kind, standing) }
}

pub proof fn a_fuller_shell_never_pleases_less(plate: Plate, lighter: Fill, fuller: Fill) {
  require lighter < fuller and plate.eaten < largest_plate
  claim plate.with_bite(fuller).total_fill > plate.with_bite(lighter).total_fill
  claim plate.with_bite(fuller).mark() >= plate.with_bite(lighter).mark()
}
