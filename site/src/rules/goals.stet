// What an evening came to, and the three stars that it can earn.
import ./evening { Evening }
import ./stall { Stall }

// `more_plates` counts the times that someone ordered another.
pub type Goal = takings | round | more_plates

pub data Score { takings: Int = 0, round: Int = 0, more_plates: Int = 0 }

pub table targets(evening: Evening) -> Score {
  :tuesday => Score { takings: 500, round: 25, more_plates: 6 }
  :friday  => Score { takings: 650, round: 40, more_plates: 8 }
  :diwali  => Score { takings: 750, round: 50, more_plates: 10 }
}

pub fn Score.of(stall: Stall) -> Score {
  claim result.takings == stall.takings() and result.round == stall.round.longest
  claim result.more_plates == stall.diary.count(event => event.what is :finished(:another, _))

  more_plates = stall.diary.count(event => event.what is :finished(:another, _))
  Score { takings: stall.takings(), round: stall.round.longest, more_plates }
}

pub fn Score.toward(self, goal: Goal) -> Int {
  match goal {
    :takings => @takings
    :round => @round
    :more_plates => @more_plates
  }
}

pub fn Score.meets(self, goal: Goal, evening: Evening) -> Bool {
  @toward(goal) >= targets(evening).toward(goal)
}

pub fn Score.stars(self, evening: Evening) -> Int {
  spec target = targets(evening)
  claim result
    == [
      @takings >= target.takings,
      @round >= target.round,
      @more_plates >= target.more_plates,
    ].count(is_met => is_met)

  Goal.all.count(goal => @meets(goal, evening))
}
