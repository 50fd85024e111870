// The player's best on each evening, which the browser keeps.
import json { Json }
import ./evening { Evening }
import ./goals { Score }
import ./stall { Stall }

pub data Best { stars: Int = 0, takings: Int = 0, round: Int = 0 }
pub Best is Json

pub data Records { by_evening: Map<Text, Best> = Map() }
pub Records is Json

pub fn Records.best(self, evening: Evening) -> Best? { @by_evening.get(evening.name) }

// Each of this evening's three records has become the better of what it was and the new score, and
// the other evenings' are as they were.
spec fn is_added(before: Records, after: Records, evening: Evening, score: Score) -> Bool {
  was = before.by_evening.get(evening.name) else Best {}
  after.best(evening) is some(best)
    and best.stars == max(was.stars, score.stars(evening))
    and best.takings == max(was.takings, score.takings)
    and best.round == max(was.round, score.round)
    and every other: Evening { other == evening or after.best(other) == before.best(other) }
}

// This is the page's only way to add a score, so it can't put one under the wrong evening.
pub fn Records.add_played(edit self, stall: Stall) {
  claim is_added(old self, self, stall.evening, Score.of(stall))

  @add(stall.evening, Score.of(stall))
}

fn Records.add(edit self, evening: Evening, score: Score) {
  claim is_added(old self, self, evening, score)

  // A bad evening never costs a record, on this evening or any other.
  claim every name, before in old @by_evening {
    @by_evening.get(name) is some(after)
      and after.stars >= before.stars
      and after.takings >= before.takings
      and after.round >= before.round
  }

  best = @best(evening) else Best {}
  @by_evening[evening.name] = Best {
    stars: max(best.stars, score.stars(evening)),
    takings: max(best.takings, score.takings),
    round: max(best.round, score.round),
  }
}
