// The player's best on each evening, which the browser keeps.
import json { Json }
import ./evening { Evening }
import ./goals { Score }

pub data Best { stars: Int = 0, takings: Int = 0, round: Int = 0 }
pub Best is Json

pub data Records { by_evening: Map<Text, Best> = Map() }
pub Records is Json

pub fn Records.best(self, evening: Evening) -> Best? { @by_evening.get(evening.name) }

pub fn Records.add(edit self, evening: Evening, score: Score) {
  // A bad evening never costs a record, on this evening or any other.
  claim every name, before in old @by_evening {
    @by_evening.get(name) is some(after)
      and after.stars >= before.stars
      and after.takings >= before.takings
      and after.round >= before.round
  }

  best = @best(evening) else Best {}
  @by_evening[evening.name] = Best {
    stars: max(best.stars, score.stars(evening)),
    takings: max(best.takings, score.takings),
    round: max(best.round, score.round),
  }
}
