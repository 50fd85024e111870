// What the player is told about an evening once it's over.
import ./circle { Event }
import ./happening { Mishap }
import ./round { Round }

pub fn mishap_count(diary: [Event], mishap: Mishap) -> Int {
  diary.count(event => event.what == :mishap(mishap))
}

pub fn commonest_mishap(diary: [Event]) -> Mishap? {
  Mishap.all
    .filter(mishap => mishap_count(diary, mishap) > 0)
    .max_by(mishap => mishap_count(diary, mishap))
}

pub data Change { at: Int, length: Int }

// Each time that the round grew or broke, and how long it then was.
pub fn round_history(diary: [Event]) -> List<Change> {
  var round = Round {}, changes = List<Change>()
  for event in diary {
    next = round.after(event.what)
    if next.length != round.length { changes.push(Change { at: event.at, length: next.length }) }
    round = next
  }

  changes
}
