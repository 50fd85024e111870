// What a list of events adds up to. Only claims use this, to check the stall's own figures.
import ./circle { Event }
import ./people { Person }

pub spec fn bites_by(diary: [Event], person: Person) -> Int {
  diary.count(event => event.person == person and event.what is :ate(_))
}

pub spec fn departures_of(diary: [Event], person: Person) -> Int {
  diary.count(
    event => event.person == person and event.what is :finished(:leave(_), _) | :mishap(:walked_off)
  )
}

pub spec fn tips_in(diary: [Event]) -> Int {
  diary.sum(event => if event.what is :finished(_, tip) { tip } else { 0 })
}

// How many shells have been eaten since the last mishap.
pub spec fn present_round(diary: [Event]) -> Int {
  claim 0 <= result <= diary.size

  last = diary.last() else return 0
  match last.what {
    :mishap(_) => 0
    :ate(_) => present_round(diary[..diary.size - 1]) + 1
    else => present_round(diary[..diary.size - 1])
  }
}

pub spec fn longest_round(diary: [Event]) -> Int {
  if diary.is_empty() { return 0 }
  max(longest_round(diary[..diary.size - 1]), present_round(diary))
}
