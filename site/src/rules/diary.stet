// What a list of events adds up to. Only claims use this, to check the stall's own figures.
import ./circle { Event }

// How many shells have been eaten since the last mishap.
pub spec fn present_round(diary: [Event]) -> Int {
  last = diary.last() else return 0
  match last.what {
    :mishap(_) => 0
    :ate(_) => present_round(diary[..diary.size - 1]) + 1
    else => present_round(diary[..diary.size - 1])
  }
}

pub spec fn longest_round(diary: [Event]) -> Int {
  if diary.is_empty() { return 0 }
  max(longest_round(diary[..diary.size - 1]), present_round(diary))
}
