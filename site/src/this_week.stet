// The week that the browser keeps, and the best that a week has done.
import json
import page
import storage
import ./rules/gear { Item }
import ./rules/saved_week { Reckoning, SecondTry }
import ./rules/stall { Stall }
import ./rules/week { Week }

// A damaged save reads as no week. Left to itself, the slot would go on with the last that it read.
fn week_in(text: Str) -> Week?? { some(json.try_decode<Week?>(text) else none) }

// These are kept apart, so that a damaged week costs no record.
live week_slot = storage.slot<Week?>("week", none, from_text: week_in)
live best_slot = storage.slot<Int?>("best_week", none)

pub live saved = @week_slot.value
pub live best = @best_slot.value

// Returns false if there's a saved week, other than the one whose id is `replacing`.
pub fn start(number: Int, replacing: Text?) -> Bool {
  id = page.uuid()
  @week_slot.change(it => saved_week.start(edit it, id, number, replacing))
}

pub fn buy(shown: Week, item: Item) {
  @week_slot.change(it => saved_week.buy(edit it, shown, item))
}

// Returns none if the saved week is no longer waiting for this evening.
pub fn close(opened: Week, played: Stall) -> Reckoning? {
  sum = try @week_slot.change(it => saved_week.close(edit it, opened, played))
  if sum.outcome == :finished { @best_slot.change(it => it = saved_week.best_after(it, sum)) }
  sum
}

// Returns false if the saved week is no longer as that evening left it.
pub fn take_back(offer: SecondTry) -> Bool {
  @week_slot.change(it => saved_week.take_back(edit it, offer))
}
