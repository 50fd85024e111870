// Every change to the one week that the browser keeps. Another tab may have changed it meanwhile,
// so each is told which week the player was looking at.
import ./bill { Bill }
import ./gear { Item }
import ./goals { Score }
import ./stall { Stall }
import ./week { Day, Earnings, Week, are_remembered, has_bought, has_spent_second_try }

// Starts a week, unless that would lose one which the player hasn't agreed to replace.
pub fn start(edit saved: Week?, id: Text, number: Int, replacing: Text?) -> Bool {
  claim result == (old saved is none or (old saved)?.id == replacing)
  claim if result { saved == Week(id, number) } else { identical(saved, old saved) }

  if saved is some(week) and week.id != replacing { return false }
  saved = Week(id, number)
  true
}

pub fn buy(edit saved: Week?, shown: Week, item: Item) {
  claim if old saved is some(was)
      and was.id == shown.id
      and not was.gear.has(item)
      and was.box >= item.price {
    saved is some(week) and has_bought(was, week, item)
  } else {
    identical(saved, old saved)
  }

  if edit saved is some(week) and week.id == shown.id { week.buy(item) }
}

// `opened` is the week as it stood when the evening began. If the second try has been used since,
// this evening is either a first try, or one whose guests remember a first try.
pub fn is_waiting(saved: Week?, opened: Week) -> Bool {
  claim result
    == (saved is some(it)
      and it.id == opened.id
      and it.closed.size == opened.closed.size
      and it.has_used_second_try == opened.has_used_second_try)

  saved is some(week)
    and week.is_at_same_evening(opened)
    and week.has_used_second_try == opened.has_used_second_try
}

pub type Outcome = goes_on | finished | lost(missing: Int)

// The offer to take back an evening, which found the saved week as `was` and left it as `left`.
// It's never saved, so it goes with the summary that shows it.
pub type SecondTry { was: Week, left: Week? }
  claim not @was.has_used_second_try
  claim if @left is some(next) { next.id == @was.id and not next.has_used_second_try }

// The sum that's done as an evening closes. The box had `before` in it, and is left with `after`.
pub data Reckoning {
  day: Day,
  before: Int,
  earnings: Earnings,
  after: Int,
  outcome: Outcome,
  second_try: SecondTry?,
}

spec fn is_reckoned(sum: Reckoning, week: Week, takings: Int, stars: Int) -> Bool {
  rent = [300, 450, 600, 750, 900][week.closed.size]
  in_box = week.box + takings + 50 * stars
  has_ended_rightly = if in_box < rent {
    sum.outcome is :lost(missing) and missing == rent - in_box and sum.after == in_box
  } else {
    sum.outcome == (if week.closed.size == 4 { :finished } else { :goes_on })
      and sum.after == in_box - rent
  }

  has_ended_rightly
    and sum.day == week.day()
    and sum.before == week.box
    and sum.earnings.takings == takings
    and sum.earnings.stars == stars
}

// The saved week has gone on to its next evening with what the sum left, or is gone if it has
// ended.
spec fn has_followed(was: Week, saved: Week?, sum: Reckoning, bills: [Bill]) -> Bool {
  week = saved else return sum.outcome != :goes_on
  sum.outcome == :goes_on
    and week.box == sum.after
    and week.closed == was.closed + [sum.earnings]
    and (week.id, week.number, week.gear) == (was.id, was.number, was.gear)
    and week.has_used_second_try == was.has_used_second_try
    and are_remembered(was, week, bills)
}

// A week that still has its second try is offered it, unless it has just been finished.
spec fn is_offered_rightly(was: Week, saved: Week?, sum: Reckoning) -> Bool {
  is_due = not was.has_used_second_try and sum.outcome != :finished
  offer = sum.second_try else return not is_due
  is_due and identical(offer.was, was) and identical(offer.left, saved)
}

// This is the page's only way to put money in the box. It returns none if the evening doesn't
// count.
pub fn close(edit saved: Week?, opened: Week, stall: Stall) -> Reckoning? {
  require stall.is_over()
  claim (result is not none) == is_waiting(old saved, opened)
  claim if old saved is some(was) and result is some(sum) {
    is_reckoned(sum, was, stall.takings(), Score.of(stall).stars(was.day().like))
      and has_followed(was, saved, sum, stall.circle.bills)
      and is_offered_rightly(was, saved, sum)
  } else {
    identical(saved, old saved)
  }

  // Whatever happened, this evening can't count again, and nobody is left in debt.
  claim not is_waiting(saved, opened)
  claim if result is some(sum) { sum.after >= 0 }

  stars = Score.of(stall).stars(opened.day().like)
  settle(edit saved, opened, Earnings { takings: u32(stall.takings()), stars }, stall.circle.bills)
}

fn settle(edit saved: Week?, opened: Week, earnings: Earnings, bills: [Bill]) -> Reckoning? {
  if not is_waiting(saved, opened) { return none }
  edit week = saved else panic("a week is waiting")
  was = copy week
  (day, before) = (week.day(), week.box)
  in_box = before + earnings.total()
  (outcome, after) = if in_box < day.rent {
    (Outcome.lost(day.rent - in_box), in_box)
  } else {
    (if day == :diwali { Outcome.finished } else { :goes_on }, in_box - day.rent)
  }

  if outcome == :goes_on { week.move_on(earnings, bills) } else { saved = none }
  is_final = was.has_used_second_try or outcome == :finished
  second_try = if is_final { none } else { some(SecondTry { was, left: saved }) }
  Reckoning { day, before, earnings, after, outcome, second_try }
}

// The offer stands only while the saved week is as the evening left it. Another tab may have spent
// the takings since, played on or started a new week.
pub fn SecondTry.stands(self, saved: Week?) -> Bool { saved == @left }

// Puts the week back as the evening found it. Returns false if the offer no longer stands.
pub fn take_back(edit saved: Week?, offer: SecondTry) -> Bool {
  claim result == (old saved == offer.left)
  claim if result {
    saved is some(week) and has_spent_second_try(offer.was, week)
  } else {
    identical(saved, old saved)
  }

  // No other week is ever replaced, and a week that has had its second try is left alone.
  claim if result and old saved is some(it) { saved?.id == it.id and not it.has_used_second_try }

  // Afterward no tab's offer stands, and no evening that any tab had begun can count.
  claim if result {
    every other: SecondTry { not other.stands(saved) }
  }

  claim if result {
    every opened: Week { opened.has_used_second_try or not is_waiting(saved, opened) }
  }

  if not offer.stands(saved) { return false }
  var week = copy offer.was
  week.use_second_try()
  saved = week
  true
}

// The most that a finished week has left in the box, counting this evening.
pub fn best_after(best: Int?, sum: Reckoning) -> Int? {
  claim if sum.outcome != :finished { result == best }
  claim if sum.outcome == :finished {
    result is some(most)
      and most >= sum.after
      and (best is not some(was) or most >= was)
      and (most == sum.after or most == best)
  }

  if sum.outcome == :finished { max(sum.after, best else sum.after) } else { best }
}
