// These players keep the evenings honest: care has to win, and no mindless habit may.
import ./advice { would_go_soggy }
import ./circle { place_count, wants_shell }
import ./gear { Item }
import ./saved_week { Outcome }
import ./shell { pour_time, poured, tap_time }
import ./stall { hold, pass }
import ./week { Day, Week }

// About how long a person takes between one press and the next.
const reaction = 250

// The longest that each turn can take, if everyone is to be reached before they give up.
fn time_to_spare(stall: Stall) -> Int {
  var spare = 10_000, turns = 0
  for step in 1..place_count {
    customer = stall.circle.places[(stall.circle.turn + step) % place_count] else continue
    if not customer.wants_shell() { continue }
    turns += 1
    spare = min(spare, (customer.gives_up_at - stall.now) / turns - reaction)
  }

  spare
}

fn take_careful_turn(edit stall: Stall) {
  if not stall.circle.has_taker() { return }
  customer = stall.circle.places[stall.circle.turn] else return
  spare = time_to_spare(stall)
  is_packed = stall.circle.places.count(wants_shell) >= 5
  length = spare.clamp(tap_time, if is_packed { 1000 } else { pour_time(stall.gear) }) / 10 * 10
  served_at = stall.now + length
  if not would_go_soggy(customer, poured(stall.now, served_at, stall.gear), served_at) {
    hold(edit stall, length)
  } else if spare < 2 * pour_time(stall.gear) {
    hold(edit stall, 80)
  }
}

fn play_out(edit stall: Stall, take_turn: fn(edit Stall)) {
  while not stall.is_over() {
    pass(edit stall, reaction)
    take_turn(edit stall)
  }
}

fn play(evening: Evening, seed: Int, take_turn: fn(edit Stall)) -> Score {
  var stall = Stall(evening, evening.guest_list(seed))
  play_out(edit stall, take_turn)
  Score.of(stall)
}

fn careful(evening: Evening, seed: Int) -> Score { play(evening, seed, take_careful_turn) }

fn by_habit(evening: Evening, seed: Int, length: Int) -> Score {
  play(evening, seed, (edit stall) => hold(edit stall, length))
}

test "a careful player can earn all three stars on every evening" {
  evening = each(Evening.all)
  expect [1, 2, 3].any(seed => careful(evening, seed).stars(evening) == 3)
}

test "a careful player can finish a week, with or without the shop, and the box adds up" {
  wanted = each(List<Item>(), Item.all.filter(_ => true))
  var saved: Week? = Week("careful", 1), left = 0, earned = 0
  for day in Day.all {
    for item in wanted { saved_week.buy(edit saved, Week("careful", 1), item) }
    opened = copy (saved else panic("the week goes on"))
    var stall = opened.open_stall()
    play_out(edit stall, take_careful_turn)
    earned += stall.takings() + 50 * Score.of(stall).stars(day.like)
    sum = saved_week.close(edit saved, opened, stall) else panic("it counts")
    expect sum.outcome == if day == :diwali { Outcome.finished } else { :goes_on }
    left = sum.after
  }

  expect left == earned - 3000 - (if wanted.is_empty() { 0 } else { 550 })
}

test "holding for the same time at every turn takes less than playing with care" {
  evening = each(Evening.all)
  best_habit = [300, 700, 850, 1000, 1200].map(length => by_habit(evening, 1, length).takings).max()
  expect careful(evening, 1).takings > (best_habit else 0)
}

test "a star is earned by reaching its target exactly" {
  expect Score { takings: 500, round: 25, more_plates: 6 }.stars(:tuesday) == 3
  expect Score { takings: 499, round: 25, more_plates: 5 }.stars(:tuesday) == 1
  expect Score {}.stars(:tuesday) == 0
}
