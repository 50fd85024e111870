import json
import ./gear { Gear }
import ./people { Person, Standing }
import ./plate { Farewell }
import ./week { StarCount, bill_for, go_on, week_after }

fn seen(saved: Week?) -> Week { saved else panic("there's a saved week") }

fn reloaded(saved: Week?) -> Week? { json.try_decode<Week>(json.encode(saved)) }

fn take_in(edit saved: Week?, takings: u32, stars: StarCount) -> Reckoning? {
  opened = copy seen(saved)
  settle(edit saved, opened, Earnings { takings, stars }, [])
}

test "a Tuesday with nothing pressed loses the week, ₹300 short" {
  var saved: Week? = none
  expect start(edit saved, "first", 1, none)
  opened = copy seen(saved)
  var stall = opened.open_stall()
  stall.advance_to(500_000)
  sum = close(edit saved, opened, stall) else panic("it counts")
  expect sum.outcome == :lost(300) and sum.after == 0
  expect saved is none and best_after(none, sum) is none
}

test "₹12 in the box and takings of ₹438 just cover Wednesday's rent" {
  var saved: Week? = week_after([])
  expect take_in(edit saved, 612, 2)?.after == 412
  shown = copy seen(saved)
  for item in [Item.ladle, :radio, :ladle, :thick_shells] { buy(edit saved, shown, item) }
  saved = reloaded(saved)
  expect (seen(saved).box, seen(saved).day()) == (12, :wednesday)
  expect Item.all.filter(item => seen(saved).gear.has(item)) == [:ladle, :thick_shells]

  var short = copy saved
  expect take_in(edit saved, 438, 0)?.outcome == :goes_on
  expect (seen(saved).box, seen(saved).day()) == (0, :thursday)
  expect take_in(edit short, 437, 0).map(sum => (sum.outcome, sum.after)) == (:lost(1), 449)
  expect short is none
}

test "of two tabs that play the same Wednesday, only the first to close counts" {
  opened = week_after([712])
  var saved: Week? = copy opened
  first = settle(edit saved, opened, Earnings { takings: 700, stars: 3 }, [bill_for(:usha, :full)])
  second = settle(edit saved, opened, Earnings { takings: 800, stars: 3 }, [bill_for(:dara, :full)])
  expect first?.after == 812 and second is none
  week = seen(reloaded(saved))
  expect (week.box, week.day()) == (812, :thursday) and week.people_who_are(:regular) == [:usha]
}

test "Diwali's rent finishes the week, and a poorer week leaves the best as it was" {
  var best: Int? = none
  for (takings, left) in [(820, 720), (600, 500)] {
    var saved: Week? = week_after([700, 700, 700, 700])
    sum = take_in(edit saved, u32(takings), 2) else panic("it counts")
    best = best_after(best, sum)
    expect (sum.before, sum.after, sum.outcome) == (700, left, :finished)
    expect saved is none and best == 720
  }
}

test "a week that finishes with nothing is a best week, and one that's lost on Diwali isn't" {
  (takings, best) = each((200, some(0)), (199, none))
  var saved: Week? = week_after([700, 700, 700, 700])
  expect best_after(none, take_in(edit saved, u32(takings), 0) else panic("it counts")) == best
}

fn offer_in(sum: Reckoning?) -> SecondTry { sum?.second_try else panic("it's offered") }

// The evening, the box, and whether the second try has been used, after a reload.
fn state_of(saved: Week?) -> (Day, Int, Bool) {
  week = seen(reloaded(saved))
  (week.day(), week.box, week.has_used_second_try)
}

test "a second try at Wednesday stands though it's worse, and there isn't another" {
  var saved: Week? = week_after([712])
  first = take_in(edit saved, 700, 3)
  expect state_of(saved) == (:thursday, 812, false)
  expect take_back(edit saved, offer_in(first)) and state_of(saved) == (:wednesday, 412, true)
  expect not take_back(edit saved, offer_in(first))
  second = take_in(edit saved, 500, 1) else panic("it counts")
  expect second.second_try is none and not take_back(edit saved, offer_in(first))
  expect state_of(saved) == (:thursday, 512, true)
  thursday = take_in(edit saved, each(0, 700), 0) else panic("it counts")
  expect thursday.second_try is none
}

test "a lost week comes back with its ladle, and can buy more" {
  var saved: Week? = week_after([712])
  shown = copy seen(saved)
  buy(edit saved, shown, :ladle)
  first = take_in(edit saved, 300, 0)
  expect first?.outcome == :lost(38) and saved is none
  expect take_back(edit saved, offer_in(first)) and state_of(saved) == (:wednesday, 112, true)
  expect seen(saved).gear == Gear { has_ladle: true }
  buy(edit saved, shown, :thick_shells)
  expect seen(saved).box == 12
  expect take_in(edit saved, 438, 0)?.outcome == :goes_on
  expect state_of(saved) == (:thursday, 0, true)
}

test "people forget an evening that's taken back, and the same crowd comes" {
  var thursday = week_after([])
  go_on(edit thursday, 1000, [bill_for(:kavya, :full)])
  go_on(edit thursday, 1000, [])
  var saved: Week? = copy thursday
  bills = [bill_for(:kavya, :fed_up), bill_for(:golu, :full), bill_for(:dara, :unimpressed)]
  first = settle(edit saved, thursday, Earnings { takings: 100, stars: 0 }, bills)
  expect seen(saved).people_who_are(:doubter) == [:kavya, :dara]
  expect take_back(edit saved, offer_in(first))
  week = seen(reloaded(saved))
  expect week.people_who_are(:regular) == [:kavya] and week.people_who_are(:doubter) == []
  expect week.open_stall() == thursday.open_stall()
}

test "a Diwali that lost the week can be tried again, and one that finished it can't" {
  var saved: Week? = week_after([400, 450, 600, 750])
  expect state_of(saved) == (:diwali, 100, false)
  if each(true, false) {
    first = take_in(edit saved, 700, 0)
    expect first?.outcome == :lost(100) and take_back(edit saved, offer_in(first))
  }

  sum = take_in(edit saved, 820, 2) else panic("it counts")
  expect (sum.outcome, sum.after) == (:finished, 120) and sum.second_try is none
  expect saved is none and best_after(none, sum) == 120
}

test "an evening can't be taken back once another tab has bought, played on or started afresh" {
  (takings, change) = each((700, "buy"), (700, "close"), (700, "start"), (0, "start"))
  var saved: Week? = week_after([712])
  offer = offer_in(take_in(edit saved, u32(takings), 0))
  match change {
    "buy" => buy(edit saved, week_after([712]), :thick_shells)
    "close" => _ = take_in(edit saved, 600, 0)
    else => _ = start(edit saved, "another", 1, "test")
  }

  changed = copy saved
  expect not take_back(edit saved, offer) and saved == changed
}

test "an evening that another tab began before the second try doesn't count" {
  wednesday = week_after([712])
  var saved: Week? = copy wednesday
  offer = offer_in(take_in(edit saved, 700, 3))
  thursday = copy seen(saved)
  expect take_back(edit saved, offer)
  for opened in [wednesday, thursday] {
    expect settle(edit saved, opened, Earnings { takings: 900, stars: 3 }, []) is none
    expect take_in(edit saved, 700, 0)?.day == opened.day()
  }
}

// A plain version of the saved week, which keeps the box as a list of all that went in and out.
data Plain {
  serial: Int,
  evenings: Int = 0,
  entries: List<Int> = [],
  bought: List<Item> = [],
  bills: List<(Person, Farewell)> = [],
  second_tries: Int = 0,
}

// A tab's summary, with the plain week just after its evening, even if that lost it.
data Summary { offer: SecondTry, plain: Plain }

fn Plain.standing_of(self, person: Person) -> Standing {
  (_, farewell) = @bills.last_where(bill => bill.0 == person) else return :stranger
  if farewell is :full | :closing_time { :regular } else { :doubter }
}

type Takings = u32 where 200 <= it <= 1200
type Tab = left | right

// Each tab acts on the week as it was when that tab last looked.
type Step =
  | look(Tab)
  | start(Tab)
  | buy(Tab, Item)
  | close(Tab, Takings, StarCount, Person, Farewell)
  | try_again(Tab)

data Browser {
  saved: Week?,
  plain: Plain?,
  started: Int = 0,
  summaries: Map<Tab, Summary> = Map(),
  tried_again: Set<Text> = Set(),
}

fn Browser.start(edit self, shown: Week) {
  @started += 1
  _ = start(edit @saved, "{@started}", 1, shown.id)
  if @plain is not some(plain) or "{plain.serial}" == shown.id {
    @plain = Plain { serial: @started }
  }
}

fn Browser.buy(edit self, shown: Week, item: Item) {
  buy(edit @saved, shown, item)
  edit plain = @plain else return
  price = [300, 150, 100][Int(item)]
  if "{plain.serial}" != shown.id or plain.bought.has(item) or plain.entries.sum() < price {
    return
  }

  plain.bought.push(item)
  plain.entries.push(-price)
}

fn Browser.close(edit self, tab: Tab, opened: Week, earnings: Earnings, bill: Bill) {
  _ = @summaries.swap_remove(tab)
  sum = settle(edit @saved, opened, earnings, [bill])
  counts = @plain is some(it)
    and "{it.serial}" == opened.id
    and it.evenings == opened.closed.size
    and it.second_tries == (if opened.has_used_second_try { 1 } else { 0 })
  expect (sum is not none) == counts
  edit plain = @plain else return
  if not counts { return }
  plain.entries.extend([Int(earnings.takings), 50 * earnings.stars, -300 - 150 * plain.evenings])
  plain.evenings += 1
  plain.bills.push((bill.person, bill.farewell))
  left = plain.entries.sum()
  expect sum?.outcome
    == if left < 0 {
      Outcome.lost(-left)
    } else if plain.evenings == 5 {
      :finished
    } else {
      :goes_on
    }

  expect (sum?.second_try is not none)
    == (plain.second_tries == 0 and (left < 0 or plain.evenings < 5))
  if sum?.second_try is some(offer) { @summaries[tab] = Summary { offer, plain } }
  if left < 0 or plain.evenings == 5 { @plain = none }
}

fn Browser.try_again(edit self, tab: Tab) {
  summary = @summaries.swap_remove(tab) else return
  var plain = copy summary.plain
  is_untouched = if plain.entries.sum() < 0 { @plain is none } else { @plain == plain }
  expect take_back(edit @saved, summary.offer) == is_untouched
  if not is_untouched { return }
  expect not @tried_again.has(seen(@saved).id)
  @tried_again.add(seen(@saved).id)
  plain.entries.truncate(plain.entries.size - 3)
  _ = plain.bills.pop()
  plain.evenings -= 1
  plain.second_tries += 1
  @plain = plain
}

test "whatever two tabs do, and in any order, the box agrees with a plain list" (
  steps: List<Step>,
) {
  var browser = Browser { saved: Week("0", 1), plain: Plain { serial: 0 } }
  var shown = [Week("0", 1), Week("0", 1)]
  for step in steps + steps + steps {
    match step {
      :look(tab) => if browser.saved is some(week) { shown[Int(tab)] = week }
      :start(tab) => browser.start(shown[Int(tab)])
      :buy(tab, item) => browser.buy(shown[Int(tab)], item)
      :close(tab, takings, stars, person, farewell) => {
        browser.close(tab, shown[Int(tab)], Earnings { takings, stars }, bill_for(person, farewell))
      }
      :try_again(tab) => browser.try_again(tab)
    }

    browser.saved = reloaded(browser.saved)
    expect browser.saved?.box == browser.plain.map(plain => plain.entries.sum())
    if browser.saved is some(week) and browser.plain is some(plain) {
      expect week.has_used_second_try == (plain.second_tries == 1)
      expect every item in Item.all { week.gear.has(item) == plain.bought.has(item) }
      expect every person in Person.all { week.standing_of(person) == plain.standing_of(person) }
    }
  }
}
