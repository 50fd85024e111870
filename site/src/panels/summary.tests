import test_tabs { BrowserTab, css, role, wait }
import ../playing {
  click_when_ready, feed, hold, numbers, open_single, open_stall, take_advised_turn,
  wait_for_summary,
}

with test_tabs

// Kavya eats five brimming shells and loses one, and nobody else is served.
fn play_for_kavya() -> BrowserTab {
  tab = open_stall()
  for _ in 0..5 { feed(tab, "kavya", 1200ms) }
  hold(tab, 1200ms)
  tab.set_frame_rate(10)
  wait_for_summary(tab, within: 120s, age: 0s)
  tab
}

test "the summary adds up the evening, and its record survives a reload" {
  set_time_limit(120s)
  tab = play_for_kavya()
  expect tab.texts(css(".sums dt")) == ["5 shells at ₹5", "Tips", "Takings"]
  expect tab.texts(css(".sums dd")) == ["₹25", "₹6", "₹31"]
  expect tab.texts(css(".goal-list b")) == ["31", "2", "1"] and tab.count(css(".met")) == 0
  expect tab.texts(css("h1")) == ["A soggy sort of evening"]
  expect tab.has_text(css(".lesson"), "11 people walked off.")
  expect tab.count(css("tbody tr")) == 11
  expect tab.texts(css("tbody tr:nth-child(3) > *"))
    == ["Kavya", "5", "1", "₹25", "₹6", "Walked off"]
  tab.reload()
  expect tab.is_visible("Best takings ₹31 · longest round 2")
}

test "a stray Space doesn't dismiss the summary, and playing again starts afresh" {
  set_time_limit(120s)
  tab = play_for_kavya()
  tab.press("space")
  click_when_ready(tab, "Play again")
  wait(1s)
  expect tab.texts(role(:timer)) == ["7:01 pm"] and tab.texts(css(".takings dd")) == ["₹0"]
}

test "the chart steps up at each bite, and drops at each mishap" {
  set_time_limit(120s)
  tab = open_stall()
  wait(1900ms)
  hold(tab, 1000ms)
  hold(tab, 1000ms)
  tab.set_frame_rate(10)
  wait_for_summary(tab, within: 118s)

  // The bites are at 3 and 4 seconds of the 120, and Kavya walks off at 9.
  expect tab.attribute(css(".round-chart path"), "d") == "M0 100 H15 V50 H20 V0 H45 V100 H600 V100"
}

// Does what the big button says for as long as `target` is on the page.
fn follow_the_advice(tab: BrowserTab, target: Str) {
  tab.set_frame_rate(10)
  while tab.count(target) > 0 { take_advised_turn(tab) }
}

fn column_total(tab: BrowserTab, column: Int) -> Int {
  numbers(tab, "tbody tr > :nth-child({column})").sum()
}

test "following the advice earns three stars on Tuesday, and the totals match the table" {
  set_time_limit(120s)
  tab = open_stall()
  follow_the_advice(tab, css(".goals li:not(.met)"))
  expect tab.count(css(".goals .met")) == 3
  follow_the_advice(tab, css(".hold"))
  (eaten, tips) = (column_total(tab, 2), column_total(tab, 5))
  expect column_total(tab, 4) == 5 * eaten
  expect tab.texts(css(".sums dd")) == ["₹{5 * eaten}", "₹{tips}", "₹{5 * eaten + tips}"]
  expect tab.count(css(".met")) == 3 and tab.count(css(".won")) == 3
  expect tab.texts(css("h1")) == ["The best stall in town"]
  click_when_ready(tab, "Choose an evening")
  expect tab.count(css(".choice:nth-of-type(1) .won")) == 3
}

const tuesday_targets = [500, 25, 6]
const diwali_targets = [750, 50, 10]

// The figures beside the goals that this score meets.
fn met(score: [Int], targets: [Int]) -> List<Int> {
  [0, 1, 2].filter(goal => score[goal] >= targets[goal]).map(goal => score[goal])
}

test "Diwali is judged by its own goals, during play and afterward" {
  set_time_limit(120s)
  tab = open_single(:diwali)
  expect tab.attribute(css(".goals li:first-child progress"), "max") == "750"

  // The player stops at the first star, and lets the evening run out.
  var rates = Set<Text>()
  while tab.count(css(".hold")) > 0 and tab.count(css(".met")) == 0 {
    expect numbers(tab, ".goals .met b") == met(numbers(tab, ".goals b"), diwali_targets)
    round = numbers(tab, ".round .length")[0]
    rate = tab.texts(css(".rate")).join("")
    expect rate == if round < 10 { "" } else { "tips ×{min(1 + round / 10, 4)}" }
    rates.add(rate)
    take_advised_turn(tab)
  }

  wait_for_summary(tab, within: 120s)
  score = numbers(tab, ".goal-list b")
  stars = met(score, diwali_targets).size
  expect numbers(tab, ".goal-list .met b") == met(score, diwali_targets)
  expect tab.count(css(".won")) == stars
  click_when_ready(tab, "Choose an evening")
  expect tab.count(css(".choice:nth-of-type(3) .won")) == stars and tab.count(css(".won")) == stars

  // The evening has to have been one that would show a mix-up.
  expect 0 < stars < met(score, tuesday_targets).size and rates.size == 4
}
