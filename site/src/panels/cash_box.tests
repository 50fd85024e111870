import json
import test_tabs { BrowserTab, css, open_tab, wait }
import ../playing {
  click_when_ready, hold, numbers, open_menu, sell_one_shell, take_advised_turn, wait_for_summary,
}
import ../rules/week { week_after }
import ../weeks { buttons, carry_on, open_evening, remembered, tonight, week_buttons }

with test_tabs

fn sum(tab: BrowserTab) -> List<Text> { tab.texts(css(".cash-box dd")) }

test "pressing nothing on Tuesday loses the week, ₹300 short" {
  set_time_limit(120s)
  tab = open_menu()
  tab.click("Start a week")
  tab.click("Open the stall")
  wait_for_summary(tab)
  expect tab.count(css("tbody tr")) == 11 and tab.texts(css("h1")) == ["The week is lost"]
  expect tab.is_visible("The week is lost, ₹300 short of the ₹300 rent.")
  expect sum(tab) == ["₹0", "+₹0", "+₹0", "Not paid", "₹0"]
  tab.click("Back to the menu")
  for _ in 0..2 {
    expect tab.texts(css(".week-offer small, .week-offer button"))
      == ["Rent, a shop and regulars", "Start a week"]
    tab.reload()
  }
}

test "the box may just cover the rent, or be ₹1 short" {
  set_time_limit(120s)
  (had, figures, way_on) = each(
    (445, "₹445 +₹5 +₹0 −₹450 ₹0", "On to Thursday"),
    (444, "₹444 +₹5 +₹0 Not paid ₹449", "Back to the menu"),
  )
  tab = open_evening(week_after([u32(300 + had)]))
  sell_one_shell(tab)
  expect sum(tab).join(" ") == figures and buttons(tab)[0] == way_on
  expect tab.is_visible("The week is lost, ₹1 short of the ₹450 rent.") == (had == 444)
}

test "a good Tuesday puts its takings and its stars in the box, and leads on to Wednesday" {
  set_time_limit(120s)
  tab = open_evening(week_after([]))
  while tab.count(css(".hold")) > 0 { take_advised_turn(tab) }
  takings = numbers(tab, ".sums .total dd")[0]
  left = "₹{takings + 150 - 300}"
  expect tab.count(css(".won")) == 3 and tab.is_visible("3 stars at ₹50")
  expect sum(tab) == ["₹0", "+₹{takings}", "+₹150", "−₹300", left]
  expect tab.texts(css(".summary header p, h1")) == ["Tuesday", "The best stall in town"]
  expect buttons(tab) == ["On to Wednesday", "Try tonight again", "Menu"]
  regulars = tab.texts(css("tbody tr")).filter(row => row.ends_with("full") or row.ends_with("end"))
  click_when_ready(tab, "On to Wednesday")
  expect regulars.size > 5
  expect remembered(tab)[0] == regulars.map(row => row.cut(' ').0).sorted().join(", ")
  expect tonight(tab) == ["Wednesday", left, "₹450"]
  tab.reload()
  carry_on(tab)
  expect tonight(tab) == ["Wednesday", left, "₹450"] and tab.stored(:local, "records") is none
}

test "Diwali's rent finishes the week, and the menu keeps the best apart from Diwali's own record" {
  set_time_limit(120s)
  records = `{"by_evening":{"diwali":{"stars":0,"takings":1,"round":0}}}`
  tab = open_menu(address: "/")
  tab.store(:local, "records", records)
  for left in [720, 500] {
    tab.store(:local, "week", json.encode(week_after([u32(895 + left), 700, 700, 700])))
    carry_on(tab)
    tab.click("Open the stall")
    sell_one_shell(tab)
    expect tab.texts(css("h1")) == ["The week is finished"]
    expect tab.is_visible("You finished the week with ₹{left}.")
    tab.click("Back to the menu")
    expect tab.is_visible("Best week ₹720") and week_buttons(tab) == ["Start a week"]
  }

  tab.reload()
  expect tab.is_visible("Best week ₹720") and tab.stored(:local, "records") == records
}

test "when two tabs play the same Wednesday at once, only the first to close counts" {
  set_time_limit(120s)
  first = open_evening(week_after([1000]))
  wait(200ms)
  hold(first, 1s)
  second = open_menu(address: "/")
  carry_on(second)
  second.click("Open the stall")
  wait(10s)
  for _ in 0..2 { hold(second, 1s) }
  wait_for_summary(first)
  wait_for_summary(second)
  expect sum(first) == ["₹700", "+₹5", "+₹0", "−₹450", "₹255"]
  expect second.texts(css("h1, .sums .total dd")) == ["This one didn't count", "₹10"]
  expect sum(second) == [] and buttons(second) == ["On to Thursday", "Menu"]
  for tab in [first, second] {
    tab.reload()
    carry_on(tab)
    expect tonight(tab) == ["Thursday", "₹255", "₹600"]
  }
}

test "an evening doesn't count for a new week that has the same number" {
  set_time_limit(120s)
  first = open_menu()
  first.click("Start a week")
  first.click("Open the stall")
  second = open_tab("/?crowd=1")
  second.click("New week")
  click_when_ready(second, "Replace it")
  before = second.stored(:local, "week")
  wait_for_summary(first)
  expect first.has_text(css(".cash-box"), "This evening didn't count")
  expect first.stored(:local, "week") == before and tonight(second) == ["Tuesday", "₹0", "₹300"]
}

test "nor does it count for a week that has been damaged, or has gone on unheard" {
  set_time_limit(120s)
  changed = each("soggy", json.encode(week_after([1000, 1000])))
  tab = open_evening(week_after([1000]))
  tab.store(:local, "week", changed, is_heard: false)
  wait_for_summary(tab)
  expect tab.texts(css("h1")) == ["This one didn't count"]
  expect buttons(tab)[0] == if changed == "soggy" { "Back to the menu" } else { "On to Thursday" }
}
