import json
import test_tabs { css, wait }
import ./playing { click_when_ready, hold, open_menu, wait_for_summary }
import ./rules/week { week_after }
import ./weeks { carry_on, open_evening, open_shop, tonight, week_buttons }

with test_tabs

test "a week starts with an empty box, on the crowd in the address" {
  tab = open_menu(frame_rate: 60)
  expect week_buttons(tab) == ["Start a week"]
  tab.click("Start a week")
  expect tab.is_visible("Week 1 · evening 1 of 5") and tonight(tab) == ["Tuesday", "₹0", "₹300"]
  expect tab.texts(css(".targets li")) == ["Take ₹500", "Round of 25", "6 more plates"]
  tab.click("Open the stall")
  for names in ["Kavya", "Golu Kavya", "Meena Golu Kavya"] {
    expect tab.texts(css(".tag text")).join(" ") == names
    wait(2100ms)
  }
}

test "a week keeps its number, whether it was drawn or given, and however large" {
  number = each("many", "9223372036854775807", "-5")
  tab = open_menu(address: "/?crowd={number}")
  tab.click("Start a week")
  heading = tab.texts(css(".shop hgroup p"))
  expect (heading == ["Week {number} · evening 1 of 5"]) == (number != "many")
  tab.visit("/?crowd=2")
  tab.click("Carry on with Tuesday")
  expect tab.texts(css(".shop hgroup p")) == heading
}

test "each evening has its own name and rent, and the goals of the one that it's like" {
  (closed, title, box, rent, target) = each(
    (1, "Wednesday", "₹700", "₹450", "Take ₹500"),
    (2, "Thursday", "₹1,250", "₹600", "Take ₹650"),
    (3, "Friday", "₹1,650", "₹750", "Take ₹650"),
    (4, "Diwali", "₹1,900", "₹900", "Take ₹750"),
  )
  tab = open_shop(week_after(List.filled(closed, 1000)))
  expect tonight(tab) == [title, box, rent]
    and tab.texts(css(".targets li:first-child")) == [target]
  tab.click("Open the stall")
  expect tab.texts(css(".goals h2, .goals li:first-child span")) == [title, target]
}

test "an evening that's restarted, given up or cut off counts for nothing, and comes again" {
  way = each("Start the evening again", "Give up for tonight", "reload")
  tab = open_evening(week_after([712]))
  before = tab.stored(:local, "week")
  wait(200ms)
  hold(tab, 1s)
  wait(20s)
  expect tab.texts(css(".takings dd")) == ["₹5"]
  tab.press("p")
  if way == "reload" { tab.reload() } else { click_when_ready(tab, way) }
  if way != "Start the evening again" {
    tab.click("Carry on with Wednesday")
    expect tonight(tab) == ["Wednesday", "₹412", "₹450"]
    tab.click("Open the stall")
  }

  expect tab.texts(css(".goals h2, .takings dd, .tag text")) == ["Usha", "₹0", "Wednesday"]
  expect tab.stored(:local, "week") == before
}

test "the menu asks before a new week replaces the saved one" {
  tab = open_menu(address: "/?crowd=9", saved_week: json.encode(week_after([712])))
  before = tab.stored(:local, "week")
  for is_escape in [true, false] {
    tab.click("New week")
    expect tab.has_text(css("dialog"), "Week 1 is waiting for Wednesday, with ₹412 in the box.")
    tab.press(if is_escape { "escape" } else { "enter" })
    expect tab.count(css("dialog")) == 0 and tab.stored(:local, "week") == before
  }

  tab.click("New week")
  tab.press("m")
  expect tab.stored(:local, "muted") == "false"
  click_when_ready(tab, "Replace it")
  expect tab.is_visible("Week 9 · evening 1 of 5") and tonight(tab) == ["Tuesday", "₹0", "₹300"]
}

test "it asks too about a week that it hasn't yet heard of" {
  tab = open_menu(address: "/")
  before = json.encode(week_after([712]))
  tab.store(:local, "week", before, is_heard: false)
  tab.click("Start a week")
  expect tab.is_visible("Replace your week?") and tab.stored(:local, "week") == before
}

test "the question goes when another tab ends the week, and doesn't come back with a new one" {
  set_time_limit(120s)
  first = open_menu(saved_week: json.encode(week_after([712])))
  first.click("New week")
  second = open_menu()
  carry_on(second)
  second.click("Open the stall")
  expect first.is_visible("Replace your week?")
  wait_for_summary(second)
  expect first.count(css("dialog")) == 0 and week_buttons(first) == ["Start a week"]
  for button in ["Back to the menu", "Start a week"] { second.click(button) }
  expect week_buttons(first) == ["Carry on with Tuesday", "New week"]
  expect first.count(css("dialog")) == 0
}

test "a shop whose week has ended in another tab gives way to the menu" {
  tab = open_shop(week_after([712]))
  tab.store(:local, "week", "null")
  expect week_buttons(tab) == ["Start a week"]
}

test "a damaged save means no week, and costs no record" {
  whole = json.encode(week_after([712]))
  damaged = each("soggy", "\{}", "[]", whole.replace("412", "9412"), whole.first_bytes(40))
  tab = open_menu(address: "/", saved_week: json.encode(week_after([712])))
  tab.store(:local, "records", `{"by_evening":{"friday":{"stars":2,"takings":1020,"round":31}}}`)
  tab.store(:local, "best_week", "720")
  tab.store(:local, "week", damaged)
  expect week_buttons(tab) == ["Start a week"]
  tab.reload()
  expect week_buttons(tab) == ["Start a week"]
  tab.click("Start a week")
  tab.reload()
  expect week_buttons(tab) == ["Carry on with Tuesday", "New week"]
  expect tab.is_visible("Best week ₹720")
    and tab.is_visible("Best takings ₹1,020 · longest round 31")
}

test "a single evening leaves the saved week as it was" {
  set_time_limit(120s)
  tab = open_evening(week_after([712]))
  before = tab.stored(:local, "week")
  tab.press("p")
  click_when_ready(tab, "Give up for tonight")
  tab.click("Open the stall")
  wait_for_summary(tab)
  expect tab.is_visible("Quiet Tuesday") and tab.is_visible("Play again")
  expect tab.stored(:local, "week") == before and tab.stored(:local, "records") is not none
}
