// A week's second try, on the page. Its exact sums are tested in rules/saved_week.tests.
import json
import test_tabs { BrowserTab, css, wait }
import ./playing {
  click_when_ready, open_menu, sell_one_shell, take_advised_turn, wait_for_summary,
}
import ./rules/week { go_on, old_save, week_after }
import ./weeks {
  buttons, carry_on, open_evening, open_shop, remembered, tonight, wednesday_after, week_buttons,
}

with test_tabs

const still_there = "This week's second try is still there."
const used = "This week's second try has been used."

fn say_yes(tab: BrowserTab) {
  tab.click("Try tonight again")
  click_when_ready(tab, "Yes, try again")
}

fn press_nothing(tab: BrowserTab) {
  tab.click("Open the stall")
  wait_for_summary(tab)
}

fn box_now(tab: BrowserTab) -> Text { tab.texts(css(".cash-box .total dd")).join(" ") }

test "a lost Tuesday can be tried again once, and a new week has its own second try" {
  set_time_limit(120s)
  tab = open_menu()
  tab.click("Start a week")
  press_nothing(tab)
  expect tab.is_visible("The week is lost, ₹300 short of the ₹300 rent.")
  expect buttons(tab) == ["Back to the menu", "Try tonight again"]
  say_yes(tab)
  expect tonight(tab) == ["Tuesday", "₹0", "₹300"] and remembered(tab) == ["Nobody", "Nobody"]
  expect tab.is_visible(used)
  tab.click("Open the stall")
  for names in ["Kavya", "Golu Kavya", "Meena Golu Kavya"] {
    expect tab.texts(css(".tag text")).join(" ") == names
    wait(2100ms)
  }

  wait_for_summary(tab)
  expect tab.texts(css("h1")) == ["The week is lost"] and buttons(tab) == ["Back to the menu"]
  tab.click("Back to the menu")
  expect week_buttons(tab) == ["Start a week"]
  tab.click("Start a week")
  expect tab.is_visible(still_there)
}

test "no changes nothing, and after yes a worse evening stands and nothing more is offered" {
  set_time_limit(120s)
  tab = open_evening(week_after([1557]))
  sell_one_shell(tab)
  (saved, screen) = (tab.stored(:local, "week"), tab.screen())
  for is_escape in [true, false] {
    tab.click("Try tonight again")
    expect tab.has_text(css("dialog"), "it stands even if it's worse")
    if is_escape { tab.press("escape") } else { click_when_ready(tab, "No, keep this one") }
    expect tab.stored(:local, "week") == saved and tab.screen() == screen
  }

  expect box_now(tab) == "₹812"
  say_yes(tab)
  expect tonight(tab) == ["Wednesday", "₹1,257", "₹450"]
  press_nothing(tab)
  expect buttons(tab) == ["On to Thursday", "Menu"]
  tab.click("On to Thursday")
  expect tonight(tab) == ["Thursday", "₹807", "₹600"] and tab.is_visible(used)
  press_nothing(tab)
  expect buttons(tab) == ["On to Friday", "Menu"] and tab.stored(:local, "records") is none
}

test "a lost week comes back with what it had bought, and can buy more" {
  set_time_limit(120s)
  tab = open_shop(week_after([712]))
  tab.click("Buy Big ladle, ₹300")
  tab.click("Open the stall")
  sell_one_shell(tab)
  expect box_now(tab) == "₹117"
  say_yes(tab)
  expect tonight(tab) == ["Wednesday", "₹112", "₹450"]
  tab.click("Buy Thick shells, ₹100")
  expect tonight(tab)[1] == "₹12" and tab.is_visible(used)
  expect tab.texts(css(".wares button")) == ["Bought", "Buy ₹150", "Bought"]
}

test "Kavya is a regular again, and the others are strangers, once Thursday is taken back" {
  set_time_limit(120s)
  var week = wednesday_after([(:kavya, :full)])
  go_on(edit week, 1000, [])
  tab = open_evening(week)
  wait_for_summary(tab)
  expect tab.texts(css("tbody tr")).has("Kavya 0 0 ₹0 ₹0 Walked off")
  expect buttons(tab)[0] == "On to Friday"
  say_yes(tab)
  expect tonight(tab)[0] == "Thursday" and remembered(tab) == ["Kavya", "Nobody"]
}

test "reloading, giving up or restarting brings back neither the first try nor the button" {
  set_time_limit(120s)
  tab = open_evening(week_after([712]))
  sell_one_shell(tab)
  say_yes(tab)
  for way in ["reload", "Give up for tonight"] {
    if way == "reload" { tab.reload() } else { click_when_ready(tab, way) }
    tab.set_frame_rate(10)
    tab.click("Carry on with Wednesday")
    expect tonight(tab) == ["Wednesday", "₹412", "₹450"] and tab.is_visible(used)
    tab.click("Open the stall")
    tab.press("p")
  }

  click_when_ready(tab, "Start the evening again")
  wait_for_summary(tab)
  expect box_now(tab) == "₹412" and buttons(tab) == ["Back to the menu"]
}

test "leaving the summary accepts the evening, and keeps the second try for later" {
  set_time_limit(120s)
  way = each("On to Thursday", "Menu", "reload")
  tab = open_evening(week_after([1000]))
  wait_for_summary(tab)
  if way == "reload" { tab.reload() } else { tab.click(way) }
  if way != "On to Thursday" { carry_on(tab) }
  expect tonight(tab) == ["Thursday", "₹250", "₹600"] and tab.is_visible(still_there)
  tab.set_frame_rate(10)
  press_nothing(tab)
  expect buttons(tab) == ["Back to the menu", "Try tonight again"]

  // Being asked isn't saying yes.
  if way == "Menu" { tab.click("Try tonight again") }
  tab.reload()
  expect week_buttons(tab) == ["Start a week"]
}

test "a second try that's kept after a good Tuesday is offered when Wednesday loses the week" {
  set_time_limit(120s)
  tab = open_evening(week_after([]))
  while tab.count(css(".hold")) > 0 { take_advised_turn(tab) }
  click_when_ready(tab, "On to Wednesday")
  expect tab.is_visible(still_there)
  for button in ["Buy Big ladle, ₹300", "Buy Radio, ₹150"] { tab.click(button) }
  press_nothing(tab)
  expect buttons(tab) == ["Back to the menu", "Try tonight again"]
  tab.reload()
  expect week_buttons(tab) == ["Start a week"]
}

test "a second try at Diwali can finish the week, and a first that finishes it gets no offer" {
  set_time_limit(120s)
  tab = open_evening(week_after([1195, 450, 600, 750]))
  if each(true, false) {
    wait_for_summary(tab)
    expect tab.is_visible("The week is lost, ₹5 short of the ₹900 rent.")
    say_yes(tab)
    expect tab.stored(:local, "best_week") is none
    tab.click("Open the stall")
  }

  sell_one_shell(tab)
  expect tab.texts(css("h1")) == ["The week is finished"] and buttons(tab) == ["Back to the menu"]
  tab.click("Back to the menu")
  expect tab.is_visible("Best week ₹0")
}

test "a week that was saved before there were second tries carries on, and has one" {
  set_time_limit(120s)
  tab = open_menu(address: "/")
  tab.store(:local, "week", old_save)
  tab.click("Carry on with Thursday")
  for note in [still_there, used] {
    expect tonight(tab) == ["Thursday", "₹812", "₹600"] and tab.is_visible(note)
    expect tab.is_visible("Big ladle, bought")
    if note == still_there {
      press_nothing(tab)
      say_yes(tab)
    }
  }
}

test "a single evening has no second try, even straight after a week's evening that had one" {
  set_time_limit(120s)
  tab = open_evening(week_after([1000]))
  wait_for_summary(tab)
  tab.click("Menu")
  press_nothing(tab)
  expect buttons(tab) == ["Play again", "Choose an evening"]
}

const too_late = "Another tab has changed the week, so tonight can't be tried again."

test "a purchase in another tab ends the offer, even while it's asking, and spends no second try" {
  set_time_limit(120s)
  first = open_evening(week_after([1000]))
  wait_for_summary(first)
  first.click("Try tonight again")
  second = open_menu(address: "/")
  carry_on(second)
  expect first.count(css("dialog")) == 1 and not first.is_visible(too_late)
  second.click("Buy Radio, ₹150")
  expect first.count(css("dialog")) == 0 and first.is_visible(too_late)
  expect buttons(first) == ["On to Thursday", "Menu"]
  first.click("On to Thursday")
  expect tonight(first) == ["Thursday", "₹100", "₹600"] and first.is_visible(still_there)
}

test "yes changes nothing if the week has gone on or been replaced unheard" {
  set_time_limit(120s)
  (takings, changed) = each((1000, week_after([1000, 0, 700])), (300, week_after([], number: 9)))
  tab = open_evening(week_after([u32(takings)]))
  wait_for_summary(tab)
  tab.store(:local, "week", json.encode(changed), is_heard: false)
  say_yes(tab)
  expect tab.stored(:local, "week") == json.encode(changed) and tab.is_visible(too_late)
  expect buttons(tab) == ["On to {changed.day().title}", "Menu"] and tab.count(css("dialog")) == 0
}

test "a lost week stays lost once another tab has started a new one, even if that's lost too" {
  set_time_limit(120s)
  first = open_evening(week_after([]))
  wait_for_summary(first)
  second = open_menu(address: "/")
  second.click("Start a week")
  press_nothing(second)
  expect buttons(first) == ["Back to the menu"] and first.is_visible(too_late)
  expect buttons(second) == ["Back to the menu", "Try tonight again"]
}

test "another tab's first try doesn't count as the second, unless it's started again" {
  set_time_limit(120s)
  (way, heading, box) = each(
    ("Carry on", "This one didn't count", "₹700"),
    ("Start the evening again", "A soggy sort of evening", "₹250"),
  )
  first = open_evening(week_after([1000]))
  second = open_menu(address: "/")
  carry_on(second)
  second.click("Open the stall")
  second.press("p")
  wait_for_summary(first)
  say_yes(first)
  click_when_ready(second, way)
  wait_for_summary(second)
  expect second.texts(css("h1")) == [heading] and buttons(second)[1..] == ["Menu"]
  expect tonight(first)[1] == box and first.is_visible(used)
}

test "if the browser can't save, there's still just one second try in that tab" {
  set_time_limit(120s)
  tab = open_evening(week_after([1000]))
  tab.set_storage_full(true)
  wait_for_summary(tab)
  say_yes(tab)
  expect tonight(tab) == ["Wednesday", "₹700", "₹450"] and tab.is_visible(used)
  press_nothing(tab)
  expect box_now(tab) == "₹250" and buttons(tab) == ["On to Thursday", "Menu"]
}
