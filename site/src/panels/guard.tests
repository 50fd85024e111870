import json
import test_tabs { BrowserTab, css, wait }
import ../playing { open_menu, open_stall, wait_for_summary }
import ../rules/week { week_after }
import ../weeks { open_evening, tonight }

with test_tabs

fn expect_unready_for_a_second(tab: BrowserTab, buttons: Str) {
  for (gap, is_unready) in [(0ms, true), (990ms, true), (20ms, false)] {
    wait(gap)
    count = tab.count(css(buttons))
    expect count > 0 and tab.count(css(".unready {buttons}")) == if is_unready { count } else { 0 }
  }
}

test "the pause's buttons look unready for a second, each time that it appears" {
  tab = open_stall()
  for keys in ["p", "p p", "? escape"] {
    for key in keys.split(' ') { tab.press(key) }
    expect_unready_for_a_second(tab, "dialog button")
  }
}

test "so do a summary's, and then its question's" {
  set_time_limit(120s)
  tab = open_evening(week_after([1000]))
  wait_for_summary(tab, within: 120s, age: 0s)
  expect_unready_for_a_second(tab, ".summary button")
  tab.click("Try tonight again")
  expect_unready_for_a_second(tab, "dialog button")
}

test "keys press the buttons at once" {
  set_time_limit(120s)
  key = each("space", "enter")
  tab = open_menu(address: "/", saved_week: json.encode(week_after([1000])))
  for button in ["New week", "Replace it", "Open the stall"] { tab.press_in(button, key) }
  tab.press("p")
  tab.press_in("Start the evening again", key)
  wait_for_summary(tab, within: 120s, age: 0s)
  expect tab.count(css(".unready .summary")) == 1
  for button in ["Try tonight again", "Yes, try again"] { tab.press_in(button, key) }
  expect tonight(tab) == ["Tuesday", "₹0", "₹300"]
}
