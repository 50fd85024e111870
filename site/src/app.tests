import json
import test_tabs { BrowserTab, css, open_blank_tab, wait }
import ./playing { open_muted }
import ./rules/people { Person }
import ./rules/plate { Farewell }
import ./rules/week { week_after }
import ./weeks { open_shop, open_with, tonight, wait_for_summary, wednesday_after }

with test_tabs

test "the controls fit a phone, whichever way it's held" {
  (width, height) = each((360, 640), (740, 360))
  tab = open_muted("/")
  tab.resize(width, height)
  tab.click("Open the stall")
  for part in [".hold", ".stage", ".top-bar dl", ".top-bar button:last-child"] {
    box = tab.bounding_box(css(part))
    expect box.x >= 0.0 and box.x + box.width <= F64(width)
    expect box.y >= 0.0 and box.y + box.height <= F64(height)
  }
}

test "the menu and the dialogs need no sideways scrolling" {
  (width, height) = each((360, 640), (640, 360))
  tab = open_muted("/")
  tab.resize(width, height)
  expect not tab.overflows_horizontally(css(".menu"))
  tab.click("Open the stall")
  for key in ["p", "?"] {
    tab.press(key)
    expect not tab.overflows_horizontally(css("dialog"))
  }
}

test "no run of clicks and keys breaks the page" {
  set_time_limit(120s)
  tab = open_muted("/")
  tab.set_frame_rate(10)
  tab.run_random_steps(60)
}

test "nor does one that starts in a week's shop" {
  set_time_limit(120s)
  open_shop(week_after([1000])).run_random_steps(60)
}

fn is_in_view(tab: BrowserTab, parts: Str, width: Int, height: Int) -> Bool {
  boxes = tab.bounding_boxes(css(parts))
  not boxes.is_empty()
    and boxes.all(
      box => 0.0 <= box.x <= F64(width) - box.width and 0.0 <= box.y <= F64(height) - box.height
    )
}

test "the whole shop is in view, even when everyone is a regular or a doubter" {
  set_time_limit(120s)
  leavers =
    Person.all.map(person => (person, if person == :golu { Farewell.fed_up } else { :full }))
  tab = open_shop(wednesday_after(leavers))
  for (width, height) in [(360, 640), (640, 360), (704, 360), (800, 481), (1280, 800)] {
    tab.resize(width, height)
    expect is_in_view(tab, ".shop > *, .shop button", width, height)
    expect not tab.overflows_horizontally(css(".shop, .tonight, .wares li, .actions"))
  }
}

test "a week can be played by touch on a phone, whichever way it's held" {
  set_time_limit(120s)
  (width, height) = each((360, 640), (640, 360))
  tab = open_blank_tab()
  tab.add_touch_screen()
  tab.resize(width, height)
  tab.store(:local, "muted", "true")
  tab.store(:local, "week", json.encode(week_after([1000])))
  tab.visit("/")
  tab.set_frame_rate(10)
  tab.tap("New week")
  expect is_in_view(tab, "dialog, dialog button", width, height)
  for button in ["Keep it", "Carry on with Wednesday", "Buy Radio, ₹150", "Open the stall"] {
    wait(1s)
    tab.tap(button)
  }

  tab.finger_down(css(".stage"), 20.0, 20.0)
  wait(1s)
  tab.finger_up()
  wait_for_summary(tab)
  expect not tab.overflows_horizontally(css(".summary, .cash-box"))
  if height == 640 {
    expect is_in_view(tab, ".cash-box, .summary .actions", width, height)
  }

  tab.tap("On to Thursday")
  expect tonight(tab) == ["Thursday", "₹105", "₹600"]
}

fn tab_to_and_press(tab: BrowserTab, button: Str) {
  for _ in 0..8 {
    if not tab.is_focused(button) { tab.press("tab") }
  }

  expect tab.is_focused(button)
  tab.press("space")
}

test "a week can be played by the keyboard alone" {
  set_time_limit(120s)
  tab = open_with(week_after([1000]))
  for button in ["Carry on with Wednesday", "Buy Radio, ₹150", "Open the stall"] {
    tab_to_and_press(tab, button)
  }

  wait_for_summary(tab)

  // A stray Space neither leaves the summary nor buys anything.
  for button in ["On to Thursday", "Menu"] {
    tab.press("space")
    if button == "Menu" { expect tonight(tab) == ["Thursday", "₹100", "₹600"] }
    tab_to_and_press(tab, button)
  }

  for button in ["New week", "Replace it"] { tab_to_and_press(tab, button) }
  expect tonight(tab) == ["Tuesday", "₹0", "₹300"]
}

test "a double click that opens the shop buys nothing" {
  set_time_limit(120s)
  tab = open_with(week_after([1000]))
  tab.resize(640, 360)
  tab.double_click("Carry on with Wednesday")
  expect tonight(tab) == ["Wednesday", "₹700", "₹450"]

  // The second half did land on a button, as a later click shows.
  wait(1s)
  tab.pointer_down()
  tab.pointer_up()
  expect tab.count(css(".bought")) == 1
}
