import json
import test_tabs { BrowserTab, css, wait }
import ./playing { is_in_view, open_menu, wait_for_summary }
import ./rules/people { Person }
import ./rules/plate { Farewell }
import ./rules/week { old_save, week_after }
import ./weeks { buttons, open_evening, open_shop, tonight, wednesday_after }

with test_tabs

test "the controls fit a phone, whichever way it's held" {
  (width, height) = each((360, 640), (740, 360))
  tab = open_menu(address: "/")
  tab.resize(width, height)
  tab.click("Open the stall")
  for part in [".hold", ".stage", ".top-bar dl", ".top-bar button:last-child"] {
    expect tab.count(css(part)) == 1 and is_in_view(tab, part, width, height)
  }
}

test "the menu and the dialogs need no sideways scrolling" {
  (width, height) = each((360, 640), (640, 360))
  tab = open_menu(address: "/")
  tab.resize(width, height)
  expect not tab.overflows_horizontally(css(".menu"))
  tab.click("Open the stall")
  for key in ["p", "?"] {
    tab.press(key)
    expect not tab.overflows_horizontally(css("dialog"))
  }
}

test "no run of clicks and keys breaks the page" {
  set_time_limit(120s)
  tab = open_menu(address: "/")
  tab.run_random_steps(60)
}

test "nor does one that starts in a week's shop" {
  set_time_limit(120s)
  open_shop(week_after([1000])).run_random_steps(60)
}

test "the whole shop is in view, even when everyone is a regular or a doubter" {
  set_time_limit(120s)
  leavers =
    Person.all.map(person => (person, if person == :golu { Farewell.fed_up } else { :full }))
  tab = open_shop(wednesday_after(leavers))
  for (width, height) in [(360, 640), (640, 360), (704, 360), (800, 481), (1280, 800)] {
    tab.resize(width, height)
    expect is_in_view(tab, ".shop > *, .shop button", width, height)
    expect not tab.overflows_horizontally(css(".shop, .tonight, .wares li, .actions"))
    note = tab.bounding_box(css(".second-try"))
    expect not tab.bounding_boxes(css(".tonight > *")).any(box => box.overlaps(note))
  }
}

// The cash box and the buttons are inside the summary's edges, and clear of the note of more bills.
fn shows_the_choice(tab: BrowserTab, width: Int, height: Int) -> Bool {
  parts = ".cash-box, .summary .actions button, .too-late"
  (summary, note) = (tab.bounding_box(css(".summary")), tab.bounding_box(css(".more")))
  is_in_view(tab, parts, width, height)
    and not tab.overflows_horizontally(css(".summary, .cash-box, .summary .actions"))
    and tab.bounding_boxes(css(parts)).all(
      box => summary.y <= box.y <= summary.y + summary.height - box.height
        and not box.overlaps(note)
    )
}

test "a week's summary shows its box and its buttons without scrolling, however the evening ended" {
  set_time_limit(120s)
  (week, heading) = each(
    (week_after([2000]), "A soggy sort of evening"),
    (week_after([712]), "The week is lost"),
    (week_after([5000, 0, 0, 0]), "The week is finished"),
    (week_after([1000]), "This one didn't count"),
  )
  tab = open_evening(week)
  another = json.encode(week_after([900, 0], number: 9))
  if heading == "This one didn't count" { tab.store(:local, "week", another) }
  wait_for_summary(tab)
  expect tab.texts(css("h1")) == [heading]
  for has_changed in [false, true] {
    // This ends any offer, and the summary says so.
    if has_changed {
      tab.store(:local, "week", json.encode(week_after([1000], number: 9)))
    }

    for (width, height) in [
      (360, 640), (640, 360), (640, 479), (640, 480), (800, 360), (991, 639), (991, 640),
      (992, 360), (992, 480), (1280, 640),
    ] {
      tab.resize(width, height)
      expect shows_the_choice(tab, width, height)
    }
  }
}

test "a week can be played by touch on a phone, whichever way it's held" {
  set_time_limit(120s)
  (width, height) = each((360, 640), (640, 360))
  tab = open_menu(saved_week: json.encode(week_after([1000])), touch_screen: (width, height))
  tab.tap("New week")
  expect is_in_view(tab, "dialog, dialog button", width, height)
  for button in ["Keep it", "Carry on with Wednesday", "Buy Radio, ₹150", "Open the stall"] {
    wait(1s)
    tab.tap(button)
  }

  tab.finger_down(css(".stage"), 20.0, 20.0)
  wait(1s)
  tab.finger_up()
  wait_for_summary(tab)
  expect shows_the_choice(tab, width, height)
  tab.tap("On to Thursday")
  expect tonight(tab) == ["Thursday", "₹105", "₹600"]
}

test "an old save's Thursday shows its choice on a phone, and can be tried again by touch" {
  set_time_limit(120s)
  (width, height) = each((360, 640), (640, 360))
  tab = open_menu(saved_week: old_save, touch_screen: (width, height))
  tab.tap("Carry on with Thursday")
  wait(1s)
  tab.tap("Open the stall")
  wait_for_summary(tab)
  expect tab.texts(css(".cash-box .total > *")) == ["In the box now", "₹212"]
  expect buttons(tab) == ["On to Friday", "Try tonight again", "Menu"]
  expect shows_the_choice(tab, width, height)
  for answer in ["No, keep this one", "Yes, try again"] {
    wait(1s)
    tab.tap("Try tonight again")
    wait(1s)
    expect is_in_view(tab, "dialog, dialog button", width, height)
    tab.tap(answer)
  }

  expect tonight(tab) == ["Thursday", "₹812", "₹600"]
}

fn tab_to_and_press(tab: BrowserTab, button: Str) {
  for _ in 0..8 {
    if not tab.is_focused(button) { tab.press("tab") }
  }

  expect tab.is_focused(button)
  tab.press("space")
}

test "a week can be played by the keyboard alone" {
  set_time_limit(120s)
  tab = open_menu(address: "/", saved_week: json.encode(week_after([1000])))
  for button in ["Carry on with Wednesday", "Buy Radio, ₹150", "Open the stall"] {
    tab_to_and_press(tab, button)
  }

  wait_for_summary(tab)

  // A stray Space neither leaves the summary nor buys anything.
  for button in ["On to Thursday", "Menu"] {
    tab.press("space")
    if button == "Menu" { expect tonight(tab) == ["Thursday", "₹100", "₹600"] }
    tab_to_and_press(tab, button)
  }

  for button in ["New week", "Replace it"] { tab_to_and_press(tab, button) }
  expect tonight(tab) == ["Tuesday", "₹0", "₹300"]
}

test "an evening can be tried again by the keyboard alone, but not by a key that's held down" {
  set_time_limit(120s)
  tab = open_evening(week_after([1000]))
  wait_for_summary(tab)
  tab_to_and_press(tab, "Try tonight again")
  expect tab.is_focused("No, keep this one")
  tab.press("space")
  expect tab.is_focused("Try tonight again")
  tab.key_down("enter")
  tab.key_repeat("enter")
  tab.key_up("enter")
  tab.press("?")
  expect tab.texts(css("dialog h2")) == ["How to play"]
  tab.press("escape")
  expect tab.texts(css("dialog h2")) == ["Use your second try?"]
  tab_to_and_press(tab, "Yes, try again")
  expect tonight(tab) == ["Wednesday", "₹700", "₹450"] and tab.is_focused(css("h1"))
}

test "a double click that opens the shop buys nothing" {
  set_time_limit(120s)
  tab = open_menu(address: "/", saved_week: json.encode(week_after([1000])))
  tab.resize(640, 360)
  tab.double_click("Carry on with Wednesday")
  expect tonight(tab) == ["Wednesday", "₹700", "₹450"]

  // The second half did land on a button, as a later click shows.
  wait(1s)
  tab.pointer_down()
  tab.pointer_up()
  expect tab.count(css(".bought")) == 1
}
