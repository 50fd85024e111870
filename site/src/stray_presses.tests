// Presses that were meant for what was there before a summary, the pause or a question.
import json
import test_tabs { BrowserTab, becomes_true, css, role, wait }
import ./playing { is_in_view, open_menu, play_to_last_moment, wait_for_summary }
import ./rules/week { old_save, week_after }
import ./weeks { buttons, carry_on, tonight, week_buttons }

with test_tabs

type Pointer = finger | mouse

// In pixels from the window's top left corner.
type Point = (F64, F64)

fn put_down(tab: BrowserTab, pointer: Pointer, at: Point) {
  front = css(if tab.count(css("dialog")) > 0 { "dialog" } else { "main" })
  corner = tab.bounding_box(front)
  (x, y) = (at.0 - corner.x, at.1 - corner.y)
  if pointer == :finger { return tab.finger_down(front, x, y) }
  tab.point_at(front, x, y)
  tab.pointer_down()
}

fn lift(tab: BrowserTab, pointer: Pointer) {
  if pointer == :finger { tab.finger_up() } else { tab.pointer_up() }
}

fn tap_at(tab: BrowserTab, pointer: Pointer, at: Point) {
  put_down(tab, pointer, at)
  lift(tab, pointer)
}

fn middles(tab: BrowserTab, target: Str) -> List<Point> {
  tab.bounding_boxes(target).map(box => (box.x + box.width / 2.0, box.y + box.height / 2.0))
}

fn wednesday() -> Text { json.encode(week_after([1557])) }

test "a finger that's down as the evening closes doesn't throw a lost week away" {
  set_time_limit(120s)
  tab = open_menu(touch_screen: (360, 640))
  tab.click("Start a week")
  play_to_last_moment(tab)
  put_down(tab, :finger, (100.0, 454.0))
  wait_for_summary(tab, within: 100ms, age: each(300ms, 3s))
  lift(tab, :finger)
  expect tab.texts(css("h1")) == ["The week is lost"]
  expect buttons(tab) == ["Back to the menu", "Try tonight again"]
  wait(700ms)
  tap_at(tab, :finger, (100.0, 454.0))
  expect week_buttons(tab) == ["Start a week"]
}

test "a summary ignores a press that begins in its first second, and takes the next" {
  set_time_limit(120s)
  (button, leads_to, pointer, is_held) = each(
    ("Back to the menu", ".menu", Pointer.finger, false),
    ("Back to the menu", ".menu", Pointer.mouse, true),
    ("Play again", ".hold", Pointer.finger, true),
    ("Play again", ".hold", Pointer.mouse, false),
    ("On to Thursday", ".shop", Pointer.finger, false),
    ("On to Thursday", ".shop", Pointer.mouse, true),
  )
  saved = if button == "On to Thursday" { some(wednesday()) } else { none }
  tab = open_menu(saved_week: saved, touch_screen: (360, 640))
  if button != "Play again" { tab.click(css(".week-offer button:first-child")) }
  play_to_last_moment(tab)
  wait_for_summary(tab, within: 100ms, age: 0s)
  (at, screen) = (middles(tab, button)[0], tab.screen())
  for gap in [100ms, 700ms] {
    wait(gap)
    tap_at(tab, pointer, at)
    expect tab.screen() == screen
  }

  if is_held {
    put_down(tab, pointer, at)
    wait(700ms)
    lift(tab, pointer)
    expect tab.screen() == screen
  } else {
    wait(400ms)
  }

  tap_at(tab, pointer, at)
  expect tab.count(css(".summary")) == 0 and tab.count(css(leads_to)) == 1
}

test "a finger that's filling a shell as the game pauses doesn't give the evening up" {
  set_time_limit(120s)
  (loses_focus, held_for) = (each(false, true), each(200ms, 3s))
  tab = open_menu(saved_week: wednesday(), touch_screen: (390, 844))
  carry_on(tab)
  wait(1s)
  tab.click("Open the stall")
  wait(2s)
  put_down(tab, :finger, (195.0, 552.0))
  wait(400ms)
  tab.press(if loses_focus { "shift+tab" } else { "p" })
  wait(held_for)
  lift(tab, :finger)
  wait(1s)
  expect tab.texts(css("dialog h2")) == ["Chai break"] and tab.texts(role(:timer)) == ["7:02 pm"]
}

test "a slow second tap doesn't spend the second try" {
  set_time_limit(120s)
  tab = open_menu(saved_week: wednesday(), touch_screen: (360, 640))
  carry_on(tab)
  play_to_last_moment(tab)
  wait_for_summary(tab, within: 100ms, age: 2s)
  for _ in 0..2 {
    tap_at(tab, :finger, (258.0, 410.0))
    expect tab.texts(css("dialog h2")) == ["Use your second try?"]
    wait(600ms)
  }

  saved = json.decode<week.Week>(tab.stored(:local, "week") else panic("the week is saved"))
  expect (saved.day(), saved.box, saved.has_used_second_try) == (:thursday, 807, false)
  tab.tap("Yes, try again")
  expect tonight(tab) == ["Wednesday", "₹1,257", "₹450"]
}

test "a question has a new first second after the help, and its summary has none after the question" {
  set_time_limit(120s)
  tab = open_menu(saved_week: wednesday(), touch_screen: (360, 640))
  carry_on(tab)
  play_to_last_moment(tab)
  wait_for_summary(tab, within: 100ms, age: 2s)
  tab.tap("Try tonight again")
  wait(2s)
  for key in ["?", "escape"] { tab.press(key) }
  wait(500ms)
  tab.tap("Yes, try again")
  expect tab.texts(css("dialog h2")) == ["Use your second try?"]
  wait(700ms)
  tab.tap("No, keep this one")
  expect tab.count(css("dialog")) == 0
  wait(600ms)
  tab.tap("On to Thursday")
  expect tonight(tab) == ["Thursday", "₹807", "₹600"]
  expect tab.is_visible("This week's second try is still there.")
}

test "a slow second tap doesn't replace the week" {
  set_time_limit(120s)
  tab = open_menu(saved_week: old_save, touch_screen: (844, 390))
  tap_at(tab, :finger, (500.0, 275.0))
  wait(600ms)
  tap_at(tab, :finger, (503.0, 273.0))
  expect tab.texts(css("dialog h2")) == ["Replace your week?"]
  wait(1s)
  tab.tap("Keep it")
  wait(1s)
  tab.tap("Carry on with Thursday")
  expect tonight(tab) == ["Thursday", "₹812", "₹600"]
}

// What a press could change: all that shows, the saved week, and the button that a key would press.
fn state_of(tab: BrowserTab) -> (Text, Text?, List<Text>) {
  (tab.screen(), tab.stored(:local, "week"), tab.texts(css(":focus")))
}

// When a press begins, in milliseconds after its dialog appears, and how long it lasts.
const early_presses = [(-300, 400), (-300, 5000), (0, 0), (600, 50), (990, 0), (990, 5000)]

// Tries each early press on each of a dialog's buttons, and outside it. `show` opens it by a key.
fn try_early_presses(tab: BrowserTab, pointer: Pointer, show: fn()) {
  show()
  spots = middles(tab, css("dialog button")) + [(3.0, 3.0)]
  for at in spots {
    for (begins, lasts) in early_presses {
      tab.press("escape")
      if begins < 0 {
        put_down(tab, pointer, at)
        wait(Duration.from_ms(-begins))
      }

      show()
      before = state_of(tab)
      if begins >= 0 {
        wait(Duration.from_ms(begins))
        put_down(tab, pointer, at)
      }

      wait(Duration.from_ms(lasts + min(begins, 0)))
      lift(tab, pointer)
      expect tab.count(css("dialog")) == 1 and state_of(tab) == before
    }
  }
}

test "no early press chooses anything on the pause, wherever it is and however long it's held" {
  set_time_limit(120s)
  tab = open_menu(touch_screen: (390, 844))
  tab.click("Open the stall")
  try_early_presses(tab, each(Pointer.all), () => tab.press("p"))
}

test "nor on the question before a new week" {
  set_time_limit(120s)
  tab = open_menu(saved_week: old_save, touch_screen: (844, 390))
  try_early_presses(tab, each(Pointer.all), () => tab.press_in("New week", "enter"))
}

test "nor on any button of a summary, or of its question" {
  set_time_limit(120s)
  is_week = each(true, false)
  tab = open_menu(saved_week: wednesday(), touch_screen: (1280, 800))
  if is_week { carry_on(tab) }
  play_to_last_moment(tab)
  wait_for_summary(tab, within: 100ms, age: 0s)
  before = state_of(tab)

  // These include the headings that sort the bills.
  spots = middles(tab, css(".summary button"))
  expect spots.size == if is_week { 9 } else { 8 }
  for gap in [0ms, 990ms] {
    wait(gap)
    for pointer in Pointer.all {
      for at in spots {
        tap_at(tab, pointer, at)
        expect state_of(tab) == before
      }
    }
  }

  if not is_week { return }
  for pointer in Pointer.all {
    try_early_presses(tab, pointer, () => tab.press_in("Try tonight again", "enter"))
    tab.press("escape")
  }
}

test "a press that begins just after the first second works, even straight after an early one" {
  set_time_limit(120s)
  (pointer, is_outside) = (each(Pointer.all), each(false, true))
  tab = open_menu(touch_screen: (390, 844))
  tab.click("Open the stall")
  for lasts in [0ms, 3s] {
    tab.press("p")
    at = if is_outside { (3.0, 3.0) } else { middles(tab, "Carry on")[0] }
    wait(990ms)
    tap_at(tab, pointer, at)
    wait(20ms)
    expect tab.is_visible("Chai break")
    put_down(tab, pointer, at)
    wait(lasts)
    lift(tab, pointer)
    expect not tab.is_visible("Chai break")
  }
}

// Wednesday's last moment, on a phone that's held sideways.
fn open_sideways() -> BrowserTab {
  tab = open_menu(saved_week: wednesday(), touch_screen: (640, 360))
  carry_on(tab)
  play_to_last_moment(tab)
  tab
}

// The browser scrolls smoothly, and in real time, so this looks a few times.
fn has_scrolled(tab: BrowserTab) -> Bool {
  top = tab.bounding_box(css(".summary")).y
  for _ in 0..10 {
    if tab.bounding_box(css(".result")).y < top { return true }
  }

  false
}

test "a Space that's left over from play doesn't scroll the summary, and a new one does" {
  set_time_limit(120s)
  is_held = each(false, true)
  tab = open_sideways()
  if is_held { tab.key_down("space") }
  wait_for_summary(tab, within: 100ms, age: 300ms)
  if not is_held { tab.press("space") }
  for _ in 0..9 {
    wait(300ms)
    if is_held { tab.key_repeat("space") }
  }

  if is_held { tab.key_up("space") }
  expect not has_scrolled(tab)
  expect tab.texts(css(".cash-box .total > *")) == ["In the box now", "₹807"]
  parts = ".cash-box .total, .summary .actions button"
  expect tab.count(css(parts)) == 4 and is_in_view(tab, parts, 640, 360)
  tab.press("space")
  expect has_scrolled(tab)
}

test "no early Space scrolls a summary, wherever the focus is and however long it's held" {
  set_time_limit(120s)
  tab = open_sideways()
  wait_for_summary(tab, within: 100ms, age: 0s)

  // A stray press may have taken the focus from the heading, on the summary or beside it.
  spots = middles(tab, css("h1, .cash-box, .way-on .primary")) + [(3.0, 3.0)]
  for gap in [0ms, 990ms] {
    wait(gap)
    for at in spots {
      tap_at(tab, :mouse, at)
      tab.press("space")
      expect not has_scrolled(tab)
    }
  }

  tab.key_down("space")
  for at in spots[..2] + spots[3..] {
    wait(2s)
    tap_at(tab, :mouse, at)
    tab.key_repeat("space")
    expect not has_scrolled(tab)
  }

  tab.key_up("space")
  tap_at(tab, :mouse, spots[1])
  tab.press("space")
  expect has_scrolled(tab)
}

test "after its first second, a summary's bills can be sorted and its help scrolled" {
  set_time_limit(120s)
  tab = open_sideways()
  wait_for_summary(tab, within: 100ms)
  tab.resize(1280, 500)
  tab.click(css("thead th:first-child button"))
  names = tab.texts(css("tbody tr > :first-child"))
  expect names.size == 11 and names == names.sorted()
  tab.resize(390, 1000)
  tab.click(css(".summary select"))
  expect tab.is_focused(css(".summary select"))
  tab.press("escape")
  tab.resize(640, 360)
  tab.press_in(css("h1"), "?")
  tab.click(css("dialog h2"))
  top = tab.bounding_box(css(".rules")).y
  tab.press("space")
  expect becomes_true(1s, () => tab.bounding_box(css(".rules")).y < top)
}

test "a finger that came down on the help presses nothing on the summary behind it" {
  set_time_limit(120s)
  tab = open_sideways()
  wait_for_summary(tab, within: 100ms)
  at = middles(tab, "On to Thursday")[0]
  tab.press("?")
  put_down(tab, :finger, at)
  tab.press("escape")
  lift(tab, :finger)
  expect tab.count(css("dialog")) == 0 and tab.is_visible("On to Thursday")
  tap_at(tab, :finger, at)
  expect tonight(tab)[0] == "Thursday"
}

test "the warning that nothing could be saved can be dismissed over the pause" {
  set_time_limit(120s)
  tab = open_menu(touch_screen: (390, 844))
  tab.click("Open the stall")
  tab.press("p")
  tab.store(:local, "muted", none)
  tab.set_storage_full(true)
  tab.press("m")
  wait(1s)
  tab.tap("Dismiss")
  expect becomes_true(1s, () => not tab.is_visible("Dismiss")) and tab.is_visible("Chai break")
}
