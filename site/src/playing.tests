// Helpers for the page tests.
import test_tabs { BoundingBox, BrowserTab, becomes_true, css, open_blank_tab, role, wait }
import ./rules/evening { Evening }

// Opens the menu in a new tab, which shares its storage with any others.
// - With the sound on or a touch screen, a test has to run in Chromium, which is much slower.
// - `touch_screen` is a width and a height. Without one, the window is 1,280 by 800.
// - Ten frames a second is the fewest at which an evening keeps its pace.
pub fn open_menu(
  address: Str = "/?crowd=1",
  saved_week: Str? = none,
  touch_screen: (Int, Int)? = none,
  has_sound: Bool = false,
  frame_rate: Int = 10,
) -> BrowserTab {
  tab = open_blank_tab()
  if touch_screen is some((width, height)) {
    tab.add_touch_screen()
    tab.resize(width, height)
  }

  if not has_sound { tab.store(:local, "muted", "true") }
  if saved_week is not none { tab.store(:local, "week", saved_week) }
  tab.visit(address)
  tab.set_frame_rate(frame_rate)
  tab
}

// The first moment of a single evening, with crowd 1.
pub fn open_single(evening: Evening) -> BrowserTab {
  tab = open_menu()
  tab.click(role(:radio, evening.title))
  tab.click("Open the stall")
  tab
}

// Quiet Tuesday at 0.1 seconds, with a frame for each tick. Kavya the commuter is there from the
// start, at place 5. Golu the child takes place 2 after 1.5 seconds, and Meena the auntie takes
// place 1 after 4 seconds.
pub fn open_stall(touch_screen: (Int, Int)? = none, has_sound: Bool = false) -> BrowserTab {
  tab = open_menu(touch_screen: touch_screen, has_sound: has_sound, frame_rate: 100)
  tab.click("Open the stall")
  wait(100ms)
  tab
}

// There's one for each of the game's phases.
pub type Screen = menu | shop | playing | paused | over

pub fn open_at(screen: Screen) -> BrowserTab {
  tab = open_menu()
  if screen != :menu {
    tab.click(if screen == :shop { "Start a week" } else { "Open the stall" })
  }

  if screen == :paused { tab.click("Pause") }
  if screen == :over { wait_for_summary(tab, within: 120s) }
  expect tab.is_visible("Play again") == (screen == :over)
  tab
}

// Clicks a button of a summary, the pause or a question, which takes no click in its first second.
pub fn click_when_ready(tab: BrowserTab, button: Str) {
  wait(1s)
  tab.click(button)
}

pub fn hold(tab: BrowserTab, time: Duration) {
  tab.key_down("space")
  wait(time)
  tab.key_up("space")
  wait(20ms)
}

// Opens the stall, and presses nothing until a tenth of a second before it closes.
pub fn play_to_last_moment(tab: BrowserTab) {
  wait(1s)
  tab.click("Open the stall")
  wait(119_900ms)
  expect tab.count(css(".summary")) == 0
}

// Presses nothing until the summary appears, which it must do `within` this long, and then until
// it's `age` old. By default its first second is over, so its buttons can be clicked.
pub fn wait_for_summary(tab: BrowserTab, within: Duration = 135s, age: Duration = 1s) {
  deadline = Clock.now() + within

  // Looking after every frame is slow, and no evening closes before nine.
  while tab.texts(role(:timer)).any(time => time < "8:55 pm") {
    wait(5s)
    expect Clock.now() < deadline
  }

  expect becomes_true(deadline - Clock.now(), () => tab.count(css(".summary")) == 1)
  wait(age)
}

// Serves one shell, which is ₹5 and a round of 1, and lets the evening run out.
pub fn sell_one_shell(tab: BrowserTab) {
  wait(200ms)
  hold(tab, 1s)
  wait_for_summary(tab)
}

pub fn whose_turn(tab: BrowserTab) -> List<Text> { tab.texts(css(".turn .tag text")) }

pub fn advice(tab: BrowserTab) -> List<Text> { tab.texts(css(".hold strong")) }

pub fn part_of(person: Str, selector: Str) -> Text { css("[data-person={person}] {selector}") }

pub fn eaten_by(tab: BrowserTab, person: Str) -> Int { tab.count(part_of(person, ".dot.eaten")) }

// Waits for this person's turn and an empty mouth, skipping the others, and then serves them.
pub fn feed(tab: BrowserTab, person: Str, time: Duration) {
  while tab.count(part_of(person, ".face-chewing")) > 0 { wait(100ms) }
  while tab.count(css(".turn[data-person={person}]")) == 0 { tab.press("space") }
  hold(tab, time)
}

// All that the selector matches is inside a window of this size. The test fails if nothing does.
pub fn is_in_view(tab: BrowserTab, parts: Str, width: Int, height: Int) -> Bool {
  tab.bounding_boxes(css(parts))
    .all(box => 0.0 <= box.x <= F64(width) - box.width and 0.0 <= box.y <= F64(height) - box.height)
}

pub fn is_within_sides(inner: BoundingBox, outer: BoundingBox) -> Bool {
  outer.x <= inner.x and inner.x + inner.width <= outer.x + outer.width
}

pub fn take_advised_turn(tab: BrowserTab) {
  if tab.count(css(".advice-chewing")) == 0 {
    hold(tab, 1100ms)
  } else if tab.count(css(".face-ready, .face-cross")) > 0 {
    tab.press("space")
  }

  wait(200ms)
}

pub fn numbers(tab: BrowserTab, selector: Str) -> List<Int> {
  cells = tab.texts(css(selector))
  cells.map(cell => cell.replace("₹", "").to_int() else panic("the cell isn't a number"))
}
