// Helpers for the page tests.
import test_tabs { BoundingBox, BrowserTab, css, open_blank_tab, wait }
import ./game

// With the sound on, a test would have to run in Chromium, which is much slower.
pub fn open_muted(address: Str) -> BrowserTab {
  tab = open_blank_tab()
  tab.store(:local, "muted", "true")
  tab.visit(address)
  tab
}

// In this crowd, Kavya the commuter is there from the start, at place 5. Golu the child takes
// place 2 after 1.5 seconds, and Meena the auntie takes place 1 after 4 seconds.
pub fn open_stall() -> BrowserTab {
  tab = open_muted("/?crowd=1")
  tab.set_frame_rate(100)
  tab.click("Open the stall")
  wait(100ms)
  tab
}

pub fn open_at(phase: game.Phase) -> BrowserTab {
  tab = open_muted("/?crowd=1")
  tab.set_frame_rate(10)
  if phase != :menu {
    tab.click(if phase == :shop { "Start a week" } else { "Open the stall" })
  }

  if phase == :paused { tab.click("Pause") }
  if phase == :over { wait(121s) }
  expect tab.is_visible("Play again") == (phase == :over)
  tab
}

// Clicks a button of a summary, the pause or a question, which takes no click in its first second.
pub fn click_when_ready(tab: BrowserTab, button: Str) {
  wait(1s)
  tab.click(button)
}

pub fn hold(tab: BrowserTab, time: Duration) {
  tab.key_down("space")
  wait(time)
  tab.key_up("space")
  wait(20ms)
}

pub fn whose_turn(tab: BrowserTab) -> List<Text> { tab.texts(css(".turn .tag text")) }

pub fn advice(tab: BrowserTab) -> List<Text> { tab.texts(css(".hold strong")) }

pub fn part_of(person: Str, selector: Str) -> Text { css("[data-person={person}] {selector}") }

pub fn eaten_by(tab: BrowserTab, person: Str) -> Int { tab.count(part_of(person, ".dot.eaten")) }

// Waits for this person's turn and an empty mouth, skipping the others, and then serves them.
pub fn feed(tab: BrowserTab, person: Str, time: Duration) {
  while tab.count(part_of(person, ".face-chewing")) > 0 { wait(100ms) }
  while tab.count(css(".turn[data-person={person}]")) == 0 { tab.press("space") }
  hold(tab, time)
}

pub fn is_within_sides(inner: BoundingBox, outer: BoundingBox) -> Bool {
  outer.x <= inner.x and inner.x + inner.width <= outer.x + outer.width
}

pub fn take_advised_turn(tab: BrowserTab) {
  if tab.count(css(".advice-chewing")) == 0 {
    hold(tab, 1100ms)
  } else if tab.count(css(".face-ready, .face-cross")) > 0 {
    tab.press("space")
  }

  wait(200ms)
}

pub fn numbers(tab: BrowserTab, selector: Str) -> List<Int> {
  cells = tab.texts(css(selector))
  cells.map(cell => cell.replace("₹", "").to_int() else panic("the cell isn't a number"))
}
