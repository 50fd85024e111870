// Taps that are made while another finger is down, for which the browser sends no click.
import json
import test_tabs { BrowserTab, css, wait }
import ./playing { eaten_by, open_menu, play_to_last_moment, wait_for_summary }
import ./rules/week { old_save, week_after }
import ./weeks { carry_on }

with test_tabs

// A second into Quiet Tuesday, with the sound on.
fn start_by_touch() -> BrowserTab {
  tab = open_menu(touch_screen: (390, 844), has_sound: true, frame_rate: 50)
  tab.tap("Open the stall")
  wait(1s)
  tab
}

fn tap_with_second_finger(tab: BrowserTab, button: Str) {
  tab.finger_down(button, 20.0, 20.0, finger: 2)
  tab.finger_up(finger: 2)
}

test "a second finger on Pause pauses, and puts the shell down" {
  set_time_limit(120s)
  tab = start_by_touch()
  tab.finger_down(css(".hold"), 100.0, 30.0)
  wait(400ms)
  tap_with_second_finger(tab, "Pause")
  wait(3s)
  tab.finger_up()
  expect tab.is_visible("Chai break") and eaten_by(tab, "kavya") == 0
  expect tab.count(css(".percent, .waiting-shell, .bubble")) == 0
}

test "a second finger on Mute switches once, while the pouring goes on" {
  set_time_limit(120s)
  tab = start_by_touch()
  tab.finger_down(css(".hold"), 100.0, 30.0)
  wait(400ms)
  tap_with_second_finger(tab, "Mute")
  wait(500ms)
  expect tab.texts(css(".percent")) == ["75%"]
  tab.finger_up()
  wait(100ms)
  expect tab.is_visible("Unmute") and not tab.is_visible("Chai break")
  expect eaten_by(tab, "kavya") == 1
}

test "a tap counts once, whichever finger comes down first and whichever lifts first" {
  set_time_limit(120s)
  tab = start_by_touch()
  var is_muted = false

  // Finger 1 is on the scene, and finger 2 is on the button. The last tap is made alone.
  for (downs, ups) in [("12", "21"), ("12", "12"), ("21", "21"), ("21", "12"), ("2", "2")] {
    for finger in downs.bytes {
      target = css(if finger == '1' { ".stage" } else { ".top-bar button:first-child" })
      tab.finger_down(target, 20.0, 20.0, finger: Int(finger - '0'))
      wait(100ms)
    }

    for finger in ups.bytes { tab.finger_up(finger: Int(finger - '0')) }
    is_muted = not is_muted
    expect tab.stored(:local, "muted") == "{is_muted}"
  }
}

test "a tap counts even if the other finger lands on the warning that nothing could be saved" {
  set_time_limit(120s)
  tab = start_by_touch()
  tab.set_storage_full(true)
  tab.press("m")
  wait(1s)
  tab.finger_down("Pause", 20.0, 20.0)
  tab.finger_down("Dismiss", 5.0, 5.0, finger: 2)
  tab.finger_up()
  expect tab.is_visible("Chai break")
}

test "a finger that slides off a button, slides on to it or is interrupted presses nothing" {
  set_time_limit(120s)
  tab = start_by_touch()
  tab.finger_down(css(".hold"), 100.0, 30.0)
  tab.finger_down("Pause", 20.0, 20.0, finger: 2)
  tab.finger_move("Pause", 20.0, 200.0, finger: 2)
  tab.finger_up(finger: 2)
  tab.finger_down("Mute", 20.0, 20.0, finger: 2)
  tab.finger_move("Pause", 20.0, 20.0)
  tab.finger_up()
  tab.cancel_touch()
  expect tab.is_visible("Mute") and not tab.is_visible("Chai break")
}

// This does nothing in the button's first second, and then it's tried again.
fn tap_early_and_later(tab: BrowserTab, button: Str) {
  screen = tab.screen()
  tap_with_second_finger(tab, button)
  tab.finger_down(button, 20.0, 20.0, finger: 2)
  wait(1200ms)
  tab.finger_up(finger: 2)
  expect tab.screen() == screen
  tap_with_second_finger(tab, button)
}

test "the pause's buttons take a second finger, while the first is still down from play" {
  set_time_limit(120s)
  (button, leads_to) = each(
    ("Carry on", css("[role=timer]", text: "7:01 pm")),
    ("How to play", css(".help")),
    ("Start the evening again", css("[role=timer]", text: "7:00 pm")),
    ("Give up for tonight", css(".menu")),
  )
  tab = start_by_touch()
  tab.finger_down(css(".hold"), 100.0, 30.0)
  wait(400ms)
  tap_with_second_finger(tab, "Pause")
  tap_early_and_later(tab, button)
  tab.finger_up()
  expect tab.count(css(".pause")) == 0 and tab.count(leads_to) == 1
}

test "so do a question's" {
  set_time_limit(120s)
  (button, heading) = each(("Keep it", "One More Pani Puri"), ("Replace it", "Tuesday"))
  tab = open_menu(saved_week: old_save, touch_screen: (390, 844))
  tab.finger_down(css(".hold-area"), 20.0, 20.0)
  tab.press_in("New week", "enter")
  tap_early_and_later(tab, button)
  expect tab.count(css("dialog")) == 0 and tab.texts(css("h1")) == [heading]
}

test "so do a summary's" {
  set_time_limit(120s)
  (takings, button, leads_to) = each(
    (some(1000), "On to Thursday", ".shop"),
    (some(1000), "Try tonight again", "dialog"),
    (some(1000), "Menu", ".menu"),
    (some(300), "Back to the menu", ".menu"),
    (none, "Play again", ".hold"),
    (none, "Choose an evening", ".menu"),
  )
  saved = takings.map(amount => json.encode(week_after([u32(amount)])))
  tab = open_menu(saved_week: saved, touch_screen: (390, 844))
  if takings is not none { carry_on(tab) }
  play_to_last_moment(tab)
  tab.finger_down(css(".hold"), 100.0, 30.0)
  wait_for_summary(tab, within: 100ms, age: 0s)
  tap_early_and_later(tab, button)
  expect tab.count(css(leads_to)) == 1
}
