// Taps that are made while another finger is down, for which the browser sends no click.
import test_tabs { BrowserTab, css, wait }
import ./playing { eaten_by }
import ./weeks { open_on_phone }

with test_tabs

fn open_with_sound() -> BrowserTab {
  tab = open_on_phone(none, 390, 844)
  tab.store(:local, "muted", "false")
  tab.set_frame_rate(50)
  tab.tap("Open the stall")
  wait(1s)
  tab
}

fn tap_with_second_finger(tab: BrowserTab, button: Str) {
  tab.finger_down(button, 20.0, 20.0, finger: 2)
  tab.finger_up(finger: 2)
}

test "a second finger on Pause pauses, and puts the shell down" {
  set_time_limit(120s)
  tab = open_with_sound()
  tab.finger_down(css(".hold"), 100.0, 30.0)
  wait(400ms)
  tap_with_second_finger(tab, "Pause")
  wait(3s)
  tab.finger_up()
  expect tab.is_visible("Chai break") and eaten_by(tab, "kavya") == 0
  expect tab.count(css(".percent, .waiting-shell, .bubble")) == 0
}

test "a second finger on Mute switches once, while the pouring goes on" {
  set_time_limit(120s)
  tab = open_with_sound()
  tab.finger_down(css(".hold"), 100.0, 30.0)
  wait(400ms)
  tap_with_second_finger(tab, "Mute")
  wait(500ms)
  expect tab.texts(css(".percent")) == ["75%"]
  tab.finger_up()
  wait(100ms)
  expect tab.is_visible("Unmute") and not tab.is_visible("Chai break")
  expect eaten_by(tab, "kavya") == 1
}
