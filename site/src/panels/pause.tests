import test_tabs { becomes_true, css, role, wait }
import ../playing { click_when_ready, eaten_by, hold, open_stall, whose_turn }

with test_tabs

test "nothing moves during a pause, and the evening goes on from where it was" {
  tab = open_stall()
  wait(2s)
  tab.click("Pause")
  wait(60s)
  click_when_ready(tab, "Carry on")
  wait(1s)
  expect tab.texts(role(:timer)) == ["7:03 pm"] and whose_turn(tab) == ["Kavya"]
  hold(tab, 800ms)
  expect eaten_by(tab, "kavya") == 1 and not tab.is_visible("Chai break")
}

test "P pauses and carries on" {
  tab = open_stall()
  tab.press("p")
  expect tab.is_visible("Chai break")
  wait(200ms)
  tab.press("p")
  expect not tab.is_visible("Chai break")
}

test "P that's held down pauses just once" {
  tab = open_stall()
  tab.key_down("p")
  tab.key_repeat("p")
  expect tab.is_visible("Chai break")
}

test "leaving the tab in the middle of a pour pauses, and serves nobody" {
  tab = open_stall()
  tab.key_down("space")
  wait(600ms)
  tab.hide()
  wait(10s)
  tab.show()
  tab.key_up("space")
  expect tab.is_visible("Chai break")
  click_when_ready(tab, "Carry on")
  wait(2s)
  expect eaten_by(tab, "kavya") == 0 and tab.count(css(".percent")) + tab.count(css(".bubble")) == 0
}

test "losing the focus pauses too, though the window stays in view" {
  set_time_limit(120s)
  tab = open_stall()

  // Measuring moves the test to Chromium, where tabbing out of the page takes the window's focus.
  _ = tab.bounding_box(css(".hold"))

  // After 2 seconds Golu is there too, so a skip or a serve would pass the turn to him.
  wait(each(0s, 2s))
  tab.key_down("space")
  wait(500ms)
  expect tab.texts(css(".percent")) == ["41%"]
  tab.press("shift+tab")
  expect becomes_true(1s, () => tab.is_visible("Chai break"))
  expect tab.count(css(".percent")) == 0
  tab.key_up("space")
  click_when_ready(tab, "Carry on")
  wait(100ms)
  expect whose_turn(tab) == ["Kavya"]
  expect tab.count(css(".dot.eaten, .waiting-shell, .bubble")) == 0
}

test "a pause doesn't lose someone who was waiting only for the shell in the hand" {
  tab = open_stall()

  // Kavya's patience runs out at 8.4 seconds, in the middle of this pour.
  wait(7900ms)
  tab.key_down("space")
  wait(800ms)
  tab.press("p")
  tab.key_up("space")
  click_when_ready(tab, "Carry on")
  wait(500ms)
  expect whose_turn(tab) == ["Kavya"]
  hold(tab, 800ms)
  expect eaten_by(tab, "kavya") == 1 and tab.count(css(".slip")) == 0
}

test "nor does it lose the next person, who'd have been reached but for the shell put down" {
  pauses = each(false, true)
  tab = open_stall()
  tab.set_frame_rate(10)

  // Golu's patience runs out at 11.5 seconds, and Meena's shell would be served at 11.
  wait(4s)
  hold(tab, 1200ms)
  wait(4680ms)
  expect whose_turn(tab) == ["Meena"]
  if pauses {
    tab.key_down("space")
    wait(900ms)
    tab.press("p")
    tab.key_up("space")
    click_when_ready(tab, "Carry on")
  }

  hold(tab, 1s)
  expect whose_turn(tab) == ["Golu"] and tab.texts(css(".round .length")) == ["2"]
}

test "starting again resets the clock, and giving up records nothing" {
  tab = open_stall()
  wait(5s)
  tab.press("p")
  click_when_ready(tab, "Start the evening again")
  wait(1500ms)
  expect tab.texts(role(:timer)) == ["7:01 pm"]
  tab.press("p")
  click_when_ready(tab, "Give up for tonight")
  expect tab.is_visible("Open the stall") and tab.stored(:local, "records") is none
}

test "a double click on Carry on skips nobody" {
  set_time_limit(120s)
  tab = open_stall()
  wait(1s)
  tab.press("p")
  wait(1s)
  tab.double_click("Carry on")
  wait(100ms)
  expect not tab.is_visible("Chai break") and tab.texts(css(".bubble text")) == []
}

test "a mouse or a finger can't skip for half a second after a pause, and then it can" {
  set_time_limit(120s)
  is_touch = each(false, true)
  gap = each(100, 450, 650)
  tab = open_stall(touch_screen: if is_touch { (1280, 800) } else { none }, has_sound: true)
  wait(1s)
  tab.press("p")
  wait(1s)
  if is_touch { tab.tap("Carry on") } else { tab.click("Carry on") }
  wait(Duration.from_ms(gap))
  if is_touch { tab.tap(css(".stage")) } else { tab.click(css(".stage")) }
  expect tab.is_visible("Hey, my turn!") == (gap > 500)
}

test "the mouse can pour straight after a pause, and Space can skip" {
  set_time_limit(120s)
  tab = open_stall()
  wait(2s)
  tab.press("p")
  click_when_ready(tab, "Carry on")
  tab.press("space")
  expect whose_turn(tab) == ["Golu"]
  tab.hover(css(".stage"))
  tab.pointer_down()
  wait(300ms)
  tab.pointer_up()
  wait(20ms)
  expect eaten_by(tab, "golu") == 1
}

test "letting go of Space doesn't undo a click on Pause" {
  tab = open_stall()
  tab.key_down("space")
  wait(600ms)
  tab.click("Pause")
  tab.key_repeat("space")
  tab.key_up("space")
  expect tab.is_visible("Chai break")
}

test "a key that was already down presses nothing in a dialog, and a fresh one does" {
  key = each("space", "enter")
  (way, heading) = each(
    ("click", "Chai break"),
    ("p", "Chai break"),
    ("leave", "Chai break"),
    ("?", "How to play"),
  )
  tab = open_stall()
  tab.key_down(key)
  wait(300ms)
  match way {
    "click" => tab.click("Pause")
    "leave" => {
      tab.hide()
      tab.show()
    }
    else => tab.press(way)
  }

  tab.key_repeat(key)
  tab.key_up(key)
  expect tab.texts(css("dialog h2")) == [heading]
  tab.press(key)
  expect tab.texts(css("dialog h2")) != [heading]
}
