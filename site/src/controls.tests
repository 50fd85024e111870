import test_tabs { css, wait }
import ./playing { advice, click_when_ready, eaten_by, hold, open_stall, part_of, whose_turn }

with test_tabs

test "holding Space fills the shell, and releasing it serves" {
  tab = open_stall()
  expect advice(tab) == ["Hold to fill for Kavya"]
  tab.key_down("space")
  wait(600ms)
  expect tab.texts(css(".percent")) == ["50%"] and advice(tab) == ["Keep pouring…"]
  tab.key_repeat("space")
  wait(300ms)
  expect tab.texts(css(".percent")) == ["75%"] and advice(tab) == ["Release to serve Kavya"]
  tab.key_up("space")
  wait(20ms)
  expect eaten_by(tab, "kavya") == 1 and tab.count(css(".percent")) == 0
  expect advice(tab) == ["Kavya is still chewing"]
}

test "Enter works on the big button, and the mouse works anywhere on the scene" {
  tab = open_stall()
  tab.key_down("enter")
  wait(1500ms)
  tab.key_up("enter")
  tab.hover(css(".stage"))
  tab.pointer_down()
  wait(500ms)
  tab.pointer_up()
  wait(20ms)
  expect (eaten_by(tab, "kavya"), eaten_by(tab, "golu")) == (1, 1)
}

test "taps pass the turn clockwise, and feed nobody" {
  tab = open_stall()
  wait(4s)
  for name in ["Meena", "Golu", "Kavya", "Meena"] {
    tab.press("space")
    expect whose_turn(tab) == [name]
  }

  expect tab.count(css(".dot.eaten")) == 0
}

test "after a burst, the held key does nothing more until it's pressed again" {
  key = each("space", "enter")
  tab = open_stall()
  tab.key_down(key)
  wait(1300ms)
  expect advice(tab) == ["Release now!"]
  wait(600ms)
  tab.key_repeat(key)
  wait(400ms)
  tab.key_up(key)
  wait(20ms)
  expect whose_turn(tab) == ["Kavya"] and eaten_by(tab, "kavya") == 0
  hold(tab, 500ms)
  expect eaten_by(tab, "kavya") == 1
}

test "a key that's held from one evening into the next serves and skips nobody" {
  tab = open_stall()
  tab.key_down("space")
  wait(600ms)
  tab.press("p")
  click_when_ready(tab, "Start the evening again")
  wait(1s)
  tab.key_up("space")
  wait(20ms)
  expect eaten_by(tab, "kavya") == 0 and tab.count(css(".bubble, .percent")) == 0
  hold(tab, 500ms)
  expect eaten_by(tab, "kavya") == 1
}

test "a click doesn't let go of a shell that Space is holding" {
  tab = open_stall()
  tab.key_down("space")
  wait(300ms)
  tab.click(css(".stage"))
  wait(300ms)
  expect tab.texts(css(".percent")) == ["50%"]
}

test "a second finger changes nothing, and an interrupted touch serves nobody" {
  tab = open_stall(touch_screen: (1280, 800), has_sound: true)
  tab.finger_down(css(".stage"), 100.0, 100.0)
  wait(400ms)
  tab.finger_down(css(".stage"), 200.0, 100.0, finger: 2)
  tab.finger_up(finger: 2)
  expect tab.count(css(".percent")) == 1
  tab.cancel_touch()
  wait(100ms)
  expect tab.count(css(".percent")) == 0 and eaten_by(tab, "kavya") == 0
}

test "an interrupted touch doesn't drop a shell that Space is holding" {
  tab = open_stall(touch_screen: (1280, 800), has_sound: true)
  tab.key_down("space")
  tab.finger_down(css(".stage"), 100.0, 100.0)
  tab.cancel_touch()
  wait(600ms)
  tab.key_up("space")
  wait(100ms)
  expect eaten_by(tab, "kavya") == 1
}

test "the right button skips nobody, and the left can be let go over the top bar" {
  tab = open_stall()
  wait(2s)
  tab.right_click(css(".stage"))
  expect whose_turn(tab) == ["Kavya"]
  tab.pointer_down()
  wait(500ms)
  tab.hover("Pause")
  tab.pointer_up()
  wait(20ms)
  expect eaten_by(tab, "kavya") == 1
}

test "a shell waits in the bowl of someone who's chewing, until it collapses" {
  tab = open_stall()
  hold(tab, 1200ms)
  tab.key_down("space")
  wait(900ms)
  expect advice(tab) == ["This one would go soggy"]
  tab.key_up("space")

  // It sags as it waits, and isn't counted as eaten.
  wait(800ms)
  expect tab.attribute(part_of("kavya", ".waiting-shell"), "transform")
    == "translate(0 6) scale(1.125 0.8)"
  expect eaten_by(tab, "kavya") == 1
  wait(790ms)
  expect tab.count(part_of("kavya", ".waiting-shell")) == 1
  wait(20ms)
  expect tab.count(part_of("kavya", ".waiting-shell")) == 0 and eaten_by(tab, "kavya") == 1
}

test "the ring shows a mouthful running down, and then patience" {
  tab = open_stall()
  ring = part_of("kavya", ".timer")
  hold(tab, 1200ms)

  // She bit 10 ms ago, takes 3 seconds over a full shell, and will then wait for 3.4.
  wait(1490ms)
  expect tab.attribute(ring, "stroke-dasharray") == "500 1000"
  expect tab.count(part_of("kavya", ".chewing")) == 1
  wait(2350ms)
  expect tab.attribute(ring, "stroke-dasharray") == "750 1000"
  expect tab.count(part_of("kavya", ".chewing")) + tab.count(part_of("kavya", ".urgent")) == 0
  wait(600ms)
  expect tab.count(part_of("kavya", ".urgent")) == 1
  wait(2s)
  expect tab.count(ring) == 0
}

test "the water reaches the line just when the shell is full enough to win a heart" {
  tab = open_stall()
  tab.key_down("space")
  wait(780ms)
  expect tab.texts(css(".percent")) == ["65%"]
  expect tab.attribute(css(".water"), "transform") == "translate(0 -13.4)"
  expect tab.attribute(css(".liking"), "d") == "M-63 -13.4 H63"
  tab.key_up("space")
  wait(1s)
  tab.press("space")
  hold(tab, 590ms)
  expect tab.count(part_of("kavya", ".heart")) == 1
  expect eaten_by(tab, "golu") == 1 and tab.count(part_of("golu", ".heart")) == 0
}

test "a face shows whether its owner is ready, chewing or cross" {
  tab = open_stall()
  expect tab.count(part_of("kavya", ".face-ready")) == 1
  hold(tab, 1200ms)
  expect tab.count(part_of("kavya", ".face-chewing")) == 1
  wait(5s)
  expect tab.count(part_of("kavya", ".face-cross")) == 1
}
