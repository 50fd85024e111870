import test_tabs { BrowserTab, css, role, wait }
import ../playing { feed, hold, open_stall, part_of }

with test_tabs

fn takings(tab: BrowserTab) -> List<Text> { tab.texts(css(".takings dd")) }

test "the clock runs a minute to the second" {
  tab = open_stall()
  expect tab.texts(role(:timer)) == ["7:00 pm"] and takings(tab) == ["₹0"]
  wait(12s)
  expect tab.texts(role(:timer)) == ["7:12 pm"]
}

test "ten shells in a row double the tips" {
  tab = open_stall()
  wait(4s)
  for _ in 0..9 {
    hold(tab, 900ms)
    wait(1s)
  }

  expect tab.texts(css(".round span")) == ["9"]
  hold(tab, 900ms)
  expect tab.texts(css(".round span")) == ["10", "tips ×2"]
  hold(tab, 1900ms)
  expect tab.texts(css(".round span")) == ["0"]
}

test "a bill is for the shells that were eaten, and leaves out one that went soggy" {
  tab = open_stall()
  hold(tab, 1200ms)
  hold(tab, 1200ms)
  feed(tab, "kavya", 1200ms)
  wait(7s)
  expect tab.texts(css(".slip:first-child > *"))
    == ["Kavya", "2 × ₹5 = ₹10", "Walked off", "No tip"]
  expect tab.texts(css(".slip strong")) == ["Kavya", "Golu"] and takings(tab) == ["₹10"]
}

test "a good plate brings a tip at once, another order and progress toward the goals" {
  tab = open_stall()
  for _ in 0..4 { feed(tab, "kavya", 1200ms) }
  wait(3s)
  expect tab.is_visible("One more plate!") and tab.count(part_of("kavya", ".dot.eaten")) == 0
  expect tab.texts(css(".tip")) == ["₹6 tip"] and takings(tab) == ["₹6"]
  expect tab.texts(css(".goals b")) == ["6", "2", "1"]
  wait(9s)
  expect tab.texts(css(".slip:first-child > *"))
    == ["Kavya", "4 × ₹5 = ₹20", "Walked off", "₹6 tip"]
}
