import test_tabs { css, role, wait }
import ../playing { hold, open_menu, open_single, open_stall }

with test_tabs

test "a bulb lights for each shell of the round, and a burst puts them all out" {
  tab = open_stall()
  wait(4s)
  for _ in 0..3 { hold(tab, 900ms) }
  expect tab.count(css(".bulb.lit")) == 3
  hold(tab, 1900ms)
  expect tab.count(css(".bulb.lit")) == 0
}

test "the arrowhead points right to Golu, and then left to Kavya" {
  tab = open_stall()
  wait(2s)
  hold(tab, 900ms)
  expect tab.attribute(css(".pointer"), "transform") == "translate(400 440) rotate(1)"
  hold(tab, 900ms)
  expect tab.attribute(css(".pointer"), "transform") == "translate(400 440) rotate(179)"
}

test "Friday has bunting, and none of Diwali's lamps" {
  tab = open_menu(address: "/")
  expect tab.count(css(".lamp")) == 18 and tab.count(css(".flag")) == 0
  tab.click(role(:radio, "Friday Market"))
  tab.click("Open the stall")
  expect tab.count(css(".lamp")) == 0 and tab.count(css(".flag")) > 0
}

test "the line is drawn with a figure for each person in it" {
  tab = open_single(:diwali)
  expect tab.count(css(".in-line")) == 0
  while tab.count(css(".in-line")) < 2 and tab.count(css(".hold")) > 0 {
    hold(tab, 1s)
    wait(200ms)
  }

  expect tab.texts(css(".line-length")) == ["2 in line"]
}
