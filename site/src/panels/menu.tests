import test_tabs { css, open_blank_tab, open_tab, role, wait }
import ../playing { open_muted }

with test_tabs

test "the chosen evening is the one that's played, with its own goals" {
  tab = open_tab("/")
  expect tab.is_checked(role(:radio, "Quiet Tuesday"))
  tab.click(role(:radio, "Diwali Night"))
  tab.click("Open the stall")
  expect tab.texts(css(".goals h2")) == ["Diwali Night"]
  expect tab.texts(css(".goals span"))
    == ["Take ₹750", "Reach a round of 50", "Hear “One more plate!” 10 times"]
}

test "Friday has a crowd and goals of its own" {
  tab = open_muted("/")
  expect tab.texts(css(".choice:nth-of-type(2) small")) == ["Up to 5 at once, for two minutes"]
  tab.click(role(:radio, "Friday Market"))
  tab.click("Open the stall")
  expect tab.texts(css(".goals span"))
    == ["Take ₹650", "Reach a round of 40", "Hear “One more plate!” 8 times"]
}

test "the Space that opens the stall doesn't also skip the first customer" {
  tab = open_tab("/?crowd=1")
  tab.press("space")
  wait(1s)
  expect tab.is_visible("Hold to fill for Kavya") and tab.count(css(".bubble")) == 0
}

test "saved records show beside their own evening" {
  tab = open_blank_tab()
  tab.store(:local, "records", `{"by_evening":{"friday":{"stars":2,"takings":1020,"round":31}}}`)
  tab.visit("/")
  expect tab.texts(css(".choice small")) == [
    "Up to 4 at once, for two minutes",
    "Best takings ₹1,020 · longest round 31",
    "Up to 6 at once, for two minutes",
  ]
  expect tab.count(css(".choice:nth-of-type(2) .won")) == 2 and tab.count(css(".won")) == 2
}

test "records that can't be read don't stop the game" {
  tab = open_blank_tab()
  tab.store(:local, "records", "soggy")
  tab.visit("/")
  tab.click("Open the stall")
  expect tab.is_visible("Takings")
}
