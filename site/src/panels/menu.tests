import json
import test_tabs { css, open_blank_tab, open_tab, role, wait }
import ../playing { is_in_view, open_menu }
import ../rules/week { week_after }

with test_tabs

test "the chosen evening is the one that's played, with its own goals" {
  tab = open_tab("/")
  expect tab.is_checked(role(:radio, "Quiet Tuesday"))
  tab.click(role(:radio, "Diwali Night"))
  tab.click("Open the stall")
  expect tab.texts(css(".goals h2")) == ["Diwali Night"]
  expect tab.texts(css(".goals span"))
    == ["Take ₹750", "Reach a round of 50", "Hear “One more plate!” 10 times"]
}

test "Friday has a crowd and goals of its own" {
  tab = open_menu(address: "/")
  expect tab.texts(css(".choice:nth-of-type(2) small")) == ["Up to 5 at once, for two minutes"]
  tab.click(role(:radio, "Friday Market"))
  tab.click("Open the stall")
  expect tab.texts(css(".goals span"))
    == ["Take ₹650", "Reach a round of 40", "Hear “One more plate!” 8 times"]
}

test "the menu gives the chosen evening's targets, and says that stars don't add up" {
  tab = open_menu(address: "/")
  tab.resize(390, 800)
  expect tab.texts(css(".targets li")) == ["Take ₹500", "Round of 25", "6 more plates"]
  tab.click(role(:radio, "Diwali Night"))
  expect tab.texts(css(".targets li")) == ["Take ₹750", "Round of 50", "10 more plates"]
  expect tab.is_visible("Your record is the most stars in one play.")
}

test "the whole menu is in view, from its title to its buttons" {
  set_time_limit(120s)
  tab = open_menu(address: "/")
  tab.click(role(:radio, "Diwali Night"))
  for (width, height) in [(360, 640), (640, 360), (800, 390), (800, 481), (1280, 672)] {
    tab.resize(width, height)
    expect is_in_view(tab, "h1, .targets, .actions", width, height)
  }
}

test "the Space that opens the stall doesn't also skip the first customer" {
  tab = open_tab("/?crowd=1")
  tab.press("space")
  wait(1s)
  expect tab.is_visible("Hold to fill for Kavya") and tab.count(css(".bubble")) == 0
}

test "saved records show beside their own evening" {
  tab = open_blank_tab()
  tab.store(:local, "records", `{"by_evening":{"friday":{"stars":2,"takings":1020,"round":31}}}`)
  tab.visit("/")
  expect tab.texts(css(".choice small")) == [
    "Up to 4 at once, for two minutes",
    "Best takings ₹1,020 · longest round 31",
    "Up to 6 at once, for two minutes",
  ]
  expect tab.count(css(".choice:nth-of-type(2) .won")) == 2 and tab.count(css(".won")) == 2
}

test "records that can't be read don't stop the game" {
  tab = open_blank_tab()
  tab.store(:local, "records", "soggy")
  tab.visit("/")
  tab.click("Open the stall")
  expect tab.is_visible("Takings")
}

test "the whole menu is in view with a week to carry on, and a best week" {
  set_time_limit(120s)
  tab = open_menu(address: "/", saved_week: json.encode(week_after([712])))
  tab.store(:local, "best_week", "1720")
  for (width, height) in [
    (360, 640), (640, 360), (704, 360), (800, 481), (800, 561), (1280, 672), (1280, 784),
  ] {
    tab.resize(width, height)
    expect not tab.overflows_horizontally(css(".menu, .week-offer"))
    expect is_in_view(tab, "h1, .actions, .week-offer", width, height)
  }
}
