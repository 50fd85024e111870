import test_tabs { css, open_tab, role, wait }
import ../playing { click_when_ready, open_stall }

with test_tabs

test "asking for help pauses the game, which is still paused afterward" {
  tab = open_stall()
  tab.press("?")
  expect tab.is_visible("Who's who")
  wait(5s)
  tab.click("Close")
  expect tab.is_visible("Chai break")
  click_when_ready(tab, "Carry on")
  expect tab.texts(role(:timer)) == ["7:00 pm"]
}

test "the help gives each kind's own figures" {
  tab = open_tab("/")
  tab.click("How to play")
  expect tab.texts(css(".cast li:nth-child(4) div > *")) == [
    "Aunties",
    "Up to 2 plates of 4",
    "Like them 80% full",
    "Chew a full one 7.2 s",
    "Then wait 6.0 s",
  ]
  tab.press("escape")
  expect not tab.is_visible("Who's who") and not tab.is_visible("Chai break")
}

test "the help has the figures of every kind besides the aunties" {
  (row, plates, standard, chewing, patience) = each(
    (1, "2 plates of 3", 50, "6.0", "5.0"),
    (2, "3 plates of 5", 60, "3.4", "4.5"),
    (3, "2 plates of 4", 65, "3.0", "3.4"),
    (5, "2 plates of 3", 55, "10.8", "8.0"),
    (6, "3 plates of 6", 75, "2.4", "4.6"),
  )
  tab = open_tab("/")
  tab.click("How to play")
  expect tab.texts(css(".cast li:nth-child({row}) span")) == [
    "Up to {plates}",
    "Like them {standard}% full",
    "Chew a full one {chewing} s",
    "Then wait {patience} s",
  ]
}

test "the help explains the week, with its figures" {
  tab = open_tab("/")
  tab.click("How to play")
  expect tab.texts(css(".week-rules .ware")) == [
    "Big ladle, ₹300. A shell fills in 0.9 s.",
    "Radio, ₹150. Everyone waits 1.5 s longer.",
    "Thick shells, ₹100. Shells stay crisp 0.5 s longer.",
  ]
  for words in [
    "₹50 for each star",
    "Tuesday ₹300, Wednesday ₹450, Thursday ₹600, Friday ₹750, Diwali ₹900",
    "add ₹5 to the tip",
    "“Try tonight again”, on an evening's summary, takes that evening back",
    "The second try stands even if it's worse",
    "a mark 10 higher",
  ] {
    expect tab.has_text(css(".week-rules"), words)
  }
}
