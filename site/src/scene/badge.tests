import test_tabs { css, wait }
import ../playing { advice, click_when_ready, part_of, wait_for_summary }
import ../rules/plate { Farewell }
import ../weeks { carry_on, open_evening, open_shop, remembered, wednesday_after }

with test_tabs

test "the shop lists the regulars and the doubters, and their name tags have badges" {
  tab = open_shop(wednesday_after([(:usha, :full), (:tara, :fed_up), (:dara, :closing_time)]))
  expect remembered(tab) == ["Dara, Usha", "Tara"]
  tab.click("Open the stall")
  wait(5s)
  expect tab.texts(css(".tag text")) == ["Priya", "Usha", "Tara"]
  badges = ["priya", "usha", "tara"].map(name => {
    ["Regular", "Doubter"]
      .filter(label => tab.count(part_of(name, "[aria-label={label}]")) == 1)
      .join("")
  })

  expect badges == ["", "Regular", "Doubter"]
}

test "the dotted line, the advice and the heart follow the person" {
  // Usha's kind like a shell 80% full. The line is at 62 when empty, and rises 1.16 for each
  // percent.
  (farewell, line, words, hearts) = each(
    (Farewell.full, "M-63 -30.8 H63", "Release to serve Usha", 1),
    (Farewell.unimpressed, "M-63 -42.4 H63", "Keep pouring…", 0),
  )
  tab = open_evening(wednesday_after([(:usha, farewell)]))
  tab.set_frame_rate(100)
  wait(100ms)
  expect tab.attribute(css(".liking"), "d") == line
  tab.key_down("space")
  wait(1020ms)
  expect tab.texts(css(".percent")) == ["85%"] and advice(tab) == [words]
  tab.key_up("space")
  wait(20ms)
  expect tab.count(part_of("usha", ".dot.eaten")) == 1
  expect tab.count(part_of("usha", ".heart")) == hearts
}

test "an evening's bills decide how its people come back, and a new week forgets them" {
  set_time_limit(120s)
  tab = open_evening(wednesday_after([(:usha, :full), (:kavya, :full)]))
  wait_for_summary(tab)
  names = tab.texts(css("tbody tr > :first-child"))
  tab.reload()
  carry_on(tab)

  // Kavya isn't in Wednesday's crowd, and everyone who is walks off.
  expect names.has("Usha") and remembered(tab) == ["Kavya", names.sorted().join(", ")]
  for button in ["Menu", "New week", "Replace it"] { click_when_ready(tab, button) }
  expect remembered(tab) == ["Nobody", "Nobody"]
}
