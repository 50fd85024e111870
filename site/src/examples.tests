// Quiet Tuesday with crowd 1, played by the clock. README.md's example is the first of these.
import test_tabs { BrowserTab, css, wait }
import ./playing { numbers, open_single, wait_for_summary }

with test_tabs

// Begins a press of Space `count` times, once in each `period`. A tap has a `length` of 0.
fn keep_time(tab: BrowserTab, count: Int, length: Duration, period: Duration) {
  for _ in 0..count {
    tab.key_down("space")
    wait(length)
    tab.key_up("space")
    wait(period - length)
  }
}

fn open_tuesday_at(time: Duration) -> BrowserTab {
  tab = open_single(:tuesday)
  wait(time)
  tab
}

// The heading, the stars and how many bills there are.
fn verdict(tab: BrowserTab) -> (Text, Int, Int) {
  (tab.texts(css("h1"))[0], tab.count(css(".won")), tab.count(css("tbody tr")))
}

// The shells, the tips and the takings.
fn sums(tab: BrowserTab) -> List<Int> { numbers(tab, ".sums dd") }

// The takings, the longest round and the further plates.
fn score(tab: BrowserTab) -> List<Int> { numbers(tab, ".goal-list b") }

// The lesson's first sentence.
fn lesson(tab: BrowserTab) -> Text { tab.texts(css(".lesson"))[0].cut('.').0 }

test "one shell for Kavya takes ₹5, and everyone walks off" {
  set_time_limit(120s)
  tab = open_tuesday_at(100ms)
  tab.key_down("space")
  wait(900ms)
  expect tab.texts(css(".percent")) == ["75%"]
  tab.key_up("space")
  wait_for_summary(tab)
  expect tab.texts(css("tbody tr")).has("Kavya 1 0 ₹5 ₹0 Walked off")
  expect verdict(tab) == ("A soggy sort of evening", 0, 11)
  expect sums(tab) == [5, 0, 5] and score(tab) == [5, 1, 0]
  expect lesson(tab) == "11 people walked off"
}

test "a hold of 0.9 seconds in every 1.5 earns two stars" {
  set_time_limit(120s)
  tab = open_tuesday_at(100ms)
  keep_time(tab, 21, 900ms, 1500ms)

  // It's 31.6 seconds. Remarks are in the order of the places, and Meena's is before Kavya's.
  expect tab.texts(css(".slip strong")) == ["Meena", "Kavya"]
  expect tab.texts(css(".bubble text")) == ["I've had better.", "Bas! I'm full."]
  keep_time(tab, 67, 900ms, 1500ms)

  // It's 132.1 seconds.
  expect tab.texts(css(".slip:first-child strong, .bubble text")) == ["Good night!", "Dara"]
  while tab.count(css(".hold")) > 0 { keep_time(tab, 1, 900ms, 1500ms) }
  expect verdict(tab) == ("Word is getting round", 2, 10)
  expect sums(tab) == [395, 63, 458] and score(tab) == [458, 30, 8]
  expect lesson(tab) == "5 shells went soggy"
}

test "a hold of 0.3 seconds in every 2 earns one star, and no tips" {
  set_time_limit(120s)
  tab = open_tuesday_at(100ms)
  while tab.count(css(".hold")) > 0 { keep_time(tab, 1, 300ms, 2s) }
  expect verdict(tab).0 == "Finding the rhythm" and verdict(tab).1 == 1
  expect sums(tab) == [225, 0, 225] and score(tab)[1] == 33
  expect numbers(tab, "tbody tr > :nth-child(3)").sum() == 1
  expect tab.count(css("td", text: "Walked off")) == 1

  // A soggy shell wins a tie.
  expect lesson(tab) == "1 shell went soggy"
}

test "skipping is the lesson once it's as common as walking off" {
  set_time_limit(120s)
  (taps, words) =
    each((11, "You skipped someone who was ready 11 times"), (10, "11 people walked off"))
  tab = open_tuesday_at(1s)
  keep_time(tab, taps, 0ms, 500ms)
  wait_for_summary(tab)
  expect sums(tab) == [0, 0, 0] and tab.count(css(".round-chart")) == 0
  expect lesson(tab) == words
}

test "a hold of 2 seconds bursts its shell, unless it began with nobody at the stall" {
  set_time_limit(120s)
  tab = open_tuesday_at(1s)
  var for_nobody = 0
  for _ in 0..18 {
    if tab.count(css(".eater")) == 0 { for_nobody += 1 }
    keep_time(tab, 1, 2s, 2500ms)
  }

  wait_for_summary(tab)
  expect for_nobody == 6 and sums(tab) == [0, 0, 0]
  expect lesson(tab) == "12 shells burst in your hand"
}

test "a hold that begins with nobody at the stall does nothing for someone who then steps up" {
  tab = open_tuesday_at(16s)
  expect tab.texts(css(".hold > *")) == ["Catch your breath", "Nobody needs a shell just now"]
  tab.key_down("space")
  wait(6500ms)
  expect tab.texts(css(".tag text")) == ["Bheem"] and tab.count(css(".percent")) == 0
  tab.key_up("space")
  expect tab.count(css(".bubble, .toss, .waiting-shell")) == 0
  expect tab.texts(css(".hold strong")) == ["Hold to fill for Bheem"]
  tab.key_down("space")
  wait(600ms)
  expect tab.texts(css(".percent, .hold > *"))
    == ["50%", "Keep pouring…", "Bheem likes it up to the line"]
}
