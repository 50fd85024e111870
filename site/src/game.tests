import test_tabs { BrowserTab, becomes_true, css, wait }
import ./playing {
  click_when_ready, hold, open_menu, open_single, sell_one_shell, wait_for_summary,
}

with test_tabs

test "a score is saved under the evening that was played, and no other" {
  set_time_limit(120s)
  played = each(Evening.all)
  tab = open_single(played)
  sell_one_shell(tab)
  expect tab.stored(:local, "records")
    == `{"by_evening":{"` + played.name + `":{"stars":0,"takings":5,"round":1}}}`
}

test "saving keeps the records that another tab has set meanwhile" {
  set_time_limit(120s)
  tab = open_single(:friday)
  tab.store(
    :local,
    "records",
    `{"by_evening":{"tuesday":{"stars":3,"takings":600,"round":30},"friday":{"stars":1,"takings":2,"round":45}}}`,
    is_heard: false,
  )
  sell_one_shell(tab)
  tab.reload()
  expect tab.texts(css(".choice small")) == [
    "Best takings ₹600 · longest round 30",
    "Best takings ₹5 · longest round 45",
    "Up to 6 at once, for two minutes",
  ]
}

test "when frames come slowly the evening slows too, so a stutter can't burst a shell" {
  tab = open_menu(frame_rate: 1)
  tab.click("Open the stall")
  wait(1500ms)
  tab.key_down("space")

  // Each frame counts for a tenth of a second, which is a twelfth of a shell.
  for percent in ["8%", "16%", "25%", "33%", "41%", "50%"] {
    before = tab.texts(css(".percent"))
    expect becomes_true(2s, () => tab.texts(css(".percent")) != before)
    expect tab.texts(css(".percent")) == [percent]
  }
}

// Who is in the circle five seconds into each of two evenings in a row.
fn two_crowds(address: Str) -> List<List<Text>> {
  tab = open_menu(address: address)
  tab.click("Open the stall")
  wait(5s)
  first = tab.texts(css(".tag text"))
  tab.press("p")
  click_when_ready(tab, "Start the evening again")
  wait(5s)
  [first, tab.texts(css(".tag text"))]
}

test "a number in the address, however large or small, always brings the same crowd" {
  crowds = two_crowds("/?crowd={each(7, -5, Int.max_value(), Int.min_value())}")
  expect crowds[0].size == 3 and crowds[0] == crowds[1]
}

test "without one, the crowd is different each time" {
  crowds = two_crowds(each("/", "/?crowd=many"))
  expect crowds[0].size == 3 and crowds[0] != crowds[1]
}

test "the evening goes on after nine, until the last person has left" {
  set_time_limit(120s)
  tab = open_single(:diwali)
  wait(60_500ms)
  expect tab.texts(css(".clock dt, [role=timer]")) == ["Open until 9", "8:00 pm"]
  expect tab.attribute(css(".sands span"), "style") == "width: 50%;"

  // Gurdeep steps up at 8:51, and waits 13 seconds.
  wait(62s)
  expect tab.texts(css(".clock dt, [role=timer]")) == ["Last plates", "9:02 pm"]
  expect tab.attribute(css(".sands span"), "style") == "width: 100%;"
  expect tab.texts(css(".slip strong")) == ["Priya", "Pinky", "Imran", "Yusuf", "Farida"]
  expect tab.stored(:local, "records") is none

  // He takes 10.8 seconds over a brimming shell, and then waits 8.
  hold(tab, 1300ms)
  wait_for_summary(tab, within: 20s)
  expect tab.texts(css(".summary header p")) == ["Diwali Night"]
  expect tab.texts(css(".sums dd")) == ["₹5", "₹0", "₹5"]
  expect tab.texts(css("figcaption span")) == ["7:00 pm", "Your round, which reached 1", "9:22 pm"]
}

test "a hold that a stutter cuts short isn't taken for a tap" {
  tab = open_single(:tuesday)
  wait(1s)
  tab.set_frame_rate(1)
  hold(tab, 700ms)
  expect tab.texts(css(".bubble text")) == []

  // She would have minded one.
  tab.press("space")
  expect tab.texts(css(".bubble text")) == ["Hey, my turn!"]
}

// Kavya has been ready for long enough to complain of any skip.
fn ready_at(rate: Int) -> BrowserTab {
  tab = open_single(:tuesday)
  wait(800ms)
  tab.set_frame_rate(rate)
  tab
}

test "at any frame rate, a press skips just when it took under 0.2 seconds" {
  set_time_limit(120s)
  (key, delay) = each(("space", 0), ("enter", 130), ("space", 290))
  rate = each(1, 10, 60)
  length = each(0, 199, 200, 350)
  tab = ready_at(rate)
  wait(Duration.from_ms(delay))
  tab.key_down(key)
  wait(Duration.from_ms(length))
  tab.key_up(key)
  expect tab.is_visible("Hey, my turn!") == (length < 200)
  if length < 200 { expect tab.count(css(".waiting-shell")) == 0 }
  if length >= 350 and rate >= 10 { expect tab.count(css(".waiting-shell")) == 1 }
}

test "the mouse is timed in the same way" {
  set_time_limit(120s)
  (rate, length) = each((1, 500), (10, 190))
  tab = ready_at(rate)
  wait(250ms)
  tab.hover(css(".stage"))
  tab.pointer_down()
  wait(Duration.from_ms(length))
  tab.pointer_up()
  expect tab.is_visible("Hey, my turn!") == (length < 200)
}
