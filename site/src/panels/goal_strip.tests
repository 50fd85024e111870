import test_tabs { BrowserTab, css, role, wait }
import ../playing { eaten_by, hold, is_in_view, numbers, open_single, take_advised_turn }

with test_tabs

test "a phone shows the takings, the longest round and the plates asked for" {
  tab = open_single(:tuesday)
  tab.resize(390, 800)
  hold(tab, 900ms)
  wait(1080ms)
  expect tab.texts(css(".goal-strip small")) == ["Takings", "Longest round", "More plates"]
  expect tab.texts(css(".goal-strip b")) == ["₹0 of ₹500", "1 of 25", "0 of 6"]
  wait(6s)
  expect tab.count(css("[data-person=kavya]")) == 0 and tab.texts(css(".round .length")) == ["0"]
  expect tab.texts(css(".goal-strip b")) == ["₹5 of ₹500", "1 of 25", "0 of 6"]
  expect tab.count(role(:img, "Not met")) == 3
}

// What the strip should say of this score on Friday, and which of those goals are met.
fn friday_goals(score: [Int]) -> (List<Text>, List<Text>) {
  figures: List<Text> = ["₹{score[0]} of ₹650", "{score[1]} of 40", "{score[2]} of 8"]
  met = [0, 1, 2].filter(goal => score[goal] >= [650, 40, 8][goal])
  (figures, met.map(goal => figures[goal]))
}

fn shown_goals(tab: BrowserTab) -> (List<Text>, List<Text>) {
  (tab.texts(css(".goal-strip b")), tab.texts(css(".goal-strip .met:has([aria-label=Met]) b")))
}

test "the goals agree with the wide panel and the top bar all evening, and then with the summary" {
  set_time_limit(5m)
  tab = open_single(:friday)
  tab.resize(390, 800)
  var shown = shown_goals(tab)
  while tab.count(css(".hold")) > 0 {
    shown = shown_goals(tab)
    tab.resize(1280, 800)
    score = numbers(tab, ".goals b")
    tab.resize(390, 800)
    expect shown == friday_goals(score)
    expect score[0] == numbers(tab, ".takings dd")[0]
    expect score[1] >= numbers(tab, ".round .length")[0]

    // The player stops at the first star, so the last to leave has nothing to add.
    if shown.1.is_empty() { take_advised_turn(tab) } else { wait(1s) }
  }

  expect shown == friday_goals(numbers(tab, ".goal-list b"))
  expect tab.count(css(".won")) == shown.1.size and 0 < shown.1.size < 3
}

test "a finger on the goals fills a shell" {
  tab = open_single(:tuesday)
  tab.resize(390, 800)
  tab.finger_down(css(".goal-strip"), 100.0, 15.0)
  wait(450ms)

  // A finger that slides mustn't be taken for a scroll.
  tab.finger_move(css(".goal-strip"), 160.0, 25.0)
  wait(450ms)
  tab.finger_up()
  wait(200ms)
  expect eaten_by(tab, "kavya") == 1
}

// Some phones and tablets, and the sizes on either side of each change in the layout.
const sizes = [
  (360, 640), (390, 800), (559, 640), (768, 1024), (1024, 768), (1119, 482), (1119, 1400),
  (640, 360), (800, 390), (640, 480), (640, 481), (1120, 360), (1120, 480), (1120, 481),
  (1120, 482), (1120, 1400), (1280, 800), (2560, 360), (2560, 1440),
]

test "the goals are on screen once and cover nothing, with a full circle in any window" {
  set_time_limit(5m)
  tab = open_single(:diwali)
  tab.resize(390, 800)
  for _ in 0..100 {
    if tab.count(css(".eater")) < 6 { hold(tab, 1s) }
  }

  expect tab.count(css(".eater")) == 6
  for (width, height) in sizes {
    tab.resize(width, height)
    goals = tab.bounding_box(css(".goal-strip, .goals"))
    expect is_in_view(tab, ".goal-strip, .goals", width, height)
    expect tab.texts(css(".goal-strip li, .goals li")).size == 3
    expect not tab.overflows_horizontally(css("html, .goal-strip, .goals"))
    others = tab.bounding_boxes(css(".eater, .timer, .tag, button, .top-bar dl"))
    expect not others.any(other => other.overlaps(goals))
    expect tab.is_visible(css(".goals")) == (width >= 1120 and height >= 482)
  }
}
