import test_tabs { BrowserTab, becomes_true, css, role, wait }
import ./playing { hold, open_muted }

with test_tabs

// Serves one shell, which is ₹5 and a round of 1, and then lets the evening run out.
fn sell_one_shell(tab: BrowserTab, played: Evening) {
  tab.set_frame_rate(10)
  tab.click(role(:radio, played.title))
  tab.click("Open the stall")
  wait(200ms)
  hold(tab, 1s)
  wait(119s)
  expect becomes_true(20s, () => tab.is_visible("Play again"))
}

test "a score is saved under the evening that was played, and no other" {
  set_time_limit(120s)
  played = each(Evening.all)
  tab = open_muted("/?crowd=1")
  sell_one_shell(tab, played)
  expect tab.stored(:local, "records")
    == `{"by_evening":{"` + played.name + `":{"stars":0,"takings":5,"round":1}}}`
}

test "saving keeps the records that another tab has set meanwhile" {
  set_time_limit(120s)
  tab = open_muted("/?crowd=1")
  tab.store(
    :local,
    "records",
    `{"by_evening":{"tuesday":{"stars":3,"takings":600,"round":30},"friday":{"stars":1,"takings":2,"round":45}}}`,
    is_heard: false,
  )
  sell_one_shell(tab, :friday)
  tab.reload()
  expect tab.texts(css(".choice small")) == [
    "Best takings ₹600 · longest round 30",
    "Best takings ₹5 · longest round 45",
    "Up to 6 at once, for two minutes",
  ]
}
