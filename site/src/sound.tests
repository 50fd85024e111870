import test_tabs { open_tab, wait }
import ./playing { eaten_by, hold }

with test_tabs

test "the sound starts on, muting is remembered, and M undoes it" {
  tab = open_tab("/?crowd=1")
  tab.click("Open the stall")
  wait(100ms)
  hold(tab, 500ms)
  wait(100ms)
  expect eaten_by(tab, "kavya") == 1
  tab.click("Mute")
  tab.reload()
  tab.click("Open the stall")
  expect tab.is_visible("Unmute")
  tab.press("m")
  expect tab.is_visible("Mute")
}
