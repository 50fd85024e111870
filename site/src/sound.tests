import test_tabs
import ./playing { open_stall }

with test_tabs

test "muting is remembered, and M undoes it" {
  tab = open_stall()
  tab.click("Mute")
  tab.reload()
  tab.click("Open the stall")
  expect tab.is_visible("Unmute")
  tab.press("m")
  expect tab.is_visible("Mute")
}
