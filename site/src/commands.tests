import test_tabs { css, open_tab, role, wait }

with test_tabs

test "M works while the help is open, and P doesn't" {
  tab = open_tab("/?crowd=1")
  tab.click("Open the stall")
  wait(1500ms)
  for key in ["?", "m", "p"] { tab.press(key) }
  wait(5s)
  expect tab.texts(css("dialog h2")) == ["How to play"] and tab.texts(role(:timer)) == ["7:01 pm"]
  tab.click("Close")
  tab.click("Carry on")
  expect tab.is_visible("Unmute")
}
