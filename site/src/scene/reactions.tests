import test_tabs { BrowserTab, css, wait }
import ../playing { hold, open_stall }

with test_tabs

fn remarks(tab: BrowserTab) -> List<Text> { tab.texts(css(".bubble text")) }

test "each mishap gets its own remark, which goes after a moment" {
  tab = open_stall()
  hold(tab, 1200ms)
  expect remarks(tab) == ["Wah!"]
  hold(tab, 1200ms)
  wait(600ms)
  expect remarks(tab) == ["It went soggy!"]
  wait(1500ms)
  expect remarks(tab).is_empty()
  tab.press("space")
  expect remarks(tab) == ["Hey, my turn!"]
  hold(tab, 1900ms)
  expect remarks(tab) == ["Arre, it burst!"]
  wait(1500ms)
  expect remarks(tab) == ["Too slow!"] and tab.count(css(".departure")) == 1
}
