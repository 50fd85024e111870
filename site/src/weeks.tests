// Helpers for the page tests of a week.
import json
import test_tabs { BrowserTab, css, open_blank_tab, wait }
import ./rules/week { Week }

// The menu, in a browser that has saved this week.
pub fn open_with(week: Week, address: Str = "/") -> BrowserTab {
  tab = open_blank_tab()
  tab.store(:local, "muted", "true")
  tab.store(:local, "week", json.encode(week))
  tab.visit(address)
  tab.set_frame_rate(10)
  tab
}

pub fn carry_on(tab: BrowserTab) { tab.click(css(".carry-on")) }

pub fn open_shop(week: Week) -> BrowserTab {
  tab = open_with(week)
  carry_on(tab)
  tab
}

pub fn open_evening(week: Week) -> BrowserTab {
  tab = open_shop(week)
  tab.click("Open the stall")
  tab
}

// The evening, the box and the rent.
pub fn tonight(tab: BrowserTab) -> List<Text> { tab.texts(css(".shop h1, .money dd")) }

pub fn week_buttons(tab: BrowserTab) -> List<Text> { tab.texts(css(".week-offer button")) }

pub fn wait_for_summary(tab: BrowserTab) {
  for _ in 0..30 {
    if tab.count(css(".summary")) > 0 { return }
    wait(5s)
  }

  panic("the evening never closed")
}
