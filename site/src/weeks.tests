// Helpers for the page tests of a week.
import json
import test_tabs { BrowserTab, css, open_blank_tab, wait }
import ./playing { hold }
import ./rules/people { Person }
import ./rules/plate { Farewell }
import ./rules/week { Week, bill_for, go_on, week_after }

// Wednesday of week 1, with ₹700 in the box, after these people left on Tuesday.
pub fn wednesday_after(leavers: [(Person, Farewell)]) -> Week {
  var week = week_after([])
  go_on(edit week, 1000, leavers.map(((person, farewell)) => bill_for(person, farewell)))
  week
}

// The menu, in a browser that has saved this week.
pub fn open_with(week: Week, address: Str = "/") -> BrowserTab {
  tab = open_blank_tab()
  tab.store(:local, "muted", "true")
  tab.store(:local, "week", json.encode(week))
  tab.visit(address)
  tab.set_frame_rate(10)
  tab
}

// The same on a touch screen. A single evening, or a new week, has crowd 1.
pub fn open_on_phone(saved: Str?, width: Int, height: Int) -> BrowserTab {
  tab = open_blank_tab()
  tab.add_touch_screen()
  tab.resize(width, height)
  tab.store(:local, "muted", "true")
  tab.store(:local, "week", saved)
  tab.visit("/?crowd=1")
  tab.set_frame_rate(10)
  tab
}

pub fn carry_on(tab: BrowserTab) { tab.click(css(".carry-on")) }

pub fn open_shop(week: Week) -> BrowserTab {
  tab = open_with(week)
  carry_on(tab)
  tab
}

pub fn open_evening(week: Week) -> BrowserTab {
  tab = open_shop(week)
  tab.click("Open the stall")
  tab
}

// The evening, the box and the rent.
pub fn tonight(tab: BrowserTab) -> List<Text> { tab.texts(css(".shop h1, .money dd")) }

// The regulars, and then the doubters.
pub fn remembered(tab: BrowserTab) -> List<Text> { tab.texts(css(".people dd")) }

pub fn week_buttons(tab: BrowserTab) -> List<Text> { tab.texts(css(".week-offer button")) }

// The summary's buttons.
pub fn buttons(tab: BrowserTab) -> List<Text> { tab.texts(css(".summary .actions button")) }

// Serves one shell, which takes ₹5, and lets the evening run out.
pub fn sell_one_shell(tab: BrowserTab) {
  wait(200ms)
  hold(tab, 1s)
  wait_for_summary(tab)
}

// Waits out its first second too, so that its buttons can be clicked.
pub fn wait_for_summary(tab: BrowserTab) {
  for _ in 0..30 {
    if tab.count(css(".summary")) > 0 { return wait(1s) }
    wait(5s)
  }

  panic("the evening never closed")
}
