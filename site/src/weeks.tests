// Helpers for the page tests of a week.
import json
import test_tabs { BrowserTab, css }
import ./playing { open_menu }
import ./rules/people { Person }
import ./rules/plate { Farewell }
import ./rules/week { Week, bill_for, go_on, week_after }

// Wednesday of week 1, with ₹700 in the box, after these people left on Tuesday.
pub fn wednesday_after(leavers: [(Person, Farewell)]) -> Week {
  var week = week_after([])
  go_on(edit week, 1000, leavers.map(((person, farewell)) => bill_for(person, farewell)))
  week
}

pub fn carry_on(tab: BrowserTab) { tab.click(css(".carry-on")) }

// The address has no crowd, so only the week itself can say who comes.
pub fn open_shop(week: Week) -> BrowserTab {
  tab = open_menu(address: "/", saved_week: json.encode(week))
  carry_on(tab)
  tab
}

pub fn open_evening(week: Week) -> BrowserTab {
  tab = open_shop(week)
  tab.click("Open the stall")
  tab
}

// The evening, the box and the rent.
pub fn tonight(tab: BrowserTab) -> List<Text> { tab.texts(css(".shop h1, .money dd")) }

// The regulars, and then the doubters.
pub fn remembered(tab: BrowserTab) -> List<Text> { tab.texts(css(".people dd")) }

pub fn week_buttons(tab: BrowserTab) -> List<Text> { tab.texts(css(".week-offer button")) }

// The summary's buttons.
pub fn buttons(tab: BrowserTab) -> List<Text> { tab.texts(css(".summary .actions button")) }
