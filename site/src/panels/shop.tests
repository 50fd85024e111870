import json
import test_tabs { BrowserTab, css, open_tab, role, wait }
import ../playing { advice, click_when_ready, wait_for_summary }
import ../rules/week { week_after }
import ../weeks { carry_on, open_evening, open_shop, tonight }

with test_tabs

const ladle = "Buy Big ladle, ₹300"
const radio = "Buy Radio, ₹150"
const thick_shells = "Buy Thick shells, ₹100"

fn on_sale(tab: BrowserTab) -> List<Text> { tab.texts(css(".wares [aria-disabled=false]")) }

fn box(tab: BrowserTab) -> Text { tonight(tab)[1] }

// How many big ladles, radios and heaps of thick shells are on the stall.
fn drawn(tab: BrowserTab) -> List<Int> {
  [".ladle.big", ".radio", ".thick .basket"].map(part => tab.count(css(part)))
}

test "nothing can be bought from an empty box" {
  tab = open_shop(week_after([]))
  expect tab.texts(css(".wares li > *")) == [
    "Big ladle", "A shell fills in 0.9 s", "Buy ₹300",
    "Radio", "Everyone waits 1.5 s longer", "Buy ₹150",
    "Thick shells", "Shells stay crisp 0.5 s longer", "Buy ₹100",
  ]
  for button in [ladle, radio, thick_shells] { tab.press_in(button, "enter") }
  expect on_sale(tab) == [] and box(tab) == "₹0" and drawn(tab) == [0, 0, 0]
}

test "each thing is bought once, if the box covers it, and is still there after a reload" {
  tab = open_shop(week_after([712]))
  expect on_sale(tab) == ["Buy ₹300", "Buy ₹150", "Buy ₹100"]
  tab.click(ladle)
  expect box(tab) == "₹112" and on_sale(tab) == ["Buy ₹100"] and drawn(tab) == [1, 0, 0]
  expect tab.is_focused("Big ladle, bought")
  for button in [radio, "Big ladle, bought"] { tab.press_in(button, "enter") }
  expect box(tab) == "₹112"
  tab.click(thick_shells)
  expect box(tab) == "₹12"
  tab.reload()
  carry_on(tab)
  expect tonight(tab) == ["Wednesday", "₹12", "₹450"] and drawn(tab) == [1, 0, 1]
  expect tab.texts(css(".wares button")) == ["Bought", "Buy ₹150", "Bought"]
}

test "the big ladle fills a shell in 0.9 seconds, but only in its week" {
  tab = open_shop(week_after([712]))
  tab.set_frame_rate(100)
  tab.click(ladle)
  for (is_week, halfway) in [(true, 450ms), (false, 600ms)] {
    tab.click("Open the stall")
    expect drawn(tab) == [if is_week { 1 } else { 0 }, 0, 0]
    wait(100ms)
    tab.key_down("space")
    wait(halfway)
    expect tab.texts(css(".percent")) == ["50%"]
    wait(halfway)
    expect tab.texts(css(".percent")) == ["100%"] and advice(tab) == ["Release now!"]
    tab.key_up("space")
    tab.press("p")
    click_when_ready(tab, "Give up for tonight")
  }
}

test "with the radio, Usha's ring lasts 12.5 seconds and not 11" {
  (has_radio, patience) = each((false, 11_000), (true, 12_500))
  tab = open_shop(week_after([712]))
  tab.set_frame_rate(100)
  if has_radio { tab.click(radio) }
  tab.click("Open the stall")
  expect drawn(tab) == [0, if has_radio { 1 } else { 0 }, 0]
  wait(Duration.from_ms(patience / 2))
  expect tab.attribute(css("[data-person=usha] .timer"), "stroke-dasharray") == "500 1000"
  wait(Duration.from_ms(patience / 2 - 10))
  expect tab.count(css("[data-person=usha]")) == 1
  wait(10ms)
  expect tab.count(css("[data-person=usha]")) == 0
}

test "a tab that hasn't heard of a purchase can't spend the same money, or pay twice" {
  var week = week_after([712])
  tab = open_shop(week)
  week.buy(:ladle)
  tab.store(:local, "week", json.encode(week), is_heard: false)
  tab.click(each(ladle, radio))
  expect box(tab) == "₹112" and tab.stored(:local, "week") == json.encode(week)
}

test "what another tab buys during an evening stays bought, and the evening still counts" {
  set_time_limit(120s)
  first = open_evening(week_after([1000]))
  second = open_tab("/")
  carry_on(second)
  second.click(radio)
  wait_for_summary(first)
  expect first.texts(css(".cash-box dd")) == ["₹550", "+₹0", "+₹0", "−₹450", "₹100"]
  expect tonight(second) == ["Thursday", "₹100", "₹600"] and drawn(second) == [0, 1, 0]
}

test "an evening that's started again has what another tab has bought for it" {
  first = open_evening(week_after([1000]))
  first.press("p")
  second = open_tab("/")
  carry_on(second)
  second.click(radio)
  expect drawn(first) == [0, 0, 0]
  click_when_ready(first, "Start the evening again")
  expect drawn(first) == [0, 1, 0]
}

test "if the browser can't save, the page says so, and a reload goes back to the last save" {
  tab = open_shop(week_after([712]))
  expect tab.texts(role(:alert)).join("") == ""
  tab.set_storage_full(true)
  tab.click(ladle)
  expect box(tab) == "₹112" and tab.texts(role(:alert)).join("").contains("save")
  tab.reload()
  carry_on(tab)
  expect box(tab) == "₹412" and drawn(tab) == [0, 0, 0]
}
