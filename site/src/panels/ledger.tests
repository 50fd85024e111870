import test_tabs { css, role, wait }
import ../playing { hold, is_within_sides, open_muted }

with test_tabs

test "a phone shows how each person left, without scrolling sideways" {
  set_time_limit(120s)
  tab = open_muted("/?crowd=1")
  tab.resize(360, 640)
  tab.set_frame_rate(10)
  tab.click("Open the stall")
  wait(121s)
  names = tab.texts(css("tbody tr > :first-child"))
  expect names.size == 11 and names[..3] == ["Kavya", "Golu", "Meena"]
  expect tab.texts(css("tbody tr")) == names.map(name => "{name} 0 0 ₹0 ₹0 Walked off")
  for (width, height) in [(360, 640), (390, 800)] {
    tab.resize(width, height)
    expect tab.bounding_boxes(css("tbody tr > *")).all(cell => cell.x + cell.width <= F64(width))
    expect not tab.overflows_horizontally(css(".ledger"))
  }
}

test "every part of every bill can be read at any width from 360 pixels" {
  set_time_limit(120s)
  tab = open_muted("/?crowd=1")
  tab.set_frame_rate(10)
  tab.click(role(:radio, "Diwali Night"))
  tab.click("Open the stall")

  // Gurdeep has the longest name. He eats a plate after nine, which earns the longest farewell.
  wait(122s)
  for _ in 0..3 {
    hold(tab, 900ms)
    wait(9s)
  }

  wait(5s)
  rows = tab.texts(css("tbody tr"))
  expect rows.size == 20 and rows[19] == "Gurdeep 3 0 ₹15 ₹3 Stayed to the end"

  for width in 360..=1280 by 8 {
    tab.resize(width, 640)
    expect not tab.overflows_horizontally(css("html, .summary, .ledger, tbody tr > *"))
    summary = tab.bounding_box(css(".summary"))
    cells = tab.bounding_boxes(css("tbody tr > *"))
    expect cells.size == 120 and cells.all(cell => is_within_sides(cell, summary))
  }
}
