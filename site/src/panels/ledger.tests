import test_tabs { BrowserTab, css, wait }
import ../playing { hold, is_within_sides, open_single, wait_for_summary }
import ../rules/evening { Evening }

with test_tabs

test "a phone shows how each person left, without scrolling sideways" {
  set_time_limit(120s)
  tab = open_single(:tuesday)
  tab.resize(360, 640)
  wait_for_summary(tab, within: 121s)
  names = tab.texts(css("tbody tr > :first-child"))
  expect names.size == 11 and names[..3] == ["Kavya", "Golu", "Meena"]
  expect tab.texts(css("tbody tr")) == names.map(name => "{name} 0 0 ₹0 ₹0 Walked off")
  for (width, height) in [(360, 640), (390, 800)] {
    tab.resize(width, height)
    expect tab.bounding_boxes(css("tbody tr > *")).all(cell => cell.x + cell.width <= F64(width))
    expect not tab.overflows_horizontally(css(".ledger"))
  }
}

test "every part of every bill can be read at any width from 360 pixels" {
  set_time_limit(120s)
  tab = open_single(:diwali)

  // Gurdeep has the longest name. He eats a plate after nine, which earns the longest farewell.
  wait(122s)
  for _ in 0..3 {
    hold(tab, 900ms)
    wait(9s)
  }

  wait_for_summary(tab, within: 5s)
  rows = tab.texts(css("tbody tr"))
  expect rows.size == 20 and rows[19] == "Gurdeep 3 0 ₹15 ₹3 Stayed to the end"

  for width in 360..=1280 by 8 {
    tab.resize(width, 640)
    expect not tab.overflows_horizontally(css("html, .summary, .ledger, tbody tr > *"))
    summary = tab.bounding_box(css(".summary"))
    cells = tab.bounding_boxes(css("tbody tr > *"))
    expect cells.size == 120 and cells.all(cell => is_within_sides(cell, summary))
  }
}

// The note is inside the summary's edges, and clear of the lid that hides it.
fn says_more(tab: BrowserTab) -> Bool {
  (summary, note) = (tab.bounding_box(css(".summary")), tab.bounding_box(css(".more")))
  is_inside = summary.y <= note.y and note.y + note.height <= summary.y + summary.height + 0.5
  is_inside and not note.overlaps(tab.bounding_box(css(".lid")))
}

fn is_last_bill_in_view(tab: BrowserTab) -> Bool {
  last = tab.bounding_box(css("tbody tr:last-child"))
  tab.bounding_boxes(css(".summary, .ledger"))
    .all(box => last.y + last.height <= box.y + box.height + 0.5)
}

test "the summary says that there are more bills just while the last is out of view" {
  set_time_limit(120s)
  (evening, bills, fit_a_laptop) = each((Evening.friday, 15, true), (Evening.diwali, 20, false))
  tab = open_single(evening)
  wait_for_summary(tab)
  expect tab.texts(css(".more")) == ["More bills below, {bills} in all"]
  for (width, height) in [(1280, 800), (1280, 500), (900, 700), (360, 640), (640, 360)] {
    tab.resize(width, height)
    tab.scroll_by(css(".summary"), 0.0, -5000.0)
    wait(1s)
    all_fit = fit_a_laptop and height == 800
    expect is_last_bill_in_view(tab) == all_fit and says_more(tab) == not all_fit
    tab.scroll_by(css(".summary"), 0.0, 5000.0)
    wait(1s)
    expect is_last_bill_in_view(tab)

    // Scrolling stops at a whole pixel, so the lid's shadow covers one more.
    expect (tab.bounding_box(css(".more")).y - tab.bounding_box(css(".lid")).y).abs() < 1.0
  }
}
