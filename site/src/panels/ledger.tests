import test_tabs { css, wait }
import ../playing { open_muted }

with test_tabs

test "a phone shows how each person left, without scrolling sideways" {
  set_time_limit(120s)
  tab = open_muted("/?crowd=1")
  tab.resize(360, 640)
  tab.set_frame_rate(10)
  tab.click("Open the stall")
  wait(121s)
  names = tab.texts(css("tbody tr > :first-child"))
  expect names.size == 11 and names[..3] == ["Kavya", "Golu", "Meena"]
  expect tab.texts(css("tbody tr")) == names.map(name => "{name} 0 0 ₹0 ₹0 Walked off")
  for (width, height) in [(360, 640), (390, 800)] {
    tab.resize(width, height)
    expect tab.bounding_boxes(css("tbody tr > *")).all(cell => cell.x + cell.width <= F64(width))
    expect not tab.overflows_horizontally(css(".ledger"))
  }
}
