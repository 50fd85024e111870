import test_tabs { css }
import ./playing { open_muted }

with test_tabs

test "the controls fit a phone, whichever way it's held" {
  (width, height) = each((360, 640), (740, 360))
  tab = open_muted("/")
  tab.resize(width, height)
  tab.click("Open the stall")
  for part in [".hold", ".stage", ".top-bar dl", ".top-bar button:last-child"] {
    box = tab.bounding_box(css(part))
    expect box.x >= 0.0 and box.x + box.width <= F64(width)
    expect box.y >= 0.0 and box.y + box.height <= F64(height)
  }
}

test "the menu and the dialogs need no sideways scrolling" {
  (width, height) = each((360, 640), (640, 360))
  tab = open_muted("/")
  tab.resize(width, height)
  expect not tab.overflows_horizontally(css(".menu"))
  tab.click("Open the stall")
  for key in ["p", "?"] {
    tab.press(key)
    expect not tab.overflows_horizontally(css("dialog"))
  }
}

test "no run of clicks and keys breaks the page" {
  set_time_limit(120s)
  tab = open_muted("/")
  tab.set_frame_rate(10)
  tab.run_random_steps(60)
}
