import test_tabs { css, role, wait }
import ./playing { Screen, click_when_ready, open_at, open_stall }

with test_tabs

test "M works while the help is open, and P doesn't" {
  tab = open_stall(has_sound: true)
  wait(1500ms)
  for key in ["?", "m", "p"] { tab.press(key) }
  wait(5s)
  expect tab.texts(css("dialog h2")) == ["How to play"] and tab.texts(role(:timer)) == ["7:01 pm"]
  tab.click("Close")
  click_when_ready(tab, "Carry on")
  expect tab.is_visible("Unmute")
}

test "on every screen, with or without the help, M changes the sound and nothing else" {
  set_time_limit(120s)
  tab = open_at(each(Screen.all))
  for has_help in [false, true] {
    if has_help { tab.press("?") }
    expect tab.is_visible("Who's who") == has_help
    headings = tab.texts(css("h1, h2"))
    for saved in ["false", "true"] {
      tab.press("m")
      expect tab.stored(:local, "muted") == saved and tab.texts(css("h1, h2")) == headings
    }
  }
}

test "no key but M does anything behind the help, wherever the focus is" {
  set_time_limit(120s)
  tab = open_at(each(Screen.all))
  tab.press("?")
  for has_clicked in [false, true] {
    if has_clicked { tab.click(css("dialog h2")) }
    before = tab.screen()
    for command in all.filter(command => command.id != :mute) {
      tab.press(command.keys)
      wait(2s)
      expect tab.screen() == before
    }
  }
}
