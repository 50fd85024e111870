import test_tabs { BrowserTab, css, open_tab, wait }
import ./playing { Screen, click_when_ready, eaten_by, feed, hold, open_at, open_menu, open_stall }

with test_tabs

test "the sound starts on, muting is remembered, and M undoes it" {
  tab = open_stall(has_sound: true)
  hold(tab, 500ms)
  wait(100ms)
  expect eaten_by(tab, "kavya") == 1
  tab.click("Mute")
  tab.reload()
  tab.click("Open the stall")
  expect tab.is_visible("Unmute")
  tab.press("m")
  expect tab.is_visible("Mute")
}

// This keeps the time at which each note starts. Like a browser, it's silent until it's woken.
type Listener { is_awake: Bool = false, starts: List<Moment> = [] }

Listener is Speaker {
  fn wake(edit self) { @is_awake = true }

  fn start(edit self, _note: Note) {
    if @is_awake { @starts.push(Clock.now()) }
  }
}

test "M silences a shell's notes, and M again brings them back" with Speaker = Listener {} {
  tab = open_stall(has_sound: true)
  for index, is_heard in [true, false, true] {
    since = Clock.now()
    feed(tab, "kavya", 900ms)
    expect eaten_by(tab, "kavya") == index + 1
    wait(500ms)
    expect Speaker.starts.any(start => start >= since) == is_heard
    tab.press("m")
  }
}

test "muting in the middle of a tune stops the rest of it" with Speaker = Listener {} {
  mutes = each(false, true)
  tab = open_stall(has_sound: true)

  // The shell bursts at 1.8 seconds, to three notes that are 0.1 seconds apart.
  hold(tab, 1830ms)
  if mutes { tab.press("m") }
  since = Clock.now()
  wait(1s)
  rest = Speaker.starts.filter(start => start > since)
  expect if mutes { rest.is_empty() } else { rest.size == 2 and rest[1] - rest[0] == 100ms }
}

test "a tune isn't cut short by the next one" with Speaker = Listener {} {
  tab = open_stall(has_sound: true)
  hold(tab, 1830ms)
  since = Clock.now()

  // The burst has two notes to go, and skipping someone who's ready has three of its own.
  tab.press("space")
  wait(1s)
  expect Speaker.starts.count(start => start >= since) == 5
}

type Switch = key | button | other_tab

fn set_muted(tab: BrowserTab, switch: Switch, is_muted: Bool) {
  match switch {
    :key => tab.press("m")
    :button => tab.click(if is_muted { "Mute" } else { "Unmute" })
    :other_tab => tab.store(:local, "muted", "{is_muted}")
  }
}

test "no note starts while the game is muted, whenever and however that is"
    with Speaker = Listener {} {
  set_time_limit(120s)
  (switch, sounding) =
    each((Switch.key, 50ms), (Switch.key, 190ms), (Switch.button, 110ms), (Switch.other_tab, 150ms))
  tab = open_stall(has_sound: true)
  tab.set_frame_rate(50)

  // The sound goes off and on five times in each pour, through plates, mishaps and departures.
  for _ in 0..20 {
    tab.key_down("space")
    for _ in 0..5 {
      wait(sounding)
      set_muted(tab, switch, true)
      muted_at = Clock.now()
      wait(220ms - sounding)
      expect not Speaker.starts.any(start => muted_at < start <= Clock.now())
      set_muted(tab, switch, false)
    }

    tab.key_up("space")
  }

  expect Speaker.starts.size >= 20
}

// Carries on from a pause and serves Kavya. Gives how many notes start as it pours, and afterward.
fn notes_after_pause(tab: BrowserTab, by_key: Bool, notes: fn() -> Int) -> (Int, Int) {
  if by_key { tab.press("p") } else { click_when_ready(tab, "Carry on") }
  before = notes()
  tab.key_down("space")
  wait(900ms)
  poured = notes()
  tab.key_up("space")
  wait(500ms)
  expect eaten_by(tab, "kavya") == 1
  (poured - before, notes() - poured)
}

// A second tab would share the Listener and wake it, so these tests only store what its M would.
test "a tab that another tab unmutes has the same notes as one that was never muted"
    with Speaker = Listener {} {
  (by_key, is_unmuted) = (each(false, true), each(true, false))
  tab = open_menu(frame_rate: 60)
  tab.click("Open the stall")
  tab.press("p")
  if is_unmuted { set_muted(tab, :other_tab, false) }
  heard = notes_after_pause(tab, by_key, () => Speaker.starts.size)
  tab.close()
  never_muted = open_tab("/?crowd=1", browser: "another")
  never_muted.click("Open the stall")
  never_muted.press("p")
  usual = notes_after_pause(never_muted, by_key, () => Speaker.starts.size)
  expect usual.0 > 0 and usual.1 > 0 and heard == if is_unmuted { usual } else { (0, 0) }
}

test "whenever another tab unmutes, and however play goes on, the next shell is heard"
    with Speaker = Listener {} {
  set_time_limit(120s)
  (screen, way) = each(
    (Screen.menu, "Open the stall"),
    (:shop, "Open the stall"),
    (:playing, ""),
    (:paused, "Carry on"),
    (:paused, "Start the evening again"),
    (:paused, "escape"),
    (:over, "Play again"),
  )
  by_mouse = each(false, true)
  tab = open_at(screen)
  wait(1s)
  set_muted(tab, :other_tab, false)
  if way == "escape" {
    tab.press(way)
  } else if way != "" {
    if by_mouse { tab.click(way) } else { tab.press_in(way, "enter") }
  }

  // Only the pouring has notes before the shell is let go.
  wait(100ms)
  before = Speaker.starts.size
  if by_mouse {
    tab.hover(css(".hold"))
    tab.pointer_down()
  } else {
    tab.key_down("space")
  }

  wait(900ms)
  expect Speaker.starts.size >= before + 5
}
