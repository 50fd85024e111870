// The evening that's being played, and the clock that drives it.
import router
import storage
import ./page_time { whole_ms }
import ./rules/evening { Evening }
import ./rules/records { Records }
import ./rules/saved_week { Reckoning, SecondTry }
import ./rules/stall { Stall }
import ./rules/week { Week }
import ./this_week

pub type Phase = menu | shop | playing | paused | over(Ending)

// A week's evening is `uncounted` if the saved week was no longer waiting for it.
pub type Ending = single | counted(Reckoning) | uncounted

// After a longer gap between frames the evening slows down, so a stutter can't cost a shell.
const longest_frame = 100.0

pub var phase = Phase.menu
pub var evening = Evening.tuesday
pub var stall = Stall(:tuesday, [])

// The stall's time when play last started or carried on.
pub var playing_since = 0

// The week as it stood when this evening began. A single evening has none.
var week: Week? = none

pub live title = Text(@week?.day().title else @stall.evening.title)
pub live is_at_stall = @phase is not :menu | :shop

pub live records = storage.slot("records", Records {})

pub fn choose(choice: Evening) { @evening = choice }

pub fn show_menu() { @phase = :menu }

pub fn show_shop() { @phase = :shop }

// Another tab may end the week while this one is in its shop.
task leave_empty_shop {
  run while @phase == :shop and this_week.saved is none

  show_menu()
}

// An address such as "?crowd=7" always brings the same people at the same times.
fn crowd_number() -> Int { router.query("crowd")?.to_int() else Random.below(1_000_000) }

pub fn start() {
  open(Stall(@evening, @evening.guest_list(crowd_number())), none)
}

// Returns false if there's a saved week, other than the one whose id is `replacing`.
pub fn start_week(replacing: Text?) -> Bool {
  has_started = this_week.start(crowd_number(), replacing)
  if has_started { show_shop() }
  has_started
}

pub fn start_evening_of(chosen: Week) { open(chosen.open_stall(), chosen) }

// An evening of a week comes again, with anything that another tab has bought for it meanwhile.
pub fn restart() {
  opened = @week else return start()
  latest = this_week.saved else opened
  start_evening_of(if latest.is_at_same_evening(opened) { latest } else { opened })
}

// Takes back the evening that has just closed, and returns to its shop.
pub fn try_again(offer: SecondTry) {
  if this_week.take_back(offer) { show_shop() }
}

fn open(take opened: Stall, take part_of: Week?) {
  @stall = opened
  @week = part_of
  play()
}

fn play() {
  @phase = :playing
  @playing_since = @stall.now
}

// A shell that's half filled is put down, since the key may be let go where the page can't hear it.
pub fn pause() {
  if @phase != :playing { return }
  @stall.put_down()
  @phase = :paused
}

pub fn resume() {
  if @phase == :paused { play() }
}

task pause_when_away {
  loop {
    await Window.wait_for(["blur", "visibilitychange"])
    pause()
  }
}

// Only this file can change the stall, so the controls reach it through these three.
pub fn start_shell() { @stall.press() }

pub fn release_shell(held_for: Int) { @stall.release(held_for) }

pub fn put_shell_down() { @stall.put_down() }

task run_clock {
  run while @phase == :playing

  var time = F64(@stall.now)
  var last_frame = await Window.next_frame()
  while not @stall.is_over() {
    frame = await Window.next_frame()
    time += min(frame - last_frame, longest_frame)
    last_frame = frame
    @stall.advance_to(whole_ms(time))
  }

  @phase = :over(close_up())
}

// A week never changes the single evenings' records, and they never change a week.
fn close_up() -> Ending {
  played = @stall
  opened = @week else {
    @records.change(it => it.add_played(played))
    return :single
  }

  if this_week.close(opened, played) is some(sum) { :counted(sum) } else { :uncounted }
}
