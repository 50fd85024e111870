// One shell: how it fills, how long it takes to swallow, and when it collapses.
import ./gear { Gear }

// All times in the rules are milliseconds, counted from when the stall opened. The page's clock is
// a float, which can't count them past 2^53.
pub const latest_time = 1 << 53
pub type Time = Int where 0 <= it <= latest_time

// A press that's shorter than this is a tap.
pub const tap_time = 200

// Holding for this long fills a shell to the brim.
pub fn pour_time(gear: Gear) -> Int {
  if gear.has_ladle { 900 } else { 1200 }
}

// How much longer a thick shell stays crisp.
pub const thick_crispness = 500

// How full a shell is, in percent.
pub type Fill = Int where 0 <= it <= 100

// How long someone takes to swallow, in percent of the usual time.
pub type Slowness = Int where 50 <= it <= 300

pub data Shell { fill: Fill, filled_at: Time, is_thick: Bool = false }

// The shell in the vendor's hand. Once it's at the brim it takes no more, and starts to wait.
pub fn poured(since: Time, now: Time, gear: Gear) -> Shell {
  require since <= now
  claim never panics
  spec to_brim = if gear.has_ladle { 900 } else { 1200 }
  claim (result.fill == 100) == (now - since >= to_brim)
  claim result.fill == min(if gear.has_ladle { (now - since) / 9 } else { (now - since) / 12 }, 100)
  claim result.filled_at == min(now, since + to_brim) and result.is_thick == gear.has_thick_shells

  held = min(now - since, pour_time(gear))
  fill = held * 100 / pour_time(gear)
  Shell { fill, filled_at: since + held, is_thick: gear.has_thick_shells }
}

// How long a shell can wait before it collapses.
pub fn crisp_time(fill: Fill, is_thick: Bool) -> Int {
  // It falls evenly, from 4.6 seconds for an empty shell to 0.6 for a brimming one. A thick one
  // lasts half a second more.
  claim 100 * (result - (if is_thick { 500 } else { 0 })) == 4600 * (100 - fill) + 600 * fill

  600 + 40 * (100 - fill) + (if is_thick { thick_crispness } else { 0 })
}

pub fn swallow_time(fill: Fill, slowness: Slowness) -> Int {
  // The usual time rises evenly, from 1.2 seconds for an empty shell to 4 for a brimming one.
  claim result == (1200 * (100 - fill) + 4000 * fill) * slowness / 10_000

  (1200 + 28 * fill) * slowness / 100
}

pub fn Shell.collapses_at(self) -> Int { @filled_at + crisp_time(@fill, @is_thick) }

pub fn Shell.is_crisp(self, now: Int) -> Bool {
  claim never panics
  claim result == (now - @filled_at < crisp_time(@fill, @is_thick))

  now < @collapses_at()
}

// How far the shell has gone toward collapsing, from 0 to 100.
pub fn Shell.sogginess(self, now: Time) -> Int {
  claim (result == 100) == not @is_crisp(now)

  ((now - @filled_at) * 100 / crisp_time(@fill, @is_thick)).clamp(0, 100)
}

pub proof fn fuller_shells_are_slower_and_weaker(lighter: Fill, fuller: Fill, slowness: Slowness) {
  require lighter < fuller
  claim swallow_time(fuller, slowness) > swallow_time(lighter, slowness)
  claim every is_thick: Bool { crisp_time(fuller, is_thick) < crisp_time(lighter, is_thick) }
}

pub proof fn holding_longer_never_fills_less(since: Time, sooner: Time, later: Time, gear: Gear) {
  require since <= sooner <= later
  claim poured(since, sooner, gear).fill <= poured(since, later, gear).fill
}

// Nobody loses a shell before they could have reacted, and a collapsed one never recovers.
pub proof fn collapsing_is_fair(shell: Shell, sooner: Int, later: Int) {
  require sooner <= later
  claim if sooner - shell.filled_at <= 500 { shell.is_crisp(sooner) }
  claim if shell.is_crisp(later) { shell.is_crisp(sooner) }
}
