// One shell: how it fills, how long it takes to swallow, and when it collapses.

// All times in the rules are milliseconds, counted from when the stall opened. The page's clock is
// a float, which can't count them past 2^53.
pub const latest_time = 1 << 53
pub type Time = Int where 0 <= it <= latest_time

// A press that's shorter than this is a tap.
pub const tap_time = 200

// Holding for this long fills a shell to the brim.
pub const pour_time = 1200

// How full a shell is, in percent.
pub type Fill = Int where 0 <= it <= 100

// How long someone takes to swallow, in percent of the usual time.
pub type Slowness = Int where 50 <= it <= 300

pub data Shell { fill: Fill, filled_at: Time }

// The shell in the vendor's hand. Once it's at the brim it takes no more, and starts to wait.
pub fn poured(since: Time, now: Time) -> Shell {
  require since <= now
  claim never panics
  claim (result.fill == 100) == (now - since >= pour_time)
  claim result.fill == min((now - since) / 12, 100)
  claim result.filled_at == min(now, since + pour_time)

  held = min(now - since, pour_time)
  Shell { fill: held * 100 / pour_time, filled_at: since + held }
}

// How long a shell can wait before it collapses.
pub fn crisp_time(fill: Fill) -> Int {
  // It falls evenly, from 4.6 seconds for an empty shell to 0.6 for a brimming one.
  claim 100 * result == 4600 * (100 - fill) + 600 * fill

  600 + 40 * (100 - fill)
}

pub fn swallow_time(fill: Fill, slowness: Slowness) -> Int {
  // The usual time rises evenly, from 1.2 seconds for an empty shell to 4 for a brimming one.
  claim result == (1200 * (100 - fill) + 4000 * fill) * slowness / 10_000

  (1200 + 28 * fill) * slowness / 100
}

pub fn Shell.collapses_at(self) -> Int { @filled_at + crisp_time(@fill) }

pub fn Shell.is_crisp(self, now: Int) -> Bool {
  claim never panics
  claim result == (now - @filled_at < crisp_time(@fill))

  now < @collapses_at()
}

// How far the shell has gone toward collapsing, from 0 to 100.
pub fn Shell.sogginess(self, now: Time) -> Int {
  claim (result == 100) == not @is_crisp(now)

  ((now - @filled_at) * 100 / crisp_time(@fill)).clamp(0, 100)
}

pub proof fn fuller_shells_are_slower_and_weaker(lighter: Fill, fuller: Fill, slowness: Slowness) {
  require lighter < fuller
  claim swallow_time(fuller, slowness) > swallow_time(lighter, slowness)
  claim crisp_time(fuller) < crisp_time(lighter)
}

pub proof fn holding_longer_never_fills_less(since: Time, sooner: Time, later: Time) {
  require since <= sooner <= later
  claim poured(since, sooner).fill <= poured(since, later).fill
}

// Nobody loses a shell before they could have reacted, and a collapsed one never recovers.
pub proof fn collapsing_is_fair(shell: Shell, sooner: Int, later: Int) {
  require sooner <= later
  claim if sooner - shell.filled_at <= 500 { shell.is_crisp(sooner) }
  claim if shell.is_crisp(later) { shell.is_crisp(sooner) }
}
