// One person at the stall. A shell that's served to them waits in their bowl until their mouth is
// free, and is then either eaten or has already collapsed.
import ./due { farewell_due, happenings_due, is_up_to_date }
import ./gear { Gear }
import ./happening { Happening }
import ./people { Kind, Person, Standing }
import ./plate { Farewell, Plate, regular_tip }
import ./round { TipRate }
import ./shell { Fill, Shell, Time, latest_time, swallow_time }

// The first shell of a plate may be a whole lap away, so people wait this much longer for it.
pub const extra_patience = 5000

// How much longer everyone waits while the radio plays.
pub const radio_patience = 1500

// Someone who has only just swallowed doesn't mind being skipped.
pub const snub_grace = 500

// When a shell is put down, the person that it was for waits at least this long for another.
pub const put_down_grace = 1000

// The slowest swallow that `Slowness` allows, and then a grandfather's patience with the radio on.
const longest_wait = 12_000 + 8000 + 1500

pub type Customer {
  pub readonly person: Person,
  pub readonly standing: Standing,
  pub readonly hears_radio: Bool,
  pub readonly plates: Int = 1,
  pub readonly plate: Plate = Plate {},
  pub readonly bowl: List<Shell> = [],
  pub readonly served: Int = 0,
  pub readonly eaten: Int = 0,
  pub readonly wasted: Int = 0,
  pub readonly tip: Int = 0,
  pub readonly bit_at: Time,
  pub readonly free_at: Int,
  pub readonly gives_up_at: Int,
  pub readonly farewell: Farewell? = none,
}
  // Every shell that they were served has been eaten, has collapsed or is still in the bowl.
  claim @served == @eaten + @wasted + @bowl.size and @wasted >= 0
  // Nobody gets more than they ordered, or orders more than they have room for.
  claim @plate.eaten + @bowl.size <= @person.kind.plate_size
  claim 1 <= @plates <= @person.kind.appetite_as(@standing)
  claim @eaten == (@plates - 1) * @person.kind.plate_size + @plate.eaten
  // No tip is negative, and only a finished plate brings one.
  claim 0 <= @tip <= top_tip(@standing) * (if @farewell is none { @plates - 1 } else { @plates })
  // Their deadline is too small to overflow. A bite sets it at most `longest_wait` ahead, and
  // another plate adds less than that.
  claim @gives_up_at <= latest_time + longest_wait * @plates

// The most that one plate brings is ₹6 times 4, and ₹5 more from a regular.
spec fn top_tip(standing: Standing) -> Int {
  if standing == :regular { 29 } else { 24 }
}

pub fn Customer.new(person: Person, standing: Standing, gear: Gear, now: Time) -> Customer {
  // They start with an empty mouth, and owe nothing.
  claim result.person == person and result.served == 0 and result.tip == 0
  claim result.plate == Plate {} and result.free_at == now and result.farewell is none
  claim result.standing == standing and result.hears_radio == gear.has_radio
  claim result.gives_up_at
    == now + person.kind.patience + (if gear.has_radio { 6500 } else { 5000 })

  hears_radio = gear.has_radio
  gives_up_at = now + patience_of(person.kind, hears_radio) + extra_patience
  Customer { person, standing, hears_radio, bit_at: now, free_at: now, gives_up_at }
}

fn patience_of(kind: Kind, hears_radio: Bool) -> Int {
  kind.patience + (if hears_radio { radio_patience } else { 0 })
}

pub fn Customer.kind(self) -> Kind { @person.kind }

pub fn Customer.standard(self) -> Fill { @kind().standard_as(@standing) }

pub fn Customer.is_pleased(self) -> Bool { @plate.pleases(@kind(), @standing) }

pub fn Customer.shells_to_come(self) -> Int { @kind().plate_size - @plate.eaten - @bowl.size }

pub fn Customer.wants_shell(self) -> Bool {
  // A shell that collapsed is owed again.
  claim result == (@served - @wasted < @plates * @person.kind.plate_size)

  @shells_to_come() > 0
}

pub fn Customer.is_chewing(self, now: Time) -> Bool { now < @free_at }

// How much is left, out of 1,000, of their mouthful or else of their patience.
pub fn Customer.timer_left(self, now: Time) -> Int {
  (from, to) = if @is_chewing(now) { (@bit_at, @free_at) } else { (@free_at, @gives_up_at) }
  max(to - now, 0) * 1000 / (to - from)
}

pub fn Customer.is_about_to_leave(self, now: Time) -> Bool { @gives_up_at - now < 2000 }

pub fn Customer.minds_skip(self, now: Time) -> Bool {
  claim never panics
  claim result == (@bowl.is_empty() and now - @free_at >= 500)

  @bowl.is_empty() and now - snub_grace >= @free_at
}

// This very shell has gone to the back of their bowl, and nothing else about them has changed.
pub spec fn is_given(before: Customer?, after: Customer?, shell: Shell) -> Bool {
  before is some(was)
    and after is some(is_now)
    and is_now.bowl == was.bowl + [shell]
    and is_now == Customer { ..was, bowl: is_now.bowl, served: was.served + 1 }
}

pub fn Customer.receive(edit self, shell: Shell) {
  require @wants_shell()
  claim is_given(old self, self, shell)

  @bowl.push(shell)
  @served += 1
}

// A missed turn counts against their plate, and any other skip leaves them as they were.
pub spec fn is_skipped(before: Customer?, after: Customer?, now: Time) -> Bool {
  before is some(was)
    and after is some(is_now)
    and is_now == Customer { ..was, plate: is_now.plate }
    and is_now.plate.total_fill == was.plate.total_fill
    and is_now.plate.mishaps == was.plate.mishaps + (if was.minds_skip(now) { 1 } else { 0 })
}

pub fn Customer.skip(edit self, now: Time) -> Happening {
  claim is_skipped(old self, self, now)
  claim result == if old @minds_skip(now) { :mishap(:snubbed) } else { :skipped }

  if not @minds_skip(now) { return :skipped }
  @plate = @plate.with_mishaps(1)
  :mishap(:snubbed)
}

// They have back the patience that they spent on a shell which was poured for `lost` ms and then
// put down. If it was theirs, they'll also stay for a second from now. Nothing else about them
// changes.
pub spec fn is_asked_to_wait(
  before: Customer?,
  after: Customer?,
  lost: Time,
  now: Time,
  is_theirs: Bool,
) -> Bool {
  was = before else return after is none
  later = min(was.gives_up_at + lost, latest_time)
  after == Customer { ..was, gives_up_at: if is_theirs { max(later, now + 1000) } else { later } }
}

pub fn Customer.wait_for_another(edit self, lost: Time, now: Time, is_theirs: Bool) {
  claim is_asked_to_wait(old self, self, lost, now, is_theirs)

  @gives_up_at = min(@gives_up_at + lost, latest_time)
  if is_theirs { @gives_up_at = max(@gives_up_at, now + put_down_grace) }
}

// What a customer needs to know about the stall, at one instant.
pub data Service {
  now: Time,
  is_open: Bool = true,
  tip_rate: TipRate = 1,
  is_pouring: Bool = false,
}

// Does whatever is due at this instant. `is_pouring` is true if the shell in the vendor's hand is
// for this customer, who won't walk away from it.
pub fn Customer.advance(edit self, service: Service) -> List<Happening> {
  proved require @farewell is none
  claim result == happenings_due(old self, service) and is_up_to_date(old self, self, service)
  claim @farewell == farewell_due(old self, service)

  // A shell counts as eaten only if it was in the bowl and crisp, and their mouth was free.
  spec crisp = old @bowl.filter(shell => shell.is_crisp(service.now))
  spec can_bite = not crisp.is_empty() and not old @is_chewing(service.now)
  claim @eaten == old @eaten + (if can_bite { 1 } else { 0 })
  claim @bowl == (if can_bite { crisp[1..] } else { crisp[..] })
  claim if can_bite {
    @free_at == service.now + swallow_time(crisp[0].fill, @kind().slowness)
  }

  claim @served == old @served and @person == old @person and @standing == old @standing

  // The plate is judged by the shells that were really eaten, and those that really collapsed.
  claim if @plates == old @plates {
    @plate.total_fill == old @plate.total_fill + (if can_bite { crisp[0].fill } else { 0 })
      and @plate.mishaps == old @plate.mishaps + old @bowl.size - crisp.size
  } else {
    @plate == Plate {}
  }

  // They order another plate exactly when they've swallowed the whole of one that pleased them,
  // and have room for more while the stall is open.
  spec kind = old @kind()
  spec is_finished = old @plate.eaten == kind.plate_size and not old @is_chewing(service.now)
  spec standing = old @standing
  spec is_keen = old @plate.pleases(kind, standing) and old @plates < kind.appetite_as(standing)
  claim @plates == old @plates + (if is_finished and is_keen and service.is_open { 1 } else { 0 })

  // Nobody leaves in the middle of a plate, unless they've waited too long with nothing on its way.
  claim if @farewell != old @farewell and not is_finished {
    service.now >= @gives_up_at and @bowl.is_empty() and not service.is_pouring
  }

  var happenings = List<Happening>()
  for _ in 0..@drop_collapsed(service.now) { happenings.push(:mishap(:soggy)) }
  if @is_chewing(service.now) { return happenings }

  if not @bowl.is_empty() {
    happenings.push(@bite(service.now))
  } else if not @wants_shell() {
    happenings.push(@finish_plate(service))
  } else if service.now >= @gives_up_at and not service.is_pouring {
    @farewell = :fed_up
    happenings.push(:mishap(:walked_off))
  }

  happenings
}

fn Customer.drop_collapsed(edit self, now: Time) -> Size {
  before = @bowl.size
  @bowl.retain(shell => shell.is_crisp(now))
  collapsed = before - @bowl.size
  @wasted += collapsed
  @plate = @plate.with_mishaps(collapsed)
  collapsed
}

fn Customer.bite(edit self, now: Time) -> Happening {
  require not @bowl.is_empty()

  shell = @bowl.remove(0)
  @eaten += 1
  @plate = @plate.with_bite(shell.fill)
  @bit_at = now
  @free_at = now + swallow_time(shell.fill, @kind().slowness)
  @gives_up_at = @free_at + patience_of(@kind(), @hears_radio)
  :ate(shell.fill)
}

fn Customer.finish_plate(edit self, service: Service) -> Happening {
  require @plate.eaten == @kind().plate_size
  proved require @farewell is none

  extra = if @standing == :regular and @is_pleased() { regular_tip } else { 0 }
  tip = @plate.tip(@kind(), @standing) * service.tip_rate + extra
  verdict = @plate.verdict(@kind(), @standing, @plates, service.is_open)
  @tip += tip
  match verdict {
    :another => {
      @plates += 1
      @plate = Plate {}
      @gives_up_at += extra_patience
    }
    :leave(farewell) => @farewell = farewell
  }

  :finished(verdict, tip)
}
