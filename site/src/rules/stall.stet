// A whole evening at the stall. The player can only press, release or put a shell down, and
// everything else comes from time passing.
import ./circle {
  Circle, Event, are_asked_to_wait, bill_count, billed_shells, changes_only, is_next, place_count,
  wants_shell,
}
import ./customer { Customer, Service, is_given, is_skipped }
import ./diary { bites_by, departures_of, longest_round, present_round, tips_in }
import ./due { is_attended }
import ./evening { Evening, Guest, is_open_at }
import ./gear { Gear }
import ./people { Person }
import ./plate { Plate }
import ./round { Round }
import ./shell { Shell, Time, latest_time, poured, tap_time }

// Time moves in steps of this size, so an evening goes the same way at any frame rate.
pub const tick = 10

// How long someone takes to pay and step away, before the next in line can step up.
pub const leaving_time = 1400

pub type Stall {
  pub readonly evening: Evening,
  pub readonly gear: Gear,
  pub readonly to_come: List<Guest>,
  pub readonly now: Time = 0,
  pub readonly circle: Circle = Circle(),
  pub readonly pressed_at: Time? = none,
  pub readonly round: Round = Round {},
  pub readonly diary: List<Event> = [],
  next_entry_at: Int = 0,
}
  // A shell in the hand is always for somebody, and hasn't collapsed.
  claim if @pressed_at is some(since) {
    since <= @now and @circle.has_taker() and poured(since, @now, @gear).is_crisp(@now)
  }
  // Nor is a collapsed shell ever left in a bowl.
  claim every guest in @circle.places {
    if guest is some(customer) {
      every shell in customer.bowl { shell.is_crisp(@now) }
    }
  }
  // The round is told of everything that happens.
  claim @round.length == present_round(@diary) and @round.longest == longest_round(@diary)
  // From nine, nobody steps up and nobody orders another plate.
  claim every event in @diary {
    if event.what is :arrived | :finished(:another, _) { event.at < 120_000 }
  }
  claim @circle.headcount() <= @evening.circle_size
  // Each person is charged for just the bites that they took, and gets one bill as they leave.
  claim every person: Person {
    @circle.shells_charged(person) == bites_by(@diary, person)
      and bill_count(@circle.bills, person) == departures_of(@diary, person)
  }
  claim @circle.tips_given() == tips_in(@diary)
  claim every method { @evening == old @evening and @gear == old @gear }

pub fn Stall.new(evening: Evening, guests: List<Guest>, gear: Gear = Gear {}) -> Stall {
  claim result.evening == evening and result.now == 0 and result.circle.served == 0
  claim result.gear == gear and result.next_entry_at == 0

  // No guest is lost. Each is still to come, unless they're the first and have stepped up.
  claim result.to_come == guests
    or (result.to_come == guests[1..] and result.circle.places.has(newcomer(guests[0], 0, gear)))

  var stall = Stall { evening, gear, to_come: guests }
  stall.admit_guest()
  stall
}

// This guest, as they step up to a stall that has this gear.
spec fn newcomer(guest: Guest, now: Time, gear: Gear) -> Customer {
  Customer(guest.person, guest.standing, gear, now)
}

pub fn Stall.is_open(self) -> Bool { is_open_at(@now) }

// Those who are in the circle at closing time may finish their plates.
pub fn Stall.is_over(self) -> Bool {
  claim result == (@now >= 120_000 and @circle.headcount() == 0)

  not @is_open() and @circle.is_empty()
}

pub fn Stall.in_hand(self) -> Shell? {
  claim result == if @pressed_at is some(since) { some(poured(since, @now, @gear)) } else { none }

  poured(try @pressed_at, @now, @gear)
}

spec fn Stall.time_held(self) -> Int { @now - (@pressed_at else @now) }

// How many people have arrived and are waiting for a place.
pub fn Stall.line_length(self) -> Int {
  // At nine the line goes home.
  claim result == @to_come.count(guest => guest.arrives_at <= @now < 120_000)

  if @is_open() { @to_come.count(guest => guest.arrives_at <= @now) } else { 0 }
}

// The events of the last `span` milliseconds, each with its position in the diary.
pub fn Stall.recent(self, span: Int) -> List<(Int, Event)> {
  first = @diary.partition_point(event => event.at <= @now - span)
  List.filled_by(@diary.size - first, index => (first + index, @diary[first + index]))
}

pub fn Stall.billed(self) -> Int {
  claim result == 5 * @circle.bills.sum(bill => bill.eaten)

  @circle.bills.sum(bill => bill.amount)
}

// A tip is handed over after each plate, though the bill waits until they leave.
pub fn Stall.tips(self) -> Int {
  claim result == tips_in(@diary)

  @circle.bills.sum(bill => bill.tip) + @circle.places.sum(guest => guest?.tip else 0)
}

pub fn Stall.takings(self) -> Int {
  claim result == 5 * @circle.bills.sum(bill => bill.eaten) + tips_in(@diary)

  @billed() + @tips()
}

// Once the evening is over, everyone has paid ₹5 for each shell that they ate, and no more.
pub proof fn all_is_paid_for(stall: Stall, person: Person) {
  require stall.is_over()

  spec paid = stall.circle.bills.sum(bill => if bill.person == person { bill.amount } else { 0 })
  claim paid == 5 * bites_by(stall.diary, person)

  prove paid == 5 * billed_shells(stall.circle.bills, person)
  prove every guest in stall.circle.places { guest is none }
  prove stall.circle.shells_charged(person) == billed_shells(stall.circle.bills, person)
}

pub fn Stall.press(edit self) {
  claim never panics
  claim identical(self, Stall { ..old self, pressed_at: @pressed_at })
  spec can_start = old @pressed_at is none and old @circle.has_taker()
  claim @pressed_at == if can_start { some(@now) } else { old @pressed_at }

  if @pressed_at is none and @circle.has_taker() { @pressed_at = @now }
}

// Serves the shell in the hand or, after a tap, skips whoever's turn it is. `length` is how long
// the press really took. The stall's own clock can't say, since it lags when the page stutters.
pub fn Stall.release(edit self, length: Int) {
  // The exceptions count mishaps and shells, without limit.
  claim never panics except [Plate.with_mishaps, Customer.receive, Circle.serve]

  spec is_tap = old @pressed_at is not none and length < 200
  spec is_hold = old @time_held() >= 200 and length >= 200
  claim @circle.served == old @circle.served + (if is_hold { 1 } else { 0 })
  claim if old @pressed_at is none { identical(self, old self) }

  spec turn = old @circle.turn
  claim if is_tap or is_hold {
    is_next(@circle.places, turn, @circle.turn) and changes_only(old @circle, @circle, turn)
  }

  // The shell that reaches the bowl is the one that was in the hand, with its fill and the time at
  // which it began to wait.
  spec before = old @circle.places[turn]
  claim if is_hold and old @in_hand() is some(shell) {
    is_given(before, @circle.places[turn], shell)
      and @diary == old @diary + [(old @circle).event_at_turn(@now, :served(shell.fill))]
  }

  claim if is_tap {
    is_skipped(before, @circle.places[turn], @now)
      and @diary == old @diary + [(old @circle).skip_event(@now)]
  }

  // A hold that has had no time to fill its shell is put down.
  claim if old @pressed_at is not none and not is_tap and not is_hold {
    are_asked_to_wait(old @circle, @circle, old @time_held(), @now) and @diary == old @diary
  }

  claim identical(self, Stall {
    ..old self,
    pressed_at: none,
    circle: @circle,
    round: @round,
    diary: @diary,
  })

  since = @pressed_at else return
  if length >= tap_time and @now - since < tap_time {
    @put_down()
    return
  }

  @pressed_at = none
  event = if length < tap_time {
    @circle.skip(@now)
  } else {
    @circle.serve(poured(since, @now, @gear), @now)
  }

  note(event, edit @diary, edit @round)
}

// Gives up the shell in the hand, without serving or skipping anybody. The pour has to be done
// again, so nobody counts the time that it took.
pub fn Stall.put_down(edit self) {
  claim never panics
  claim identical(self, Stall { ..old self, pressed_at: none, circle: @circle })
  claim if old @pressed_at is none {
    @circle == old @circle
  } else {
    are_asked_to_wait(old @circle, @circle, old @time_held(), @now)
  }

  // Nobody is nearer to walking off than they were when the shell was started.
  claim every place, guest in old @circle.places {
    if guest is some(was) {
      @circle.places[place] is some(customer)
        and customer.gives_up_at >= min(was.gives_up_at + old @time_held(), latest_time)
    }
  }

  if @pressed_at.take() is some(since) { @circle.ask_to_wait(@now - since, @now) }
}

pub fn Stall.advance_to(edit self, time: Time) {
  // The exception is a count of mishaps, which could only overflow.
  claim never panics except [Plate.with_mishaps]
  claim terminates

  // It goes by whole ticks, as near to `time` as it can, and stops short only if the evening ends.
  claim old @now <= @now <= max(time, old @now) and (@now - old @now) % 10 == 0
  claim @now > time - 10 or @is_over()

  // What has happened stays as it was, and time alone serves nobody.
  claim @diary.starts_with(old @diary) and @circle.served == old @circle.served
  claim if @pressed_at is not none {
    @pressed_at == old @pressed_at and @circle.turn == old @circle.turn
  }

  while @now + tick <= time and not @is_over() { @step() }
}

fn Stall.step(edit self) {
  require @now + tick <= latest_time

  // Time alone serves nobody, and never changes who a shell in the hand is for.
  claim @circle.served == old @circle.served
  claim if @pressed_at is not none { @circle.turn == old @circle.turn }

  // The turn only moves on from someone who wants no shell, and then it goes clockwise.
  claim if @circle.turn != old @circle.turn and @to_come == old @to_come {
    not wants_shell(@circle.places[old @circle.turn])
      and is_next(@circle.places, old @circle.turn, @circle.turn)
  }

  // A shell bursts after 1.8 seconds in the hand, and stays there until then. The big ladle takes
  // 0.3 off that, and thick shells add 0.5.
  claim @now == old @now + 10
  spec thin_limit = if old @gear.has_ladle { 1500 } else { 1800 }
  spec limit = thin_limit + (if old @gear.has_thick_shells { 500 } else { 0 })
  spec bursts = old @time_held() + 10 >= limit
  claim @pressed_at == if bursts { none } else { old @pressed_at }

  // Everyone goes by the real time, by whether it's before nine, and by the present round.
  spec told = Service {
    now: old @now + 10,
    is_open: old @now + 10 < 120_000,
    tip_rate: if bursts { 1 } else { old @round.tip_rate() },
    is_pouring: old @pressed_at is not none and not bursts,
  }

  // The diary gains the burst, all that was due in the circle, and the arrival, if there are any.
  spec before = old @circle
  spec burst = if bursts { [before.event_at_turn(told.now, :mishap(:burst))] } else { [] }
  spec happened = old @diary + burst + before.events_due(told, place_count)
  claim if @to_come == old @to_come {
    @diary == happened and not @can_admit()
  } else {
    @diary.last() is some(arrival) and arrival.what == :arrived and @diary == happened + [arrival]
  }

  // The line is held up only by someone leaving, and then for 1.4 seconds.
  spec has_left = before.events_due(told, place_count)
    .any(event => event.what is :finished(:leave(_), _) | :mishap(:walked_off))
  claim @next_entry_at == if has_left { @now + 1400 } else { old @next_entry_at }

  // Even as a newcomer steps up, the turn stays with someone who stays and still wants a shell.
  spec turn = before.turn
  spec stays = not is_attended(before.places[turn], none, before.service_at(turn, told))
  claim if stays and wants_shell(@circle.places[turn]) { @circle.turn == turn }

  // Each place has had what was due, and may then have been taken by the first in line.
  claim every place, guest in before.places {
    is_attended(guest, @circle.places[place], before.service_at(place, told))
      or (is_attended(guest, none, before.service_at(place, told))
        and @to_come != old @to_come
        and @circle.places[place] == newcomer(old @to_come[0], @now, @gear))
  }

  @now += tick
  if @pressed_at is some(since) and not poured(since, @now, @gear).is_crisp(@now) {
    @pressed_at = none
    note(burst_event(@circle, @now), edit @diary, edit @round)
  }

  service = Service {
    now: @now,
    is_open: is_open_at(@now),
    tip_rate: @round.tip_rate(),
    is_pouring: @pressed_at is not none,
  }

  // The circle is told just what the claims above say, and each of its events is noted.
  prove service == told and @diary == old @diary + burst
  events = @circle.advance(service)
  for index, event in events {
    invariant @diary == old @diary + burst + events[..index]
    invariant @round.length == present_round(@diary) and @round.longest == longest_round(@diary)

    note(event, edit @diary, edit @round)
    if event.what.is_departure() { @next_entry_at = @now + leaving_time }
  }

  prove @diary == happened
  @admit_guest()
}

fn burst_event(circle: Circle, now: Time) -> Event {
  proved require circle.has_taker()

  customer = circle.places[circle.turn] else panic("a shell in the hand is for somebody")
  Event { at: now, place: circle.turn, person: customer.person, what: :mishap(:burst) }
}

// Somebody is in line, there's room for them, and the last to leave has stepped away.
spec fn Stall.can_admit(self) -> Bool {
  @line_length() > 0 and @circle.headcount() < @evening.circle_size and @now >= @next_entry_at
}

fn Stall.admit_guest(edit self) {
  claim if old @circle.has_taker() { @circle.turn == old @circle.turn }
  claim if old @can_admit() {
    @to_come == old @to_come[1..]
      and @diary.last() is some(arrival)
      and arrival == Event { ..arrival, at: @now, person: old @to_come[0].person, what: :arrived }
      and @diary == old @diary + [arrival]
      and old @circle.places[arrival.place] is none
      and @circle.places[arrival.place] == newcomer(old @to_come[0], @now, @gear)
      and changes_only(old @circle, @circle, arrival.place)
  } else {
    identical(self, old self)
  }

  if @line_length() == 0 or @now < @next_entry_at { return }
  if @circle.headcount() >= @evening.circle_size { return }
  place = @circle.free_place(@to_come[0].favorite) else return
  guest = @to_come.remove(0)
  arrival = @circle.join(guest.person, guest.standing, @gear, place, @now)
  note(arrival, edit @diary, edit @round)
}

// This can't take the whole stall, whose claims don't hold until every event has been noted.
fn note(event: Event, edit diary: List<Event>, edit round: Round) {
  proved require round.length == present_round(diary) and round.longest == longest_round(diary)
  claim diary == old diary + [event]
  claim round.length == present_round(diary) and round.longest == longest_round(diary)

  round = round.after(event.what)
  diary.push(event)
}
