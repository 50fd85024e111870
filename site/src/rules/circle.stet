// The places round the stall, whose turn it is, and the bills of those who have gone.
import ./bill { Bill }
import ./customer { Customer, Service, is_asked_to_wait, is_given, is_skipped }
import ./diary { bites_by, departures_of, tips_in }
import ./due { farewell_due, happenings_due, is_attended }
import ./gear { Gear }
import ./happening { Happening }
import ./people { Person, Standing }
import ./shell { Shell, Time }

pub const place_count = 6

// Places are numbered clockwise.
pub type Place = Int where 0 <= it < place_count

pub data Event { at: Time, place: Place, person: Person, what: Happening }

pub type Circle {
  pub readonly places: List<Customer?>,
  pub readonly turn: Place = 0,
  pub readonly bills: List<Bill> = [],
  pub readonly served: Int = 0,
}
  claim @places.size == place_count
  // Anyone who has said goodbye has gone.
  claim every guest in @places { guest?.farewell is none }
  // The turn is never with nobody while somebody wants a shell.
  claim wants_shell(@places[@turn]) or every guest in @places { not wants_shell(guest) }
  // Each shell that was served belongs to one person who's here, or is on one bill.
  claim @served == @places.sum(served_to) + shells_on(@bills)

pub fn Circle.new() -> Circle { Circle { places: List.filled(place_count, none) } }

pub fn wants_shell(guest: Customer?) -> Bool {
  // Every claim about whose turn it is rests on this: they're here, and short of what they ordered.
  claim result == (guest is some(it) and it.plate.eaten + it.bowl.size < it.person.kind.plate_size)

  guest is some(customer) and customer.wants_shell()
}

spec fn served_to(guest: Customer?) -> Int { guest?.served else 0 }

spec fn shells_on(bills: [Bill]) -> Int { bills.sum(bill => bill.eaten + bill.wasted) }

spec fn eaten_at(guest: Customer?, person: Person) -> Int {
  if guest is some(customer) and customer.person == person { customer.eaten } else { 0 }
}

pub spec fn billed_shells(bills: [Bill], person: Person) -> Int {
  bills.sum(bill => if bill.person == person { bill.eaten } else { 0 })
}

pub spec fn bill_count(bills: [Bill], person: Person) -> Int {
  bills.count(bill => bill.person == person)
}

// The shells that this person has paid for, or will pay for when they leave.
pub spec fn Circle.shells_charged(self, person: Person) -> Int {
  @places.sum(guest => eaten_at(guest, person)) + billed_shells(@bills, person)
}

spec fn tip_from(guest: Customer?) -> Int { guest?.tip else 0 }

spec fn billed_tips(bills: [Bill]) -> Int { bills.sum(bill => bill.tip) }

pub spec fn Circle.tips_given(self) -> Int { @places.sum(tip_from) + billed_tips(@bills) }

// How many places clockwise `to` is. Getting back to the same place takes a whole lap.
spec fn distance(from: Place, to: Int) -> Int {
  if to > from { to - from } else { to - from + place_count }
}

// Whether going from `from` to `to` passes over nobody who wants a shell.
pub spec fn is_next(places: [Customer?], from: Place, to: Place) -> Bool {
  every place, guest in places {
    if wants_shell(guest) {
      wants_shell(places[to]) and distance(from, to) <= distance(from, place)
    }
  }
}

// Only the person at this place has changed, and nobody has paid.
pub spec fn changes_only(before: Circle, after: Circle, place: Place) -> Bool {
  after.bills == before.bills and every other in 0..place_count {
    other == place or after.places[other] == before.places[other]
  }
}

// The event for something that happens to the person whose turn it is.
pub spec fn Circle.event_at_turn(self, at: Time, what: Happening) -> Event {
  require @has_taker()

  Event { at, place: @turn, person: @places[@turn]?.person else never, what }
}

// A skip is a mishap just when that person minds it.
pub spec fn Circle.skip_event(self, at: Time) -> Event {
  require @has_taker()

  is_snub = @places[@turn] is some(customer) and customer.minds_skip(at)
  @event_at_turn(at, if is_snub { :mishap(:snubbed) } else { :skipped })
}

fn next_after(places: [Customer?], from: Place) -> Place {
  require places.size == place_count
  claim is_next(places, from, result)

  for step in 1..place_count {
    place = (from + step) % place_count
    if wants_shell(places[place]) { return place }
  }

  from
}

// The turn stays where it is for as long as that person wants a shell.
fn settled(places: [Customer?], turn: Place) -> Place {
  require places.size == place_count

  if wants_shell(places[turn]) { turn } else { next_after(places, turn) }
}

pub fn Circle.has_taker(self) -> Bool {
  claim result == any guest in @places { wants_shell(guest) }

  wants_shell(@places[@turn])
}

pub fn Circle.headcount(self) -> Int {
  claim result == place_count - @places.count(guest => guest is none)

  @places.count(guest => guest is not none)
}

pub fn Circle.is_empty(self) -> Bool { @places.all(guest => guest is none) }

// The first empty place, going clockwise from `favorite`.
pub fn Circle.free_place(self, favorite: Place) -> Place? {
  claim if result is some(place) { @places[place] is none }
  claim (result is none) == every guest in @places { guest is not none }

  for step in 0..place_count {
    place = (favorite + step) % place_count
    if @places[place] is none { return place }
  }

  none
}

pub fn Circle.join(
  edit self,
  person: Person,
  standing: Standing,
  gear: Gear,
  place: Place,
  now: Time,
) -> Event {
  require @places[place] is none
  claim @places[place] == Customer(person, standing, gear, now)
    and changes_only(old self, self, place)
  claim result == Event { at: now, place, person, what: :arrived }

  // A newcomer never takes the turn from someone who's waiting.
  claim if old @has_taker() { @turn == old @turn and @has_taker() }

  @places[place] = Customer(person, standing, gear, now)
  @turn = settled(@places, @turn)
  Event { at: now, place, person, what: :arrived }
}

pub fn Circle.serve(edit self, shell: Shell, now: Time) -> Event {
  require @has_taker()
  claim is_next(@places, old @turn, @turn)
  claim is_given(old @places[old @turn], @places[old @turn], shell)
  claim changes_only(old self, self, old @turn)
  claim result == (old self).event_at_turn(now, :served(shell.fill))

  edit customer = @places[@turn] else panic("the turn is with a customer")
  customer.receive(shell)
  event = Event { at: now, place: @turn, person: customer.person, what: :served(shell.fill) }
  @served += 1
  @turn = next_after(@places, @turn)
  event
}

pub fn Circle.skip(edit self, now: Time) -> Event {
  require @has_taker()
  claim is_next(@places, old @turn, @turn) and @served == old @served
  claim is_skipped(old @places[old @turn], @places[old @turn], now)
  claim changes_only(old self, self, old @turn)
  claim result == (old self).skip_event(now)

  edit customer = @places[@turn] else panic("the turn is with a customer")
  what = customer.skip(now)
  event = Event { at: now, place: @turn, person: customer.person, what }
  @turn = next_after(@places, @turn)
  event
}

// Everyone has been asked to wait, and it's still the same person's turn.
pub spec fn are_asked_to_wait(before: Circle, after: Circle, lost: Time, now: Time) -> Bool {
  after == Circle { ..before, places: after.places } and every place, guest in before.places {
    is_asked_to_wait(guest, after.places[place], lost, now, place == before.turn)
  }
}

pub fn Circle.ask_to_wait(edit self, lost: Time, now: Time) {
  claim are_asked_to_wait(old self, self, lost, now)

  for place in 0..place_count {
    if edit @places[place] is some(customer) {
      customer.wait_for_another(lost, now, place == @turn)
    }
  }
}

// Everyone is told the same, except that a shell in the hand is only for the one whose turn it is.
pub spec fn Circle.service_at(self, place: Int, service: Service) -> Service {
  Service { ..service, is_pouring: service.is_pouring and place == @turn }
}

spec fn events_at(guest: Customer?, place: Place, service: Service) -> [Event] {
  customer = guest else return []
  happenings_due(customer, service)
    .map(what => Event { at: service.now, place, person: customer.person, what })
}

// All that's due at the first `count` places, in their order.
pub spec fn Circle.events_due(self, service: Service, count: Int) -> [Event] {
  require 0 <= count <= place_count

  if count == 0 { return [] }
  place = count - 1
  @events_due(service, place) + events_at(@places[place], place, @service_at(place, service))
}

// Lets everyone do what's due at this instant.
pub fn Circle.advance(edit self, service: Service) -> List<Event> {
  claim result == (old self).events_due(service, place_count)
  claim every place, guest in old @places {
    is_attended(guest, @places[place], (old self).service_at(place, service))
  }

  claim @turn == old @turn or not wants_shell(@places[old @turn])
  claim @turn == old @turn or is_next(@places, old @turn, @turn)
  claim if service.is_pouring and old @has_taker() { @turn == old @turn and @has_taker() }
  claim @served == old @served and @headcount() <= old @headcount()

  // Nobody orders another plate from a stall that has closed.
  claim every event in result {
    event.at == service.now
      and event.what != :arrived
      and (service.is_open or event.what is not :finished(:another, _))
  }

  // Each bite is charged to whoever took it, each departure makes one bill, and no tip goes astray.
  claim every person: Person {
    @shells_charged(person) == (old self).shells_charged(person) + bites_by(result, person)
      and bill_count(@bills, person)
        == bill_count(old @bills, person) + departures_of(result, person)
  }

  claim @tips_given() == (old self).tips_given() + tips_in(result)

  // A bill that has been paid never changes.
  claim @bills.size >= old @bills.size and @bills[..old @bills.size] == old @bills

  var events = List<Event>()
  for place in 0..place_count {
    invariant every guest in @places { guest?.farewell is none }
    invariant @served == @places.sum(served_to) + shells_on(@bills)
    invariant every person: Person {
      @shells_charged(person) == (old self).shells_charged(person) + bites_by(events, person)
    }

    invariant every person: Person {
      bill_count(@bills, person) == bill_count(old @bills, person) + departures_of(events, person)
    }

    invariant @tips_given() == (old self).tips_given() + tips_in(events)

    is_pouring = service.is_pouring and place == @turn
    events.append(
      attend(edit @places[place], place, Service { ..service, is_pouring }, edit @bills)
    )
  }

  @turn = settled(@places, @turn)
  events
}

fn attend(
  edit guest: Customer?,
  place: Place,
  service: Service,
  edit bills: List<Bill>,
) -> List<Event> {
  proved require guest?.farewell is none
  claim guest?.farewell is none
  claim result == events_at(old guest, place, service) and is_attended(old guest, guest, service)

  // There's one new bill if they leave, which is for all that they ate, and otherwise there's none.
  claim if old guest is some(before) and guest is none {
    bills.size == old bills.size + 1
      and bills[..old bills.size] == old bills
      and bills[old bills.size].person == before.person
      and bills[old bills.size].eaten == before.eaten
      and bills[old bills.size].farewell == farewell_due(before, service)
  } else {
    bills == old bills
  }

  // Whatever leaves the place goes onto the bill.
  claim served_to(guest) + shells_on(bills) == served_to(old guest) + shells_on(old bills)
  claim every person: Person {
    eaten_at(guest, person) + billed_shells(bills, person)
      == eaten_at(old guest, person) + billed_shells(old bills, person) + bites_by(result, person)
  }

  claim every person: Person {
    bill_count(bills, person) == bill_count(old bills, person) + departures_of(result, person)
  }

  claim tip_from(guest) + billed_tips(bills)
    == tip_from(old guest) + billed_tips(old bills) + tips_in(result)

  edit customer = guest else return []
  happenings = customer.advance(service)
  events = happenings.map(what => Event { at: service.now, place, person: customer.person, what })
  if customer.farewell is some(farewell) {
    bills.push(Bill.of(customer, farewell))
    guest = none
  }

  events
}
