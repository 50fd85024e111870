// A week at the stall, as it stands between two evenings: the cash box, what has been bought, and
// what people remember.
import json { Json }
import ./bill { Bill }
import ./evening { Evening, Guest }
import ./gear { Gear, Item }
import ./people { Person, Standing }
import ./plate { Farewell }
import ./stall { Stall }

pub const star_money = 50

pub table Day | title: Str  | like: Evening | rent: Int {
  tuesday     | "Tuesday"   | :tuesday      | 300
  wednesday   | "Wednesday" | :tuesday      | 450
  thursday    | "Thursday"  | :friday       | 600
  friday      | "Friday"    | :friday       | 750
  diwali      | "Diwali"    | :diwali       | 900
}

pub type StarCount = Int where 0 <= it <= 3

// What one evening put in the box. No evening takes anywhere near what a u32 holds, and a damaged
// save that says more can't be read, so it can't make the box overflow.
pub data Earnings { takings: u32, stars: StarCount }

pub fn Earnings.total(self) -> Int { Int(@takings) + star_money * @stars }

// `id` tells this week from any other that has the same number. A save that breaks a claim here
// can't be read, and neither can one that has lost a field. Only the last has a default, for the
// weeks that were saved before there were second tries.
pub type Week {
  pub readonly id: Text,
  pub readonly number: Int,
  pub readonly box: Int,
  pub readonly gear: Gear,
  pub readonly closed: List<Earnings>,
  standings: Map<Person, Standing>,
  pub readonly has_used_second_try: Bool = false,
}
  // A week that has ended isn't kept.
  claim @closed.size < 5
  claim @box == earned_by(@closed) - rent_for(@closed.size) - cost_of(@gear)
  claim @box >= 0
  // A second try is never given back.
  claim every method { @has_used_second_try or not old @has_used_second_try }

pub Week is Json

// Only the claims use these three.
spec fn earned_by(evenings: [Earnings]) -> Int {
  evenings.sum(evening => Int(evening.takings) + 50 * evening.stars)
}

table rent_for(evenings: Int) -> Int {
  0    => 0
  1    => 300
  2    => 750
  3    => 1350
  else => 2100
}

spec fn cost_of(gear: Gear) -> Int {
  (if gear.has_ladle { 300 } else { 0 })
    + (if gear.has_radio { 150 } else { 0 })
    + (if gear.has_thick_shells { 100 } else { 0 })
}

pub fn Week.new(id: Text, number: Int) -> Week {
  claim result.id == id and result.number == number
  claim result.box == 0 and result.gear == Gear {} and result.closed.is_empty()
  claim not result.has_used_second_try
  claim every person: Person { result.standing_of(person) == :stranger }

  Week { id, number, box: 0, gear: Gear {}, closed: [], standings: Map() }
}

// The evening that the week is waiting for.
pub fn Week.day(self) -> Day {
  claim Int(result) == @closed.size

  Day.all[@closed.size]
}

pub fn Week.is_at_same_evening(self, other: Week) -> Bool {
  @id == other.id and @day() == other.day()
}

pub fn Week.standing_of(self, person: Person) -> Standing { @standings.get(person) else :stranger }

pub fn Week.people_who_are(self, standing: Standing) -> List<Person> {
  Person.all.filter(person => @standing_of(person) == standing)
}

// Everyone who'll come tonight.
fn Week.guest_list(self) -> List<Guest> {
  claim every guest in result { guest.standing == @standing_of(guest.person) }

  crowd = @day().like.guest_list(i128(@number) + @closed.size)
  crowd.map(guest => Guest { ..guest, standing: @standing_of(guest.person) })
}

pub fn Week.open_stall(self) -> Stall {
  claim result.evening == @day().like and result.gear == @gear

  Stall(@day().like, @guest_list(), gear: @gear)
}

pub fn Week.can_buy(self, item: Item) -> Bool { not @gear.has(item) and item.price <= @box }

// The stall has gained this one thing, its price has left the box, and nothing else has changed.
pub spec fn has_bought(before: Week, after: Week, item: Item) -> Bool {
  after.box == before.box - item.price
    and identical(after, Week { ..before, box: after.box, gear: after.gear })
    and every it: Item { after.gear.has(it) == (before.gear.has(it) or it == item) }
}

pub fn Week.buy(edit self, item: Item) {
  spec is_sold = not old @gear.has(item) and old @box >= item.price
  claim if is_sold { has_bought(old self, self, item) } else { identical(self, old self) }

  if not @can_buy(item) { return }
  @box -= item.price
  @gear.add(item)
}

// The second try is spent, and nothing else has changed.
pub spec fn has_spent_second_try(before: Week, after: Week) -> Bool {
  not before.has_used_second_try and identical(after, Week { ..before, has_used_second_try: true })
}

pub fn Week.use_second_try(edit self) {
  proved require not @has_used_second_try
  claim has_spent_second_try(old self, self)

  @has_used_second_try = true
}

// A person's latest bill decides how they come back. Someone who has none stays as they were.
pub spec fn are_remembered(before: Week, after: Week, bills: [Bill]) -> Bool {
  every person: Person {
    after.standing_of(person) == remembered(before.standing_of(person), person, bills)
  }
}

spec fn remembered(was: Standing, person: Person, bills: [Bill]) -> Standing {
  last = bills.last() else return was
  if last.person != person { return remembered(was, person, bills[..bills.size - 1]) }
  if last.farewell is :full | :closing_time { :regular } else { :doubter }
}

table standing_after(farewell: Farewell) -> Standing {
  :full or :closing_time  => :regular
  :unimpressed or :fed_up => :doubter
}

// Puts in tonight's earnings, pays its rent and goes on to the next evening.
pub fn Week.move_on(edit self, earnings: Earnings, bills: [Bill]) {
  proved require @day() != :diwali and @box + earnings.total() >= @day().rent
  claim @closed == old @closed + [earnings] and are_remembered(old self, self, bills)
  claim @id == old @id and @number == old @number and @gear == old @gear
  claim @has_used_second_try == old @has_used_second_try

  @box += earnings.total() - @day().rent
  @closed.push(earnings)
  for index, bill in bills {
    invariant every person: Person {
      (@standings.get(person) else :stranger)
        == remembered((old self).standing_of(person), person, bills[..index])
    }

    @standings[bill.person] = standing_after(bill.farewell)
  }
}
