import ./evening { closing_time }
import ./happening { Happening }
import ./people { Standing }

fn stall_with(people: [Person], gear: Gear = Gear {}) -> Stall {
  guests = people.map(person => Guest { person, arrives_at: 0, favorite: 0 })
  var stall = Stall(:tuesday, guests, gear: gear)
  stall.advance_to(100)
  stall
}

pub fn pass(edit stall: Stall, time: Int) { stall.advance_to(stall.now + time) }

pub fn hold(edit stall: Stall, time: Int) {
  stall.press()
  pass(edit stall, time)
  stall.release(time)
}

fn latest(stall: Stall) -> (Person, Happening)? {
  stall.diary.last().map(it => (it.person, it.what))
}

test "a press of under 0.2 seconds skips, and a longer one serves" {
  var stall = stall_with([:zoya, :imran])
  hold(edit stall, 190)
  expect latest(stall) == (:zoya, :skipped)
  hold(edit stall, 200)
  expect latest(stall) == (:imran, :served(16))
  hold(edit stall, 1790)
  expect latest(stall) == (:zoya, :served(100))
}

test "when the stall's clock disagrees, the real length of a press decides" {
  (poured_for, length, happening) = each(
    (200, 199, Happening.skipped),
    (190, 200, Happening.arrived),
    (300, 900, Happening.served(25)),
  )
  var stall = stall_with([:zoya])
  stall.press()
  pass(edit stall, poured_for)
  stall.release(length)
  expect latest(stall) == (:zoya, happening) and stall.in_hand() is none
}

test "a shell that's held too long bursts, and the same person is still next" {
  var stall = stall_with([:zoya, :imran])
  hold(edit stall, 600)
  hold(edit stall, 1800)
  expect latest(stall) == (:imran, :mishap(:burst))
  expect stall.circle.turn == 1 and stall.round == Round { length: 0, longest: 1 }
}

test "the big ladle fills a shell in 0.9 seconds, and a tap is still under 0.2" {
  (length, happening) = each(
    (190, Happening.skipped),
    (200, Happening.served(22)),
    (450, Happening.served(50)),
    (890, Happening.served(98)),
    (900, Happening.served(100)),
  )
  var stall = stall_with([:zoya], gear: Gear { has_ladle: true })
  hold(edit stall, length)
  expect latest(stall) == (:zoya, happening)
}

test "a shell bursts sooner with the big ladle, and later if it's thick" {
  (gear, bursts_after) = each(
    (Gear { has_ladle: true }, 1500),
    (Gear { has_thick_shells: true }, 2300),
    (Gear { has_ladle: true, has_thick_shells: true }, 2000),
    (Gear { has_radio: true }, 1800),
  )
  var stall = stall_with([:zoya], gear: gear)
  stall.press()
  pass(edit stall, bursts_after - 10)
  expect stall.in_hand()?.fill == 100
  pass(edit stall, 10)
  expect latest(stall) == (:zoya, :mishap(:burst))
}

test "a thick shell that's half full collapses after 3.1 seconds in the bowl" {
  var stall = stall_with([:dadaji], gear: Gear { has_thick_shells: true })
  hold(edit stall, 1200)
  hold(edit stall, 600)
  pass(edit stall, 3090)
  expect latest(stall) == (:dadaji, :served(50))
  pass(edit stall, 10)
  expect latest(stall) == (:dadaji, :mishap(:soggy))
}

test "the radio adds 1.5 seconds to the wait for a first shell, and for each later one" {
  // Imran swallows a brimming shell at 4,310, and his own patience is 3,400.
  (is_fed, leaves_at) = each((false, 9900), (true, 9210))
  var stall = stall_with([:imran], gear: Gear { has_radio: true })
  if is_fed { hold(edit stall, 1200) }
  stall.advance_to(20_000)
  expect stall.diary.last().map(it => (it.at, it.what)) == (leaves_at, :mishap(:walked_off))
}

test "pressing again doesn't start the shell over, and putting it down serves nobody" {
  var stall = stall_with([:zoya])
  stall.press()
  pass(edit stall, 600)
  stall.press()
  expect stall.in_hand()?.fill == 50
  stall.put_down()
  stall.release(600)
  expect latest(stall) == (:zoya, :arrived)
}

test "someone whose shell is put down gets its time back, and waits for at least a second" {
  // Imran would give up at 8,400.
  (pressed_at, leaves_at) = each((8000, 9800), (7000, 9200), (1000, 9200))
  var stall = stall_with([:imran])
  stall.advance_to(pressed_at)
  stall.press()
  pass(edit stall, 800)
  stall.put_down()

  // With nothing in the hand, this buys no more time.
  pass(edit stall, 500)
  stall.put_down()
  stall.advance_to(20_000)
  expect stall.diary[1..].map(it => (it.at, it.what)) == [(leaves_at, :mishap(:walked_off))]
}

test "a fifth person waits in line on Tuesday, until somebody leaves" {
  var stall = stall_with([:meena, :imran, :lata, :dadaji, :bheem])
  expect stall.line_length() == 1

  // Imran gives up at 8,410.
  stall.advance_to(9800)
  expect stall.line_length() == 1
  stall.advance_to(9810)
  expect stall.line_length() == 0 and stall.circle.places[1]?.person == :bheem
}

test "an evening with nobody served ends at closing time, with nothing taken" {
  var stall = stall_with([:zoya])
  stall.advance_to(500_000)
  expect stall.is_over() and stall.now == closing_time and stall.takings() == 0
}

fn guest_at(person: Person, arrives_at: Int) -> Guest { Guest { person, arrives_at, favorite: 0 } }

test "at nine the line goes home, though places come free" {
  late = [Person.imran, :priya, :joseph, :dadaji, :bheem]
  var stall = Stall(:tuesday, late.map(person => guest_at(person, 119_000)))
  stall.advance_to(119_990)
  expect stall.line_length() == 1
  stall.advance_to(120_000)
  expect stall.line_length() == 0 and not stall.is_over()

  // The commuters walk off more than four seconds before Dadaji does.
  stall.advance_to(500_000)
  expect stall.circle.bills.map(bill => bill.person) == [:imran, :priya, :joseph, :dadaji]
}

test "the last moment to step up is just before nine" {
  (arrives_at, bills) = each((119_990, 1), (119_991, 0))
  var stall = Stall(:tuesday, [guest_at(:zoya, arrives_at)])
  stall.advance_to(500_000)
  expect stall.circle.bills.size == bills
}

// Fills a shell, usually to the brim, for someone who's alone, and waits until they've swallowed
// it.
fn feed(edit stall: Stall, length: Int = 1200) {
  hold(edit stall, length)
  pass(edit stall, 10)
  while stall.circle.places[0] is some(customer) and customer.is_chewing(stall.now) {
    pass(edit stall, 10)
  }
}

fn plates_finished(stall: Stall) -> List<Happening> {
  stall.diary.map(event => event.what).filter(what => what is :finished(_, _))
}

test "a plate that ends before nine brings another, and one that ends at nine is the last" {
  (ends_at, finished) = each(
    (119_990, Happening.finished(:another, 6)),
    (120_000, Happening.finished(:leave(:closing_time), 6)),
  )

  // Each of Imran's four shells takes 4,210 ms to pour, reach him and be swallowed.
  arrives_at = ends_at - 4 * 4210
  var stall = Stall(:tuesday, [guest_at(:imran, arrives_at)])
  stall.advance_to(arrives_at)
  for _ in 0..4 { feed(edit stall) }
  expect stall.now == ends_at and plates_finished(stall) == [finished]
}

test "a tip goes by the present round, so it falls again after a break" {
  var stall = stall_with([:bheem])
  for _ in 0..12 { feed(edit stall) }
  hold(edit stall, 1800)
  for _ in 0..6 { feed(edit stall) }
  expect stall.round == Round { length: 6, longest: 12 }
  expect plates_finished(stall)
    == [:finished(:another, 6), :finished(:another, 12), :finished(:leave(:full), 6)]
  expect (stall.billed(), stall.tips(), stall.takings()) == (90, 24, 114)
}

// Kavya is alone, and is served shells that took `length` to pour until she leaves.
fn kavya_eats(standing: Standing, length: Int) -> Stall {
  var stall = Stall(:tuesday, [Guest { ..guest_at(:kavya, 0), standing }])
  while not stall.circle.is_empty() { feed(edit stall, length: length) }
  stall
}

test "a regular has one more plate, and adds ₹5 to each tip after the round has multiplied it" {
  stall = kavya_eats(:regular, 900)
  expect plates_finished(stall)
    == [:finished(:another, 8), :finished(:another, 8), :finished(:leave(:full), 11)]
  expect stall.circle.bills.map(bill => (bill.amount, bill.tip)) == [(60, 27)]
}

test "a regular adds nothing for a plate that didn't please" {
  expect plates_finished(kavya_eats(:regular, 770)) == [:finished(:leave(:unimpressed), 0)]
}

test "a doubter is content with a mark 10 higher than their kind's, and with no less" {
  expect plates_finished(kavya_eats(:doubter, 900))
    == [:finished(:another, 3), :finished(:leave(:full), 3)]

  stall = kavya_eats(:doubter, 890)
  expect stall.diary.count(event => event.what == :ate(74)) == 4
  expect stall.circle.bills.map(bill => (bill.farewell, bill.amount, bill.tip))
    == [(:unimpressed, 20, 0)]
}

type Span = Int where 0 <= it <= 2000

test "however it's played, each bill matches what the diary saw that person eat" (
  evening: Evening,
  seed: u8,
  presses: List<(Span, Span)>,
) {
  var stall = Stall(evening, evening.guest_list(seed))
  for _ in 0..4 {
    for (gap, length) in presses {
      pass(edit stall, gap)
      hold(edit stall, length)
    }
  }

  stall.advance_to(stall.now + 500_000)
  expect stall.is_over()
  arrivals = stall.diary.filter(event => event.what == :arrived).map(event => event.person.name)
  expect stall.circle.bills.map(bill => bill.person.name).sorted() == arrivals.sorted()
  for bill in stall.circle.bills {
    bites = stall.diary.count(event => event.person == bill.person and event.what is :ate(_))
    expect bill.amount == 5 * bites
  }
}

test "an evening goes the same way at any frame rate" {
  frame = each(7, 16, 33, 250)
  var smooth = Stall(:diwali, Evening.diwali.guest_list(1))
  var choppy = copy smooth
  for second in 1..=40 {
    for time in (second - 1) * 1000..second * 1000 by frame { choppy.advance_to(time) }
    smooth.advance_to(second * 1000)
    choppy.advance_to(second * 1000)
    if second % 2 == 0 {
      smooth.release(1000)
      choppy.release(1000)
    } else {
      smooth.press()
      choppy.press()
    }
  }

  expect choppy.diary == smooth.diary and smooth.circle.served > 10
}
