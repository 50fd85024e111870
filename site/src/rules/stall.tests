import ./happening { Happening }
import ./people { Person }

fn stall_with(people: [Person]) -> Stall {
  guests = people.map(person => Guest { person, arrives_at: 0, favorite: 0 })
  var stall = Stall(:tuesday, guests)
  stall.advance_to(100)
  stall
}

pub fn pass(edit stall: Stall, time: Int) { stall.advance_to(stall.now + time) }

pub fn hold(edit stall: Stall, time: Int) {
  stall.press()
  pass(edit stall, time)
  stall.release()
}

fn latest(stall: Stall) -> (Person, Happening)? {
  stall.diary.last().map(it => (it.person, it.what))
}

test "a press of under 0.2 seconds skips, and a longer one serves" {
  var stall = stall_with([:zoya, :imran])
  hold(edit stall, 190)
  expect latest(stall) == (:zoya, :skipped)
  hold(edit stall, 200)
  expect latest(stall) == (:imran, :served(16))
  hold(edit stall, 1790)
  expect latest(stall) == (:zoya, :served(100))
}

test "a shell that's held too long bursts, and the same person is still next" {
  var stall = stall_with([:zoya, :imran])
  hold(edit stall, 600)
  hold(edit stall, 1800)
  expect latest(stall) == (:imran, :mishap(:burst))
  expect stall.circle.turn == 1 and stall.round == Round { length: 0, longest: 1 }
}

test "pressing again doesn't start the shell over, and putting it down serves nobody" {
  var stall = stall_with([:zoya])
  stall.press()
  pass(edit stall, 600)
  stall.press()
  expect stall.in_hand()?.fill == 50
  stall.put_down()
  stall.release()
  expect latest(stall) == (:zoya, :arrived)
}

test "a fifth person waits in line on Tuesday, until somebody leaves" {
  var stall = stall_with([:meena, :imran, :lata, :dadaji, :bheem])
  expect stall.line_length() == 1

  // Imran gives up at 8,410.
  stall.advance_to(9800)
  expect stall.line_length() == 1
  stall.advance_to(9810)
  expect stall.line_length() == 0 and stall.circle.places[1]?.person == :bheem
}

test "an evening with nobody served ends at closing time, with nothing taken" {
  var stall = stall_with([:zoya])
  stall.advance_to(500_000)
  expect stall.is_over() and stall.now == closing_time and stall.takings() == 0
}

type Span = Int where 0 <= it <= 2000

test "however it's played, each bill matches what the diary saw that person eat" (
  evening: Evening,
  seed: u8,
  presses: List<(Span, Span)>,
) {
  var stall = Stall(evening, evening.guest_list(seed))
  for _ in 0..4 {
    for (gap, length) in presses {
      pass(edit stall, gap)
      hold(edit stall, length)
    }
  }

  stall.advance_to(stall.now + 500_000)
  expect stall.is_over()
  arrivals = stall.diary.filter(event => event.what == :arrived).map(event => event.person.name)
  expect stall.circle.bills.map(bill => bill.person.name).sorted() == arrivals.sorted()
  for bill in stall.circle.bills {
    bites = stall.diary.count(event => event.person == bill.person and event.what is :ate(_))
    expect bill.amount == 5 * bites
  }
}

test "an evening goes the same way at any frame rate" {
  frame = each(7, 16, 33, 250)
  var smooth = Stall(:diwali, Evening.diwali.guest_list(1))
  var choppy = copy smooth
  for second in 1..=40 {
    for time in (second - 1) * 1000..second * 1000 by frame { choppy.advance_to(time) }
    smooth.advance_to(second * 1000)
    choppy.advance_to(second * 1000)
    if second % 2 == 0 {
      smooth.release()
      choppy.release()
    } else {
      smooth.press()
      choppy.press()
    }
  }

  expect choppy.diary == smooth.diary and smooth.circle.served > 10
}
