import ./shell { Fill }

// Steps up as the stall opens, to a stall that has bought nothing.
pub fn stranger(person: Person) -> Customer { Customer(person, :stranger, Gear {}, 0) }

fn serve(edit customer: Customer, fill: Fill, now: Int) -> List<Happening> {
  customer.receive(Shell { fill, filled_at: now })
  customer.advance(Service { now })
}

test "a shell is eaten at once by someone whose mouth is free" {
  var zoya = stranger(:zoya)
  expect serve(edit zoya, 100, 1000) == [:ate(100)]
  expect zoya.is_chewing(4399) and not zoya.is_chewing(4400)
  expect zoya.eaten == 1 and zoya.shells_to_come() == 4
}

test "a light shell outlasts a mouthful that a fuller one doesn't" {
  var zoya = stranger(:zoya)
  _ = serve(edit zoya, 100, 0)
  expect serve(edit zoya, 90, 1000) == []
  expect serve(edit zoya, 50, 1500) == []
  expect zoya.advance(Service { now: 1999 }) == []
  expect zoya.advance(Service { now: 2000 }) == [:mishap(:soggy)]
  expect zoya.advance(Service { now: 3400 }) == [:ate(50)]
  expect (zoya.served, zoya.eaten, zoya.wasted, zoya.plate.mishaps) == (3, 2, 1, 1)
}

test "a shell that collapses just as the mouth comes free isn't eaten, and is owed again" {
  var zoya = stranger(:zoya)
  _ = serve(edit zoya, 100, 0)
  _ = serve(edit zoya, 100, 2800)
  expect zoya.advance(Service { now: 3400 }) == [:mishap(:soggy)]
  expect zoya.shells_to_come() == 4
}

test "a newcomer waits five seconds longer than someone who has started" {
  var imran = stranger(:imran)
  expect imran.advance(Service { now: 8399 }) == []
  expect imran.advance(Service { now: 8400 }) == [:mishap(:walked_off)]
  expect imran.farewell == :fed_up

  var priya = stranger(:priya)
  _ = serve(edit priya, 100, 0)
  expect priya.advance(Service { now: 6399 }) == []
  expect priya.advance(Service { now: 6400, is_pouring: true }) == []
  expect priya.advance(Service { now: 6400 }) == [:mishap(:walked_off)]
}

test "a skip offends only someone who has been ready for half a second" {
  var zoya = stranger(:zoya)
  _ = serve(edit zoya, 100, 0)
  expect zoya.skip(3899) == :skipped and zoya.plate.mishaps == 0
  expect zoya.skip(3900) == :mishap(:snubbed) and zoya.plate.mishaps == 1
}

test "a good plate gets a tip and another order, and a thin one gets neither" {
  var pinky = stranger(:pinky)
  for now in [0, 6000, 12_000] { _ = serve(edit pinky, 100, now) }
  expect pinky.advance(Service { now: 17_999 }) == []
  expect pinky.advance(Service { now: 18_000, tip_rate: 3 }) == [:finished(:another, 18)]
  expect pinky.plates == 2 and pinky.shells_to_come() == 3 and pinky.gives_up_at == 28_000

  for now in [18_000, 22_000, 26_000] { _ = serve(edit pinky, 49, now) }
  expect pinky.advance(Service { now: 30_000 }) == [:finished(:leave(:unimpressed), 0)]
  expect (pinky.eaten, pinky.tip) == (6, 18) and pinky.farewell == :unimpressed
}
