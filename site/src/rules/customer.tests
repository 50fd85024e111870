import ./shell { Fill }

fn serve(edit customer: Customer, fill: Fill, now: Int) -> List<Happening> {
  customer.receive(Shell { fill, filled_at: now })
  customer.advance(Service { now })
}

test "a shell is eaten at once by someone whose mouth is free" {
  var zoya = Customer(:zoya, 0)
  expect serve(edit zoya, 100, 1000) == [:ate(100)]
  expect zoya.is_chewing(4199) and not zoya.is_chewing(4200)
  expect zoya.eaten == 1 and zoya.shells_to_come() == 4
}

test "a light shell outlasts a mouthful that a fuller one doesn't" {
  var zoya = Customer(:zoya, 0)
  _ = serve(edit zoya, 100, 0)
  expect serve(edit zoya, 90, 1000) == []
  expect serve(edit zoya, 50, 1500) == []
  expect zoya.advance(Service { now: 1999 }) == []
  expect zoya.advance(Service { now: 2000 }) == [:mishap(:soggy)]
  expect zoya.advance(Service { now: 3200 }) == [:ate(50)]
  expect (zoya.served, zoya.eaten, zoya.wasted, zoya.plate.mishaps) == (3, 2, 1, 1)
}

test "a shell that collapses just as the mouth comes free isn't eaten, and is owed again" {
  var zoya = Customer(:zoya, 0)
  _ = serve(edit zoya, 100, 0)
  _ = serve(edit zoya, 100, 2600)
  expect zoya.advance(Service { now: 3200 }) == [:mishap(:soggy)]
  expect zoya.shells_to_come() == 4
}

test "a newcomer waits five seconds longer than someone who has started" {
  var imran = Customer(:imran, 0)
  expect imran.advance(Service { now: 8599 }) == []
  expect imran.advance(Service { now: 8600 }) == [:mishap(:walked_off)]
  expect imran.farewell == :fed_up

  var priya = Customer(:priya, 0)
  _ = serve(edit priya, 100, 0)
  expect priya.advance(Service { now: 6599 }) == []
  expect priya.advance(Service { now: 6600, is_pouring: true }) == []
  expect priya.advance(Service { now: 6600 }) == [:mishap(:walked_off)]
}

test "a skip offends only someone who has been ready for half a second" {
  var zoya = Customer(:zoya, 0)
  _ = serve(edit zoya, 100, 0)
  expect zoya.skip(3699) == :skipped and zoya.plate.mishaps == 0
  expect zoya.skip(3700) == :mishap(:snubbed) and zoya.plate.mishaps == 1
}

test "a good plate gets a tip and another order, and a thin one gets neither" {
  var pinky = Customer(:pinky, 0)
  for now in [0, 5000, 10_000] { _ = serve(edit pinky, 100, now) }
  expect pinky.advance(Service { now: 14_799 }) == []
  expect pinky.advance(Service { now: 14_800, tip_rate: 3 }) == [:finished(:another, 18)]
  expect pinky.plates == 2 and pinky.shells_to_come() == 3 and pinky.gives_up_at == 24_300

  for now in [15_000, 20_000, 25_000] { _ = serve(edit pinky, 49, now) }
  expect pinky.advance(Service { now: 30_000 }) == [:finished(:leave(:unimpressed), 0)]
  expect (pinky.eaten, pinky.tip) == (6, 18) and pinky.farewell == :unimpressed
}
