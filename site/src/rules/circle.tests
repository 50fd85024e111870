fn step_up(edit circle: Circle, person: Person, place: Place, now: Time) {
  _ = circle.join(person, :stranger, Gear {}, place, now)
}

fn circle_of(people: [(Person, Place)]) -> Circle {
  var circle = Circle()
  for (person, place) in people { step_up(edit circle, person, place, 0) }
  circle
}

fn serve_half(edit circle: Circle, now: Int) -> Person {
  circle.serve(Shell { fill: 50, filled_at: now }, now).person
}

test "turns go clockwise past the empty places, whoever came first" {
  var circle = circle_of([(:zoya, 4), (:imran, 3), (:meena, 0)])
  expect serve_half(edit circle, 0) == :zoya
  expect circle.skip(0).person == :meena
  expect serve_half(edit circle, 0) == :imran
  expect serve_half(edit circle, 0) == :zoya
}

test "a newcomer is served when the turn reaches their place, and no sooner" {
  var circle = circle_of([(:zoya, 1), (:imran, 4)])
  step_up(edit circle, :meena, 0, 0)
  step_up(edit circle, :bheem, 2, 0)
  for person in [Person.zoya, :bheem, :imran, :meena] {
    expect serve_half(edit circle, 0) == person
  }
}

test "someone who has all of their plate gets no more turns" {
  var circle = circle_of([(:pinky, 2)])
  for _ in 0..3 { expect serve_half(edit circle, 0) == :pinky }
  expect not circle.has_taker()
  step_up(edit circle, :zoya, 5, 0)
  expect circle.turn == 5
}

test "someone who walks off pays for what they ate, and the turn moves on" {
  var circle = circle_of([(:imran, 0)])
  for _ in 0..3 { _ = serve_half(edit circle, 0) }
  _ = circle.advance(Service { now: 0 })
  _ = circle.advance(Service { now: 1950 })
  step_up(edit circle, :dadaji, 3, 2000)
  _ = circle.advance(Service { now: 2600 })
  expect circle.turn == 0 and circle.bills.is_empty()

  expect circle.advance(Service { now: 7500 }).map(event => event.what) == [:mishap(:walked_off)]
  expect circle.bills.map(bill => (bill.eaten, bill.wasted, bill.amount)) == [(2, 1, 10)]
  expect circle.places[0] is none and circle.turn == 3
}

test "a newcomer takes the next free place, if there is one" {
  var circle = circle_of([(:zoya, 4), (:imran, 5), (:meena, 0), (:lata, 2), (:golu, 3)])
  expect circle.free_place(4) == 1
  step_up(edit circle, :bheem, 1, 0)
  expect circle.free_place(4) is none
}
