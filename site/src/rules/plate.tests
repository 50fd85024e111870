fn plate_of(fills: [Fill], mishaps: Size = 0) -> Plate {
  var plate = Plate {}
  for fill in fills { plate = plate.with_bite(fill) }
  plate.with_mishaps(mishaps)
}

expect plate_of([]).mark() == 0
expect plate_of([100, 50, 91]).mark() == 80
expect plate_of([100, 50, 91], mishaps: 2).mark() == 50
expect plate_of([20], mishaps: 2).mark() == 0

test "the same plate gets another order from a student, but not from an auntie" {
  plate = plate_of([70, 70, 70, 70, 70])
  expect plate.verdict(:student, :stranger, 1, true) == :another
  expect plate.verdict(:auntie, :stranger, 1, true) == :leave(:unimpressed)
  expect plate.tip(:student, :stranger) == 3 and plate.tip(:auntie, :stranger) == 0
}

test "a mishap can cost the next order" {
  expect plate_of([90, 90, 90, 90, 90]).verdict(:auntie, :stranger, 1, true) == :another
  expect plate_of([90, 90, 90, 90, 90], mishaps: 1).verdict(:auntie, :stranger, 1, true)
    == :leave(:unimpressed)
}

test "even a perfect plate is the last for someone who's full, or after closing time" {
  plate = plate_of([100, 100, 100])
  expect plate.tip(:child, :stranger) == 6
  expect plate.verdict(:child, :stranger, 2, true) == :leave(:full)
  expect plate.verdict(:child, :stranger, 1, false) == :leave(:closing_time)
}
