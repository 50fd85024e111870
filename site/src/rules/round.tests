test "a mishap starts the round again, and the longest is remembered" {
  var round = Round {}
  for happening in [Happening.ate(50), :skipped, :ate(90), :mishap(:soggy), :served(20), :ate(20)] {
    round = round.after(happening)
  }

  expect round == Round { length: 1, longest: 2 }
}

expect [0, 9, 10, 29, 30, 99].map(length => Round { length, longest: 99 }.tip_rate())
  == [1, 1, 2, 3, 4, 4]
