test "each record is kept separately, for each evening" {
  var records = Records {}
  records.add(:friday, Score { takings: 700, round: 12, seconds: 8 })
  records.add(:friday, Score { takings: 300, round: 41, seconds: 0 })
  expect records.best(:friday) == Best { stars: 2, takings: 700, round: 41 }
  expect records.best(:tuesday) is none
}
