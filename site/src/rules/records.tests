test "each record is kept separately, for each evening" {
  var records = Records {}
  records.add(:friday, Score { takings: 700, round: 12, more_plates: 8 })
  records.add(:friday, Score { takings: 300, round: 41, more_plates: 0 })
  expect records.best(:friday) == Best { stars: 2, takings: 700, round: 41 }
  expect records.best(:tuesday) is none
}
