test "a careful round beats a quick one that took a guess" {
  var scores = Scores()
  scores.add(:churn, Score { wrong_maps: 1, streets: 9 })
  expect scores.best[:churn].summary() == "9 streets, 1 wrong map"
  scores.add(:churn, Score { wrong_maps: 0, streets: 40 })
  scores.add(:churn, Score { wrong_maps: 0, streets: 41 })
  scores.add(:dairy, Score { wrong_maps: 0, streets: 1 })
  expect scores.best[:churn].summary() == "40 streets"
}
