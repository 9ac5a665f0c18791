test "a careful round beats a quick one that took a guess" {
  var scores = Scores()
  scores.add(:churn, Score { wrong_maps: 1, streets: 9 })
  expect scores.best[:churn].summary() == "9 streets, 1 wrong map · Not proved"
  scores.add(:churn, Score { wrong_maps: 0, streets: 40 })
  scores.add(:churn, Score { wrong_maps: 0, streets: 41 })
  scores.add(:dairy, Score { wrong_maps: 0, streets: 1 })
  expect scores.best[:churn].summary() == "40 streets · Not proved"
}

test "a proof beats a quicker guess, but not one with fewer wrong maps" {
  var scores = Scores()
  scores.add(:churn, Score { wrong_maps: 1, streets: 0 })
  scores.add(:churn, Score { wrong_maps: 1, standing: :proved, streets: 30 })
  scores.add(:churn, Score { wrong_maps: 1, streets: 2 })
  expect scores.best[:churn].summary() == "30 streets, 1 wrong map · Proved"
  scores.add(:churn, Score { wrong_maps: 0, streets: 50 })
  expect scores.best[:churn].summary() == "50 streets · Not proved"
}
