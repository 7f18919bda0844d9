import ./equipment { System }
import ./plan
import ./stretch { Stretch }

test "no sun is spare on a day when the battery never fills" {
  // With this loss, rounding once left two milliwatt-hours to be called spare.
  var school = plan.example().proposal(0)
  school.equipment.charging_loss = 17
  trial = Trial(Stretch(school, 3), System { panels: 1, sets: 12 })
  expect trial.charges.all(charge => charge < trial.bank.capacity)
  for day in 0..6 { expect account_for_day(trial, day).spare == 0 }
}
