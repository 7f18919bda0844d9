const bank = Bank { capacity: 1000, reserve: 50, charging_loss: 20 }

test "spare power is stored less the charging loss, rounded down" {
  expect bank.after_hour(500, Flow { made: 130, used: 30 }) == 580
  expect bank.after_hour(500, Flow { made: 1, used: 0 }) == 500
}

test "the charge stops at full and at empty" {
  flows = [
    Flow { made: 900, used: 0 },
    Flow { made: 100, used: 400 },
    Flow { made: 0, used: 800 },
    Flow { made: 50, used: 0 },
  ]
  expect bank.follow(600, flows) == [600, 1000, 700, 0, 40]
}

test "a charge exactly at the reserve isn't below it" {
  expect not bank.is_below_reserve(500) and bank.percent(500) == 50
  expect bank.is_below_reserve(499) and bank.percent(499) == 49
}
