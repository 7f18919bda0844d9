import ./plan

expect sun_shares.sum() == 1000

// The claims take the same shares on trust, so this works them out afresh.
test "each hour has its share of half a sine wave from 06:00 to 18:00" {
  for hour in 0..24 {
    (from, until) = ((hour - 6).clamp(0, 12), (hour - 5).clamp(0, 12))
    area = (F64(from) * 3.14159265 / 12.0).cos() - (F64(until) * 3.14159265 / 12.0).cos()
    expect F64(sun_shares[hour]) == (area * 500.0).round()
  }
}

test "the example's loads fall in their hours, on every day" {
  flows = Stretch(plan.example().proposal(0), 3).flows

  // The security light is 10 W, the laptops are 180 W / 0.9, and the classroom lights are 144 W.
  watts = [
    10, 10, 10, 10, 10, 10, 0, 0, 0, 0, 0, 0, 0, 0, 200, 200, 200, 0, 154, 154, 154, 10, 10, 10,
  ]
  expect flows.size == 6 * 24
  for at, flow in flows { expect flow.used == watts[at % 24] * 1000 }
}

test "study that runs past midnight lights the early hours" {
  flows = Stretch(plan.example().proposal(0), 8).flows
  expect flows[1].used == 154_000 and flows[2].used == 10_000
}

test "a load that's left out uses nothing" {
  var school = plan.example().proposal(0)
  school.loads[1].is_included = false
  expect Stretch(school, 3).flows[15].used == 0
}

test "the inverter's loss is rounded up" {
  expect draw(Load { name: "", count: 1, watts: 1, uses_inverter: true }, 10) == 1112
}

test "the cloud comes after one clear day, and then clears" {
  // Two panels make 300 W × 5.5 h × 80% = 1,320 Wh on a clear day, and a quarter of it in cloud.
  flows = Stretch(plan.example().proposal(0), 3).flows_with(2)
  made = List.filled_by(6, day => flows[day * 24..day * 24 + 24].sum(flow => flow.made) / 1000)
  expect made == [1320, 330, 330, 330, 1320, 1320]
  expect flows[5].made == 0 and flows[6].made == 22_440 and flows[18].made == 0
}
