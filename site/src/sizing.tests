import ./equipment { Wiring }
import ./helpers { plain_school }
import ./plan { Load, Proposal, Span, Weather }

fn best_for(school: Proposal) -> System? { Sizing(Stretch(school, school.study_hours)).best() }

fn under_cloud(days: plan.CloudyDays) -> Proposal {
  var school = plain_school()
  school.weather.cloudy_days = days
  school.proposal(0)
}

test "the answer matches one worked out by hand" {
  // A panel stores 150 W × 5 h × 80% × 85% = 510 Wh a day, and a set can spare 1,200 Wh.
  // Three dark days are four evenings, or just 1,200 Wh. Putting that back takes three panels.
  expect best_for(under_cloud(3)) == System { panels: 3, sets: 1 }

  // A fourth makes 1,500 Wh, which takes another set. Three panels still put back 1,530 Wh.
  expect best_for(under_cloud(4)) == System { panels: 3, sets: 2 }
  expect best_for(under_cloud(5)) == System { panels: 4, sets: 2 }
  expect best_for(under_cloud(0)) == System { panels: 1, sets: 1 }
}

test "charging losses can cost a panel" {
  var school = under_cloud(4)
  school.equipment.charging_loss = 17
  expect best_for(school) == System { panels: 4, sets: 2 }
}

test "the prices decide between more panels and more batteries" {
  var school = plan.example().proposal(0)
  expect best_for(school) == System { panels: 7, sets: 1 }
  school.equipment.battery_price = 100_000
  expect best_for(school) == System { panels: 4, sets: 2 }
}

test "a tie in price goes to fewer batteries, but a kwacha less wins" {
  // Three panels cost 570,000, and so does a pair of batteries at 285,000 each.
  var school = plan.example().proposal(0)
  school.equipment.battery_price = 285_000
  (more_panels, more_batteries) = (System { panels: 7, sets: 1 }, System { panels: 4, sets: 2 })
  expect school.equipment.cost(more_panels) == school.equipment.cost(more_batteries)
  expect is_sufficient(Stretch(school, 3), more_batteries)
  expect best_for(school) == more_panels

  school.equipment.battery_price -= 1
  expect best_for(school) == more_batteries
}

test "with equipment that's donated, it asks for as few batteries as will do" {
  var school = plan.example().proposal(0)
  (school.equipment.battery_price, school.equipment.panel_price) = (0, 0)
  expect best_for(school) == System { panels: 7, sets: 1 }
}

test "the largest numbers that can be entered don't overflow" {
  var school = under_cloud(10)
  load = Load {
    name: "",
    count: 500,
    watts: 5000,
    own_hours: Span { start: 0, hours: 24 },
    uses_inverter: true,
  }

  school.loads = List.filled(100, load)
  school.weather = Weather { sun_hours: 10.0, cloudy_days: 10, cloudy_percent: 100, refill_days: 7 }
  edit equipment = school.equipment
  (equipment.panel_watts, equipment.battery_amp_hours, equipment.inverter_loss) = (5000, 5000, 60)
  (equipment.panel_price, equipment.battery_price) = (9_999_999_999, 9_999_999_999)
  equipment.wiring = Wiring { system: :v48, battery: :v2 }
  expect best_for(school) is none
}
