import ./plan { Proposal }

fn example_trial(system: System) -> Trial { Trial(Stretch(plan.example().proposal(0), 3), system) }

test "the battery starts with what a clear day's evening leaves" {
  // After dark the lights use 3 × 154 Wh and then 3 × 10 Wh, out of 4,800 Wh.
  expect example_trial(System { panels: 10, sets: 2 }).charges[0] == 4_308_000
}

test "a system that dips below its reserve isn't sufficient" {
  trial = example_trial(System { panels: 4, sets: 1 })
  expect trial.verdict == :dips_below_reserve
  expect trial.first_dip() is some(moment) and trial.bank.percent(trial.charges[moment]) < 50
}

test "a large battery doesn't make up for too few panels" {
  trial = example_trial(System { panels: 1, sets: 12 })
  expect trial.first_dip() is none and trial.verdict == :slow_refill
}

// This model is written from the page's description, in floating point, and shares no code with
// the rules. It gives the charges in watt-hours.
fn model_charges(school: Proposal, system: System) -> List<F64> {
  (weather, equipment) = (school.weather, school.equipment)
  capacity = F64(system.sets * equipment.wiring.system.volts * equipment.battery_amp_hours)
  shares = [1.7, 5.0, 7.9, 10.4, 12.1, 12.9, 12.9, 12.1, 10.4, 7.9, 5.0, 1.7]
  var used = List.filled(24, 0.0)
  for load in school.loads.filter(it => it.is_included) {
    start = if load.is_for_study { school.study_start } else { load.own_hours.start }
    hours: Int = if load.is_for_study { school.study_hours } else { load.own_hours.hours }
    efficiency = if load.uses_inverter { 1.0 - F64(equipment.inverter_loss) / 100.0 } else { 1.0 }
    for hour in start..start + hours {
      used[hour % 24] += F64(load.count * load.watts) / efficiency
    }
  }

  cloud = List.filled(weather.cloudy_days, F64(weather.cloudy_percent) / 100.0)
  skies = List.filled(2, 1.0) + cloud + List.filled(weather.refill_days, 1.0)
  clear_day = F64(system.panels * equipment.panel_watts * weather.sun_hours.units) / 10.0
  var charge = capacity, charges = List<F64>()
  for sky in skies {
    for hour in 0..24 {
      share = if 6 <= hour < 18 { shares[hour - 6] / 100.0 } else { 0.0 }
      spare = clear_day * sky * share * (1.0 - F64(equipment.panel_loss) / 100.0) - used[hour]
      charge += if spare > 0.0 {
        spare * (1.0 - F64(equipment.charging_loss) / 100.0)
      } else {
        spare
      }

      charge = charge.clamp(0.0, capacity)
      charges.push(charge)
    }
  }

  // The first of the two clear days only settles the starting charge.
  charges[23..]
}

fn expect_matches_model(school: Proposal, system: System) {
  charges = Trial(Stretch(school, school.study_hours), system).charges
  expected = model_charges(school, system)
  expect charges.size == expected.size

  // In an hour, rounding can cost a milliwatt-hour for each panel, each load and the charging.
  rounding = F64((system.panels + school.loads.size + 1) * (charges.size + 24))
  for moment, charge in charges {
    expect -1.0 <= expected[moment] * 1000.0 - F64(charge) <= rounding
  }
}

test "the charges match a plain model, and never flatter" (school: Proposal, system: System) {
  expect_matches_model(school, system)
}

test "the example's charges match it too" (system: System) {
  expect_matches_model(plan.example().proposal(0), system)
}
