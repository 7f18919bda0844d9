import ./plan

fn hours_for(budget: equipment.Money) -> StudyHours? {
  Ladder(Proposal { ..plan.example().proposal(0), goal: :fixed_budget, budget }).affordable_hours()
}

test "only counting study hours takes more than one sizing" {
  (goal, has_study) = (each(plan.Goal.all), each(true, false))
  var school = Proposal { ..plan.example().proposal(0), goal }
  school.loads[0].is_included = has_study
  expected: List<Int> = if goal == :fixed_budget and has_study {
    [1, 2, 3, 4, 5, 6, 7, 8]
  } else {
    [3]
  }

  expect Ladder(school).rungs.map(rung => Int(rung.stretch.study.hours)) == expected
}

test "a budget buys an hour only once it covers the whole price" {
  // Three hours take 7 panels and 2 batteries: 1,330,000 + 840,000 + 600,000.
  expect hours_for(2_770_000) == 3
  expect hours_for(2_769_999) == 2
}

test "a budget may buy nothing, or the longest evening" {
  expect hours_for(0) is none
  expect hours_for(9_999_999_999) == max_study_hours
}

test "a system that covers an evening covers any shorter one" (
  weather: plan.Weather,
  study_start: plan.Hour,
) {
  ladder =
    Ladder(Proposal { ..plan.example().proposal(0), goal: :fixed_budget, weather, study_start })
  for hours in 2..=max_study_hours {
    if ladder.rung(hours).best() is some(system) {
      expect sizing.is_sufficient(ladder.rung(hours - 1).stretch, system)
    }
  }
}
