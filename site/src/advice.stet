// Decides what the headline says about a plan.
import ./budget { Ladder }
import ./equipment { System }
import ./plan { Plan, StudyHours, max_study_hours }
import ./sizing { Sizing, is_sufficient, wins_a_tie }
import ./stretch { Stretch, max_loads }

// What one more hour of study would take. A shortfall is the money that the budget lacks.
pub type NextHour = too_long | beyond_any_system | needs(shortfall: Int)

pub type Advice =
  | no_loads
  | no_study_loads
  | nothing_works
  | cheapest(system: System, cost: Int)
  | too_little(shortfall: Int)
  | affords(hours: StudyHours, system: System, cost: Int, next: NextHour)

// What each piece of advice promises. No two of them can be true of the same plan.
pub spec fn is_true_of(advice: Advice, plan: Plan) -> Bool {
  has_loads = any load in plan.loads { load.is_included }
  has_study = any load in plan.loads { load.is_included and load.is_for_study }
  asks_price = has_loads and plan.goal == :cheapest_system
  asks_hours = has_study and plan.goal == :fixed_budget

  match advice {
    :no_loads => not has_loads
    :no_study_loads => has_loads and not has_study and plan.goal == :fixed_budget
    :nothing_works => (asks_price and none_works(plan, plan.study_hours))
      or (asks_hours and buys_at_most(plan, 0) and none_works(plan, 1))
    :cheapest(system, cost) => asks_price
      and is_cheapest(plan, plan.study_hours, system)
      and cost == plan.equipment.cost(system)
    :too_little(shortfall) => asks_hours and buys_at_most(plan, 0) and lacks(plan, 1, shortfall)
    :affords(hours, system, cost, next) => asks_hours
      and is_cheapest(plan, hours, system)
      and cost == plan.equipment.cost(system)
      and cost <= plan.budget
      and buys_at_most(plan, hours)
      and is_next_hour(next, plan, hours)
  }
}

spec fn is_next_hour(next: NextHour, plan: Plan, hours: StudyHours) -> Bool {
  match next {
    :too_long => hours == max_study_hours
    :beyond_any_system => hours < max_study_hours and none_works(plan, hours + 1)
    :needs(shortfall) => hours < max_study_hours and lacks(plan, hours + 1, shortfall)
  }
}

pub spec fn works(plan: Plan, hours: StudyHours, system: System) -> Bool {
  is_sufficient(Stretch(plan, hours), system)
}

spec fn none_works(plan: Plan, hours: StudyHours) -> Bool {
  every system: System { not works(plan, hours, system) }
}

pub spec fn is_cheapest(plan: Plan, hours: StudyHours, system: System) -> Bool {
  works(plan, hours, system) and every other: System {
    saving = plan.equipment.cost(system) - plan.equipment.cost(other)
    if works(plan, hours, other) { saving < 0 or (saving == 0 and wins_a_tie(system, other)) }
  }
}

spec fn buys_at_most(plan: Plan, most: Int) -> Bool {
  every hours: StudyHours {
    every system: System {
      if works(plan, hours, system) and plan.equipment.cost(system) <= plan.budget { hours <= most }
    }
  }
}

// With that much more in the budget, she could just pay for the cheapest system for those hours.
spec fn lacks(plan: Plan, hours: StudyHours, shortfall: Int) -> Bool {
  shortfall > 0 and any system: System {
    is_cheapest(plan, hours, system) and plan.equipment.cost(system) == plan.budget + shortfall
  }
}

// The searches that a plan calls for. They're slow, so they're done once for each plan.
pub type Workings {
  pub readonly plan: Plan,
  // Each length of study, if the question is how many hours a budget buys.
  pub readonly ladder: Ladder?,
  // The length of study that the headline is about, and its cheapest system.
  pub readonly hours: StudyHours,
  pub readonly sizing: Sizing,
  pub readonly advice: Advice,
}
  claim is_true_of(@advice, @plan)
  claim Stretch(@plan, @hours) returns _ and @sizing.stretch == Stretch(@plan, @hours)
  claim (@ladder is not none) == (@plan.goal == :fixed_budget and @plan.has_study_loads())
  claim if @ladder is some(ladder) { ladder.plan == @plan } else { @hours == @plan.study_hours }
  claim if @advice is :affords(hours, _, _, _) { @hours == hours }
  claim if @ladder is not none and @advice is not :affords(_, _, _, _) { @hours == 1 }

pub fn Workings.new(plan: Plan) -> Workings {
  require plan.loads.size <= max_loads
  claim never panics
  claim result.plan == plan

  if plan.goal == :fixed_budget and plan.has_study_loads() {
    ladder = Ladder(plan)
    hours = ladder.affordable_hours() else 1
    return Workings { plan, hours, sizing: ladder.rung(hours), advice: for_budget(ladder), ladder }
  }

  sizing = Sizing(Stretch(plan, plan.study_hours))
  advice: Advice = if not plan.has_loads() {
    :no_loads
  } else if plan.goal == :fixed_budget {
    :no_study_loads
  } else if sizing.best is some(best) {
    :cheapest(best, plan.equipment.cost(best))
  } else {
    :nothing_works
  }

  Workings { plan, ladder: none, hours: plan.study_hours, sizing, advice }
}

fn for_budget(ladder: Ladder) -> Advice {
  proved require ladder.plan.goal == :fixed_budget and ladder.plan.has_study_loads()
  claim is_true_of(result, ladder.plan)
  claim if result is :affords(hours, _, _, _) { ladder.affordable_hours() == hours }

  plan = ladder.plan
  hours = ladder.affordable_hours()
    else return :too_little(shortfall_for(ladder, 1) else return :nothing_works)

  system = cheapest_for(ladder, hours) else panic("hours that are affordable have a system")
  :affords(hours, system, plan.equipment.cost(system), next_hour(ladder, hours))
}

fn next_hour(ladder: Ladder, hours: StudyHours) -> NextHour {
  proved require buys_at_most(ladder.plan, hours)
  claim is_next_hour(result, ladder.plan, hours)

  if hours == max_study_hours { return :too_long }
  :needs(shortfall_for(ladder, hours + 1) else return :beyond_any_system)
}

fn shortfall_for(ladder: Ladder, hours: StudyHours) -> Int? {
  proved require buys_at_most(ladder.plan, hours - 1)
  claim if result is some(shortfall) {
    lacks(ladder.plan, hours, shortfall)
  } else {
    none_works(ladder.plan, hours)
  }

  ladder.plan.equipment.cost(try cheapest_for(ladder, hours)) - ladder.plan.budget
}

fn cheapest_for(ladder: Ladder, hours: StudyHours) -> System? {
  claim result == ladder.rung(hours).best
  claim if result is some(system) {
    is_cheapest(ladder.plan, hours, system)
  } else {
    none_works(ladder.plan, hours)
  }

  ladder.rung(hours).best
}
