// Works out what the chart, the badges, the map and the shopping list show. Each is a function of
// the plan and of what has been picked, and its claims hold whatever that is. So no order of
// picking and changing the plan can leave one of them speaking of another plan.
import ./advice { Advice, Workings, is_cheapest, is_true_of, works }
import ./equipment { System, max_panels, max_sets }
import ./plan { Proposal, StudyHours }
import ./sizing { Sizing }
import ./stretch { Stretch, demand }
import ./trial { Trial, Verdict }

const largest_system = System { panels: max_panels, sets: max_sets }

// A plan, with the length of study that's on show.
pub type Display {
  pub readonly proposal: Proposal,
  pub readonly advice: Advice,
  pub readonly hours: StudyHours,
  pub readonly sizing: Sizing,
}
  claim is_true_of(@advice, @proposal)
  claim Stretch(@proposal, @hours) returns _ and @sizing.stretch == Stretch(@proposal, @hours)
  // A bar that was picked for a budget can't change the hours of a plan that asks for a price.
  claim if @proposal.goal == :cheapest_system { @hours == @proposal.study_hours }

pub fn Display.new(workings: Workings, picked_hours: StudyHours?) -> Display {
  claim result.proposal == workings.proposal and result.advice == workings.advice
  claim if workings.ladder is not none and picked_hours is some(hours) {
    result.hours == hours
  } else {
    result.hours == workings.hours
  }

  (proposal, advice) = (workings.proposal, workings.advice)
  if workings.ladder is some(ladder) and picked_hours is some(hours) {
    Display { proposal, advice, hours, sizing: ladder.rung(hours) }
  } else {
    Display { proposal, advice, hours: workings.hours, sizing: workings.sizing }
  }
}

// If no system is sufficient, the largest shows how far short they fall.
pub fn Display.suggested(self) -> System { @sizing.best else largest_system }

// The system that's on show, put through the plan's stretch.
pub fn Display.trial(self, picked: System?) -> Trial {
  claim result == Trial(Stretch(@proposal, @hours), result.system)
  claim if picked is some(system) { result.system == system }

  // Until she picks another, it's the cheapest that works, and so any that the headline names.
  claim every other: System {
    if picked is none and works(@proposal, @hours, other) {
      is_cheapest(@proposal, @hours, result.system)
    }
  }

  claim if picked is none and named_system(@advice, @hours) is some(system) {
    result.system == system
  }

  Trial(@sizing.stretch, picked else @suggested())
}

// Whether a system is anything other than one that the headline tells her to buy.
pub fn Display.is_what_if(self, system: System) -> Bool {
  claim result == (named_system(@advice, @hours) != system)

  match @advice {
    :cheapest(best, _) => system != best
    :affords(hours, best, _, _) => hours != @hours or system != best
    else => true
  }
}

spec fn named_system(advice: Advice, shown_hours: StudyHours) -> System? {
  match advice {
    :cheapest(system, _) => system
    :affords(hours, system, _, _) if hours == shown_hours => system
    else => none
  }
}

// What a square of the map says of its system. The badges say the same of the one that's on show.
pub data Rating { cost: Int, verdict: Verdict, is_best: Bool, is_over_budget: Bool }

pub fn Display.rate(self, system: System) -> Rating {
  claim result.cost == @proposal.equipment.cost(system)
  claim result.verdict == Trial(Stretch(@proposal, @hours), system).verdict
  claim (result.verdict == :sufficient) == works(@proposal, @hours, system)
  claim result.is_best == is_cheapest(@proposal, @hours, system)
  claim result.is_over_budget
    == (@proposal.goal == :fixed_budget and result.cost > @proposal.budget)

  // The map and the badges never contradict the headline.
  claim if named_system(@advice, @hours) == system {
    result.verdict == :sufficient and result.is_best and not result.is_over_budget
  }

  Rating {
    cost: @proposal.equipment.cost(system),
    verdict: Trial(@sizing.stretch, system).verdict,
    is_best: @sizing.best == system,
    is_over_budget: @proposal.is_over_budget(system),
  }
}

pub data Line { count: Int, cost: Int }

// `peak` is in milliwatts.
pub data Order { panels: Line, batteries: Line, other_costs: Int, total: Int, peak: Int }

// The shopping list for a system.
pub fn Display.order(self, system: System) -> Order {
  spec quote = @proposal.equipment
  claim result.panels.count == system.panels
  claim result.batteries.count * quote.wiring.battery.volts
    == system.sets * quote.wiring.system.volts
  claim result.panels.cost == result.panels.count * quote.panel_price
  claim result.batteries.cost == result.batteries.count * quote.battery_price
  claim result.other_costs == quote.other_costs

  // The lines add up to the total, which is the price on the map.
  claim result.total == result.panels.cost + result.batteries.cost + result.other_costs
  claim result.total == quote.cost(system)

  // The parts that she's told to ask for can take the busiest hour's loads.
  claim every at in 0..@sizing.stretch.flows.size { demand(@proposal, @hours, at) <= result.peak }
  claim any at in 0..@sizing.stretch.flows.size { demand(@proposal, @hours, at) == result.peak }

  equipment = @proposal.equipment
  batteries = equipment.batteries(system)
  Order {
    panels: Line { count: system.panels, cost: system.panels * equipment.panel_price },
    batteries: Line { count: batteries, cost: batteries * equipment.battery_price },
    other_costs: equipment.other_costs,
    total: equipment.cost(system),
    peak: @sizing.stretch.flows.map(flow => flow.used).max() else panic("a stretch has hours"),
  }
}
