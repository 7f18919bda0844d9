// Works out what the chart, the badges, the map and the shopping list show. Each is a function of
// the plan and of what has been picked, and its claims hold whatever that is. So no order of
// picking and changing the plan can leave one of them speaking of another plan.
import ./contest { Contest, Headline, is_true_headline }
import ./equipment { System }
import ./ladder { is_cheapest, none_in_stock_works, works, works_in_stock }
import ./plan { Plan, Proposal, StudyHours }
import ./sizing { Sizing }
import ./stretch { Stretch, demand }
import ./trial { Trial, Verdict }

// A plan, with the quote that's open and the length of study that's on show.
pub type Display {
  pub readonly plan: Plan,
  pub readonly headline: Headline,
  pub readonly position: Size,
  pub readonly proposal: Proposal,
  pub readonly hours: StudyHours,
  pub readonly sizing: Sizing,
}
  claim is_true_headline(@headline, @plan)
  claim @position < @plan.quotes.size and @proposal == @plan.proposal(@position)
  claim Stretch(@proposal, @hours) returns _ and @sizing.stretch == Stretch(@proposal, @hours)
  // A bar that was picked for a budget can't change the hours of a plan that asks for a price.
  claim if @proposal.goal == :cheapest_system { @hours == @proposal.study_hours }

pub fn Display.new(contest: Contest, position: Size, picked_hours: StudyHours?) -> Display {
  require position < contest.plan.quotes.size
  claim result.plan == contest.plan and result.headline == contest.headline
  claim result.position == position
  claim if result.proposal.counts_study_hours() and picked_hours is some(hours) {
    result.hours == hours
  } else {
    result.hours == contest.workings[position].hours
  }

  // Until she picks a bar, the winner is shown for the headline's hours.
  claim if picked_hours is none and contest.headline.winner() is some(winner) {
    if winner.position == position { result.hours == winner.hours }
  }

  workings = contest.workings[position]
  proposal = workings.ladder.proposal
  hours = if proposal.counts_study_hours() {
    picked_hours else workings.hours
  } else {
    workings.hours
  }

  sizing = workings.ladder.rung(hours)
  Display { plan: contest.plan, headline: contest.headline, position, proposal, hours, sizing }
}

// If no system in stock is sufficient, the largest shows how far short they fall.
pub fn Display.suggested(self) -> System {
  @sizing.best() else @proposal.equipment.largest_system()
}

// The system that's on show, put through the plan's stretch.
pub fn Display.trial(self, picked: System?) -> Trial {
  claim result == Trial(Stretch(@proposal, @hours), result.system)
  claim if picked is some(system) { result.system == system }

  // Until she picks another, it's the cheapest in stock that works, and so any that the headline
  // names.
  claim every other: System {
    if picked is none and works_in_stock(@proposal, @hours, other) {
      is_cheapest(@proposal, @hours, result.system)
    }
  }

  claim if picked is none and none_in_stock_works(@proposal, @hours) {
    result.system == @proposal.equipment.largest_system()
  }

  claim if picked is none and named_system(self) is some(system) { result.system == system }

  Trial(@sizing.stretch, picked else @suggested())
}

// Whether a system is anything other than one that the headline tells her to buy.
pub fn Display.is_what_if(self, system: System) -> Bool {
  claim result == (named_system(self) != system)

  winner = @headline.winner() else return true
  winner.position != @position or winner.hours != @hours or winner.system != system
}

// The system that the headline names, if that's from the open quote and for the hours on show.
spec fn named_system(display: Display) -> System? {
  match display.headline {
    :cheapest(offer) if offer.position == display.position => offer.system
    :affords(offer, _) if offer.position == display.position and offer.hours == display.hours =>
      offer.system
    else => none
  }
}

// What a square of the map says of its system. The badges say the same of the one that's on show.
pub data Rating {
  cost: Int,
  verdict: Verdict,
  is_best: Bool,
  is_over_budget: Bool,
  is_in_stock: Bool,
}

pub fn Display.rate(self, system: System) -> Rating {
  claim result.cost == @proposal.equipment.cost(system)
  claim result.verdict == Trial(Stretch(@proposal, @hours), system).verdict
  claim (result.verdict == :sufficient) == works(@proposal, @hours, system)
  claim result.is_best == is_cheapest(@proposal, @hours, system)
  claim result.is_over_budget
    == (@proposal.goal == :fixed_budget and result.cost > @proposal.budget)
  claim result.is_in_stock == @proposal.equipment.has_in_stock(system)
  claim if result.is_best { result.is_in_stock }

  // The map and the badges never contradict the headline.
  claim if named_system(self) == system {
    result.verdict == :sufficient and result.is_best and not result.is_over_budget
  }

  Rating {
    cost: @proposal.equipment.cost(system),
    verdict: Trial(@sizing.stretch, system).verdict,
    is_best: @sizing.best() == system,
    is_over_budget: @proposal.is_over_budget(system),
    is_in_stock: @proposal.equipment.has_in_stock(system),
  }
}

pub data Line { count: Int, cost: Int }

// `peak` is in milliwatts.
pub data Order {
  panels: Line,
  batteries: Line,
  other_costs: Int,
  total: Int,
  ten_year_cost: Int?,
  peak: Int,
}

// The shopping list for a system.
pub fn Display.order(self, system: System) -> Order {
  spec equipment = @proposal.equipment
  claim result.panels.count == system.panels
  claim result.batteries.count * equipment.wiring.battery.volts
    == system.sets * equipment.wiring.system.volts
  claim result.panels.cost == result.panels.count * equipment.panel_price
  claim result.batteries.cost == result.batteries.count * equipment.battery_price
  claim result.other_costs == equipment.other_costs

  // The lines add up to the total, which is the price on the map.
  claim result.total == result.panels.cost + result.batteries.cost + result.other_costs
  claim result.total == equipment.cost(system)
  claim result.ten_year_cost == @plan.quotes[@position].ten_year_cost(system)

  // The parts that she's told to ask for can take the busiest hour's loads.
  claim every at in 0..@sizing.stretch.flows.size { demand(@proposal, @hours, at) <= result.peak }
  claim any at in 0..@sizing.stretch.flows.size { demand(@proposal, @hours, at) == result.peak }

  batteries = @proposal.equipment.batteries(system)
  Order {
    panels: Line { count: system.panels, cost: system.panels * @proposal.equipment.panel_price },
    batteries: Line { count: batteries, cost: batteries * @proposal.equipment.battery_price },
    other_costs: @proposal.equipment.other_costs,
    total: @proposal.equipment.cost(system),
    ten_year_cost: @plan.quotes[@position].ten_year_cost(system),
    peak: @sizing.stretch.flows.map(flow => flow.used).max() else panic("a stretch has hours"),
  }
}
