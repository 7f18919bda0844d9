// Works out the answer that one quote gives.
import ./budget { Ladder }
import ./equipment { System }
import ./plan { Proposal, StudyHours }
import ./sizing { Obstacle, Sizing, is_candidate, is_sufficient, wins_a_tie }
import ./stretch { Stretch, max_loads }

// A shortfall is the money that the budget lacks for one hour of study.
pub type Advice =
  | no_loads
  | no_study_loads
  | blocked(Obstacle)
  | cheapest(system: System, cost: Int)
  | too_little(shortfall: Int)
  | affords(hours: StudyHours, system: System, cost: Int)

// What each piece of advice promises. No two of them can be true of the same proposal.
pub spec fn is_true_of(advice: Advice, proposal: Proposal) -> Bool {
  has_loads = any load in proposal.loads { load.is_included }
  has_study = any load in proposal.loads { load.is_included and load.is_for_study }
  asks_price = has_loads and proposal.goal == :cheapest_system
  asks_hours = has_study and proposal.goal == :fixed_budget

  match advice {
    :no_loads => not has_loads
    :no_study_loads => has_loads and not has_study and proposal.goal == :fixed_budget
    :blocked(obstacle) => (asks_price and is_blocked(proposal, proposal.study_hours, obstacle))
      or (asks_hours and buys_at_most(proposal, 0) and is_blocked(proposal, 1, obstacle))
    :cheapest(system, cost) => asks_price
      and is_cheapest(proposal, proposal.study_hours, system)
      and cost == proposal.equipment.cost(system)
    :too_little(shortfall) =>
      asks_hours and buys_at_most(proposal, 0) and lacks(proposal, 1, shortfall)
    :affords(hours, system, cost) => asks_hours
      and is_cheapest(proposal, hours, system)
      and cost == proposal.equipment.cost(system)
      and cost <= proposal.budget
      and buys_at_most(proposal, hours)
  }
}

pub spec fn works(proposal: Proposal, hours: StudyHours, system: System) -> Bool {
  is_sufficient(Stretch(proposal, hours), system)
}

pub spec fn none_works(proposal: Proposal, hours: StudyHours) -> Bool {
  every system: System { not works(proposal, hours, system) }
}

pub spec fn works_in_stock(proposal: Proposal, hours: StudyHours, system: System) -> Bool {
  proposal.equipment.has_in_stock(system) and works(proposal, hours, system)
}

pub spec fn none_in_stock_works(proposal: Proposal, hours: StudyHours) -> Bool {
  every system: System { not works_in_stock(proposal, hours, system) }
}

spec fn is_blocked(proposal: Proposal, hours: StudyHours, obstacle: Obstacle) -> Bool {
  match obstacle {
    :nothing_works => none_works(proposal, hours)
    :short_of_stock => none_in_stock_works(proposal, hours) and not none_works(proposal, hours)
  }
}

pub spec fn is_cheapest(proposal: Proposal, hours: StudyHours, system: System) -> Bool {
  works_in_stock(proposal, hours, system) and every other: System {
    saving = proposal.equipment.cost(system) - proposal.equipment.cost(other)
    if works_in_stock(proposal, hours, other) {
      saving < 0 or (saving == 0 and wins_a_tie(system, other))
    }
  }
}

pub spec fn buys_at_most(proposal: Proposal, most: Int) -> Bool {
  every hours: StudyHours {
    every system: System {
      if works_in_stock(proposal, hours, system)
          and proposal.equipment.cost(system) <= proposal.budget {
        hours <= most
      }
    }
  }
}

// With that much more in the budget, she could just pay for the cheapest system for those hours.
pub spec fn lacks(proposal: Proposal, hours: StudyHours, shortfall: Int) -> Bool {
  shortfall > 0 and any system: System {
    is_cheapest(proposal, hours, system)
      and proposal.equipment.cost(system) == proposal.budget + shortfall
  }
}

// The searches that a proposal calls for. They're slow, so they're done once for each.
pub type Workings {
  pub readonly proposal: Proposal,
  // Each length of study, if the question is how many hours a budget buys.
  pub readonly ladder: Ladder?,
  // The length of study that the advice is about, and its cheapest system.
  pub readonly hours: StudyHours,
  pub readonly sizing: Sizing,
  pub readonly advice: Advice,
}
  claim is_true_of(@advice, @proposal)
  claim Stretch(@proposal, @hours) returns _ and @sizing.stretch == Stretch(@proposal, @hours)
  claim (@ladder is not none) == (@proposal.goal == :fixed_budget and @proposal.has_study_loads())
  claim if @ladder is some(ladder) {
    ladder.proposal == @proposal
  } else {
    @hours == @proposal.study_hours
  }
  claim if @advice is :affords(hours, _, _) { @hours == hours }
  claim if @ladder is not none and @advice is not :affords(_, _, _) { @hours == 1 }

pub fn Workings.new(proposal: Proposal) -> Workings {
  require proposal.loads.size <= max_loads
  claim never panics
  claim result.proposal == proposal

  if proposal.goal == :fixed_budget and proposal.has_study_loads() {
    ladder = Ladder(proposal)
    hours = ladder.affordable_hours() else 1
    return Workings {
      proposal,
      hours,
      sizing: ladder.rung(hours),
      advice: for_budget(ladder),
      ladder,
    }
  }

  sizing = Sizing(Stretch(proposal, proposal.study_hours))
  advice: Advice = if not proposal.has_loads() {
    :no_loads
  } else if proposal.goal == :fixed_budget {
    :no_study_loads
  } else {
    match sizing.finding {
      :found(best) => :cheapest(best, proposal.equipment.cost(best))
      :blocked(obstacle) => :blocked(obstacle)
    }
  }

  Workings { proposal, ladder: none, hours: proposal.study_hours, sizing, advice }
}

pub fn Workings.cheapest_for(self, hours: StudyHours) -> System? {
  proved require @ladder is not none or hours == @hours
  claim if result is some(system) {
    is_cheapest(@proposal, hours, system)
  } else {
    none_in_stock_works(@proposal, hours)
  }

  if @ladder is some(ladder) { cheapest_for(ladder, hours) } else { @sizing.best() }
}

pub fn Workings.is_short_of_stock(self, hours: StudyHours) -> Bool {
  proved require @ladder is not none or hours == @hours
  claim result == is_blocked(@proposal, hours, :short_of_stock)

  if @ladder is some(ladder) {
    ladder.rung(hours).finding == :blocked(:short_of_stock)
  } else {
    @sizing.finding == :blocked(:short_of_stock)
  }
}

pub fn Workings.can_offer(self, hours: StudyHours, system: System) -> Bool {
  proved require @ladder is not none or hours == @hours
  claim result == works_in_stock(@proposal, hours, system)

  if @ladder is some(ladder) {
    is_candidate(ladder.rung(hours).stretch, system)
  } else {
    is_candidate(@sizing.stretch, system)
  }
}

fn for_budget(ladder: Ladder) -> Advice {
  proved require ladder.proposal.goal == :fixed_budget and ladder.proposal.has_study_loads()
  claim is_true_of(result, ladder.proposal)
  claim if result is :affords(hours, _, _) { ladder.affordable_hours() == hours }

  proposal = ladder.proposal
  bought = ladder.affordable_hours()
  match ladder.rung(bought else 1).finding {
    :blocked(obstacle) => :blocked(obstacle)
    :found(system) if bought is some(hours) =>
      :affords(hours, system, proposal.equipment.cost(system))
    :found(system) => :too_little(proposal.equipment.cost(system) - proposal.budget)
  }
}

fn cheapest_for(ladder: Ladder, hours: StudyHours) -> System? {
  claim result == ladder.rung(hours).best()
  claim if result is some(system) {
    is_cheapest(ladder.proposal, hours, system)
  } else {
    none_in_stock_works(ladder.proposal, hours)
  }

  ladder.rung(hours).best()
}
