// Works out the answer that one quote gives.
import ./equipment { System }
import ./ladder { Ladder, is_blocked, is_cheapest, works_in_stock }
import ./plan { Proposal, StudyHours }
import ./sizing { Finding, Obstacle }
import ./stretch { max_loads }

// A shortfall is the money that the budget lacks for one hour of study.
pub type Advice =
  | no_loads
  | no_study_loads
  | blocked(Obstacle)
  | cheapest(system: System, cost: Int)
  | too_little(shortfall: Int)
  | affords(hours: StudyHours, system: System, cost: Int)

// What each piece of advice promises. No two of them can be true of the same proposal.
pub spec fn is_true_advice(advice: Advice, proposal: Proposal) -> Bool {
  has_loads = any load in proposal.loads { load.is_included }
  has_study = any load in proposal.loads { load.is_included and load.is_for_study }
  asks_price = has_loads and proposal.goal == :cheapest_system
  asks_hours = has_study and proposal.goal == :fixed_budget

  match advice {
    :no_loads => not has_loads
    :no_study_loads => has_loads and not has_study and proposal.goal == :fixed_budget
    :blocked(obstacle) => (asks_price and is_blocked(proposal, proposal.study_hours, obstacle))
      or (asks_hours and buys_at_most(proposal, 0) and is_blocked(proposal, 1, obstacle))
    :cheapest(system, cost) => asks_price
      and is_cheapest(proposal, proposal.study_hours, system)
      and cost == proposal.equipment.cost(system)
    :too_little(shortfall) =>
      asks_hours and buys_at_most(proposal, 0) and is_shortfall(proposal, 1, shortfall)
    :affords(hours, system, cost) => asks_hours
      and is_cheapest(proposal, hours, system)
      and cost == proposal.equipment.cost(system)
      and cost <= proposal.budget
      and buys_at_most(proposal, hours)
  }
}

pub spec fn buys_at_most(proposal: Proposal, most: Int) -> Bool {
  every hours: StudyHours {
    every system: System {
      if works_in_stock(proposal, hours, system)
          and proposal.equipment.cost(system) <= proposal.budget {
        hours <= most
      }
    }
  }
}

// With that much more in the budget, she could just pay for the cheapest system for those hours.
pub spec fn is_shortfall(proposal: Proposal, hours: StudyHours, shortfall: Int) -> Bool {
  shortfall > 0 and any system: System {
    is_cheapest(proposal, hours, system)
      and proposal.equipment.cost(system) == proposal.budget + shortfall
  }
}

// The searches that a proposal calls for, and what they come to. They're slow, so they're done once
// for each.
pub type Workings {
  pub readonly ladder: Ladder,
  // The length of study that the advice is about.
  pub readonly hours: StudyHours,
  pub readonly advice: Advice,
}
  claim is_true_advice(@advice, @ladder.proposal)
  claim @hours == match @advice {
    :affords(bought, _, _) => bought
    else => if @ladder.proposal.counts_study_hours() { 1 } else { @ladder.proposal.study_hours }
  }

pub fn Workings.new(proposal: Proposal) -> Workings {
  require proposal.loads.size <= max_loads
  claim never panics
  claim result.ladder.proposal == proposal

  ladder = Ladder(proposal)
  hours: StudyHours = if proposal.counts_study_hours() {
    ladder.affordable_hours() else 1
  } else {
    proposal.study_hours
  }

  Workings { hours, advice: advise(proposal, hours, ladder.rung(hours).finding), ladder }
}

fn advise(proposal: Proposal, hours: StudyHours, finding: Finding<System>) -> Advice {
  if not proposal.has_loads() { return :no_loads }
  if proposal.goal == :fixed_budget and not proposal.has_study_loads() { return :no_study_loads }

  match finding {
    :blocked(obstacle) => :blocked(obstacle)
    :found(system) => {
      cost = proposal.equipment.cost(system)
      match proposal.goal {
        :cheapest_system => :cheapest(system, cost)
        :fixed_budget if cost <= proposal.budget => :affords(hours, system, cost)
        :fixed_budget => :too_little(cost - proposal.budget)
      }
    }
  }
}
