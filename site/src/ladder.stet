// Sizes a proposal for each length of study that it asks about, and finds the most that a fixed
// budget buys.
import ./equipment { System }
import ./plan { Proposal, StudyHours, max_study_hours }
import ./sizing { Obstacle, Sizing, is_candidate, is_sufficient, wins_a_tie }
import ./stretch { Stretch, max_loads }

// Counting study hours takes every length of study. Any other question is about the plan's own.
pub spec fn asks_about(proposal: Proposal, hours: StudyHours) -> Bool {
  proposal.counts_study_hours() or hours == proposal.study_hours
}

// There's a rung for each of those lengths, from the shortest up. Sizing is slow, so there are no
// others.
pub type Ladder {
  pub readonly proposal: Proposal,
  shortest: StudyHours,
  pub readonly rungs: List<Sizing>,
}
  claim if @proposal.counts_study_hours() {
    @shortest == 1 and @rungs.size == max_study_hours
  } else {
    @shortest == @proposal.study_hours and @rungs.size == 1
  }
  // Each rung's stretch could be worked out, so other claims can speak of it.
  claim every hours: StudyHours {
    if asks_about(@proposal, hours) {
      Stretch(@proposal, hours) returns _
        and @rungs[hours - @shortest].stretch == Stretch(@proposal, hours)
    }
  }

pub fn Ladder.new(proposal: Proposal) -> Ladder {
  require proposal.loads.size <= max_loads
  claim never panics
  claim result.proposal == proposal

  (shortest, count) = if proposal.counts_study_hours() {
    (1, max_study_hours)
  } else {
    (Int(proposal.study_hours), 1)
  }

  rungs = List.filled_by(count, at => Sizing(Stretch(proposal, shortest + at)))
  Ladder { proposal, shortest, rungs }
}

pub fn Ladder.rung(self, hours: StudyHours) -> read Sizing {
  proved require asks_about(@proposal, hours)
  claim result.stretch == Stretch(@proposal, hours)
  claim match result.finding {
    :found(system) => is_cheapest(@proposal, hours, system)
    :blocked(obstacle) => is_blocked(@proposal, hours, obstacle)
  }

  claim every system: System {
    is_candidate(result.stretch, system) == works_in_stock(@proposal, hours, system)
  }

  @rungs[hours - @shortest]
}

spec fn Ladder.buys(self, hours: StudyHours, system: System) -> Bool {
  works_in_stock(@proposal, hours, system) and @proposal.equipment.cost(system) <= @proposal.budget
}

// The hours of study that the budget buys for every evening, or none if it can't buy even one.
pub fn Ladder.affordable_hours(self) -> StudyHours? {
  proved require @proposal.counts_study_hours()

  // The system that's offered for those hours is sufficient, in stock and within the budget.
  claim if result is some(hours) { @rung(hours).best() is some(system) and @buys(hours, system) }

  // No system that's in stock and within the budget gives more.
  claim every hours: StudyHours {
    every system: System {
      if @buys(hours, system) { result is some(most) and hours <= most }
    }
  }

  for hours in reverse 1..=max_study_hours {
    if @rung(hours).cost() is some(cost) and cost <= @proposal.budget { return hours }
  }

  none
}

// The words in which the claims speak of a proposal and its systems.

pub spec fn works(proposal: Proposal, hours: StudyHours, system: System) -> Bool {
  is_sufficient(Stretch(proposal, hours), system)
}

pub spec fn none_works(proposal: Proposal, hours: StudyHours) -> Bool {
  every system: System { not works(proposal, hours, system) }
}

pub spec fn works_in_stock(proposal: Proposal, hours: StudyHours, system: System) -> Bool {
  proposal.equipment.has_in_stock(system) and works(proposal, hours, system)
}

pub spec fn none_in_stock_works(proposal: Proposal, hours: StudyHours) -> Bool {
  every system: System { not works_in_stock(proposal, hours, system) }
}

pub spec fn is_blocked(proposal: Proposal, hours: StudyHours, obstacle: Obstacle) -> Bool {
  match obstacle {
    :nothing_works => none_works(proposal, hours)
    :short_of_stock => none_in_stock_works(proposal, hours) and not none_works(proposal, hours)
  }
}

pub spec fn is_cheapest(proposal: Proposal, hours: StudyHours, system: System) -> Bool {
  works_in_stock(proposal, hours, system) and every other: System {
    (cost, other_cost) = (proposal.equipment.cost(system), proposal.equipment.cost(other))
    if works_in_stock(proposal, hours, other) {
      cost < other_cost or (cost == other_cost and wins_a_tie(system, other))
    }
  }
}
