// Finds the most study that a fixed budget buys.
import ./equipment { System }
import ./plan { Proposal, StudyHours, max_study_hours }
import ./sizing { Sizing, is_candidate }
import ./stretch { Stretch, max_loads }

// The proposal, sized for each length of study from one hour up.
pub type Ladder { pub readonly proposal: Proposal, pub readonly rungs: List<Sizing> }
  claim @rungs.size == max_study_hours
  claim every hours: StudyHours { @rungs[hours - 1].stretch == Stretch(@proposal, hours) }
  // Each of those stretches could be worked out, so other claims can speak of them.
  claim every hours: StudyHours { Stretch(@proposal, hours) returns _ }

pub fn Ladder.new(proposal: Proposal) -> Ladder {
  require proposal.loads.size <= max_loads
  claim never panics
  claim result.proposal == proposal

  Ladder {
    proposal,
    rungs: List.filled_by(max_study_hours, at => Sizing(Stretch(proposal, at + 1))),
  }
}

pub fn Ladder.rung(self, hours: StudyHours) -> read Sizing { @rungs[hours - 1] }

spec fn Ladder.buys(self, hours: StudyHours, system: System) -> Bool {
  stretch = @rungs[hours - 1].stretch
  is_candidate(stretch, system) and stretch.equipment.cost(system) <= @proposal.budget
}

// The hours of study that the budget buys for every evening, or none if it can't buy even one.
pub fn Ladder.affordable_hours(self) -> StudyHours? {
  // The system that's offered for those hours is sufficient, in stock and within the budget.
  claim if result is some(hours) { @rung(hours).best() is some(system) and @buys(hours, system) }

  // No system that's in stock and within the budget gives more.
  claim every hours: StudyHours {
    every system: System {
      if @buys(hours, system) { result is some(most) and hours <= most }
    }
  }

  for hours in reverse 1..=max_study_hours {
    if @rung(hours).cost() is some(cost) and cost <= @proposal.budget { return hours }
  }

  none
}
