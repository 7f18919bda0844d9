// Works out what the table of quotes says of each.
import ./advice { Advice, is_cheapest, is_true_of, none_works }
import ./contest { Contest, Offer }

pub data Standing {
  advice: Advice,
  // The quote's cheapest system for its own hours, or for one hour if the budget buys none.
  offer: Offer?,
  is_winner: Bool,
  // With no budget, how much more that costs than the winner's.
  extra: Int?,
}

pub fn standing(contest: Contest, position: Size) -> Standing {
  require position < contest.plan.quotes.size

  spec proposal = contest.plan.proposal(position)
  spec hours = match result.advice {
    :affords(bought, _, _) => bought
    :too_little(_) | :nothing_works if proposal.goal == :fixed_budget => 1
    else => proposal.study_hours
  }

  claim is_true_of(result.advice, proposal)
  claim if result.offer is some(offer) {
    offer.position == position
      and offer.hours == hours
      and is_cheapest(proposal, hours, offer.system)
      and offer.cost == proposal.equipment.cost(offer.system)
  } else {
    none_works(proposal, hours)
  }

  // Just the winner's row is marked, and it says what the headline does.
  claim result.is_winner == (contest.headline.winner()?.position == position)
  claim if result.is_winner { result.offer == contest.headline.winner() }
  claim if contest.headline is :cheapest(winner) and result.offer is some(offer) {
    result.extra == offer.cost - winner.cost and offer.cost >= winner.cost
  } else {
    result.extra is none
  }

  workings = contest.workings[position]
  offer = workings.sizing.best.map(system => Offer {
    position,
    hours: workings.hours,
    system,
    cost: workings.proposal.equipment.cost(system),
  })

  extra: Int? = if contest.headline is :cheapest(winner) and offer is some(own) {
    own.cost - winner.cost
  } else {
    none
  }

  is_winner = contest.headline.winner()?.position == position
  Standing { advice: workings.advice, offer, is_winner, extra }
}
