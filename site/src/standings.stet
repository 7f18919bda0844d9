// Works out what the table of quotes says of each.
import ./advice { Advice, is_true_advice }
import ./contest { Contest, Offer }
import ./ladder { is_cheapest, none_in_stock_works }

pub data Standing {
  advice: Advice,
  // The quote's cheapest system for its own hours, or for one hour if the budget buys none.
  offer: Offer?,
  is_winner: Bool,
  // With no budget, how much more that costs than the winner's.
  extra: Int?,
  ten_year_cost: Int?,
}

pub fn standing(contest: Contest, position: Size) -> Standing {
  require position < contest.plan.quotes.size

  spec proposal = contest.plan.proposal(position)
  spec hours = match result.advice {
    :affords(bought, _, _) => bought
    :too_little(_) | :blocked(_) if proposal.goal == :fixed_budget => 1
    else => proposal.study_hours
  }

  claim is_true_advice(result.advice, proposal)
  claim if result.offer is some(offer) {
    offer.position == position
      and offer.hours == hours
      and is_cheapest(proposal, hours, offer.system)
      and offer.cost == proposal.equipment.cost(offer.system)
  } else {
    none_in_stock_works(proposal, hours)
  }

  claim if result.offer is some(offer) {
    result.ten_year_cost == contest.plan.quotes[position].ten_year_cost(offer.system)
  } else {
    result.ten_year_cost is none
  }

  // Just the winner's row is marked, and it says what the headline does.
  claim result.is_winner == (contest.headline.winner()?.position == position)
  claim if result.is_winner { result.offer == contest.headline.winner() }
  claim if contest.headline is :cheapest(winner) and result.offer is some(offer) {
    result.extra == offer.cost - winner.cost and offer.cost >= winner.cost
  } else {
    result.extra is none
  }

  workings = contest.workings[position]
  offer = workings.ladder.rung(workings.hours).best().map(system => Offer {
    position,
    hours: workings.hours,
    system,
    cost: contest.plan.quotes[position].equipment.cost(system),
  })

  extra: Int? = if contest.headline is :cheapest(winner) and offer is some(own) {
    own.cost - winner.cost
  } else {
    none
  }

  is_winner = contest.headline.winner()?.position == position
  ten_year_cost: Int? = if offer is some(own) {
    contest.plan.quotes[position].ten_year_cost(own.system)
  } else {
    none
  }

  Standing { advice: workings.advice, offer, is_winner, extra, ten_year_cost }
}
