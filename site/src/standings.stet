// Works out what the table of quotes says of each.
import ./advice { Advice, is_cheapest, is_true_of, none_in_stock_works }
import ./contest { Contest, Offer }

pub data Standing {
  advice: Advice,
  // The quote's cheapest system for its own hours, or for one hour if the budget buys none.
  offer: Offer?,
  is_winner: Bool,
  // With no budget, how much more that costs than the winner's.
  extra: Int?,
  ten_year_cost: Int?,
}

pub fn standing(contest: Contest, position: Size) -> Standing {
  require position < contest.plan.quotes.size

  spec proposal = contest.plan.proposal(position)
  spec hours = match result.advice {
    :affords(bought, _, _) => bought
    :too_little(_) | :nothing_works | :short_of_stock if proposal.goal == :fixed_budget => 1
    else => proposal.study_hours
  }

  claim is_true_of(result.advice, proposal)
  claim if result.offer is some(offer) {
    offer.position == position
      and offer.hours == hours
      and is_cheapest(proposal, hours, offer.system)
      and offer.cost == proposal.equipment.cost(offer.system)
  } else {
    none_in_stock_works(proposal, hours)
  }

  claim if result.offer is some(offer) {
    result.ten_year_cost == contest.plan.quotes[position].ten_year_cost(offer.system)
  } else {
    result.ten_year_cost is none
  }

  // Just the winner's row is marked, and it says what the headline does.
  claim result.is_winner == (contest.headline.winner()?.position == position)
  claim if result.is_winner { result.offer == contest.headline.winner() }
  claim if contest.headline is :cheapest(winner) and result.offer is some(offer) {
    result.extra == offer.cost - winner.cost and offer.cost >= winner.cost
  } else {
    result.extra is none
  }

  workings = contest.workings[position]
  offer = workings.sizing.best.map(system => Offer {
    position,
    hours: workings.hours,
    system,
    cost: workings.proposal.equipment.cost(system),
  })

  extra: Int? = if contest.headline is :cheapest(winner) and offer is some(own) {
    own.cost - winner.cost
  } else {
    none
  }

  is_winner = contest.headline.winner()?.position == position
  ten_year_cost: Int? = if offer is some(own) {
    contest.plan.quotes[position].ten_year_cost(own.system)
  } else {
    none
  }

  Standing { advice: workings.advice, offer, is_winner, extra, ten_year_cost }
}

// How much less than the winner a quote costs over ten years.
pub data Saving { position: Size, amount: Int }

pub fn best_saving(contest: Contest) -> Saving? {
  claim if result is some(best) {
    best.position < contest.plan.quotes.size
      and best.amount > 0
      and saving_of(contest, best.position) == best.amount
  }

  // No row saves more, no earlier one saves as much, and one is named whenever any saves.
  claim every at in 0..contest.plan.quotes.size {
    if saving_of(contest, at) is some(amount) and amount > 0 {
      result is some(best)
        and (best.amount > amount or (best.amount == amount and best.position <= at))
    }
  }

  var best: Saving? = none
  for position in 0..contest.plan.quotes.size {
    amount = saving_of(contest, position) else continue
    if amount > (best?.amount else 0) { best = Saving { position, amount } }
  }

  best
}

fn saving_of(contest: Contest, position: Size) -> Int? {
  require position < contest.plan.quotes.size

  // A row is compared just when it has the winner's hours, and both have a ten-year cost.
  spec row = standing(contest, position)
  claim if contest.headline.winner() is some(winner)
      and standing(contest, winner.position).ten_year_cost is some(theirs)
      and row.ten_year_cost is some(own)
      and (row.advice is :cheapest(_, _)
        or (row.advice is :affords(hours, _, _) and hours == winner.hours)) {
    result == theirs - own
  } else {
    result is none
  }

  winner = try contest.headline.winner()
  rival = standing(contest, position)

  // A row that can't buy one hour has an offer for one hour all the same.
  if rival.advice is :too_little(_) or rival.offer?.hours != winner.hours { return none }
  (try standing(contest, winner.position).ten_year_cost) - (try rival.ten_year_cost)
}
