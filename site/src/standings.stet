// Works out what the table of quotes says of each, and what the line under it names.
import ./advice { Advice, is_cheapest, is_true_of, none_in_stock_works, works_in_stock }
import ./contest { Contest, Offer }
import ./equipment { System }
import ./sizing { all_systems }

pub data Standing {
  advice: Advice,
  // The quote's cheapest system for its own hours, or for one hour if the budget buys none.
  offer: Offer?,
  is_winner: Bool,
  // With no budget, how much more that costs than the winner's.
  extra: Int?,
  ten_year_cost: Int?,
}

pub fn standing(contest: Contest, position: Size) -> Standing {
  require position < contest.plan.quotes.size

  spec proposal = contest.plan.proposal(position)
  spec hours = match result.advice {
    :affords(bought, _, _) => bought
    :too_little(_) | :nothing_works | :short_of_stock if proposal.goal == :fixed_budget => 1
    else => proposal.study_hours
  }

  claim is_true_of(result.advice, proposal)
  claim if result.offer is some(offer) {
    offer.position == position
      and offer.hours == hours
      and is_cheapest(proposal, hours, offer.system)
      and offer.cost == proposal.equipment.cost(offer.system)
  } else {
    none_in_stock_works(proposal, hours)
  }

  claim if result.offer is some(offer) {
    result.ten_year_cost == contest.plan.quotes[position].ten_year_cost(offer.system)
  } else {
    result.ten_year_cost is none
  }

  // Just the winner's row is marked, and it says what the headline does.
  claim result.is_winner == (contest.headline.winner()?.position == position)
  claim if result.is_winner { result.offer == contest.headline.winner() }
  claim if contest.headline is :cheapest(winner) and result.offer is some(offer) {
    result.extra == offer.cost - winner.cost and offer.cost >= winner.cost
  } else {
    result.extra is none
  }

  workings = contest.workings[position]
  offer = workings.sizing.best.map(system => Offer {
    position,
    hours: workings.hours,
    system,
    cost: workings.proposal.equipment.cost(system),
  })

  extra: Int? = if contest.headline is :cheapest(winner) and offer is some(own) {
    own.cost - winner.cost
  } else {
    none
  }

  is_winner = contest.headline.winner()?.position == position
  ten_year_cost: Int? = if offer is some(own) {
    contest.plan.quotes[position].ten_year_cost(own.system)
  } else {
    none
  }

  Standing { advice: workings.advice, offer, is_winner, extra, ten_year_cost }
}

// A quote's system, with its price, and how much less than the winner it costs over ten years.
pub data Saving { position: Size, system: System, cost: Int, amount: Int }

// The largest saving comes first, and the rest break a tie.
fn Saving.rank(self) -> (Int, Int, Int, Int, Int) {
  (-@amount, @position, @cost, @system.sets, @system.panels)
}

// The figures are right, it does save, and its price is within any budget.
spec fn adds_up(contest: Contest, winner: Offer, saving: Saving) -> Bool {
  plan = contest.plan
  saving.position < plan.quotes.size
    and saving.cost == plan.quotes[saving.position].equipment.cost(saving.system)
    and (plan.goal == :cheapest_system or saving.cost <= plan.budget)
    and plan.quotes[winner.position].ten_year_cost(winner.system) is some(theirs)
    and plan.quotes[saving.position].ten_year_cost(saving.system) is some(own)
    and saving.amount == theirs - own
    and saving.amount > 0
}

pub spec fn qualifies(contest: Contest, saving: Saving) -> Bool {
  contest.headline.winner() is some(winner)
    and adds_up(contest, winner, saving)
    and works_in_stock(contest.plan.proposal(saving.position), winner.hours, saving.system)
}

// Any small system may be the best over ten years, and not just a quote's cheapest to buy.
pub fn best_saving(contest: Contest) -> Saving? {
  claim if result is some(best) { qualifies(contest, best) }

  // One is named whenever any qualifies, and none comes before it.
  claim every other: Saving {
    if qualifies(contest, other) { result is some(best) and best.rank() <= other.rank() }
  }

  winner = try contest.headline.winner()

  // Trials are slow, and nothing that's cheaper to buy than the winner can pass one.
  prove every other: Saving {
    if qualifies(contest, other) { other.cost >= winner.cost }
  }

  ranked = untried_savings(contest, winner)
    .filter(saving => saving.cost >= winner.cost)
    .sorted_by(saving => saving.rank())
  prove every other: Saving {
    if qualifies(contest, other) { ranked.has(other) }
  }

  prove every saving in ranked { adds_up(contest, winner, saving) }

  prove every later in 0..ranked.size {
    every earlier in 0..=later { ranked[earlier].rank() <= ranked[later].rank() }
  }

  for at, saving in ranked {
    invariant every earlier in 0..at { not qualifies(contest, ranked[earlier]) }

    if contest.workings[saving.position].can_offer(winner.hours, saving.system) { return saving }
  }

  none
}

// The systems that would save, going by their prices alone.
fn untried_savings(contest: Contest, winner: Offer) -> List<Saving> {
  proved require winner.position < contest.plan.quotes.size
  claim every saving in result { adds_up(contest, winner, saving) }
  claim every saving: Saving {
    if adds_up(contest, winner, saving) { result.has(saving) }
  }

  theirs = contest.plan.quotes[winner.position].ten_year_cost(winner.system) else return []
  var savings = List<Saving>()
  systems = all_systems()
  for position, quote in contest.plan.quotes {
    invariant every saving in savings { adds_up(contest, winner, saving) }
    invariant every saving: Saving {
      if adds_up(contest, winner, saving) and saving.position < position { savings.has(saving) }
    }

    for at, system in systems {
      invariant every saving in savings { adds_up(contest, winner, saving) }
      invariant every saving: Saving {
        if adds_up(contest, winner, saving)
            and (saving.position < position
              or (saving.position == position and systems[..at].has(saving.system))) {
          savings.has(saving)
        }
      }

      amount = theirs - (quote.ten_year_cost(system) else break)
      if amount > 0 and not contest.workings[position].proposal.is_over_budget(system) {
        savings.push(Saving { position, system, cost: quote.equipment.cost(system), amount })
      }
    }
  }

  savings
}
