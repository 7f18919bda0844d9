// Works out what the table of quotes says of each, and what the line under it names.
import ./advice { Advice, is_true_of }
import ./contest { Contest, Offer }
import ./equipment { System }
import ./ladder { is_cheapest, none_in_stock_works, works_in_stock }
import ./sizing { all_systems, is_candidate, wins_a_tie }

pub data Standing {
  advice: Advice,
  // The quote's cheapest system for its own hours, or for one hour if the budget buys none.
  offer: Offer?,
  is_winner: Bool,
  // With no budget, how much more that costs than the winner's.
  extra: Int?,
  ten_year_cost: Int?,
}

pub fn standing(contest: Contest, position: Size) -> Standing {
  require position < contest.plan.quotes.size

  spec proposal = contest.plan.proposal(position)
  spec hours = match result.advice {
    :affords(bought, _, _) => bought
    :too_little(_) | :blocked(_) if proposal.goal == :fixed_budget => 1
    else => proposal.study_hours
  }

  claim is_true_of(result.advice, proposal)
  claim if result.offer is some(offer) {
    offer.position == position
      and offer.hours == hours
      and is_cheapest(proposal, hours, offer.system)
      and offer.cost == proposal.equipment.cost(offer.system)
  } else {
    none_in_stock_works(proposal, hours)
  }

  claim if result.offer is some(offer) {
    result.ten_year_cost == contest.plan.quotes[position].ten_year_cost(offer.system)
  } else {
    result.ten_year_cost is none
  }

  // Just the winner's row is marked, and it says what the headline does.
  claim result.is_winner == (contest.headline.winner()?.position == position)
  claim if result.is_winner { result.offer == contest.headline.winner() }
  claim if contest.headline is :cheapest(winner) and result.offer is some(offer) {
    result.extra == offer.cost - winner.cost and offer.cost >= winner.cost
  } else {
    result.extra is none
  }

  workings = contest.workings[position]
  offer = workings.ladder.rung(workings.hours).best().map(system => Offer {
    position,
    hours: workings.hours,
    system,
    cost: contest.plan.quotes[position].equipment.cost(system),
  })

  extra: Int? = if contest.headline is :cheapest(winner) and offer is some(own) {
    own.cost - winner.cost
  } else {
    none
  }

  is_winner = contest.headline.winner()?.position == position
  ten_year_cost: Int? = if offer is some(own) {
    contest.plan.quotes[position].ten_year_cost(own.system)
  } else {
    none
  }

  Standing { advice: workings.advice, offer, is_winner, extra, ten_year_cost }
}

// A quote's system, with its price, and how much less than the winner it costs over ten years.
pub data Saving { position: Size, system: System, cost: Int, amount: Int }

// The largest saving comes first, and the rest break a tie.
fn Saving.rank(self) -> (Int, Int, Int, Int, Int) {
  (-@amount, @position, @cost, @system.sets, @system.panels)
}

// She can buy the system, it gives the winner's hours, and it does save that much.
pub spec fn qualifies(contest: Contest, saving: Saving) -> Bool {
  plan = contest.plan
  contest.headline.winner() is some(winner)
    and saving.position < plan.quotes.size
    and works_in_stock(plan.proposal(saving.position), winner.hours, saving.system)
    and saving.cost == plan.quotes[saving.position].equipment.cost(saving.system)
    and (plan.goal == :cheapest_system or saving.cost <= plan.budget)
    and plan.quotes[winner.position].ten_year_cost(winner.system) is some(theirs)
    and plan.quotes[saving.position].ten_year_cost(saving.system) is some(own)
    and saving.amount == theirs - own
    and saving.amount > 0
}

// A tie goes to the earlier quote, then the lower price, then fewer batteries, then fewer panels.
spec fn is_no_worse(best: Saving?, other: Saving) -> Bool {
  saving = best else return false
  if saving.amount != other.amount { return saving.amount > other.amount }
  if saving.position != other.position { return saving.position < other.position }
  if saving.cost != other.cost { return saving.cost < other.cost }
  wins_a_tie(saving.system, other.system)
}

// Any small system may be the best over ten years, and not just a quote's cheapest to buy.
pub fn best_saving(contest: Contest) -> Saving? {
  claim if result is some(best) { qualifies(contest, best) }
  claim every other: Saving {
    if qualifies(contest, other) { is_no_worse(result, other) }
  }

  winner = try contest.headline.winner()
  theirs = try contest.plan.quotes[winner.position].ten_year_cost(winner.system)
  systems = all_systems()
  var best: Saving? = none
  for position, quote in contest.plan.quotes {
    invariant if best is some(found) { qualifies(contest, found) }
    invariant every other: Saving {
      if qualifies(contest, other) and other.position < position { is_no_worse(best, other) }
    }

    ladder = contest.workings[position].ladder
    stretch = ladder.rung(winner.hours).stretch
    for at, system in systems {
      invariant if best is some(found) { qualifies(contest, found) }
      invariant every other: Saving {
        is_tried = other.position < position
          or (other.position == position and systems[..at].has(other.system))
        if qualifies(contest, other) and is_tried { is_no_worse(best, other) }
      }

      amount = theirs - (quote.ten_year_cost(system) else break)
      saving = Saving { position, system, cost: quote.equipment.cost(system), amount }
      if amount <= 0 or ladder.proposal.is_over_budget(system) { continue }
      if best is some(found) and found.rank() <= saving.rank() { continue }

      // Trials are slow, and nothing that's cheaper to buy than the winner can pass one.
      if saving.cost >= winner.cost and is_candidate(stretch, system) { best = saving }
    }
  }

  best
}
