// Finds the system that costs least over ten years, for the line under the table of quotes.
import ./contest { Contest, Offer }
import ./ladder { works_in_stock }
import ./quote { Quote }
import ./sizing { all_systems, is_candidate, wins_a_tie }

// An offer, and how much less than the winner's it costs over ten years.
pub data Saving { offer: Offer, amount: Int }

// Any small system may be the best over ten years, and not just a quote's cheapest to buy.
pub fn best_saving(contest: Contest) -> Saving? {
  claim if result is some(best) { qualifies(contest, best) }
  claim every other: Saving {
    if qualifies(contest, other) { is_no_worse(result, other) }
  }

  winner = try contest.headline.winner()
  winner_ten_years = try contest.plan.quotes[winner.position].ten_year_cost(winner.system)
  systems = all_systems()
  var best: Saving? = none
  for position, quote in contest.plan.quotes {
    invariant if best is some(found) { qualifies(contest, found) }
    invariant every other: Saving {
      if qualifies(contest, other) and other.offer.position < position { is_no_worse(best, other) }
    }

    if quote.battery_life is none { continue }

    for at, system in systems {
      invariant if best is some(found) { qualifies(contest, found) }
      invariant every other: Saving {
        is_tried = other.offer.position < position
          or (other.offer.position == position and systems[..at].has(other.offer.system))
        if qualifies(contest, other) and is_tried { is_no_worse(best, other) }
      }

      offer = Offer { position, hours: winner.hours, system, cost: quote.equipment.cost(system) }
      saving = saving_on(offer, quote, winner_ten_years) else continue

      // Trials are slow, so an offer is tried only if it would take the lead.
      if saving.outranks(best) and can_be_had(contest, offer, winner) { best = saving }
    }
  }

  best
}

// What the offer would save, going by its quote's prices alone.
fn saving_on(offer: Offer, quote: Quote, winner_ten_years: Int) -> Saving? {
  offer_ten_years = try quote.ten_year_cost(offer.system)
  if offer_ten_years >= winner_ten_years { return none }
  Saving { offer, amount: winner_ten_years - offer_ten_years }
}

// Whether the offer is within any budget, in stock and sufficient.
fn can_be_had(contest: Contest, offer: Offer, winner: Offer) -> Bool {
  proved require contest.headline.winner() == winner

  // One that's cheaper than the winner needs no trial: if it could be had, it would have won.
  ladder = contest.workings[offer.position].ladder
  offer.cost >= winner.cost
    and not ladder.proposal.is_over_budget(offer.system)
    and is_candidate(ladder.rung(winner.hours).stretch, offer.system)
}

fn Saving.outranks(self, best: Saving?) -> Bool {
  if best is some(other) { @rank() < other.rank() } else { true }
}

// The largest saving comes first, and the rest break a tie.
fn Saving.rank(self) -> (Int, Int, Int, Int, Int) {
  (-@amount, @offer.position, @offer.cost, @offer.system.sets, @offer.system.panels)
}

// She can buy the system, it gives the winner's hours, and it does save that much.
pub spec fn qualifies(contest: Contest, saving: Saving) -> Bool {
  (plan, offer) = (contest.plan, saving.offer)
  contest.headline.winner() is some(winner)
    and offer.position < plan.quotes.size
    and offer.hours == winner.hours
    and works_in_stock(plan.proposal(offer.position), winner.hours, offer.system)
    and offer.cost == plan.quotes[offer.position].equipment.cost(offer.system)
    and (plan.goal == :cheapest_system or offer.cost <= plan.budget)
    and plan.quotes[winner.position].ten_year_cost(winner.system) is some(winner_ten_years)
    and plan.quotes[offer.position].ten_year_cost(offer.system) is some(offer_ten_years)
    and saving.amount == winner_ten_years - offer_ten_years
    and saving.amount > 0
}

// A tie goes to the earlier quote, then the lower price, then fewer batteries, then fewer panels.
spec fn is_no_worse(best: Saving?, other: Saving) -> Bool {
  saving = best else return false
  (offer, rival) = (saving.offer, other.offer)
  if saving.amount != other.amount { return saving.amount > other.amount }
  if offer.position != rival.position { return offer.position < rival.position }
  if offer.cost != rival.cost { return offer.cost < rival.cost }
  wins_a_tie(offer.system, rival.system)
}
