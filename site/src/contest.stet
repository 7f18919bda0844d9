// Sizes each of a plan's quotes, finds the winner, and decides what the headline says.
import ./advice { Workings, buys_at_most, is_shortfall }
import ./equipment { System }
import ./ladder { asks_about, is_cheapest, none_in_stock_works, none_works, works_in_stock }
import ./plan { Plan, StudyHours, max_study_hours }
import ./sizing { Finding, Obstacle }
import ./stretch { max_loads }

// A quote's system for some hours of study. `position` is that quote's place in the plan.
pub data Offer { position: Size, hours: StudyHours, system: System, cost: Int }

// The money that the budget lacks, with the quote that comes nearest.
pub data Shortfall { position: Size, amount: Int }

// What one more hour of study would take.
pub type NextHour = too_long | blocked(Obstacle) | needs(Shortfall)

pub type Headline =
  | no_loads
  | no_study_loads
  | blocked(Obstacle)
  | cheapest(Offer)
  | too_little(Shortfall)
  | affords(Offer, NextHour)

pub fn Headline.winner(self) -> Offer? {
  match self {
    :cheapest(offer) | :affords(offer, _) => offer
    else => none
  }
}

// What each headline promises.
pub spec fn is_true_headline(headline: Headline, plan: Plan) -> Bool {
  has_loads = any load in plan.loads { load.is_included }
  has_study = any load in plan.loads { load.is_included and load.is_for_study }
  asks_price = has_loads and plan.goal == :cheapest_system
  asks_hours = has_study and plan.goal == :fixed_budget

  match headline {
    :no_loads => not has_loads
    :no_study_loads => has_loads and not has_study and plan.goal == :fixed_budget
    :blocked(obstacle) => (asks_price and all_are_blocked(plan, plan.study_hours, obstacle))
      or (asks_hours and all_buy_at_most(plan, 0) and all_are_blocked(plan, 1, obstacle))
    :cheapest(offer) => asks_price and offer.hours == plan.study_hours and is_lowest(plan, offer)
    :too_little(shortfall) =>
      asks_hours and all_buy_at_most(plan, 0) and is_least_shortfall(plan, 1, shortfall)
    :affords(offer, next) => asks_hours
      and is_lowest(plan, offer)
      and offer.cost <= plan.budget
      and all_buy_at_most(plan, offer.hours)
      and is_next_hour(next, plan, offer.hours)
  }
}

spec fn is_next_hour(next: NextHour, plan: Plan, hours: Int) -> Bool {
  match next {
    :too_long => hours == max_study_hours
    :blocked(obstacle) => hours < max_study_hours and all_are_blocked(plan, hours + 1, obstacle)
    :needs(shortfall) => hours < max_study_hours and is_least_shortfall(plan, hours + 1, shortfall)
  }
}

spec fn is_lowest(plan: Plan, offer: Offer) -> Bool {
  is_offered(plan, offer) and is_unbeaten(plan, offer.hours, offer.position, offer.cost)
}

// The system comes whole from one quote, at that quote's prices and out of its stock, and works
// with its reserve and losses.
spec fn is_offered(plan: Plan, offer: Offer) -> Bool {
  offer.position < plan.quotes.size
    and is_cheapest(plan.proposal(offer.position), offer.hours, offer.system)
    and offer.cost == plan.quotes[offer.position].equipment.cost(offer.system)
}

// No quote gives those hours for less, and no earlier one gives them for the same.
spec fn is_unbeaten(plan: Plan, hours: StudyHours, position: Int, cost: Int) -> Bool {
  every rival in 0..plan.quotes.size { beats(plan, hours, position, cost, rival) }
}

spec fn beats(plan: Plan, hours: StudyHours, position: Int, cost: Int, rival: Int) -> Bool {
  every other: System {
    other_cost = plan.quotes[rival].equipment.cost(other)
    if works_in_stock(plan.proposal(rival), hours, other) {
      cost < other_cost or (cost == other_cost and position <= rival)
    }
  }
}

// With that much more in the budget, she could just pay for the lowest offer for those hours.
spec fn is_least_shortfall(plan: Plan, hours: StudyHours, shortfall: Shortfall) -> Bool {
  shortfall.position < plan.quotes.size
    and is_shortfall(plan.proposal(shortfall.position), hours, shortfall.amount)
    and is_unbeaten(plan, hours, shortfall.position, plan.budget + shortfall.amount)
}

spec fn no_quote_works(plan: Plan, hours: StudyHours) -> Bool {
  every at in 0..plan.quotes.size { none_works(plan.proposal(at), hours) }
}

spec fn no_stock_works(plan: Plan, hours: StudyHours) -> Bool {
  every at in 0..plan.quotes.size { none_in_stock_works(plan.proposal(at), hours) }
}

// The stock is blamed if nothing in stock works, though some quote would but for its stock.
pub spec fn all_are_blocked(plan: Plan, hours: StudyHours, obstacle: Obstacle) -> Bool {
  match obstacle {
    :nothing_works => no_quote_works(plan, hours)
    :short_of_stock => no_stock_works(plan, hours) and not no_quote_works(plan, hours)
  }
}

spec fn all_buy_at_most(plan: Plan, most: Int) -> Bool {
  every at in 0..plan.quotes.size { buys_at_most(plan.proposal(at), most) }
}

// Those promises leave no choice, so nothing that they don't mention can sway the headline.
pub proof fn only_one_is_true(plan: Plan, one: Headline, other: Headline) {
  require is_true_headline(one, plan) and is_true_headline(other, plan)
  claim one == other

  if one.winner() is some(a) and other.winner() is some(b) {
    prove works_in_stock(plan.proposal(a.position), a.hours, a.system)
    prove works_in_stock(plan.proposal(b.position), b.hours, b.system)
    prove a.hours == b.hours
    prove a.position == b.position and a.cost == b.cost
    prove a == b
  }
}

pub type Contest {
  pub readonly plan: Plan,
  // One for each quote, in the plan's order.
  pub readonly workings: List<Workings>,
  pub readonly headline: Headline,
}
  claim are_workings_of(@workings, @plan)
  claim is_true_headline(@headline, @plan)

spec fn are_workings_of(workings: [Workings], plan: Plan) -> Bool {
  workings.size == plan.quotes.size
    and every at in 0..workings.size { workings[at].ladder.proposal == plan.proposal(at) }
}

pub fn Contest.new(plan: Plan) -> Contest {
  require plan.loads.size <= max_loads
  claim never panics
  claim result.plan == plan

  workings = List.filled_by(plan.quotes.size, at => Workings(plan.proposal(at)))
  Contest { plan, headline: headline_for(plan, workings), workings }
}

// The position of the winner, or else of the first quote.
pub fn Contest.leader(self) -> Size {
  claim result < @plan.quotes.size

  @headline.winner()?.position else 0
}

fn headline_for(plan: Plan, workings: [Workings]) -> Headline {
  proved require are_workings_of(workings, plan)
  claim is_true_headline(result, plan)

  // The loads are the same for every quote.
  if workings[0].advice == :no_loads { return :no_loads }
  if workings[0].advice == :no_study_loads { return :no_study_loads }
  if plan.goal == :cheapest_system {
    return match lowest_offer(plan, workings, plan.study_hours) {
      :found(offer) => :cheapest(offer)
      :blocked(obstacle) => :blocked(obstacle)
    }
  }

  var next = NextHour.too_long
  for hours in reverse 1..=max_study_hours {
    invariant all_buy_at_most(plan, hours) and is_next_hour(next, plan, hours)

    next = match lowest_offer(plan, workings, hours) {
      :found(offer) if offer.cost <= plan.budget => return :affords(offer, next)
      :found(offer) =>
        :needs(Shortfall { position: offer.position, amount: offer.cost - plan.budget })
      :blocked(obstacle) => :blocked(obstacle)
    }
  }

  match next {
    :needs(shortfall) => :too_little(shortfall)
    :blocked(obstacle) => :blocked(obstacle)
    :too_long => panic("one hour has been tried")
  }
}

fn lowest_offer(plan: Plan, workings: [Workings], hours: StudyHours) -> Finding<Offer> {
  proved require are_workings_of(workings, plan) and asks_about(plan.proposal(0), hours)
  claim match result {
    :found(offer) => offer.hours == hours and is_lowest(plan, offer)
    :blocked(obstacle) => all_are_blocked(plan, hours, obstacle)
  }

  var lowest: Offer? = none
  for position, sized in workings {
    invariant if lowest is some(offer) {
      offer.hours == hours
        and offer.position < position
        and is_offered(plan, offer)
        and every at in 0..position { beats(plan, hours, offer.position, offer.cost, at) }
    } else {
      every at in 0..position { none_in_stock_works(plan.proposal(at), hours) }
    }

    system = sized.ladder.rung(hours).best() else continue
    cost = plan.quotes[position].equipment.cost(system)
    if lowest is some(earlier) and earlier.cost <= cost { continue }
    lowest = Offer { position, hours, system, cost }
  }

  if lowest is some(offer) { return :found(offer) }
  is_short = workings.any(sized => sized.ladder.rung(hours).finding == :blocked(:short_of_stock))
  :blocked(if is_short { :short_of_stock } else { :nothing_works })
}
