// Compares the contest with a model that's written from the rules' words. It shares `Trial` and the
// price with the code, which have their own proofs, but none of the choosing.
import ./helpers { plain_school, three_quotes }
import ./plan { Goal, Weather }
import ./quote { Quote }
import ./standings { Saving, best_saving, standing }
import ./stretch { Stretch }
import ./trial { Trial }

// With so few kinds, ties are common.
type Supplier = small_panels | large_panels | lithium | bargain | too_weak

type Life = Int where 1 <= it <= 11

data Bid { supplier: Supplier, life: Life? = none }

type Bids = List<Bid> where 1 <= it.size <= 4

// In steps of 10,000, as the prices are, so a budget is often just enough.
type Purse = Int where 120 <= it <= 330

fn plan_with(goal: Goal, purse: Purse, bids: Bids) -> Plan {
  var quotes = List<Quote>()
  for at, bid in bids {
    kind = match bid.supplier {
      :large_panels => 1
      :lithium => 2
      else => 0
    }

    var equipment = copy three_quotes().quotes[kind].equipment
    if bid.supplier == :bargain { equipment.battery_price = 250_000 }
    if bid.supplier == :too_weak { equipment.panel_watts = 10 }
    quotes.push(Quote {
      id: "{at}",
      name: "Shop {at}",
      equipment,
      battery_life: bid.life.map(years => Int(years)),
    })
  }

  weather = Weather { ..plain_school().weather, cloudy_days: 2 }
  Plan { ..plain_school(), goal, budget: purse * 10_000, weather, quotes }
}

// Each quote's cheapest system for those hours, if it has one.
fn offers_for(school: Plan, hours: StudyHours) -> List<Offer> {
  var offers = List<Offer>()
  for position, quote in school.quotes {
    stretch = Stretch(Plan { ..school, quotes: [quote] }.proposal(0), hours)
    var best: Offer? = none
    for sets in 1..=12 {
      for panels in 1..=24 {
        system = System { panels, sets }
        cost = quote.equipment.cost(system)
        if best is some(found) and found.cost <= cost { continue }
        if Trial(stretch, system).verdict == :sufficient {
          best = Offer { position, hours, system, cost }
        }
      }
    }

    if best is some(found) { offers.push(found) }
  }

  offers
}

fn ranked(offers: [Offer]) -> List<Offer> {
  offers.sorted_by(offer => (-Int(offer.hours), offer.cost, offer.position))
}

// The offers that could win.
fn entries(school: Plan) -> List<Offer> {
  if school.goal == :cheapest_system { return ranked(offers_for(school, school.study_hours)) }
  offers = List.filled_by(8, at => at + 1).flat_map(hours => offers_for(school, hours))
  ranked(offers.filter(offer => offer.cost <= school.budget))
}

fn least_lacking(school: Plan, hours: StudyHours) -> Shortfall? {
  offers = ranked(offers_for(school, hours))
  nearest = try offers.first()
  Shortfall { position: nearest.position, amount: nearest.cost - school.budget }
}

fn model_headline(school: Plan, winner: Offer?) -> Headline {
  if school.goal == :cheapest_system { return :cheapest(winner else return :nothing_works) }
  best = winner else return :too_little(least_lacking(school, 1) else return :nothing_works)
  if best.hours == 8 { return :affords(best, :too_long) }
  next = least_lacking(school, best.hours + 1) else return :affords(best, :beyond_any_system)
  :affords(best, :needs(next))
}

// Walks through the years, and buys the batteries again each time that they've worn out.
fn over_ten_years(school: Plan, offer: Offer) -> Int? {
  quote = school.quotes[offer.position]
  life = try quote.battery_life
  var cost = offer.cost, worn_out_after: Int = life
  while worn_out_after < 10 {
    cost += quote.equipment.batteries(offer.system) * quote.equipment.battery_price
    worn_out_after += life
  }

  cost
}

fn model_saving(school: Plan, able: [Offer]) -> Saving? {
  winner = try able.first()
  theirs = try over_ten_years(school, winner)
  savings = able.filter(offer => offer.hours == winner.hours).filter_map(offer => {
    some(Saving { position: offer.position, amount: theirs - try over_ten_years(school, offer) })
  })

  best = try savings.min_by(saving => (-saving.amount, saving.position))
  if best.amount > 0 { best } else { none }
}

test "the contest agrees with the model" (goal: Goal, purse: Purse, bids: Bids) {
  set_time_limit(2m)
  school = plan_with(goal, purse, bids)
  contest = Contest(school)
  able = entries(school)
  expect contest.headline == model_headline(school, able.first())
  expect best_saving(contest) == model_saving(school, able)

  for position in 0..bids.size {
    own = able.first_where(offer => offer.position == position) else continue
    row = standing(contest, position)
    expect row.offer == own and row.is_winner == (own == able[0])
    expect row.ten_year_cost == over_ten_years(school, own)
    expect goal == :fixed_budget or row.extra == own.cost - able[0].cost
  }
}

test "a tie goes to the earlier quote, for the winner and for the money that's lacking" {
  bids = [Supplier.too_weak, :large_panels, :large_panels].map(supplier => Bid { supplier })
  expect Contest(plan_with(each(Goal.all), 200, bids)).leader() == 1
  expect Contest(plan_with(:fixed_budget, 200, bids)).headline
    is :affords(_, :needs(Shortfall { position: 1, .. }))
  expect Contest(plan_with(:fixed_budget, 120, bids)).headline
    is :too_little(Shortfall { position: 1, .. })
}
