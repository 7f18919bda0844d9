// Compares the contest with a model that's written from the rules' words. It shares `Trial` and the
// price with the code, which have their own proofs, but none of the choosing.
import ./helpers { plain_school, three_quotes }
import ./plan { Goal, Weather }
import ./quote { Quote }
import ./saving { Saving, best_saving }
import ./standings { standing }
import ./stretch { Stretch }
import ./trial { Trial }

// With so few kinds, ties are common.
type Supplier = small_panels | large_panels | lithium | bargain | too_weak

type Life = Int where 1 <= it <= 11

// Few enough that the stock often matters.
type Shelf = Int where 1 <= it <= 6

data Bid { supplier: Supplier, life: Life? = none, stock: Shelf? = none }

type Bids = List<Bid> where 1 <= it.size <= 4

// In steps of 10,000, as the prices are, so a budget is often just enough.
type Purse = Int where 120 <= it <= 330

fn plan_with(goal: Goal, purse: Purse, bids: Bids) -> Plan {
  var quotes = List<Quote>()
  for at, bid in bids {
    kind = match bid.supplier {
      :large_panels => 1
      :lithium => 2
      else => 0
    }

    var equipment = copy three_quotes().quotes[kind].equipment
    if bid.supplier == :bargain { equipment.battery_price = 250_000 }
    if bid.supplier == :too_weak { equipment.panel_watts = 10 }
    equipment.stock = bid.stock.map(count => Int(count))
    quotes.push(Quote {
      id: "{at}",
      name: "Shop {at}",
      equipment,
      battery_life: bid.life.map(years => Int(years)),
    })
  }

  weather = Weather { ..plain_school().weather, cloudy_days: 2 }
  Plan { ..plain_school(), goal, budget: purse * 10_000, weather, quotes }
}

// Each quote's cheapest system in stock for those hours, if it has one.
fn offers_for(school: Plan, hours: StudyHours) -> List<Offer> {
  var offers = List<Offer>()
  for position, quote in school.quotes {
    stretch = Stretch(Plan { ..school, quotes: [quote] }.proposal(0), hours)
    var best: Offer? = none
    for sets in 1..=12 {
      batteries = sets * quote.equipment.wiring.system.volts / quote.equipment.wiring.battery.volts
      if quote.equipment.stock is some(stock) and batteries > stock { break }
      for panels in 1..=24 {
        system = System { panels, sets }
        cost = quote.equipment.cost(system)
        if best is some(found) and found.cost <= cost { continue }
        if Trial(stretch, system).verdict == :sufficient {
          best = Offer { position, hours, system, cost }
        }
      }
    }

    if best is some(found) { offers.push(found) }
  }

  offers
}

fn ranked(offers: [Offer]) -> List<Offer> {
  offers.sorted_by(offer => (-Int(offer.hours), offer.cost, offer.position))
}

// The offers that could win.
fn entries(school: Plan) -> List<Offer> {
  if school.goal == :cheapest_system { return ranked(offers_for(school, school.study_hours)) }
  offers = List.filled_by(8, at => at + 1).flat_map(hours => offers_for(school, hours))
  ranked(offers.filter(offer => offer.cost <= school.budget))
}

fn least_lacking(school: Plan, hours: StudyHours) -> Shortfall? {
  offers = ranked(offers_for(school, hours))
  nearest = try offers.first()
  Shortfall { position: nearest.position, amount: nearest.cost - school.budget }
}

// The offers that there would be but for the stock.
fn offers_with_no_limit(school: Plan, hours: StudyHours) -> List<Offer> {
  var unlimited = copy school
  for at in 0..school.quotes.size { unlimited.quotes[at].equipment.stock = none }
  offers_for(unlimited, hours)
}

fn excuse(school: Plan, hours: StudyHours) -> Obstacle {
  if offers_with_no_limit(school, hours).is_empty() { :nothing_works } else { :short_of_stock }
}

fn model_headline(school: Plan, winner: Offer?) -> Headline {
  if school.goal == :cheapest_system {
    return :cheapest(winner else return :blocked(excuse(school, school.study_hours)))
  }

  best =
    winner else return :too_little(least_lacking(school, 1) else return :blocked(excuse(school, 1)))
  if best.hours == 8 { return :affords(best, :too_long) }
  if least_lacking(school, best.hours + 1) is some(next) { return :affords(best, :needs(next)) }
  :affords(best, :blocked(excuse(school, best.hours + 1)))
}

// Walks through the years, and buys the batteries again each time that they've worn out.
fn over_ten_years(school: Plan, offer: Offer) -> Int? {
  quote = school.quotes[offer.position]
  life = try quote.battery_life
  var cost = offer.cost, worn_out_after: Int = life
  while worn_out_after < 10 {
    cost += quote.equipment.batteries(offer.system) * quote.equipment.battery_price
    worn_out_after += life
  }

  cost
}

// Tries every system of every quote, and keeps the first by the rule's own order.
fn model_saving(school: Plan, winner: Offer?) -> Saving? {
  hours = (try winner).hours
  winner_ten_years = try over_ten_years(school, try winner)
  var savers = List<(Int, Offer)>()
  for position, quote in school.quotes {
    stretch = Stretch(school.proposal(position), hours)
    for sets in 1..=12 {
      batteries = sets * quote.equipment.wiring.system.volts / quote.equipment.wiring.battery.volts
      if quote.equipment.stock is some(stock) and batteries > stock { break }
      for panels in 1..=24 {
        system = System { panels, sets }
        offer = Offer { position, hours, system, cost: quote.equipment.cost(system) }
        amount = winner_ten_years - (over_ten_years(school, offer) else continue)
        if amount <= 0 or (school.goal == :fixed_budget and offer.cost > school.budget) { continue }
        if Trial(stretch, system).verdict == :sufficient { savers.push((amount, offer)) }
      }
    }
  }

  (amount, best) = try savers.min_by(
    ((saved, it)) => (-saved, it.position, it.cost, it.system.sets, it.system.panels)
  )
  Saving { offer: best, amount }
}

test "the contest agrees with the model" (goal: Goal, purse: Purse, bids: Bids) {
  set_time_limit(2m)
  school = plan_with(goal, purse, bids)
  contest = Contest(school)
  able = entries(school)
  expect contest.headline == model_headline(school, able.first())
  expect best_saving(contest) == model_saving(school, able.first())

  least_hours: StudyHours = if goal == :fixed_budget { 1 } else { school.study_hours }
  (in_stock, unlimited) =
    (offers_for(school, least_hours), offers_with_no_limit(school, least_hours))
  for position in 0..bids.size {
    row = standing(contest, position)
    expect (row.advice == :blocked(:short_of_stock))
      == (unlimited.any(offer => offer.position == position)
        and not in_stock.any(offer => offer.position == position))

    own = able.first_where(offer => offer.position == position) else continue
    expect row.offer == own and row.is_winner == (own == able[0])
    expect row.ten_year_cost == over_ten_years(school, own)
    expect goal == :fixed_budget or row.extra == own.cost - able[0].cost
  }
}

// Prices are in steps of 100,000, and may be nothing, so that every kind of tie comes up.
type Price = Int where 0 <= it <= 5

data Terms { panel: Price, battery: Price, life: Life?, stock: Shelf? }

type Market = List<Terms> where 1 <= it.size <= 3

type Allowance = Int where 20 <= it <= 60

// Some sun gets through the example's cloud, so more panels can take the place of batteries.
test "the saving agrees with the model, where panels and batteries trade off" (
  hours: StudyHours,
  budget: Allowance?,
  market: Market,
) {
  set_time_limit(2m)
  var school = Plan { ..plan.example(), study_hours: hours }
  if budget is some(steps) {
    (school.goal, school.budget) = (:fixed_budget, steps * 100_000)
  }

  var quotes = List<Quote>()
  for at, terms in market {
    var quote = Quote { ..school.quotes[0], id: "{at}", name: "Shop {at}" }
    quote.equipment.panel_price = terms.panel * 100_000
    quote.equipment.battery_price = terms.battery * 100_000
    quote.equipment.stock = terms.stock.map(count => Int(count))
    quote.battery_life = terms.life.map(years => Int(years))
    quotes.push(quote)
  }

  school.quotes = quotes
  contest = Contest(school)
  expect best_saving(contest) == model_saving(school, contest.headline.winner())
}

test "a tie goes to the earlier quote, for the winner and for the money that's lacking" {
  bids = [Supplier.too_weak, :large_panels, :large_panels].map(supplier => Bid { supplier })
  expect Contest(plan_with(each(Goal.all), 200, bids)).leader() == 1
  expect Contest(plan_with(:fixed_budget, 200, bids)).headline
    is :affords(_, :needs(Shortfall { position: 1, .. }))
  expect Contest(plan_with(:fixed_budget, 120, bids)).headline
    is :too_little(Shortfall { position: 1, .. })
}
