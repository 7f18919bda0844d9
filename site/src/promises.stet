// The page's promises, stated from end to end: each begins with the plan as it was entered. This
// file is only for the prover, and the page doesn't import it.
import ./battery { Bank, Flow }
import ./contest { Contest, Offer, all_are_blocked, is_true_headline, only_one_is_true }
import ./display { Display }
import ./equipment { System }
import ./ladder { works }
import ./ledger
import ./plan { Plan, Proposal, StudyHours }
import ./saving { Saving, best_saving, qualifies }
import ./sizing { wins_a_tie }
import ./standings { standing }
import ./stretch { Stretch, demand, max_loads, sunshine }
import ./trial { Trial, is_kinder }

// The milliwatt-hours that the batteries on the shopping list hold.
spec fn held(proposal: Proposal, system: System) -> Int {
  equipment = proposal.equipment
  equipment.batteries(system) * equipment.wiring.battery.volts * equipment.battery_amp_hours * 1000
}

spec fn is_trial_of(trial: Trial, proposal: Proposal, hours: StudyHours) -> Bool {
  Stretch(proposal, hours) returns _
    and Trial(Stretch(proposal, hours), trial.system) returns _
    and Trial(Stretch(proposal, hours), trial.system) == trial
}

pub proof fn every_hour_follows_the_plan(
  proposal: Proposal,
  hours: StudyHours,
  trial: Trial,
  at: Int,
) {
  require is_trial_of(trial, proposal, hours)
  require 0 <= at < (1 + proposal.weather.cloudy_days + proposal.weather.refill_days) * 24

  spec system = trial.system
  spec before = trial.charges[at]
  spec after = trial.charges[at + 1]
  spec spare = system.panels * sunshine(proposal, at) - demand(proposal, hours, at)

  // The charge never exceeds what the batteries hold.
  claim 0 <= before <= held(proposal, system) and 0 <= after <= held(proposal, system)

  // Charging loses at least the percentage that was entered, and the battery gives what's lacking.
  claim if spare > 0 {
    (after - before) * 100 <= spare * (100 - proposal.equipment.charging_loss)
  }

  claim if spare <= 0 { after == max(0, before + spare) }

  // A sufficient system keeps the reserve that was entered, and no load goes without.
  claim if trial.verdict == :sufficient {
    min(before, after) * 100 >= held(proposal, system) * proposal.equipment.reserve
      and before + spare >= 0
  }
}

// The other claims say nothing of a calculation that overflows or panics. This says that none does.
pub fn nothing_overflows(
  plan: Plan,
  position: Size,
  bar: StudyHours?,
  square: System?,
  system: System,
  day: Size,
) {
  require plan.loads.size <= max_loads and position < plan.quotes.size
  claim never panics

  contest = Contest(plan)
  _ = standing(contest, position)
  _ = best_saving(contest)
  display = Display(contest, position, bar)
  _ = display.rate(system)
  _ = display.order(system)
  trial = display.trial(square)
  _ = trial.lowest_percent()
  _ = trial.first_dip()
  if day < trial.flows.size / 24 {
    _ = ledger.account_for_day(trial, day)
    _ = ledger.lowest_percent_of_day(trial, day)
  }
}

// Whatever is done to the other quotes, and wherever this one ends up in the list, it keeps its
// system, its hours and its price.
pub proof fn other_quotes_change_nothing(
  before: Contest,
  was_at: Size,
  after: Contest,
  is_at: Size,
) {
  require was_at < before.plan.quotes.size and is_at < after.plan.quotes.size
  require after.plan == Plan { ..before.plan, quotes: after.plan.quotes }
  require after.plan.quotes[is_at].equipment == before.plan.quotes[was_at].equipment

  spec was = standing(before, was_at)
  spec now = standing(after, is_at)
  claim now.advice == was.advice
  claim now.offer?.system == was.offer?.system
  claim now.offer?.hours == was.offer?.hours and now.offer?.cost == was.offer?.cost
}

// Neither a name nor a battery's life has any say in the headline.
pub proof fn only_equipment_decides(before: Contest, after: Contest) {
  require after.plan == Plan { ..before.plan, quotes: after.plan.quotes }
  require after.plan.quotes.size == before.plan.quotes.size
  require every at, quote in after.plan.quotes {
    quote.equipment == before.plan.quotes[at].equipment
  }

  claim after.headline == before.headline

  prove every at in 0..after.plan.quotes.size {
    after.plan.proposal(at) == before.plan.proposal(at)
  }

  prove every hours: StudyHours {
    all_are_blocked(after.plan, hours, :short_of_stock)
      == all_are_blocked(before.plan, hours, :short_of_stock)
  }

  prove is_true_headline(after.headline, before.plan)

  only_one_is_true(before.plan, before.headline, after.headline)
}

// The supplier's batteries, strung together, make the system's voltage once for each of its sets.
// This calls none of the code that keeps to the stock, so that a slip there can't change it too.
spec fn can_be_supplied(proposal: Proposal, system: System) -> Bool {
  equipment = proposal.equipment
  if equipment.stock is some(stock) {
    system.sets * equipment.wiring.system.volts <= stock * equipment.wiring.battery.volts
  }
}

// One harm is to be sent for batteries that aren't there. The other is to be talked out of a better
// buy that is.
pub proof fn the_headline_keeps_to_the_stock(
  contest: Contest,
  rival: Size,
  hours: StudyHours,
  other: System,
) {
  require rival < contest.plan.quotes.size

  spec plan = contest.plan
  spec cost = plan.quotes[rival].equipment.cost(other)
  spec is_on_sale =
    can_be_supplied(plan.proposal(rival), other) and works(plan.proposal(rival), hours, other)
  claim if contest.headline.winner() is some(winner) {
    can_be_supplied(plan.proposal(winner.position), winner.system)
  }

  claim if is_on_sale and contest.headline.winner() is some(winner) and hours == winner.hours {
    winner.cost <= cost
  }

  claim if is_on_sale
      and plan.goal == :fixed_budget
      and plan.proposal(rival).has_study_loads()
      and cost <= plan.budget {
    contest.headline.winner() is some(winner) and hours <= winner.hours
  }
}

// The harm is to be pointed at one buy for the long run, or at none, while a better one is on sale.
pub proof fn nothing_on_sale_saves_more(contest: Contest, rival: Size, other: System) {
  require rival < contest.plan.quotes.size

  spec plan = contest.plan
  claim if contest.headline.winner() is some(winner)
      and plan.quotes[winner.position].ten_year_cost(winner.system) is some(winner_ten_years)
      and plan.quotes[rival].ten_year_cost(other) is some(rival_ten_years)
      and can_be_supplied(plan.proposal(rival), other)
      and works(plan.proposal(rival), winner.hours, other)
      and (plan.goal == :cheapest_system
        or plan.quotes[rival].equipment.cost(other) <= plan.budget) {
    winner_ten_years - rival_ten_years <= (best_saving(contest)?.amount else 0)
  }

  if contest.headline.winner() is some(winner)
      and plan.quotes[winner.position].ten_year_cost(winner.system) is some(winner_ten_years)
      and plan.quotes[rival].ten_year_cost(other) is some(rival_ten_years) {
    cost = plan.quotes[rival].equipment.cost(other)
    offer = Offer { position: rival, hours: winner.hours, system: other, cost }
    saving = Saving { offer, amount: winner_ten_years - rival_ten_years }
    prove if qualifies(contest, saving) {
      best_saving(contest) is some(best) and best.amount >= saving.amount
    }
  }
}

// Nor may that buy be one that she can't make, or that leaves the school dark.
pub proof fn the_saving_is_on_sale(contest: Contest) {
  spec plan = contest.plan
  claim if best_saving(contest) is some(best) {
    contest.headline.winner() is some(winner)
      and works(plan.proposal(best.offer.position), winner.hours, best.offer.system)
      and can_be_supplied(plan.proposal(best.offer.position), best.offer.system)
      and (plan.goal == :cheapest_system
        or plan.quotes[best.offer.position].equipment.cost(best.offer.system) <= plan.budget)
  }
}

// A quote with its stock blank chooses among all the small systems, as it did before there was one.
pub proof fn a_blank_stock_is_no_limit(
  contest: Contest,
  position: Size,
  hours: StudyHours,
  other: System,
) {
  require position < contest.plan.quotes.size
  require contest.plan.quotes[position].equipment.stock is none

  spec proposal = contest.plan.proposal(position)
  spec row = standing(contest, position)
  spec cost = proposal.equipment.cost(other)
  claim row.advice != :blocked(:short_of_stock)
  claim if works(proposal, hours, other) and row.offer is some(offer) and offer.hours == hours {
    offer.cost < cost or (offer.cost == cost and wins_a_tie(offer.system, other))
  }

  claim if works(proposal, hours, other)
      and proposal.goal == :cheapest_system
      and hours == proposal.study_hours {
    row.offer?.hours == hours
  }

  claim if works(proposal, hours, other)
      and proposal.goal == :fixed_budget
      and proposal.has_study_loads()
      and cost <= proposal.budget {
    row.advice is :affords(bought, _, _) and hours <= bought
  }
}

// "Back to where it began" would be easy to meet if the battery began low. So this says the same
// with no mention of the starting charge: a system that keeps its reserve is sufficient just when
// the sun fills its battery right up at some moment of the last day.
pub proof fn sufficient_refills(proposal: Proposal, hours: StudyHours, trial: Trial) {
  require is_trial_of(trial, proposal, hours) and trial.verdict != :dips_below_reserve
  claim (trial.verdict == :sufficient) == fills_on_last_day(trial, 24)

  catches_up_by_filling(trial, 24)
}

spec fn fills_on_last_day(trial: Trial, until: Int) -> Bool {
  last_day = trial.flows.size - 24
  any moment in last_day..=last_day + until { trial.charges[moment] == trial.bank.capacity }
}

// Through the last day, the battery stays behind one that began the day full, until it fills.
proof fn catches_up_by_filling(trial: Trial, until: Int) {
  require trial.flows.size >= 24 and 0 <= until <= 24 and trial.verdict != :dips_below_reserve
  require every hour in 0..24 {
    trial.flows[trial.flows.size - 24 + hour] == trial.flows[hour]
  }

  spec from_full = trial.bank.follow(trial.bank.capacity, trial.flows[..24])[until]
  spec charge = trial.charges[trial.flows.size - 24 + until]
  claim if fills_on_last_day(trial, until) { charge == from_full } else { charge < from_full }

  if until > 0 { catches_up_by_filling(trial, until - 1) }
}

// The hours that a budget buys are hours to count on: the same system is sufficient for any shorter
// evening. Nor can a spare panel make it fall short.
pub proof fn less_study_or_more_panels_is_safe(
  proposal: Proposal,
  hours: StudyHours,
  trial: Trial,
  fewer_hours: StudyHours,
  easier: Trial,
) {
  require is_trial_of(trial, proposal, hours) and trial.verdict == :sufficient
  require is_trial_of(easier, proposal, fewer_hours) and fewer_hours <= hours
  require easier.system.sets == trial.system.sets and easier.system.panels >= trial.system.panels
  claim easier.verdict == :sufficient

  prove every at in 0..trial.flows.size {
    demand(proposal, fewer_hours, at) <= demand(proposal, hours, at)
  }

  prove is_kinder(easier.flows, trial.flows)

  // The easier trial starts no lower and is never behind, so it too keeps its reserve and fills.
  kinder_day_ends_higher(trial.bank, easier.flows[..24], trial.flows[..24], 24)
  never_behind(trial, easier, trial.flows.size)
  sufficient_refills(proposal, hours, trial)
  sufficient_refills(proposal, fewer_hours, easier)
}

proof fn kinder_day_ends_higher(bank: Bank, kinder: [Flow], flows: [Flow], until: Int) {
  require is_kinder(kinder, flows) and 0 <= until <= flows.size <= 24
  claim bank.follow(bank.capacity, kinder)[until] >= bank.follow(bank.capacity, flows)[until]

  if until > 0 { kinder_day_ends_higher(bank, kinder, flows, until - 1) }
}

proof fn never_behind(trial: Trial, easier: Trial, until: Int) {
  require easier.bank == trial.bank and is_kinder(easier.flows, trial.flows)
  require easier.charges[0] >= trial.charges[0] and 0 <= until <= trial.flows.size
  claim every moment in 0..=until { easier.charges[moment] >= trial.charges[moment] }

  if until > 0 { never_behind(trial, easier, until - 1) }
}
