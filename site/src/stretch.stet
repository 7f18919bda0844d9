// Turns a proposal into the hours that a system has to get through: one clear day, then the cloudy
// days, and then the clear days in which it refills. Each day runs from midnight to midnight.
import ./battery { Flow, Loss, max_loss }
import ./equipment { Equipment, Panels, max_watts }
import ./plan { Hour, Load, Proposal, Span, StudyHours, Weather, max_count }

// Each hour's thousandths of the day's sunshine: half a sine wave, from 06:00 to 18:00.
const sun_shares = [
  0, 0, 0, 0, 0, 0, 17, 50, 79, 104, 121, 129, 129, 121, 104, 79, 50, 17, 0, 0, 0, 0, 0, 0,
]

// A browser's storage has room for far fewer loads than this.
pub const max_loads = 1_000_000

const largest_draw = max_count * max_watts * 1000 * 100 / (100 - max_loss)

pub type Stretch {
  pub readonly equipment: Equipment,
  pub readonly weather: Weather,
  pub readonly study: Span,
  // What one panel makes in each hour, and what all the loads use.
  pub readonly flows: List<Flow>,
}
  claim @flows.size == day_count(@weather) * 24
  // The last day is just like the first, since both are clear.
  claim every hour in 0..24 { @flows[@flows.size - 24 + hour] == @flows[hour] }
  // Even at noon on the sunniest day, a panel makes less than twice its rating.
  claim every flow in @flows { flow.made <= @equipment.panel_watts * 2000 }

pub fn day_count(weather: Weather) -> Int { 1 + weather.cloudy_days + weather.refill_days }

pub fn is_cloudy(weather: Weather, day: Int) -> Bool { 1 <= day <= weather.cloudy_days }

pub fn hours_of(load: Load, study: Span) -> Span {
  if load.is_for_study { study } else { load.own_hours }
}

// The milliwatts that a load takes from the system while it's on, with the inverter's loss.
pub fn draw(load: Load, inverter_loss: Loss) -> Int {
  claim never panics
  claim result >= load.count * load.watts * 1000
  claim result <= largest_draw

  // What's left after the loss is enough for the load, and with a milliwatt less it wouldn't be.
  spec kept_percent = if load.uses_inverter { 100 - inverter_loss } else { 100 }
  claim (result - 1) * kept_percent < load.count * load.watts * 1000 * 100 <= result * kept_percent

  rated = load.count * load.watts * 1000
  if load.uses_inverter { (rated * 100).ceil_div(100 - inverter_loss) } else { rated }
}

pub fn used_in_hour(proposal: Proposal, study: Span, hour: Hour) -> Int {
  require proposal.loads.size <= max_loads
  claim never panics
  claim 0 <= result <= proposal.loads.size * largest_draw

  proposal.loads.sum(load => {
    is_on = load.is_included and hours_of(load, study).covers(hour)
    if is_on { draw(load, proposal.equipment.inverter_loss) } else { 0 }
  })
}

fn made_by_one_panel(proposal: Proposal, day: Int, hour: Hour) -> Int {
  (weather, equipment) = (proposal.weather, proposal.equipment)
  sky_percent = if is_cloudy(weather, day) { weather.cloudy_percent } else { 100 }

  // Watts times thousandths of an hour are milliwatt-hours. That leaves the tenths and two
  // percentages to divide out.
  at_best = equipment.panel_watts * weather.sun_hours.units * sun_shares[hour]
  at_best * sky_percent * (100 - equipment.panel_loss) / (10 * 100 * 100)
}

// The study hours are passed apart from the proposal, since a fixed budget tries each number of
// them.
pub fn Stretch.new(proposal: Proposal, study_hours: StudyHours) -> Stretch {
  claim result.equipment == proposal.equipment and result.weather == proposal.weather
  claim result.study.start == proposal.study_start and result.study.hours == study_hours
  claim result.flows.size == (1 + proposal.weather.cloudy_days + proposal.weather.refill_days) * 24
  claim every at, flow in result.flows { flow.made == sunshine(proposal, at) }
  claim every at, flow in result.flows { flow.used == demand(proposal, study_hours, at) }

  study = Span { start: proposal.study_start, hours: study_hours }
  flows = List.filled_by(day_count(proposal.weather) * 24, at => Flow {
    made: made_by_one_panel(proposal, at / 24, at % 24),
    used: used_in_hour(proposal, study, at % 24),
  })

  Stretch { equipment: proposal.equipment, weather: proposal.weather, study, flows }
}

pub fn Stretch.flows_with(self, panels: Panels) -> List<Flow> {
  // Each panel makes the same, and the loads don't depend on how many there are.
  claim result.size == @flows.size
  claim every at, flow in result {
    flow.made == panels * @flows[at].made and flow.used == @flows[at].used
  }

  @flows.map(flow => Flow { made: flow.made * panels, used: flow.used })
}

// One harm to rule out is counting on sun that won't come. Over a whole day, a panel makes no more
// than its watts for the sun hours that were entered, less the cloud and the panel's loss. Rounding
// takes off less than a milliwatt-hour for each of the twelve hours of daylight.
pub proof fn a_day_has_just_its_sunshine(proposal: Proposal, day: Int) {
  require 0 <= day <= proposal.weather.cloudy_days + proposal.weather.refill_days

  spec made = range_list(0, 24).sum(hour => sunshine(proposal, day * 24 + hour))
  spec percent = if is_cloudy(proposal.weather, day) {
    proposal.weather.cloudy_percent
  } else {
    100
  }

  claim made * 100 <= clear_day_sunshine(proposal) * percent < (made + 12) * 100

  spec whole = clear_day_sunshine(proposal) * percent
  prove every hour in 0..24 {
    sunshine(proposal, day * 24 + hour) == whole * share_of_day(hour) / 100_000
  }

  shares_add_up(whole)
}

// The step lists the hours, so that the prover adds them up one by one.
proof fn shares_add_up(whole: Int) {
  require whole >= 0

  spec made = range_list(0, 24).sum(hour => whole * share_of_day(hour) / 100_000)
  claim made * 100 <= whole < (made + 12) * 100

  prove range_list(0, 24)
    == [0, 1, 2, 3, 4, 5, 6, 7, 8, 9, 10, 11, 12, 13, 14, 15, 16, 17, 18, 19, 20, 21, 22, 23]
}

// Another is a load that's forgotten. One that's included is counted in each of its hours, at its
// full watts or more, on any day and past midnight too.
pub proof fn no_load_is_forgotten(
  proposal: Proposal,
  study_hours: StudyHours,
  load: Load,
  day: Size,
  hour: Int,
) {
  require proposal.loads.has(load) and load.is_included

  spec in_study = proposal.study_start <= hour < proposal.study_start + study_hours
  spec in_own_hours = load.own_hours.start <= hour < load.own_hours.start + load.own_hours.hours
  claim if (load.is_for_study and in_study) or (not load.is_for_study and in_own_hours) {
    demand(proposal, study_hours, day * 24 + hour) >= load.count * load.watts * 1000
  }
}

// What the claims mean by an hour's sunshine and use, where `at` counts hours from the first
// midnight. These are written from README.md, and call none of the code above, so that a slip there
// can't change them too.

// The milliwatt-hours that one panel makes, rounded down.
pub spec fn sunshine(proposal: Proposal, at: Int) -> Int {
  clear_day_sunshine(proposal) * sun_through_sky(proposal.weather, at) * share_of_day(at % 24)
    / 100_000
}

// A clear day's milliwatt-hours from one panel, after its loss: watts × tenths × percent.
spec fn clear_day_sunshine(proposal: Proposal) -> Int {
  proposal.equipment.panel_watts * proposal.weather.sun_hours.units
    * (100 - proposal.equipment.panel_loss)
}

// The cloud comes at the end of the first day, and stays for all of the cloudy days.
spec fn sun_through_sky(weather: Weather, at: Int) -> Int {
  if 24 <= at < 24 + weather.cloudy_days * 24 { weather.cloudy_percent } else { 100 }
}

// In thousandths, by how many whole hours lie between this one and noon.
spec fn share_of_day(hour: Int) -> Int {
  match if hour < 12 { 11 - hour } else { hour - 12 } {
    0 => 129
    1 => 121
    2 => 104
    3 => 79
    4 => 50
    5 => 17
    else => 0
  }
}

// The milliwatt-hours that all the loads take.
pub spec fn demand(proposal: Proposal, study_hours: Int, at: Int) -> Int {
  proposal.loads.sum(load => if is_on(proposal, load, study_hours, at) {
    need(proposal, load)
  } else {
    0
  })
}

spec fn is_on(proposal: Proposal, load: Load, study_hours: Int, at: Int) -> Bool {
  start: Int = if load.is_for_study { proposal.study_start } else { load.own_hours.start }
  hours: Int = if load.is_for_study { study_hours } else { load.own_hours.hours }
  load.is_included and (start <= at % 24 < start + hours or at % 24 + 24 < start + hours)
}

// The inverter's loss is rounded up.
spec fn need(proposal: Proposal, load: Load) -> Int {
  kept_percent = if load.uses_inverter { 100 - proposal.equipment.inverter_loss } else { 100 }
  (load.count * load.watts * 100_000 + kept_percent - 1) / kept_percent
}
