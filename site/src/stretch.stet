// Turns a plan into the hours that a system has to get through: one clear day, then the cloudy
// days, and then the clear days in which it refills. Each day runs from midnight to midnight.
import ./battery { Flow, Loss }
import ./equipment { Equipment, Panels }
import ./plan { Hour, Load, Plan, Span, StudyHours, Weather }

// Each hour's thousandths of the day's sunshine: half a sine wave, from 06:00 to 18:00.
const sun_shares = [
  0, 0, 0, 0, 0, 0, 17, 50, 79, 104, 121, 129, 129, 121, 104, 79, 50, 17, 0, 0, 0, 0, 0, 0,
]

pub type Stretch {
  pub readonly equipment: Equipment,
  pub readonly weather: Weather,
  pub readonly study: Span,
  // What one panel makes in each hour, and what all the loads use.
  pub readonly flows: List<Flow>,
}
  claim @flows.size == day_count(@weather) * 24

pub fn day_count(weather: Weather) -> Int { 1 + weather.cloudy_days + weather.refill_days }

pub fn is_cloudy(weather: Weather, day: Int) -> Bool { 1 <= day <= weather.cloudy_days }

pub fn hours_of(load: Load, study: Span) -> Span {
  if load.is_for_study { study } else { load.own_hours }
}

// The milliwatts that a load takes from the system while it's on, with the inverter's loss.
pub fn draw(load: Load, inverter_loss: Loss) -> Int {
  claim result >= load.count * load.watts * 1000

  rated = load.count * load.watts * 1000
  if load.uses_inverter { (rated * 100).ceil_div(100 - inverter_loss) } else { rated }
}

pub fn used_in_hour(plan: Plan, study: Span, hour: Hour) -> Int {
  plan.loads.sum(load => {
    is_on = load.is_included and hours_of(load, study).covers(hour)
    if is_on { draw(load, plan.equipment.inverter_loss) } else { 0 }
  })
}

fn made_by_one_panel(plan: Plan, day: Int, hour: Hour) -> Int {
  (weather, equipment) = (plan.weather, plan.equipment)
  sky_percent = if is_cloudy(weather, day) { weather.cloudy_percent } else { 100 }

  // Watts times thousandths of an hour are milliwatt-hours. That leaves the tenths and two
  // percentages to divide out.
  at_best = equipment.panel_watts * weather.sun_hours.units * sun_shares[hour]
  at_best * sky_percent * (100 - equipment.panel_loss) / (10 * 100 * 100)
}

// The study hours are passed apart from the plan, since a fixed budget tries each number of them.
pub fn Stretch.new(plan: Plan, study_hours: StudyHours) -> Stretch {
  study = Span { start: plan.study_start, hours: study_hours }
  flows = List.filled_by(day_count(plan.weather) * 24, at => Flow {
    made: made_by_one_panel(plan, at / 24, at % 24),
    used: used_in_hour(plan, study, at % 24),
  })

  Stretch { equipment: plan.equipment, weather: plan.weather, study, flows }
}

pub fn Stretch.flows_with(self, panels: Panels) -> List<Flow> {
  @flows.map(flow => Flow { made: flow.made * panels, used: flow.used })
}
