// Everything that the head teacher enters.
import json { Json }
import ./equipment { Equipment, Money, System, Watts, Wiring }
import ./quote { Quotes }

pub const max_study_hours = 8
pub const max_count = 500

pub type Hour = Int where 0 <= it <= 23
pub type RunHours = Int where 1 <= it <= 24
pub type StudyHours = Int where 1 <= it <= max_study_hours
pub type Count = Int where 1 <= it <= max_count

// The same hours of every day. They may run on past midnight.
pub data Span is Json { start: Hour, hours: RunHours }

pub fn Span.covers(self, hour: Hour) -> Bool {
  claim result == (@start <= hour < @start + @hours or hour + 24 < @start + @hours)

  (hour + 24 - @start) % 24 < @hours
}

pub data Load is Json {
  name: Text,
  count: Count,
  watts: Watts,
  // A load that's for study is on for as long as study lasts. Any other keeps its own hours.
  is_for_study: Bool = false,
  own_hours: Span = Span { start: 18, hours: 3 },
  uses_inverter: Bool = false,
  is_included: Bool = true,
}

pub type Tenths = Decimal(1)

pub const min_sun_hours: Tenths = 0.5
pub const max_sun_hours: Tenths = 10.0
pub const max_cloudy_percent = 100
pub const max_cloudy_days = 10
pub const min_refill_days = 1
pub const max_refill_days = 7

pub type SunHours = Tenths where min_sun_hours <= it <= max_sun_hours
pub type CloudyPercent = Int where 0 <= it <= max_cloudy_percent
pub type CloudyDays = Int where 0 <= it <= max_cloudy_days
pub type RefillDays = Int where min_refill_days <= it <= max_refill_days

pub data Weather is Json {
  // A clear day's sunshine, as hours of full sun. It's the same number as kWh per square metre.
  sun_hours: SunHours,
  cloudy_days: CloudyDays,
  // How much of a clear day's sunshine gets through the cloud.
  cloudy_percent: CloudyPercent,
  // The clear days after the cloud, by the end of which the battery has to be back to normal.
  refill_days: RefillDays,
}

pub type Goal = cheapest_system | fixed_budget

pub data Plan {
  goal: Goal = :cheapest_system,
  study_start: Hour,
  study_hours: StudyHours,
  budget: Money,
  currency: Text,
  loads: List<Load>,
  weather: Weather,
  quotes: Quotes,
}

pub Plan is Json {
  is_saved = true
  version = 2

  fn upgrade(take old: PlanV1) -> Plan {
    Plan {
      goal: old.goal,
      study_start: old.study_start,
      study_hours: old.study_hours,
      budget: old.budget,
      currency: old.currency,
      loads: old.loads,
      weather: old.weather,
      quotes: quote.only(old.equipment),
    }
  }
}

// A plan as it was saved, or put in a link, before it could hold several quotes.
pub data PlanV1 is Json {
  goal: Goal = :cheapest_system,
  study_start: Hour,
  study_hours: StudyHours,
  budget: Money,
  currency: Text,
  loads: List<Load>,
  weather: Weather,
  equipment: Equipment,
}

// What's sized: the school's needs, with one quote's equipment. It has nothing of any other quote.
pub data Proposal {
  goal: Goal,
  study_start: Hour,
  study_hours: StudyHours,
  budget: Money,
  loads: List<Load>,
  weather: Weather,
  equipment: Equipment,
}

pub fn Plan.proposal(self, position: Int) -> Proposal {
  claim result.goal == @goal and result.budget == @budget
  claim result.study_start == @study_start and result.study_hours == @study_hours
  claim result.loads == @loads and result.weather == @weather
  claim result.equipment == @quotes[position].equipment

  Proposal {
    goal: @goal,
    study_start: @study_start,
    study_hours: @study_hours,
    budget: @budget,
    loads: @loads,
    weather: @weather,
    equipment: @quotes[position].equipment,
  }
}

pub fn Proposal.has_loads(self) -> Bool { @loads.any(load => load.is_included) }

pub fn Proposal.has_study_loads(self) -> Bool {
  @loads.any(load => load.is_included and load.is_for_study)
}

// Whether the question is how many hours of study the budget buys.
pub fn Proposal.counts_study_hours(self) -> Bool {
  claim result
    == (@goal == :fixed_budget and any load in @loads { load.is_included and load.is_for_study })

  @goal == :fixed_budget and @has_study_loads()
}

pub fn Proposal.needs_inverter(self) -> Bool {
  @loads.any(load => load.is_included and load.uses_inverter)
}

pub fn Proposal.is_over_budget(self, system: System) -> Bool {
  @goal == :fixed_budget and @equipment.cost(system) > @budget
}

// A load as she saw it, and its place in the list. Another tab may have moved or changed it since,
// so a position alone isn't enough to name it.
pub data Row { position: Size, load: Load }

// These two return false, and change nothing, if the row no longer has that load.
pub fn Plan.replace_load(edit self, row: Row, load: Load) -> Bool {
  spec before = old @loads
  claim result == (before.get(row.position) == row.load)
  claim @loads.size == before.size and every at, other in before {
    @loads[at] == if result and at == row.position { load } else { other }
  }

  if @loads.get(row.position) != row.load { return false }
  @loads[row.position] = load
  true
}

pub fn Plan.remove_load(edit self, row: Row) -> Bool {
  spec before = old @loads
  claim result == (before.get(row.position) == row.load)
  claim @loads == if result { before[..row.position] + before[row.position + 1..] } else { before }

  if @loads.get(row.position) != row.load { return false }
  _ = @loads.remove(row.position)
  true
}

// The first visit shows this school. Its prices are made up.
pub fn example() -> Plan {
  Plan {
    study_start: 18,
    study_hours: 3,
    budget: 3_500_000,
    currency: "MWK",
    loads: [
      Load { name: "Classroom lights", count: 16, watts: 9, is_for_study: true },
      Load {
        name: "Laptops",
        count: 4,
        watts: 45,
        own_hours: Span { start: 14, hours: 3 },
        uses_inverter: true,
      },
      Load {
        name: "Security light",
        count: 1,
        watts: 10,
        own_hours: Span { start: 18, hours: 12 },
      },
    ],
    weather: Weather { sun_hours: 5.5, cloudy_days: 3, cloudy_percent: 25, refill_days: 2 },
    quotes: quote.only(Equipment {
      panel_watts: 150,
      panel_price: 190_000,
      battery_amp_hours: 100,
      battery_price: 420_000,
      wiring: Wiring { system: :v24, battery: :v12 },
      other_costs: 600_000,
      reserve: 50,
      charging_loss: 15,
      panel_loss: 20,
      inverter_loss: 10,
    }),
  }
}
