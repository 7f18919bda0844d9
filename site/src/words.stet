// How the page writes its numbers.
import ./equipment { Equipment, System }
import ./plan { Plan, Span, Tenths, example }
import ./sizing { Obstacle }
import ./trial { Verdict }

pub fn money(currency: Str, amount: Int) -> Text { "{currency} {amount.with_commas()}".trim() }

// A large number in about three digits, for where there's little room.
pub fn short_number(number: Int) -> Text {
  for (size, letter) in [(1_000_000_000, "B"), (1_000_000, "M"), (1000, "k")] {
    if number < max(size, 10_000) { continue }
    scaled = F64(number) / F64(size)
    places = if scaled < 10.0 { 2 } else if scaled < 100.0 { 1 } else { 0 }
    return "{scaled.to_fixed(places)}{letter}"
  }

  number.with_commas()
}

// A whole number is written without its ".0".
pub fn tenths(number: Tenths) -> Text { "{number}".replace(".0", "") }

pub fn hours(count: Int) -> Text { count.with_noun("hour", "hours") }
pub fn years(count: Int) -> Text { count.with_noun("year", "years") }
pub fn panels(count: Int) -> Text { count.with_noun("panel", "panels") }
pub fn batteries(count: Int) -> Text { count.with_noun("battery", "batteries") }
pub fn cloudy_days(count: Int) -> Text { count.with_noun("cloudy day", "cloudy days") }
pub fn clear_days(count: Int) -> Text { count.with_noun("clear day", "clear days") }

pub fn system(equipment: Equipment, chosen: System) -> Text {
  "{panels(chosen.panels)} and {batteries(equipment.batteries(chosen))}"
}

// Ends a phrase with the name of a quote, if there's more than one that it could be about.
pub fn from_quote(plan: Plan, position: Int) -> Text {
  if plan.quotes.size == 1 { "" } else { " from {plan.quotes[position].name}" }
}

// Begins a sentence on why there's no system. `source` is as `from_quote` gives it.
pub fn obstacle(cause: Obstacle, source: Str = "") -> Text {
  match cause {
    :nothing_works => "No small system{source} is enough"
    :short_of_stock => "Too few batteries{source} are in stock"
  }
}

// Names the prices that she hasn't yet replaced with her own, if there are any.
pub fn example_prices(equipment: Equipment) -> Text? {
  made_up = example().quotes[0].equipment
  var left = List<Text>()
  if equipment.panel_price == made_up.panel_price { left.push("panel price") }
  if equipment.battery_price == made_up.battery_price { left.push("battery price") }
  if equipment.other_costs == made_up.other_costs { left.push("other costs") }
  if left.is_empty() { none } else { "Still as in the made-up example: {left.join(", ")}." }
}

pub table verdict(judged: Verdict) -> Str {
  :sufficient         => "Sufficient"
  :dips_below_reserve => "Dips below the reserve"
  :slow_refill        => "Refills too slowly"
}

// The rules count in thousandths of a watt or a watt-hour, and the page shows whole ones.
pub fn whole_units(thousandths: Int) -> Text { ((thousandths + 500) / 1000).with_commas() }

pub fn clock(hour: Int) -> Text { "{hour.zero_pad(2)}:00" }

pub fn span(on: Span) -> Text {
  if on.hours == 24 { return "day and night" }
  "{clock(on.start)} to {clock((on.start + on.hours) % 24)}"
}

// A moment counts hours from the first midnight. A later midnight belongs to the day that it ends.
pub fn moment(at: Int) -> Text {
  day = max(0, at - 1) / 24
  "{clock(at - day * 24)} on day {day + 1}"
}

expect money("MWK", 1_250_000) == "MWK 1,250,000" and money("", 7) == "7"

expect [0, 9999, 12_340, 190_000, 2_776_000].map(short_number)
  == ["0", "9,999", "12.3k", "190k", "2.78M"]

expect tenths(0.5) == "0.5" and tenths(10.0) == "10"
expect whole_units(1_234_499) == "1,234" and whole_units(1500) == "2"
expect moment(0) == "00:00 on day 1" and moment(24) == "24:00 on day 1"
expect moment(25) == "01:00 on day 2"
