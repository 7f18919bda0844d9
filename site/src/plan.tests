import codec
import json
import test_tabs { open_tab }
import ./helpers { answer_lines, saved_plan }
import ./link

// The example, just as the page saved it before a plan could hold several quotes.
const old_example = `{"goal":"cheapest_system","study_start":18,"study_hours":3,"budget":3500000,"currency":"MWK","loads":[{"name":"Classroom lights","count":16,"watts":9,"is_for_study":true,"own_hours":{"start":18,"hours":3},"uses_inverter":false,"is_included":true},{"name":"Laptops","count":4,"watts":45,"is_for_study":false,"own_hours":{"start":14,"hours":3},"uses_inverter":true,"is_included":true},{"name":"Security light","count":1,"watts":10,"is_for_study":false,"own_hours":{"start":18,"hours":12},"uses_inverter":false,"is_included":true}],"weather":{"sun_hours":5.5,"cloudy_days":3,"cloudy_percent":25,"refill_days":2},"equipment":{"panel_watts":150,"panel_price":190000,"battery_amp_hours":100,"battery_price":420000,"wiring":{"system":"v24","battery":"v12"},"other_costs":600000,"reserve":50,"charging_loss":15,"panel_loss":20,"inverter_loss":10}}`

// The same, as the page saved it before a quote could have a stock.
const stockless_example = `{"stet_version":2,"goal":"cheapest_system","study_start":18,"study_hours":3,"budget":3500000,"currency":"MWK","loads":[{"name":"Classroom lights","count":16,"watts":9,"is_for_study":true,"own_hours":{"start":18,"hours":3},"uses_inverter":false,"is_included":true},{"name":"Laptops","count":4,"watts":45,"is_for_study":false,"own_hours":{"start":14,"hours":3},"uses_inverter":true,"is_included":true},{"name":"Security light","count":1,"watts":10,"is_for_study":false,"own_hours":{"start":18,"hours":12},"uses_inverter":false,"is_included":true}],"weather":{"sun_hours":5.5,"cloudy_days":3,"cloudy_percent":25,"refill_days":2},"quotes":[{"id":"first","name":"Quote 1","equipment":{"panel_watts":150,"panel_price":190000,"battery_amp_hours":100,"battery_price":420000,"wiring":{"system":"v24","battery":"v12"},"other_costs":600000,"reserve":50,"charging_loss":15,"panel_loss":20,"inverter_loss":10}}]}`

fn link_to(saved: Str) -> Text { "plan={codec.base64_url(saved)}" }

test "a plan or link from before opens with the answer that it had" with test_tabs {
  before = each(old_example, stockless_example)
  (saved, headline, figure) = each(
    (before, "7 panels and 2 batteries", "MWK 2,770,000"),
    (before.replace("420000", "100000"), "4 panels and 4 batteries", "MWK 1,760,000"),
    (
      before.replace("cheapest_system", "fixed_budget"),
      "5 hours of study every evening",
      "10 panels and 2 batteries",
    ),
  )

  tab = open_tab("/")
  if each(true, false) {
    tab.store(:local, "plan", saved)
    tab.reload()
  } else {
    tab.visit("/#{link_to(saved)}")
  }

  expect answer_lines(tab)[..2] == [headline, figure]
  tab.click("Equipment")
  expect tab.value("Batteries in stock") == ""

  // The next change saves it in today's form.
  tab.type("Study starts at", "17")
  tab.type("Study starts at", "18")
  tab.reload()
  expect answer_lines(tab)[..2] == [headline, figure]
  expect saved_plan(tab).quotes.map(quote => "{quote.name}") == ["Quote 1"]
}

expect link.unpack(link_to(old_example)) == example()
expect link.unpack(link_to(stockless_example)) == example()

test "an old link keeps every entry" (before: PlanV1) {
  after = link.unpack(link_to(json.encode(before))) else panic("it can't be read")
  expect after.quotes.size == 1 and after.quotes[0].name == "Quote 1"
  expect before == PlanV1 {
    goal: after.goal,
    study_start: after.study_start,
    study_hours: after.study_hours,
    budget: after.budget,
    currency: after.currency,
    loads: after.loads,
    weather: after.weather,
    equipment: after.quotes[0].equipment,
  }
}

test "a link can't hold too few or too many quotes, or two with one name or id" {
  first = json.encode(example().quotes[0])
  (count, repeated) = (each(0..=5), each("", "id", "name"))
  quotes = List.filled_by(
    count,
    at => first
      .replace("first", if repeated == "id" { "first" } else { "id {at}" })
      .replace("Quote 1", if repeated == "name" { "Quote 1" } else { "Shop {at}" }),
  )

  edited = json.encode(example()).replace(first, quotes.join(","))
  expect (link.unpack(link_to(edited)) is not none)
    == (count == 1 or (2 <= count <= 4 and repeated == ""))
}
