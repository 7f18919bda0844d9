import test_tabs { css, open_tab }
import ./equipment { Equipment, Wiring }
import ./helpers {
  answer_lines, enter, enter_stock, open_saved, open_then_receive, plain_school, saved_plan,
  saved_stocks, three_quotes,
}
import ./plan { Weather, example }

with test_tabs

test "another cloudy day takes another set of batteries, even after a reload" {
  tab = open_then_receive(plain_school())
  expect answer_lines(tab)[..2] == ["3 panels and 2 batteries", "MWK 2,010,000"]
  tab.click("Weather")
  tab.type("Cloudy days in a row", "4")
  tab.reload()
  expect answer_lines(tab)[..2] == ["3 panels and 4 batteries", "MWK 2,850,000"]
}

test "each study and weather field sets its own part of the plan" {
  tab = open_tab("/")
  tab.type("Study starts at", "19")
  tab.type("Study lasts", "4")
  tab.click("Weather")
  enter(tab, "Sunshine on a clear day", "4,87")
  tab.type("Cloudy days in a row", "10")
  tab.type("Sun through the cloud", "15")
  tab.type("Clear days to refill", "7")

  saved = saved_plan(tab)
  expect saved.study_start == 19 and saved.study_hours == 4
  expect saved.weather
    == Weather { sun_hours: 4.8, cloudy_days: 10, cloudy_percent: 15, refill_days: 7 }
  expect tab.value("Sunshine on a clear day") == "4.8"
}

test "each weather slider runs between the plan's limits" {
  tab = open_tab("/")
  tab.click("Weather")
  for (label, low, high) in [
    ("Cloudy days in a row", "0", "10"),
    ("Sun through the cloud", "0", "100"),
    ("Clear days to refill", "1", "7"),
  ] {
    expect tab.attribute(label, "min") == low and tab.attribute(label, "max") == high
  }
}

test "each equipment field sets its own part of the plan, up to its limit" {
  tab = open_tab("/")
  tab.click("Equipment")
  entries = [
    ("Panel size", "5,000"), ("Panel price", "0"), ("Battery size", "4,999"),
    ("Battery price", "9,999,999,999"), ("Other costs", "75"), ("Currency", "$"), ("Reserve", "90"),
    ("Charging loss", "1"), ("Panel loss", "60"), ("Inverter loss", "7"),
  ]
  for (label, text) in entries { enter(tab, label, text) }
  tab.type("Battery voltage", "v6")
  tab.type("System voltage", "v48")

  for (label, text) in entries { expect tab.value(label) == text }
  expect saved_plan(tab).quotes[0].equipment == Equipment {
    panel_watts: 5000,
    panel_price: 0,
    battery_amp_hours: 4999,
    battery_price: 9_999_999_999,
    wiring: Wiring { system: :v48, battery: :v6 },
    other_costs: 75,
    reserve: 90,
    charging_loss: 1,
    panel_loss: 60,
    inverter_loss: 7,
  }

  expect answer_lines(tab)[..2] == ["1 panel and 8 batteries", "$ 80,000,000,067"]
}

test "the charging loss can't be left out" {
  typed = each("0", "", "none", "61")
  tab = open_tab("/")
  tab.click("Equipment")
  enter(tab, "Charging loss", typed)
  expect tab.is_visible("“Charging loss” has to be a whole number from 1 to 60, so it's still 15.")
  expect tab.value("Charging loss") == "15" and answer_lines(tab)[1] == "MWK 2,770,000"
}

test "a battery life that isn't 1 to 20 whole years is put back" {
  tab = open_saved(three_quotes())
  tab.click("Equipment")
  enter(tab, "Battery life", each("0", "21", "2.5"))
  expect tab.is_visible(
    "“Battery life” has to be blank or a whole number from 1 to 20, so it's still 3."
  )
  expect tab.value("Battery life") == "3" and saved_plan(tab) == three_quotes()
}

test "a stock that isn't a whole number from 1 to 999 is put back" {
  (tab, before) = (open_saved(example()), each("", "4"))
  enter_stock(tab, before)
  enter_stock(tab, each("0", "1000", "2.5"))
  kept = if before == "" { "blank" } else { before }
  expect tab.is_visible(
    "“Batteries in stock” has to be blank or a whole number from 1 to 999, so it's still {kept}."
  )
  expect tab.value("Batteries in stock") == before and saved_stocks(tab) == [before]
}

test "sunshine that's impossible is put back" {
  typed = each("55", "0.4", "")
  tab = open_tab("/")
  tab.click("Weather")
  enter(tab, "Sunshine on a clear day", typed)
  expect tab.is_visible(
    "“Sunshine on a clear day” has to be from 0.5 to 10 hours, so it's still 5.5."
  )
  expect tab.value("Sunshine on a clear day") == "5.5"
}

test "an entry counts if she moves to another part without pressing Enter" {
  tab = open_tab("/")
  tab.click("Equipment")
  tab.type("Other costs", "0")
  tab.click("Weather")
  expect answer_lines(tab)[1] == "MWK 2,170,000"
}

test "voltages that can't make a complete set can't be chosen" {
  tab = open_tab("/")
  tab.click("Equipment")
  expect tab.texts(css("option[disabled]")) == ["48 V"]
  tab.type("Battery voltage", "v24")
  expect tab.texts(css("option[disabled]")) == ["48 V", "12 V"]
  expect tab.is_visible(
    "A complete set is 1 battery. A battery's voltage can't be above the system's."
  )

  // A set now costs half as much, so two sets and four panels beat one set and seven.
  expect answer_lines(tab)[..2] == ["4 panels and 2 batteries", "MWK 2,200,000"]
}
