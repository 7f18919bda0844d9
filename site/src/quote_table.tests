import test_tabs { BrowserTab, css, open_tab }
import ./helpers {
  answer_lines, cells, enter, enter_stock, name_of_open_quote, open_equipment_form, open_saved,
  open_with_stock, saved_plan, saved_stocks, three_quotes, too_few, what_if_note, winner,
  with_budget,
}
import ./plan { Plan }
import ./link

with test_tabs

fn row_prices(tab: BrowserTab) -> List<Text> { tab.texts(css(".quotes .price")) }

test "each quote has a row, with how much more it costs and what's still made up" {
  tab = open_saved(three_quotes())
  expect tab.texts(css(".quotes .name button")) == ["Quote 1", "Quote 2", "Quote 3"]
  expect winner(tab) == "Quote 2" and tab.texts(css(".quotes .badge")) == ["Winner"]
  expect cells(tab, 2)
    == ["7 panels and 2 batteries", "4 panels and 2 batteries", "3 panels and 1 battery"]
  expect row_prices(tab) == ["MWK 2,770,000", "MWK 2,640,000", "MWK 2,950,000"]
  expect cells(tab, 4) == ["MWK 130,000 more", "", "MWK 310,000 more"]
  expect List.filled_by(3, at => tab.texts(css(".quotes tr:nth-child({at + 1}) small")).join(""))
    == [
      "Still as in the made-up example: panel price, battery price, other costs.",
      "Still as in the made-up example: battery price, other costs.",
      "",
    ]
}

test "with the currency blank, the amounts stand alone" {
  tab = open_equipment_form(three_quotes())
  enter(tab, "Currency", "")
  expect answer_lines(tab)[1] == "2,640,000 from Quote 2" and cells(tab, 4)[0] == "130,000 more"
  expect tab.texts(css(".saving")) == [
    "Over ten years, 3 panels and 1 battery from Quote 3 save 2,210,000 against the winner. That system costs 2,950,000 to buy.",
  ]
}

test "with a budget, a row has its hours" {
  tab = open_saved(with_budget(three_quotes(), 3_500_000))
  expect cells(tab, 4) == ["5 hours", "6 hours", "6 hours"] and winner(tab) == "Quote 2"
  expect row_prices(tab) == ["MWK 3,340,000", "MWK 2,940,000", "MWK 3,250,000"]

  tab.click("Open Quote 1")
  expect tab.texts(css(".outlook h2"))
    == ["10 panels and 2 batteries from Quote 1, for 5 hours of study"]
  expect tab.is_visible("5 hours: MWK 3,340,000") and tab.is_visible(what_if_note)
}

test "if the budget buys nothing, each row has what it lacks, and the first is open" {
  tab = open_saved(with_budget(three_quotes(), 2_000_000))
  expect cells(tab, 4)
    == ["390,000", "40,000", "650,000"].map(amount => "One hour needs MWK {amount} more")
  expect row_prices(tab) == ["MWK 2,390,000", "MWK 2,040,000", "MWK 2,650,000"]
  expect winner(tab) == "" and name_of_open_quote(tab) == "Quote 1" and tab.is_visible(what_if_note)
}

test "a quote with nothing sufficient says so" {
  var school = Plan { ..three_quotes(), goal: each(plan.Goal.all) }
  school.quotes[0].equipment.panel_watts = 10
  tab = open_saved(school)
  expect cells(tab, 2)[0] == "No small system is enough" and cells(tab, 4)[0] == ""
  expect row_prices(tab).size == 2 and winner(tab) == "Quote 2"
}

test "a quote with too few in stock says so, and loses" {
  tab = open_with_stock(8, "")
  tab.click("Add a quote")
  enter(tab, "Panel size", "330")
  enter(tab, "Panel price", "300,000")
  expect answer_lines(tab)[..2] == ["5 panels and 4 batteries", "MWK 3,780,000 from Quote 2"]

  enter_stock(tab, "2")
  expect cells(tab, 2) == ["11 panels and 4 batteries", too_few] and winner(tab) == "Quote 1"
  expect answer_lines(tab)[..2] == ["11 panels and 4 batteries", "MWK 4,370,000 from Quote 1"]

  tab.click("Add a quote")
  expect saved_stocks(tab) == ["", "2", "2"]
}

test "there's no table for one quote, or while the headline asks for a load" {
  expect open_tab("/").count(css(".quotes")) == 0
  tab = open_saved(with_budget(three_quotes(), 3_500_000))
  tab.click("Include Classroom lights")
  expect answer_lines(tab)[0] == "Nothing is on for study" and tab.count(css(".quotes")) == 0
  tab.click("Find the cheapest")
  expect tab.count(css(".quotes")) == 1
  tab.click("Include Laptops")
  tab.click("Include Security light")
  expect answer_lines(tab)[0] == "There's nothing to power yet" and tab.count(css(".quotes")) == 0
}

test "the winner opens, and choosing another row shows that quote as a what-if" {
  tab = open_saved(three_quotes())
  expect name_of_open_quote(tab) == "Quote 2" and tab.texts(css(".lowest")) == ["Lowest 66%"]
  expect not tab.is_visible(what_if_note)
  tab.click("3 panels and 2 batteries, MWK 2,340,000. Dips below the reserve")

  tab.click("Open Quote 3")
  expect tab.texts(css(".outlook h2, .outlook .badge, .lowest"))
    == ["3 panels and 1 battery from Quote 3, hour by hour", "Sufficient", "Lowest 54%"]
  expect tab.is_visible("Reserve 20%") and tab.is_visible(what_if_note)
  expect tab.texts(css(".shopping h2, .total b")) == ["Shopping list from Quote 3", "MWK 2,950,000"]
  expect tab.texts(css(".hero .time"))[0]
    .ends_with("if you had 3 panels and 1 battery from Quote 3")
  expect answer_lines(tab)[..2] == ["4 panels and 2 batteries", "MWK 2,640,000 from Quote 2"]

  // Three panels make 990 W × 5.5 h × 80% on a clear day.
  tab.click("Show each day")
  expect tab.has_text(css(".day-table tbody tr:first-child"), "4,356")
  tab.click("Equipment")
  expect tab.value("Battery price") == "1,400,000"
  tab.reload()
  expect name_of_open_quote(tab) == "Quote 2"
}

test "choosing a row drops a bar that was picked" {
  tab = open_saved(with_budget(three_quotes(), 3_500_000))
  tab.click(css(".bar:nth-child(2)"))
  tab.click(each("Open Quote 2", "Open Quote 3"))
  expect tab.texts(css(".bar[aria-pressed=true] b")) == ["6 h"]
}

test "an edit changes the open quote alone, which stays open though it no longer wins" {
  tab = open_saved(three_quotes())
  tab.click("Equipment")
  enter(tab, "Panel price", "500,000")
  expect winner(tab) == "Quote 1"
    and name_of_open_quote(tab) == "Quote 2"
    and tab.is_visible(what_if_note)

  var expected = three_quotes()
  expected.quotes[1].equipment.panel_price = 500_000
  expect saved_plan(tab) == expected
}

test "a link holds every quote, and opens the winner" {
  tab = open_saved(Plan { ..three_quotes(), study_hours: 4 })
  tab.click("Open Quote 1")
  tab.visit("/#{link.pack(three_quotes())}")
  tab.click("Open it")
  expect saved_plan(tab) == three_quotes() and name_of_open_quote(tab) == "Quote 2"
}

test "the table prints, and fits a small phone" {
  set_time_limit(3m)
  var school = Plan { ..three_quotes(), goal: each(plan.Goal.all), budget: 2_500_000 }
  school.quotes[1].name = "W".repeat(30)
  school.quotes[2].equipment.battery_price = 9_999_999_999
  tab = open_saved(school)
  tab.click("Equipment")
  for width in [320, 660, 1000] {
    tab.resize(width, 640)
    for part in ["html", ".quotes .data-table", ".hero"] {
      expect not tab.overflows_horizontally(css(part))
    }
  }

  tab.resize(700, 1000)
  tab.set_printing(true)
  expect row_prices(tab).size == 3 and winner(tab) == school.quotes[1].name
  expect not tab.overflows_horizontally(css(".quotes .data-table"))
}

test "a price has room on a small phone, with or without the ten-year column" {
  set_time_limit(3m)
  var school = three_quotes()
  if each(true, false) {
    for at in 0..3 { school.quotes[at].battery_life = none }
  }

  tab = open_saved(school)
  for width in [320, 340, 390] {
    tab.resize(width, 640)
    expect tab.bounding_box(css(".quotes tr:first-child .price")).height < 30.0
  }
}

test "each amount is on one line, on a desk screen or a phone" {
  set_time_limit(3m)
  (goal, count) = each((plan.Goal.cheapest_system, 8), (plan.Goal.fixed_budget, 9))
  tab = open_saved(Plan { ..three_quotes(), goal, budget: 2_000_000 })
  expect tab.count(css(".quotes .amount")) == count
  for width in [1360, 992, 770, 320] {
    tab.resize(width, 900)
    expect not tab.overflows_horizontally(css(".quotes .data-table"))
    for row in 1..=3 {
      for column in 3..=5 {
        amount = css(".quotes tr:nth-child({row}) td:nth-child({column}) .amount")
        expect tab.count(amount) == 0 or tab.bounding_box(amount).height < 30.0
      }
    }
  }
}

test "a long amount breaks only where there's no room for it" {
  set_time_limit(3m)
  var school = three_quotes()
  school.quotes[0].equipment.other_costs = 9_999_999_999
  tab = open_saved(school)
  for (width, is_whole) in [(1360, true), (992, false), (390, true)] {
    tab.resize(width, 900)
    expect not tab.overflows_horizontally(css(".quotes .data-table"))
    expect (tab.bounding_box(css(".quotes tr:first-child .price .amount")).height < 30.0)
      == is_whole
  }
}
