// Reads back the line under the table of quotes, which names the best buy over ten years.
import test_tabs { css }
import ./helpers {
  answer_lines, cells, enter, open_saved, saving, saving_line, three_quotes, winner, with_budget,
}
import ./plan { Plan, example }
import ./quote { Quote }

with test_tabs

const from_quote_1 = "Over ten years, 14 panels and 2 batteries from Quote 1 save MWK 2,410,000 against the winner. That system costs MWK 4,100,000 to buy."

// The example school with 7 hours of study, and two quotes alike whose batteries last 3 years.
fn twins() -> Plan {
  first = Quote { ..example().quotes[0], battery_life: 3 }
  second = Quote { ..first, id: "second", name: "Quote 2" }
  Plan { ..example(), study_hours: 7, quotes: [first, second] }
}

// Quote 2 is no better in anything, but its stock forces it to a system with fewer batteries.
fn with_dearer_rival() -> Plan {
  var school = twins()
  (school.quotes[1].equipment.panel_price, school.quotes[1].equipment.stock) = (200_000, 2)
  school
}

test "the winner's own quote is named if it sells the best system for less" {
  tab = open_saved(with_dearer_rival())
  expect answer_lines(tab)[..2] == ["9 panels and 4 batteries", "MWK 3,990,000 from Quote 1"]
  expect cells(tab, 5) == ["MWK 9,030,000", "MWK 6,760,000"] and saving(tab) == from_quote_1

  tab.click("Open Quote 2")
  tab.click("Equipment")
  tab.click("Remove this quote")
  expect tab.count(css(".quotes, .saving")) == 0
}

test "the line follows each quote's battery life and stock" {
  tab = open_saved(with_dearer_rival())
  tab.click("Open Quote 2")
  tab.click("Equipment")
  enter(tab, "Battery life", "5")
  expect saving(tab)
    == saving_line("14 panels and 2 batteries from Quote 2", "3,950,000", "4,240,000")
  enter(tab, "Batteries in stock", "1")
  expect saving(tab) == from_quote_1

  tab.click("Open Quote 1")
  enter(tab, "Battery life", "")
  expect saving(tab) == "" and winner(tab) == "Quote 1"
}

test "the line names only a system that the budget covers" {
  (budget, expected) = each((4_099_999, ""), (4_100_000, from_quote_1))
  tab = open_saved(with_budget(with_dearer_rival(), budget))
  expect answer_lines(tab)[..2]
    == ["7 hours of study every evening", "9 panels and 4 batteries from Quote 1"]
  expect cells(tab, 3)[0] == "MWK 3,990,000" and saving(tab) == expected
}

test "the line names the earlier of two quotes that are alike" {
  expect saving(open_saved(twins())) == from_quote_1
}

test "the line may name another row's own system" {
  expect saving(open_saved(three_quotes()))
    == saving_line("3 panels and 1 battery from Quote 3", "2,210,000", "2,950,000")
}
