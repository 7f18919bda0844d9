// Reads back the costs over ten years in the table of quotes, and the line under it, which names
// the best buy over that time.
import test_tabs { BrowserTab, css }
import ./helpers { answer_lines, cells, enter, open_saved, three_quotes, winner, with_budget }
import ./plan { Plan, example }
import ./quote { Quote }

with test_tabs

// The line under the table of quotes, or "" if there's none.
fn line_shown(tab: BrowserTab) -> Text { tab.texts(css(".saving")).join("") }

fn line_for(system: Str, saved: Str, price: Str) -> Text {
  "Over ten years, {system} save MWK {saved} against the winner. That system costs MWK {price} to buy."
}

const from_quote_1 = "Over ten years, 14 panels and 2 batteries from Quote 1 save MWK 2,410,000 against the winner. That system costs MWK 4,100,000 to buy."

// The example school with 7 hours of study, and two quotes alike whose batteries last 3 years.
fn twins() -> Plan {
  first = Quote { ..example().quotes[0], battery_life: 3 }
  second = Quote { ..first, id: "second", name: "Quote 2" }
  Plan { ..example(), study_hours: 7, quotes: [first, second] }
}

// Quote 2 is no better in anything, but its stock forces it to a system with fewer batteries.
fn with_dearer_rival() -> Plan {
  var school = twins()
  (school.quotes[1].equipment.panel_price, school.quotes[1].equipment.stock) = (200_000, 2)
  school
}

test "a battery life gives the cost over ten years, and the line follows it" {
  tab = open_saved(three_quotes())
  expect cells(tab, 5) == ["MWK 5,290,000", "MWK 5,160,000", "MWK 2,950,000"]
  lithium = "3 panels and 1 battery from Quote 3"
  expect line_shown(tab) == line_for(lithium, "2,210,000", "2,950,000")

  tab.click("Equipment")
  for (life, cost, saved) in [
    ("1", "10,200,000", "7,250,000"), ("4", "4,320,000", "1,370,000"),
    ("5", "3,480,000", "530,000"), ("9", "3,480,000", "530,000"), ("10", "2,640,000", ""),
    ("20", "2,640,000", ""),
  ] {
    enter(tab, "Battery life", life)
    expect cells(tab, 5)[1] == "MWK {cost}" and tab.texts(css(".ten-years b")) == ["MWK {cost}"]
    expect line_shown(tab) == if saved == "" { "" } else { line_for(lithium, saved, "2,950,000") }
    expect winner(tab) == "Quote 2"
  }

  enter(tab, "Battery life", "")
  expect cells(tab, 5) == ["MWK 5,290,000", "", "MWK 2,950,000"] and line_shown(tab) == ""
  expect tab.count(css(".ten-years")) == 0 and winner(tab) == "Quote 2"
}

test "the winner's own quote is named if it sells the best system for less" {
  tab = open_saved(with_dearer_rival())
  expect answer_lines(tab)[..2] == ["9 panels and 4 batteries", "MWK 3,990,000 from Quote 1"]
  expect cells(tab, 5) == ["MWK 9,030,000", "MWK 6,760,000"] and line_shown(tab) == from_quote_1

  tab.click("Open Quote 2")
  tab.click("Equipment")
  tab.click("Remove this quote")
  expect tab.count(css(".quotes, .saving")) == 0
}

test "the line follows each quote's battery life and stock" {
  tab = open_saved(with_dearer_rival())
  tab.click("Open Quote 2")
  tab.click("Equipment")
  enter(tab, "Battery life", "5")
  expect line_shown(tab)
    == line_for("14 panels and 2 batteries from Quote 2", "3,950,000", "4,240,000")
  enter(tab, "Batteries in stock", "1")
  expect line_shown(tab) == from_quote_1

  tab.click("Open Quote 1")
  enter(tab, "Battery life", "")
  expect line_shown(tab) == "" and winner(tab) == "Quote 1"
}

test "the line names only a system that the budget covers" {
  (budget, expected) = each((4_099_999, ""), (4_100_000, from_quote_1))
  tab = open_saved(with_budget(with_dearer_rival(), budget))
  expect answer_lines(tab)[..2]
    == ["7 hours of study every evening", "9 panels and 4 batteries from Quote 1"]
  expect cells(tab, 3)[0] == "MWK 3,990,000" and line_shown(tab) == expected
}

test "only a system with the winner's hours is said to save, whatever the budget" {
  expect line_shown(open_saved(with_budget(three_quotes(), 3_500_000)))
    == line_for("4 panels and 1 battery from Quote 3", "2,210,000", "3,250,000")

  // Quote 3 now has an hour less than the winner.
  expect line_shown(open_saved(with_budget(three_quotes(), 3_540_000))) == ""

  // The winner has one hour, and Quote 3 lacks the money for one.
  tab = open_saved(with_budget(three_quotes(), 2_040_000))
  expect cells(tab, 4)[1..] == ["1 hour", "One hour needs MWK 610,000 more"]
  expect cells(tab, 5)[1..] == ["MWK 4,560,000", "MWK 2,650,000"] and line_shown(tab) == ""
}

test "the line names the earlier of two quotes that are alike" {
  expect line_shown(open_saved(twins())) == from_quote_1
}

test "the line names the earlier of two rivals whose systems save the same" {
  var school = three_quotes()
  school.quotes[0] = Quote { ..school.quotes[2], id: "twin", name: "Twin" }
  expect line_shown(open_saved(school))
    == line_for("3 panels and 1 battery from Twin", "2,210,000", "2,950,000")
}

test "the line may name another row's own system" {
  expect line_shown(open_saved(three_quotes()))
    == line_for("3 panels and 1 battery from Quote 3", "2,210,000", "2,950,000")
}

test "another quote, bar and square change the list, but not the headline or the line" {
  tab = open_saved(with_budget(three_quotes(), 3_500_000))
  tab.click("Open Quote 1")
  tab.click(css(".bar:nth-child(2)"))
  tab.click("4 panels and 2 batteries, MWK 2,200,000. Dips below the reserve")
  expect tab.texts(css(".shopping .badge, .total b, .ten-years b"))
    == ["Dips below the reserve", "MWK 2,200,000", "MWK 4,720,000"]
  expect answer_lines(tab)[..2]
    == ["6 hours of study every evening", "5 panels and 2 batteries from Quote 2"]
  expect line_shown(tab)
    == line_for("4 panels and 1 battery from Quote 3", "2,210,000", "3,250,000")
}
