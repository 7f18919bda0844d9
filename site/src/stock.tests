// Follows a supplier's stock of batteries through the whole page.
import test_tabs { BrowserTab, css }
import ./helpers {
  answer_lines, cells, enter, enter_budget, open_copied_link, open_saved, plain_school, saved_plan,
  three_quotes, winner, with_budget,
}
import ./plan { Plan, example }

with test_tabs

const too_few = "Too few batteries are in stock"

fn set_stock(tab: BrowserTab, typed: Str) {
  tab.click("Equipment")
  enter(tab, "Batteries in stock", typed)
}

fn open_for(hours: plan.StudyHours, stock: Str) -> BrowserTab {
  tab = open_saved(Plan { ..example(), study_hours: hours })
  set_stock(tab, stock)
  tab
}

// Each saved quote's stock, as its field would have it.
fn stocks(tab: BrowserTab) -> List<Text> {
  saved_plan(tab).quotes.map(quote => quote.equipment.stock?.with_commas() else "")
}

test "a stock that's enough leaves the answer alone" {
  (tab, typed) = (open_saved(example()), each("", "2", "100", "999"))
  set_stock(tab, typed)
  expect stocks(tab) == [typed]
  expect answer_lines(tab)[..2] == ["7 panels and 2 batteries", "MWK 2,770,000"]
}

test "a stock that isn't a whole number from 1 to 999 is put back" {
  (tab, before) = (open_saved(example()), each("", "4"))
  set_stock(tab, before)
  set_stock(tab, each("0", "1000", "2.5"))
  kept = if before == "" { "blank" } else { before }
  expect tab.is_visible(
    "“Batteries in stock” has to be blank or a whole number from 1 to 999, so it's still {kept}."
  )
  expect tab.value("Batteries in stock") == before and stocks(tab) == [before]
}

test "a stock belongs to one quote, and is copied with it" {
  tab = open_saved(three_quotes())
  set_stock(tab, "6")
  tab.click("Add a quote")
  expect stocks(tab) == ["", "6", "", "6"] and tab.value("Batteries in stock") == "6"
  set_stock(tab, " ")
  expect stocks(tab) == ["", "6", "", ""]
}

test "a printout gives the open quote's stock, if it has one" {
  tab = open_saved(three_quotes())
  set_stock(tab, "6")
  is_limited = each(true, false)
  if not is_limited { tab.click("Open Quote 1") }
  tab.set_printing(true)
  expect tab.texts(css(".basis li")).filter(line => line.contains("stock")).join("")
    == if is_limited { "6 batteries in stock from Quote 2" } else { "" }
}

test "more panels make up for batteries that aren't in stock" {
  unlimited: List<Text> = ["9 panels and 4 batteries", "MWK 3,990,000"]
  tab = open_for(7, each("", "4"))
  expect answer_lines(tab)[..2] == unlimited

  // A third battery is no use, since a set takes two.
  set_stock(tab, each("2", "3"))
  expect answer_lines(tab)[..2] == ["14 panels and 2 batteries", "MWK 4,100,000"]
  expect tab.texts(css(".lowest")) == ["Lowest 50%"]

  set_stock(tab, "")
  expect answer_lines(tab)[..2] == unlimited
}

test "a reload, a link and a printout all keep the stock" {
  tab = open_for(7, "2")
  other = open_copied_link(tab)
  tab.reload()
  for opened in [tab, other] {
    expect answer_lines(opened)[..2] == ["14 panels and 2 batteries", "MWK 4,100,000"]
    expect stocks(opened) == ["2"]
  }

  tab.set_printing(true)
  expect tab.is_visible("2 batteries in stock")
}

test "a budget buys only what's in stock" {
  tab = open_for(3, "2")
  enter_budget(tab, "4,000,000")
  expect answer_lines(tab) == [
    "6 hours of study every evening",
    "11 panels and 2 batteries",
    "The whole system costs MWK 3,530,000. It keeps the lights on even through 3 cloudy days in a row. Another hour needs MWK 100,000 more in the budget.",
  ]
  expect tab.texts(css(".bar small"))[5..] == ["3.53M", "4.10M", "none"]

  set_stock(tab, "")
  expect answer_lines(tab)[0] == "7 hours of study every evening"
  enter(tab, "Budget", "4,400,000")
  expect answer_lines(tab)[0] == "8 hours of study every evening"
}

test "when no system is enough, the chart has the complete sets in stock, up to twelve" {
  (stock, shown) = each(("2", 2), ("5", 4), ("23", 22), ("24", 24), ("100", 24))
  tab = open_for(3, stock)
  enter(tab, "Panel size", "10")
  expect answer_lines(tab)[0] == "No small system is enough"
  expect tab.texts(css(".outlook h2")) == ["24 panels and {shown} batteries, hour by hour"]
}

test "when too few are in stock, it says so, and shows the most that the supplier can do" {
  tab = open_for(8, "2")
  expect answer_lines(tab)[0] == too_few
  expect tab.texts(css(".outlook h2, .outlook .badge, .lowest"))
    == ["24 panels and 2 batteries, hour by hour", "Dips below the reserve", "Lowest 47%"]
  expect tab.texts(css(".hero .time"))[0].ends_with("if you had 24 panels and 2 batteries")
  expect tab.has_text(css(".shopping"), "only a what-if")
  expect tab.texts(css(".total b")) == ["MWK 6,000,000"]
}

test "too few may be in stock for another hour, whether or not she could pay for it" {
  tab = open_for(3, "2")
  enter_budget(tab, each("4,400,000", "4,100,000"))
  expect answer_lines(tab) == [
    "7 hours of study every evening",
    "14 panels and 2 batteries",
    "The whole system costs MWK 4,100,000. It keeps the lights on even through 3 cloudy days in a row. {too_few} for another hour.",
  ]
  expect tab.is_visible("{too_few} for 8 hours.")
  tab.click("8 hours: too few batteries are in stock")
  expect tab.texts(css(".outlook h2")) == ["24 panels and 2 batteries, for 8 hours of study"]
}

test "the stock is blamed only for hours that more batteries would give" {
  // Four evenings of 1,000 W take 4,000 Wh for each hour. A set spares 1,200, and 24 panels put
  // back 12,240.
  var school = with_budget(plain_school(), 999_000_000)
  school.loads[0].count = 100
  tab = open_saved(school)
  set_stock(tab, "20")
  expect answer_lines(tab)[2].ends_with("No small system gives another hour.")
  expect not tab.has_text(css("body"), too_few)

  set_stock(tab, "19")
  expect answer_lines(tab)[2].ends_with("{too_few} for another hour.")
  expect tab.is_visible("3 hours: too few batteries are in stock")
  expect tab.is_visible("4 hours: no small system is enough")

  set_stock(tab, "7")
  expect answer_lines(tab)[0] == too_few and tab.count(css(".bars")) == 0
  expect tab.is_visible("{too_few} for even one hour of study.")
}

test "a quote with too few in stock says so, and loses" {
  tab = open_for(8, "")
  tab.click("Add a quote")
  enter(tab, "Panel size", "330")
  enter(tab, "Panel price", "300,000")
  expect answer_lines(tab)[..2] == ["5 panels and 4 batteries", "MWK 3,780,000 from Quote 2"]

  set_stock(tab, "2")
  expect cells(tab, 2) == ["11 panels and 4 batteries", too_few] and winner(tab) == "Quote 1"
  expect answer_lines(tab)[..2] == ["11 panels and 4 batteries", "MWK 4,370,000 from Quote 1"]

  tab.click("Add a quote")
  expect stocks(tab) == ["", "2", "2"]
}

test "the headline blames the stock if any one quote would do but for that" {
  var school = Plan { ..three_quotes(), goal: each(plan.Goal.all) }
  for at in [0, 2] { school.quotes[at].equipment.panel_watts = 10 }
  school.quotes[1].equipment.stock = 1
  tab = open_saved(school)
  expect answer_lines(tab)[0] == too_few
  expect cells(tab, 2) == ["No small system is enough", too_few, "No small system is enough"]
}

test "a square that's not in stock is marked and never starred, but can be picked" {
  square = "9 panels and 4 batteries, MWK 3,990,000, not in stock. Sufficient"
  tab = open_for(7, "2")
  tab.click("Show all 288")
  expect tab.name_of(css("td .best input"))
    == "14 panels and 2 batteries, MWK 4,100,000. Sufficient"
  expect tab.count(css("tr:first-child .not-in-stock")) == 0
  expect tab.count(css("td .not-in-stock")) == 11 * 24
  expect tab.texts(css(".marks li:has(.not-in-stock)")) == ["Not in stock"]
  expect tab.texts(css(".shopping .badge")) == ["Sufficient"]

  tab.click(square)
  expect tab.texts(css(".square.sufficient:has(:checked):has(.not-in-stock)")) == ["3.99M"]
  expect tab.texts(css(".shopping .badge, .total b"))
    == ["Sufficient", "Not in stock", "MWK 3,990,000"]
  expect tab.has_text(css(".shopping"), "only a what-if")
  expect tab.has_text(css(".chosen"), "110,000 less than the cheapest in stock that works")
  expect answer_lines(tab)[..2] == ["14 panels and 2 batteries", "MWK 4,100,000"]
  expect tab.texts(css(".eyebrow")) == ["The cheapest system in stock that works"]

  set_stock(tab, "")
  expect tab.count(css(".not-in-stock")) == 0 and not tab.has_text(css(".results"), "in stock")
  expect tab.texts(css(".eyebrow")) == ["The cheapest system that works"]
}

test "with too few for one set, one set is shown as not in stock" {
  tab = open_for(3, "1")
  expect answer_lines(tab)[0] == too_few and tab.count(css("td .best")) == 0
  expect tab.texts(css(".outlook h2, .outlook .badge"))
    == ["24 panels and 2 batteries, hour by hour", "Sufficient", "Not in stock"]
  expect tab.has_text(css(".shopping"), "only a what-if")

  // At 12 V one battery is a whole set, and can spare 600 Wh for a night that takes 552.
  tab.type("System voltage", "12 V")
  expect tab.texts(css(".outlook h2, .outlook .badge"))
    == ["15 panels and 1 battery, hour by hour", "Sufficient"]
}

test "a system with three badges fits a small phone" {
  tab = open_for(3, "1")
  tab.click("I have a budget")
  enter(tab, "Panel size", "10")
  tab.resize(320, 640)
  expect tab.texts(css(".shopping .badge"))
    == ["Dips below the reserve", "Over budget", "Not in stock"]
  for part in ["html", ".outlook", ".comparison", ".shopping"] {
    expect not tab.overflows_horizontally(css(part))
  }
}
