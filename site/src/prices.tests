import test_tabs { css, open_tab }
import ./helpers {
  answer_lines, enter, enter_budget, enter_stock, open_saved, open_then_receive, plain_school,
  three_quotes, too_few,
}

with test_tabs

test "the bars show each length's price against the budget" {
  tab = open_then_receive(plain_school())
  enter_budget(tab, "2,010,000")
  expect tab.texts(css(".bar small"))
    == ["1.63M", "1.82M", "2.01M", "3.04M", "3.04M", "3.23M", "4.26M", "4.45M"]
  expect tab.texts(css(".bar.affordable b")) == ["1 h", "2 h", "3 h"]
  expect tab.texts(css("td .square:not(.over-budget)")) == ["1.63M", "1.82M", "2.01M"]
  expect (tab.attribute(css(".bars"), "style") else "").contains("0.4516")
  expect (tab.attribute(css(".bar:first-child .fill"), "style") else "").contains("36.629")
}

test "with a budget of 0 and free equipment, a bar reads 0 unless it lacks batteries" {
  tab = open_tab("/")
  enter_budget(tab, "0")
  tab.click("Equipment")
  for label in ["Panel price", "Battery price", "Other costs"] { enter(tab, label, "0") }
  expect answer_lines(tab)[..2] == ["8 hours of study every evening", "11 panels and 4 batteries"]

  enter_stock(tab, "2")
  expect answer_lines(tab)[..2] == ["7 hours of study every evening", "14 panels and 2 batteries"]
  expect answer_lines(tab)[2].ends_with("{too_few} for another hour.")
  expect tab.texts(css(".bar small")) == ["0", "0", "0", "0", "0", "0", "0", "none"]
}

test "a longer evening can be looked at, and is marked as over budget" {
  tab = open_then_receive(plain_school())
  enter_budget(tab, "3,000,000")
  tab.click("2 panels and 2 batteries, MWK 1,820,000. Refills too slowly")
  tab.click("6 hours: MWK 3,230,000, over budget")
  expect tab.texts(css(".outlook h2")) == ["5 panels and 4 batteries, for 6 hours of study"]
  expect tab.texts(css(".outlook .badge")) == ["Sufficient", "Over budget"]
  expect answer_lines(tab)[0] == "3 hours of study every evening"

  tab.click("8 panels and 8 batteries, MWK 5,480,000, over budget. Sufficient")
  enter(tab, "Budget", "1,900,000")
  expect tab.texts(css(".outlook h2")) == ["2 panels and 2 batteries, for 2 hours of study"]
}

test "going back to the cheapest system keeps the hours that she asked for" {
  tab = open_then_receive(plain_school())
  enter_budget(tab, "9,000,000")
  tab.click("9 panels and 6 batteries, MWK 4,830,000. Sufficient")
  tab.click("Find the cheapest")
  expect tab.value("Study lasts") == "3"
  expect tab.texts(css(".outlook h2")) == ["3 panels and 2 batteries, hour by hour"]
}

test "the picture is a what-if for any bar but the answer's own" {
  tab = open_then_receive(plain_school())
  enter_budget(tab, "3,000,000")
  tab.click("2 hours: MWK 1,820,000")
  expect tab.texts(css(".hero .time")) == ["Day 4 · 19:00 · if you had 2 panels and 2 batteries"]
  tab.click("3 hours: MWK 2,010,000")
  expect tab.texts(css(".hero .time")) == ["Day 4 · 19:00"]
}

test "the bars give way to a sentence only for a quote that has none" {
  var school = three_quotes()
  (school.goal, school.quotes[0].equipment.panel_watts) = (:fixed_budget, 10)
  tab = open_saved(school)
  expect tab.count(css(".bar")) == 8
  tab.click("Open Quote 1")
  expect tab.is_visible("No small system from Quote 1 is enough for even one hour of study.")
  expect tab.count(css(".bars")) == 0
}
