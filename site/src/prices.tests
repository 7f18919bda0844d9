import test_tabs { css, wait }
import ./helpers {
  answer_lines, enter, enter_budget, open_saved, open_then_receive, plain_school, three_quotes,
}

with test_tabs

test "a budget gives the study hours, and the price of one more" {
  tab = open_then_receive(plain_school())
  enter_budget(tab, "3,000,000")
  expect tab.texts(css(".eyebrow")) == ["What MWK 3,000,000 buys"]
  expect answer_lines(tab) == [
    "3 hours of study every evening",
    "3 panels and 2 batteries",
    "The whole system costs MWK 2,010,000. It keeps the lights on even through 3 cloudy days in a row. Another hour needs MWK 40,000 more in the budget.",
  ]

  // That's exactly enough for four panels and a second set, which stretch to a fifth hour too.
  enter(tab, "Budget", "3,040,000")
  expect answer_lines(tab)[..2] == ["5 hours of study every evening", "4 panels and 4 batteries"]
  expect tab.texts(css(".outlook h2")) == ["4 panels and 4 batteries, for 5 hours of study"]
  expect tab.texts(css(".outlook .badge")) == ["Sufficient"]
  expect tab.texts(css(".energy")) == ["500 Wh a day"]
}

test "the bars show each length's price against the budget" {
  tab = open_then_receive(plain_school())
  enter_budget(tab, "2,010,000")
  expect tab.texts(css(".bar small"))
    == ["1.63M", "1.82M", "2.01M", "3.04M", "3.04M", "3.23M", "4.26M", "4.45M"]
  expect tab.texts(css(".bar.affordable b")) == ["1 h", "2 h", "3 h"]
  expect tab.texts(css("td .square:not(.over-budget)")) == ["1.63M", "1.82M", "2.01M"]
  expect (tab.attribute(css(".bars"), "style") else "").contains("0.4516")
  expect (tab.attribute(css(".bar:first-child .fill"), "style") else "").contains("36.629")
}

test "a longer evening can be looked at, and is marked as over budget" {
  tab = open_then_receive(plain_school())
  enter_budget(tab, "3,000,000")
  tab.click("2 panels and 2 batteries, MWK 1,820,000. Refills too slowly")
  tab.click("6 hours: MWK 3,230,000, over budget")
  expect tab.texts(css(".outlook h2")) == ["5 panels and 4 batteries, for 6 hours of study"]
  expect tab.texts(css(".outlook .badge")) == ["Sufficient", "Over budget"]
  expect answer_lines(tab)[0] == "3 hours of study every evening"

  tab.click("8 panels and 8 batteries, MWK 5,480,000, over budget. Sufficient")
  enter(tab, "Budget", "1,900,000")
  expect tab.texts(css(".outlook h2")) == ["2 panels and 2 batteries, for 2 hours of study"]
}

test "a budget may be too small for one hour, or enough for the longest" {
  tab = open_then_receive(plain_school())
  enter_budget(tab, "1,629,999")
  expect answer_lines(tab) == [
    "No study hours to count on",
    "One hour needs MWK 1 more in the budget. Try leaving out a load that can wait.",
  ]
  expect tab.texts(css(".hero .time")) == ["Day 4 · 18:00 · if you had 1 panel and 2 batteries"]
  enter(tab, "Budget", "9,000,000")
  expect answer_lines(tab)[0] == "8 hours of study every evening"
  expect answer_lines(tab)[2].ends_with("That's the longest evening that this page tries.")
}

test "money can't buy an hour that no small system gives" {
  // 24 panels put back 12,240 Wh, which is four evenings of 1,000 W for three hours.
  tab = open_then_receive(plain_school())
  enter_budget(tab, "999,000,000")
  tab.click("Edit Lights")
  enter(tab, "How many", "100")
  expect answer_lines(tab)[..2] == ["3 hours of study every evening", "24 panels and 20 batteries"]
  expect answer_lines(tab)[2].ends_with("No small system gives another hour.")
  expect tab.is_visible("4 hours: no small system is enough")
}

test "no hours are promised when nothing is on for study" {
  tab = open_then_receive(plain_school())
  enter_budget(tab, "3,000,000")
  tab.click("Edit Lights")
  tab.click("On for as long as study lasts")
  expect answer_lines(tab)[0] == "Nothing is on for study"
  expect tab.count(css(".bar")) == 0 and tab.count(css("rect.study")) == 0
  expect tab.texts(css(".hero .time"))[0].contains(" · if you had ")
}

test "going back to the cheapest system keeps the hours that she asked for" {
  tab = open_then_receive(plain_school())
  enter_budget(tab, "9,000,000")
  tab.click("9 panels and 6 batteries, MWK 4,830,000. Sufficient")
  tab.click("Find the cheapest")
  expect tab.value("Study lasts") == "3"
  expect tab.texts(css(".outlook h2")) == ["3 panels and 2 batteries, hour by hour"]
}

test "the picture is a what-if for any bar but the answer's own" {
  tab = open_then_receive(plain_school())
  enter_budget(tab, "3,000,000")
  tab.click("2 hours: MWK 1,820,000")
  expect tab.texts(css(".hero .time")) == ["Day 4 · 19:00 · if you had 2 panels and 2 batteries"]
  tab.click("3 hours: MWK 2,010,000")
  expect tab.texts(css(".hero .time")) == ["Day 4 · 19:00"]
}

test "a budget can't buy even one hour that no small system gives" {
  // 24 panels put back 12,240 Wh, and four evenings of 5,000 W for one hour take 20,000.
  tab = open_then_receive(plain_school())
  enter_budget(tab, "999,000,000")
  tab.click("Edit Lights")
  enter(tab, "How many", "500")
  expect answer_lines(tab)[0] == "No small system is enough"
  expect tab.is_visible("No small system is enough for even one hour of study.")
  expect tab.count(css(".bars")) == 0
}

test "the bars give way to a sentence only for a quote that has none" {
  var school = three_quotes()
  (school.goal, school.quotes[0].equipment.panel_watts) = (:fixed_budget, 10)
  tab = open_saved(school)
  expect tab.count(css(".bar")) == 8
  tab.click("Open Quote 1")
  expect tab.is_visible("No small system from Quote 1 is enough for even one hour of study.")
  expect tab.count(css(".bars")) == 0
}
