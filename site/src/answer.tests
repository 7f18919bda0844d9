// Reads back every kind of headline, with one quote and then with several.
import test_tabs { css, open_tab }
import ./equipment { Wiring }
import ./helpers {
  answer_lines, cells, enter, enter_budget, enter_stock, open_saved, open_then_receive,
  open_with_stock, plain_school, saved_stocks, three_quotes, too_few, with_budget,
}
import ./plan { example }

with test_tabs

test "the first visit shows the example school's answer" {
  expect answer_lines(open_tab("/")) == [
    "7 panels and 2 batteries",
    "MWK 2,770,000",
    "Enough for 3 hours of study every evening, even through 3 cloudy days in a row.",
  ]
}

test "the answer says how much cloud it gets through, even if that's none" {
  (days, system, price, ending) = each(
    (0, "2 panels and 2 batteries", "MWK 1,820,000", "as long as the sky stays clear."),
    (1, "4 panels and 2 batteries", "MWK 2,200,000", "even through a cloudy day."),
  )

  tab = open_tab("/")
  tab.click("Weather")
  tab.type("Cloudy days in a row", "{days}")
  expect answer_lines(tab) == [system, price, "Enough for 3 hours of study every evening, {ending}"]
}

test "it says so when no system is enough" {
  var school = example()
  school.loads[0].count = 500
  expect answer_lines(open_then_receive(school))[0] == "No small system is enough"
}

test "the answer doesn't promise study when nothing is on for it" {
  tab = open_tab("/")
  tab.click("Include Classroom lights")
  expect answer_lines(tab)[2]
    == "Enough for these loads, even through 3 cloudy days in a row. None of them is set to be on for study."
  expect tab.count(css(".chart")) == 1
  tab.click("Include Laptops")
  tab.click("Include Security light")
  expect answer_lines(tab)[0] == "There's nothing to power yet" and tab.count(css(".chart")) == 0
}

test "a budget gives the study hours, and the price of one more" {
  tab = open_then_receive(plain_school())
  enter_budget(tab, "3,000,000")
  expect tab.texts(css(".eyebrow")) == ["What MWK 3,000,000 buys"]
  expect answer_lines(tab) == [
    "3 hours of study every evening",
    "3 panels and 2 batteries",
    "The whole system costs MWK 2,010,000. It keeps the lights on even through 3 cloudy days in a row. Another hour needs MWK 40,000 more in the budget.",
  ]

  // That's exactly enough for four panels and a second set, which stretch to a fifth hour too.
  enter(tab, "Budget", "3,040,000")
  expect answer_lines(tab)[..2] == ["5 hours of study every evening", "4 panels and 4 batteries"]
  expect tab.texts(css(".outlook h2")) == ["4 panels and 4 batteries, for 5 hours of study"]
  expect tab.texts(css(".outlook .badge")) == ["Sufficient"]
  expect tab.texts(css(".energy")) == ["500 Wh a day"]
}

test "a budget may be too small for one hour, or enough for the longest" {
  tab = open_then_receive(plain_school())
  enter_budget(tab, "1,629,999")
  expect answer_lines(tab) == [
    "No study hours to count on",
    "One hour needs MWK 1 more in the budget. Try leaving out a load that can wait.",
  ]
  expect tab.texts(css(".hero .time")) == ["Day 4 · 18:00 · if you had 1 panel and 2 batteries"]
  enter(tab, "Budget", "9,000,000")
  expect answer_lines(tab)[0] == "8 hours of study every evening"
  expect answer_lines(tab)[2].ends_with("That's the longest evening that this page tries.")
}

test "money can't buy an hour that no small system gives" {
  // 24 panels put back 12,240 Wh, which is four evenings of 1,000 W for three hours.
  tab = open_then_receive(plain_school())
  enter_budget(tab, "999,000,000")
  tab.click("Edit Lights")
  enter(tab, "How many", "100")
  expect answer_lines(tab)[..2] == ["3 hours of study every evening", "24 panels and 20 batteries"]
  expect answer_lines(tab)[2].ends_with("No small system gives another hour.")
  expect tab.is_visible("4 hours: no small system is enough")
}

test "a budget can't buy even one hour that no small system gives" {
  // 24 panels put back 12,240 Wh, and four evenings of 5,000 W for one hour take 20,000.
  tab = open_then_receive(plain_school())
  enter_budget(tab, "999,000,000")
  tab.click("Edit Lights")
  enter(tab, "How many", "500")
  expect answer_lines(tab)[0] == "No small system is enough"
  expect tab.is_visible("No small system is enough for even one hour of study.")
  expect tab.count(css(".bars")) == 0
}

test "no hours are promised when nothing is on for study" {
  tab = open_then_receive(plain_school())
  enter_budget(tab, "3,000,000")
  tab.click("Edit Lights")
  tab.click("On for as long as study lasts")
  expect answer_lines(tab)[0] == "Nothing is on for study"
  expect tab.count(css(".bar")) == 0 and tab.count(css("rect.study")) == 0
  expect tab.texts(css(".hero .time"))[0].contains(" · if you had ")
}

test "a stock that's enough leaves the answer alone" {
  (tab, typed) = (open_saved(example()), each("", "2", "100", "999"))
  enter_stock(tab, typed)
  expect saved_stocks(tab) == [typed]
  expect answer_lines(tab)[..2] == ["7 panels and 2 batteries", "MWK 2,770,000"]
}

test "more panels make up for batteries that aren't in stock" {
  unlimited: List<Text> = ["9 panels and 4 batteries", "MWK 3,990,000"]
  tab = open_with_stock(7, each("", "4"))
  expect answer_lines(tab)[..2] == unlimited

  // A third battery is no use, since a set takes two.
  enter_stock(tab, each("2", "3"))
  expect answer_lines(tab)[..2] == ["14 panels and 2 batteries", "MWK 4,100,000"]
  expect tab.texts(css(".lowest")) == ["Lowest 50%"]

  enter_stock(tab, "")
  expect answer_lines(tab)[..2] == unlimited
}

test "the stock is counted in whole sets, here of eight batteries" {
  var school = example()
  edit equipment = school.quotes[0].equipment
  equipment.wiring = Wiring { system: :v48, battery: :v6 }
  (equipment.battery_amp_hours, equipment.battery_price) = (30, 60_000)
  tab = open_saved(school)
  expect answer_lines(tab)[..2] == ["7 panels and 16 batteries", "MWK 2,890,000"]

  enter_stock(tab, "15")
  expect answer_lines(tab)[..2] == ["11 panels and 8 batteries", "MWK 3,170,000"]

  enter_stock(tab, "7")
  expect answer_lines(tab)[0] == too_few
  expect tab.texts(css(".chosen b, .shopping .badge, .total b"))
    == ["24 panels and 8 batteries", "Sufficient", "Not in stock", "MWK 5,640,000"]
}

test "a budget buys only what's in stock" {
  tab = open_with_stock(3, "2")
  enter_budget(tab, "4,000,000")
  expect answer_lines(tab) == [
    "6 hours of study every evening",
    "11 panels and 2 batteries",
    "The whole system costs MWK 3,530,000. It keeps the lights on even through 3 cloudy days in a row. Another hour needs MWK 100,000 more in the budget.",
  ]
  expect tab.texts(css(".bar small"))[5..] == ["3.53M", "4.10M", "none"]

  enter_stock(tab, "")
  expect answer_lines(tab)[0] == "7 hours of study every evening"
  enter(tab, "Budget", "4,400,000")
  expect answer_lines(tab)[0] == "8 hours of study every evening"
}

test "too few may be in stock for another hour, whether or not she could pay for it" {
  tab = open_with_stock(3, "2")
  enter_budget(tab, each("4,400,000", "4,100,000"))
  expect answer_lines(tab) == [
    "7 hours of study every evening",
    "14 panels and 2 batteries",
    "The whole system costs MWK 4,100,000. It keeps the lights on even through 3 cloudy days in a row. {too_few} for another hour.",
  ]
  expect tab.is_visible("{too_few} for 8 hours.")
  tab.click("8 hours: too few batteries are in stock")
  expect tab.texts(css(".outlook h2")) == ["24 panels and 2 batteries, for 8 hours of study"]
}

test "the stock is blamed only for hours that more batteries would give" {
  // Four evenings of 1,000 W take 4,000 Wh for each hour. A set spares 1,200, and 24 panels put
  // back 12,240.
  var school = with_budget(plain_school(), 999_000_000)
  school.loads[0].count = 100
  tab = open_saved(school)
  enter_stock(tab, "20")
  expect answer_lines(tab)[2].ends_with("No small system gives another hour.")
  expect not tab.has_text(css("body"), too_few)

  enter_stock(tab, "19")
  expect answer_lines(tab)[2].ends_with("{too_few} for another hour.")
  expect tab.is_visible("3 hours: too few batteries are in stock")
  expect tab.is_visible("4 hours: no small system is enough")

  enter_stock(tab, "7")
  expect answer_lines(tab)[0] == too_few and tab.count(css(".bars")) == 0
  expect tab.is_visible("{too_few} for even one hour of study.")
}

test "the lowest price wins, and the headline names its quote" {
  tab = open_then_receive(three_quotes())
  expect answer_lines(tab)[..2] == ["4 panels and 2 batteries", "MWK 2,640,000 from Quote 2"]
  tab.resize(340, 640)
  expect tab.texts(css(".running-answer > *")) == answer_lines(tab)[..2]
}

test "with a budget the most hours win, and then the lowest price" {
  tab = open_then_receive(with_budget(three_quotes(), 3_500_000))
  expect answer_lines(tab)[..2]
    == ["6 hours of study every evening", "5 panels and 2 batteries from Quote 2"]
}

test "another hour may be nearest with another quote" {
  lines = answer_lines(open_then_receive(with_budget(three_quotes(), 3_540_000)))
  expect lines[..2] == ["7 hours of study every evening", "7 panels and 2 batteries from Quote 2"]
  expect lines[2].contains("MWK 3,540,000")
  expect lines[2].ends_with("Another hour needs MWK 10,000 more in the budget, with Quote 3.")
}

test "the quote with the most hours wins though it costs more" {
  tab = open_then_receive(with_budget(three_quotes(), 3_550_000))
  expect answer_lines(tab)[..2]
    == ["8 hours of study every evening", "5 panels and 1 battery from Quote 3"]
}

test "the first hour's shortfall is the least of any quote's" {
  tab = open_then_receive(with_budget(three_quotes(), 2_000_000))
  expect answer_lines(tab) == [
    "No study hours to count on",
    "One hour needs MWK 40,000 more in the budget, with Quote 2. Try leaving out a load that can wait.",
  ]
}

test "no small system is enough only when that's so for every quote" {
  var school = Plan { ..three_quotes(), goal: each(plan.Goal.all), budget: 0 }
  for at in 0..2 { school.quotes[at].equipment.panel_watts = 10 }
  expect answer_lines(open_then_receive(school))[0]
    == if school.goal == :fixed_budget {
      "No study hours to count on"
    } else {
      "3 panels and 1 battery"
    }

  school.quotes[2].equipment.panel_watts = 10
  expect answer_lines(open_then_receive(school)) == [
    "No small system is enough",
    "Even 24 panels and 12 sets of batteries fall short, with every quote. Try larger ones, fewer loads or fewer cloudy days.",
  ]
}

test "the headline blames the stock if any one quote would do but for that" {
  var school = Plan { ..three_quotes(), goal: each(plan.Goal.all) }
  for at in [0, 2] { school.quotes[at].equipment.panel_watts = 10 }
  school.quotes[1].equipment.stock = 1
  tab = open_saved(school)
  expect answer_lines(tab)[0] == too_few
  expect cells(tab, 2) == ["No small system is enough", too_few, "No small system is enough"]
}
