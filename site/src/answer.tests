import test_tabs { css, wait }
import ./helpers { answer_lines, open_then_receive, three_quotes, with_budget }

with test_tabs

test "the lowest price wins, and the headline names its quote" {
  tab = open_then_receive(three_quotes())
  expect answer_lines(tab)[..2] == ["4 panels and 2 batteries", "MWK 2,640,000 from Quote 2"]
  tab.resize(340, 640)
  expect tab.texts(css(".running-answer > *")) == answer_lines(tab)[..2]
}

test "with a budget the most hours win, and then the lowest price" {
  tab = open_then_receive(with_budget(three_quotes(), 3_500_000))
  expect answer_lines(tab)[..2]
    == ["6 hours of study every evening", "5 panels and 2 batteries from Quote 2"]
}

test "another hour may be nearest with another quote" {
  lines = answer_lines(open_then_receive(with_budget(three_quotes(), 3_540_000)))
  expect lines[..2] == ["7 hours of study every evening", "7 panels and 2 batteries from Quote 2"]
  expect lines[2].contains("MWK 3,540,000")
  expect lines[2].ends_with("Another hour needs MWK 10,000 more in the budget, with Quote 3.")
}

test "the quote with the most hours wins though it costs more" {
  tab = open_then_receive(with_budget(three_quotes(), 3_550_000))
  expect answer_lines(tab)[..2]
    == ["8 hours of study every evening", "5 panels and 1 battery from Quote 3"]
}

test "the first hour's shortfall is the least of any quote's" {
  tab = open_then_receive(with_budget(three_quotes(), 2_000_000))
  expect answer_lines(tab) == [
    "No study hours to count on",
    "One hour needs MWK 40,000 more in the budget, with Quote 2. Try leaving out a load that can wait.",
  ]
}

test "no small system is enough only when that's so for every quote" {
  var school = Plan { ..three_quotes(), goal: each(plan.Goal.all), budget: 0 }
  for at in 0..2 { school.quotes[at].equipment.panel_watts = 10 }
  expect answer_lines(open_then_receive(school))[0]
    == if school.goal == :fixed_budget {
      "No study hours to count on"
    } else {
      "3 panels and 1 battery"
    }

  school.quotes[2].equipment.panel_watts = 10
  expect answer_lines(open_then_receive(school)) == [
    "No small system is enough",
    "Even 24 panels and 12 sets of batteries fall short, with every quote. Try larger ones, fewer loads or fewer cloudy days.",
  ]
}
