import test_tabs { css, open_tab }
import ./helpers { answer, open_with }
import ./plan

with test_tabs

test "the first visit shows the example school's answer" {
  expect answer(open_tab("/")) == [
    "7 panels and 2 batteries",
    "MWK 2,770,000",
    "Enough for 3 hours of study every evening, even through 3 cloudy days in a row.",
  ]
}

test "it says so when no system is enough" {
  var school = plan.example()
  school.loads[0].count = 500
  expect answer(open_with(school))[0] == "No small system is enough"
}
