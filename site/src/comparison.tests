import test_tabs { BrowserTab, css }
import ./helpers { answer_lines, open_then_receive, plain_school }

with test_tabs

expect counts_around(1, 4, 12) == [1, 2, 3, 4] and counts_around(7, 4, 12) == [5, 6, 7, 8]
expect counts_around(12, 4, 12) == [9, 10, 11, 12]

fn prices_in_row(tab: BrowserTab, row: Int, kind: Str) -> List<Text> {
  tab.texts(css("tbody tr:nth-child({row}) .square.{kind}"))
}

test "each square has its price and its verdict" {
  // Five evenings take 1,500 Wh. One set can't spare that, and two panels can't put it back.
  var school = plain_school()
  school.weather.cloudy_days = 4
  tab = open_then_receive(school)
  expect tab.texts(css(".comparison tbody th")) == ["2", "4", "6", "8"]
  expect tab.texts(css(".comparison th[scope=col]"))[1..]
    == ["1", "2", "3", "4", "5", "6", "7", "8"]
  expect prices_in_row(tab, 1, "dips_below_reserve").size == 8
  expect prices_in_row(tab, 2, "slow_refill") == ["2.47M", "2.66M"]
  expect prices_in_row(tab, 2, "sufficient")
    == ["2.85M", "3.04M", "3.23M", "3.42M", "3.61M", "3.80M"]
  expect tab.texts(css("td .best")) == ["2.85M"]
}

test "choosing a square shows its battery, and leaves the answer alone" {
  tab = open_then_receive(plain_school())
  tab.click("2 panels and 2 batteries, MWK 1,820,000. Refills too slowly")
  expect tab.texts(css(".outlook h2")) == ["2 panels and 2 batteries, hour by hour"]
  expect tab.texts(css(".finding")) == [
    "The battery keeps its reserve this time, but isn't back to normal after 1 clear day. It would meet the next cloud with less.",
  ]
  expect tab.is_visible(
    "2 panels and 2 batteries: MWK 1,820,000, which is 190,000 less than the cheapest that works"
  )
  expect answer_lines(tab)[0] == "3 panels and 2 batteries"

  tab.click("Back to the cheapest")
  expect tab.is_checked("3 panels and 2 batteries, MWK 2,010,000. Sufficient")
  expect not tab.is_visible("Back to the cheapest")
}

test "a chosen system is judged afresh when the plan changes" {
  tab = open_then_receive(plain_school())
  tab.click("5 panels and 2 batteries, MWK 2,390,000. Sufficient")
  expect tab.is_visible(
    "5 panels and 2 batteries: MWK 2,390,000, which is 380,000 more than the cheapest that works"
  )
  tab.click("Weather")
  tab.type("Cloudy days in a row", "4")
  expect tab.texts(css(".outlook .badge, .chosen .badge"))
    == ["Dips below the reserve", "Dips below the reserve"]
  expect tab.texts(css(".finding"))
    == ["The battery is below its 50% reserve by 19:00 on day 5, and falls to 37%."]
}

test "every combination that was tried can be seen" {
  tab = open_then_receive(plain_school())
  tab.click("Show all 288")
  expect tab.count(css("td .square")) == 288
  tab.click("24 panels and 24 batteries, MWK 15,240,000. Sufficient")
  tab.click("Show the nearest")
  expect tab.count(css("td .square")) == 32
  expect tab.texts(css(".chosen b")) == ["24 panels and 24 batteries"]
}
