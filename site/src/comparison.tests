import test_tabs { BrowserTab, css }
import ./helpers { answer_lines, enter_stock, open_then_receive, open_with_stock, plain_school }

with test_tabs

expect counts_around(1, 4, 12) == [1, 2, 3, 4] and counts_around(7, 4, 12) == [5, 6, 7, 8]
expect counts_around(12, 4, 12) == [9, 10, 11, 12]

fn prices_in_row(tab: BrowserTab, row: Int, kind: Str) -> List<Text> {
  tab.texts(css("tbody tr:nth-child({row}) .square.{kind}"))
}

test "each square has its price and its verdict" {
  // Five evenings take 1,500 Wh. One set can't spare that, and two panels can't put it back.
  var school = plain_school()
  school.weather.cloudy_days = 4
  tab = open_then_receive(school)
  expect tab.texts(css(".comparison tbody th")) == ["2", "4", "6", "8"]
  expect tab.texts(css(".comparison th[scope=col]"))[1..]
    == ["1", "2", "3", "4", "5", "6", "7", "8"]
  expect prices_in_row(tab, 1, "dips_below_reserve").size == 8
  expect prices_in_row(tab, 2, "slow_refill") == ["2.47M", "2.66M"]
  expect prices_in_row(tab, 2, "sufficient")
    == ["2.85M", "3.04M", "3.23M", "3.42M", "3.61M", "3.80M"]
  expect tab.texts(css("td .best")) == ["2.85M"]
}

test "choosing a square shows its battery, and leaves the answer alone" {
  tab = open_then_receive(plain_school())
  tab.click("2 panels and 2 batteries, MWK 1,820,000. Refills too slowly")
  expect tab.texts(css(".outlook h2")) == ["2 panels and 2 batteries, hour by hour"]
  expect tab.texts(css(".finding")) == [
    "The battery keeps its reserve this time, but isn't back to normal after 1 clear day. It would meet the next cloud with less.",
  ]
  expect tab.is_visible(
    "2 panels and 2 batteries: MWK 1,820,000, which is 190,000 less than the cheapest that works"
  )
  expect answer_lines(tab)[0] == "3 panels and 2 batteries"

  tab.click("Back to the cheapest")
  expect tab.is_checked("3 panels and 2 batteries, MWK 2,010,000. Sufficient")
  expect not tab.is_visible("Back to the cheapest")
}

test "a chosen system is judged afresh when the plan changes" {
  tab = open_then_receive(plain_school())
  tab.click("5 panels and 2 batteries, MWK 2,390,000. Sufficient")
  expect tab.is_visible(
    "5 panels and 2 batteries: MWK 2,390,000, which is 380,000 more than the cheapest that works"
  )
  tab.click("Weather")
  tab.type("Cloudy days in a row", "4")
  expect tab.texts(css(".outlook .badge, .chosen .badge"))
    == ["Dips below the reserve", "Dips below the reserve"]
  expect tab.texts(css(".finding"))
    == ["The battery is below its 50% reserve by 19:00 on day 5, and falls to 37%."]
}

test "every combination that was tried can be seen" {
  tab = open_then_receive(plain_school())
  tab.click("Show all 288")
  expect tab.count(css("td .square")) == 288
  tab.click("24 panels and 24 batteries, MWK 15,240,000. Sufficient")
  tab.click("Show the nearest")
  expect tab.count(css("td .square")) == 32
  expect tab.texts(css(".chosen b")) == ["24 panels and 24 batteries"]
}

test "a square that's not in stock is marked and never starred, but can be picked" {
  square = "9 panels and 4 batteries, MWK 3,990,000, not in stock. Sufficient"
  tab = open_with_stock(7, "2")
  tab.click("Show all 288")
  expect tab.name_of(css("td .best input"))
    == "14 panels and 2 batteries, MWK 4,100,000. Sufficient"
  expect tab.count(css("tr:first-child .not-in-stock")) == 0
  expect tab.count(css("td .not-in-stock")) == 11 * 24
  expect tab.texts(css(".marks li:has(.not-in-stock)")) == ["Not in stock"]
  expect tab.texts(css(".shopping .badge")) == ["Sufficient"]

  tab.click(square)
  expect tab.texts(css(".square.sufficient:has(:checked):has(.not-in-stock)")) == ["3.99M"]
  expect tab.texts(css(".shopping .badge, .total b"))
    == ["Sufficient", "Not in stock", "MWK 3,990,000"]
  expect tab.has_text(css(".shopping"), "only a what-if")
  expect tab.has_text(css(".chosen"), "110,000 less than the cheapest in stock that works")
  expect answer_lines(tab)[..2] == ["14 panels and 2 batteries", "MWK 4,100,000"]
  expect tab.texts(css(".eyebrow")) == ["The cheapest system in stock that works"]

  enter_stock(tab, "")
  expect tab.count(css(".not-in-stock")) == 0 and not tab.has_text(css(".results"), "in stock")
  expect tab.texts(css(".eyebrow")) == ["The cheapest system that works"]
}
