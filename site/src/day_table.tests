import test_tabs { BrowserTab, css }
import ./helpers { open_then_receive, plain_school }

with test_tabs

fn day(tab: BrowserTab, name: Str) -> List<Text> {
  cells = tab.texts(css(".day-table tbody td"))
  start = cells.find(name) else panic("there's no such day")
  cells[start + 1..start + 7]
}

test "each day's figures are those worked out by hand" {
  // Putting back 300 Wh takes 353 Wh of sun, and putting back 1,200 Wh takes 1,412.
  tab = open_then_receive(plain_school())
  tab.click("Show each day")
  expect day(tab, "1, clear") == ["1,800", "300", "53", "1,447", "0", "87%"]
  expect day(tab, "3, cloudy") == ["0", "300", "0", "0", "0", "62%"]
  expect day(tab, "5, clear") == ["1,800", "300", "212", "388", "0", "50%"]
  expect tab.count(css(".day-table .danger")) == 0
}

test "an empty battery leaves loads unmet" {
  // At 750 Wh an evening, only 150 Wh are left for the fourth.
  var school = plain_school()
  school.loads[0].count = 25
  tab = open_then_receive(school)
  tab.click("Show each day")
  tab.click("6 panels and 2 batteries, MWK 2,580,000. Dips below the reserve")
  expect day(tab, "4, cloudy") == ["0", "750", "0", "0", "600", "0%"]
  expect tab.texts(css(".day-table .danger")) == ["37%", "6%", "0%", "0%"]
}
