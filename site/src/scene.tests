import test_tabs { css }
import ./helpers { open_then_receive, plain_school }

with test_tabs

test "the picture follows the hour and the weather" {
  tab = open_then_receive(plain_school())
  expect tab.count(css(".hero .scene.night.overcast.lamps-lit")) == 1
  expect tab.texts(css(".hero .time, .hero .gauge text")) == ["54%", "Day 4 · 19:00"]
  tab.type("Hour", "108")
  expect tab.count(css(".hero .scene.day.lamps-off:not(.overcast)")) == 1
}

test "the roof has the panels of the system that's on show" {
  tab = open_then_receive(plain_school())
  expect tab.count(css(".hero .module")) == 3
  tab.click("Show all 288")
  tab.click("13 panels and 2 batteries, MWK 3,910,000. Sufficient")
  expect tab.count(css(".hero .module")) == 13
  expect tab.texts(css(".hero .time")) == ["Day 4 · 19:00 · if you had 13 panels and 2 batteries"]
}

test "the lamps dim on the reserve, and go out when the battery is empty" {
  var school = plain_school()
  school.weather.cloudy_days = 9
  tab = open_then_receive(school)
  tab.click("6 panels and 2 batteries, MWK 2,580,000. Dips below the reserve")
  expect tab.count(css(".hero .scene.lamps-off .gauge.low")) == 1
  tab.type("Hour", "{4 * 24 + 19}")
  expect tab.count(css(".hero .scene.lamps-on_reserve .gauge.low")) == 1
}
