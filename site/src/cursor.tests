import test_tabs { BrowserTab, css, wait }
import ./helpers { open_then_receive, plain_school }

with test_tabs

fn readout(tab: BrowserTab) -> List<Text> { tab.texts(css(".readout li"))[..4] }

test "it starts on the last cloudy evening, and the slider reads any hour" {
  // 1,100 Wh of the 2,400 have gone by 20:00.
  tab = open_then_receive(plain_school())
  expect readout(tab)
    == ["Day 4, 19:00 to 20:00", "Panels make 0 W", "Loads use 100 W", "Battery 54%"]

  // By 10:00 the next day a quarter of 1,530 Wh has been put back on top of 1,200.
  tab.type("Hour", "105")
  expect readout(tab)
    == ["Day 5, 09:00 to 10:00", "Panels make 187 W", "Loads use 0 W", "Battery 65%"]
}

test "pointing at the chart reads that hour, even when a drag leaves it" {
  tab = open_then_receive(plain_school())
  width = tab.bounding_box(css(".chart")).width
  tab.point_at(css(".chart"), width * 30.5 / 120.0, 100.0)
  expect readout(tab)[0] == "Day 2, 06:00 to 07:00"
  tab.pointer_down()
  tab.point_at(css(".chart"), -30.0, 100.0)
  tab.pointer_up()
  expect readout(tab)[0] == "Day 1, 00:00 to 01:00"
}

test "playing runs from the first hour to the last, and can be done again" {
  tab = open_then_receive(plain_school())
  tab.click("Play the days")
  wait(time_per_hour * 10 + 50ms)
  expect tab.value("Hour") == "10"
  wait(20s)
  expect readout(tab)[0] == "Day 5, 23:00 to 24:00"
  tab.click("Play the days")
  expect tab.value("Hour") == "0"
  tab.click("Stop")
  wait(1s)
  expect tab.value("Hour") == "0"
}

test "the slider takes over from playing" {
  tab = open_then_receive(plain_school())
  tab.click("Play the days")
  tab.type("Hour", "50")
  wait(1s)
  expect tab.value("Hour") == "50" and tab.is_visible("Play the days")
}

test "playing ends if the stretch is cut short under it" {
  tab = open_then_receive(plain_school())
  tab.click("Weather")
  tab.click("Play the days")
  wait(time_per_hour * 80)
  tab.type("Cloudy days in a row", "0")
  expect readout(tab)[0] == "Day 2, 23:00 to 24:00"
  wait(1s)
  expect tab.is_visible("Play the days")
}
