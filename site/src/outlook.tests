import test_tabs { css }
import ./helpers {
  answer_lines, enter, open_saved, open_then_receive, open_with_stock, plain_school, too_few,
  what_if_note, with_budget,
}
import ./plan

with test_tabs

test "the chart draws the charge that was worked out by hand" {
  tab = open_then_receive(plain_school())
  line = tab.attribute(css(".line:not(.too-low)"), "points") else ""
  points = line.split(' ').list()

  // Each evening takes an eighth of the battery, and a point's second number is how empty it is.
  expect points.size == 5 * 24 + 1
  expect [0, 18, 19, 24, 48, 72, 96, 114, 120].map(at => points[at]) == [
    "0,12.5", "18,0.0", "19,4.2", "24,12.5", "48,25.0", "72,37.5", "96,50.0", "114,0.0", "120,12.5",
  ]
  expect tab.texts(css(".lowest")) == ["Lowest 50%"]
  expect tab.texts(css(".finding")) == [
    "The battery is lowest at 21:00 on day 4, with 50% left, and is back to normal within 1 clear day.",
  ]
}

test "the chart marks the cloud, the study hours and the reserve" {
  var school = plain_school()
  school.quotes[0].equipment.reserve = 30
  tab = open_then_receive(school)
  expect tab.texts(css(".days .sr-only"))
    == [", clear", ", cloudy", ", cloudy", ", cloudy", ", clear"]
  expect tab.attribute(css("rect.cloud"), "width") == "72"
  expect tab.count(css("rect.study")) == 15 and tab.count(css(`rect.study[x="114"]`)) == 1
  expect tab.attribute(css("line.reserve"), "y1") == "70"
  expect tab.is_visible("Reserve 30%")
}

test "the sunshine and the use are drawn to one scale" {
  // At noon, three panels make 1,800 Wh × 12.9% = 232.2 W. The lights' 100 W are 43.1% of that.
  tab = open_then_receive(plain_school())
  expect tab.texts(css(".power .tick")) == ["232 W"]
  expect (tab.attribute(css(".made"), "points") else "").contains(" 12,0.0 13,0.0 ")
  expect (tab.attribute(css(".used"), "points") else "").contains(" 18,100.0 18,56.9 19,56.9 ")
}

test "when nothing is enough, the largest system shows why" {
  // 50 kW empties the 28.8 kWh of twelve sets in the first hour of the evening before.
  var school = plain_school()
  (school.loads[0].count, school.loads[0].watts) = (500, 100)
  tab = open_then_receive(school)
  expect tab.texts(css(".outlook h2")) == ["24 panels and 24 batteries, hour by hour"]
  expect tab.texts(css(".outlook .badge")) == ["Dips below the reserve"]
  expect tab.texts(css(".finding"))
    == ["The battery is below its 50% reserve by 00:00 on day 1, and falls to 0%."]
}

test "when no system is enough, the chart has the complete sets in stock, up to twelve" {
  (stock, shown) = each(("2", 2), ("5", 4), ("23", 22), ("24", 24), ("100", 24))
  tab = open_with_stock(3, stock)
  enter(tab, "Panel size", "10")
  expect answer_lines(tab)[0] == "No small system is enough"
  expect tab.texts(css(".outlook h2")) == ["24 panels and {shown} batteries, hour by hour"]
}

test "when too few are in stock, it says so, and shows the most that the supplier can do" {
  tab = open_with_stock(8, "2")
  expect answer_lines(tab)[0] == too_few
  expect tab.texts(css(".outlook h2, .outlook .badge, .lowest"))
    == ["24 panels and 2 batteries, hour by hour", "Dips below the reserve", "Lowest 47%"]
  expect tab.texts(css(".hero .time"))[0].ends_with("if you had 24 panels and 2 batteries")
  expect tab.has_text(css(".shopping"), "only a what-if")
  expect tab.texts(css(".total b")) == ["MWK 6,000,000"]
}

test "with too few for one set, one set is shown as not in stock" {
  tab = open_with_stock(3, "1")
  expect answer_lines(tab)[0] == too_few and tab.count(css("td .best")) == 0
  expect tab.texts(css(".outlook h2, .outlook .badge"))
    == ["24 panels and 2 batteries, hour by hour", "Sufficient", "Not in stock"]
  expect tab.has_text(css(".shopping"), "only a what-if")

  // At 12 V one battery is a whole set, and can spare 600 Wh for a night that takes 552.
  tab.type("System voltage", "12 V")
  expect tab.texts(css(".outlook h2, .outlook .badge"))
    == ["15 panels and 1 battery, hour by hour", "Sufficient"]
}

test "with a budget but nothing on for study, the other loads are sized as a what-if" {
  tab = open_saved(with_budget(plan.example(), 2_000_000))
  tab.click("Include Classroom lights")
  expect answer_lines(tab)[0] == "Nothing is on for study" and tab.count(css(".bar")) == 0
  expect tab.texts(css(".outlook h2, .outlook .badge"))
    == ["3 panels and 2 batteries, hour by hour", "Sufficient", "Over budget"]
  expect tab.is_visible(what_if_note) and tab.texts(css(".total b")) == ["MWK 2,010,000"]
}

test "the lowest point and the cursor are drawn where they belong" {
  // With two sets, the 93rd of the 120 hours ends with three quarters left.
  tab = open_then_receive(plain_school())
  tab.click("3 panels and 4 batteries, MWK 2,850,000. Sufficient")
  tab.type("Hour", "30")
  expect tab.attribute(css(".lowest"), "style") == "left: 77.5%; bottom: 75%;"
  expect (tab.attribute(css(".cursor"), "style") else "").contains("left: 25%;")
}
