import test_tabs { css, open_tab }
import ./helpers { answer_lines, enter, open_then_receive, saved_plan, three_quotes }
import ./plan

with test_tabs

test "the example in README.md runs as shown" {
  tab = open_tab("/")
  expect answer_lines(tab)[0] == "7 panels and 2 batteries"
  tab.click("Equipment")
  enter(tab, "Panel size", "330")
  tab.type("Panel price", "300,000")
  tab.press("enter")
  expect answer_lines(tab) == [
    "4 panels and 2 batteries",
    "MWK 2,640,000",
    "Enough for 3 hours of study every evening, even through 3 cloudy days in a row.",
  ]
}

test "the prices are called examples until she enters her own" {
  note = "Still as in the made-up example: panel price, battery price, other costs."
  tab = open_tab("/")
  expect tab.is_visible(note)
  tab.click("Equipment")
  enter(tab, "Panel price", "200,000")
  enter(tab, "Battery price", "400,000")
  expect tab.has_text(css(".planner"), "made-up")
  enter(tab, "Other costs", "250,000")
  expect not tab.has_text(css("body"), "made-up")
}

test "each price is called made up, by the form and on the shopping list, until it's entered" {
  tab = open_tab("/")
  tab.click("Equipment")
  var left = List<Text>()
  for label in ["Panel price", "Battery price", "Other costs"] {
    if each(true, false) { enter(tab, label, "1,000") } else { left.push(label.lower_ascii()) }
  }

  note = "Still as in the made-up example: {left.join(", ")}."
  for place in [".planner", ".shopping"] {
    expect tab.has_text(css(place), "made-up") == not left.is_empty()
    expect left.is_empty() or tab.has_text(css(place), note)
  }
}

test "a printout says that its prices are made up" {
  tab = open_tab("/")
  tab.set_printing(true)
  expect tab.has_text(css("body"), "made-up")
}

test "a saved plan that can't be read is reported" {
  tab = open_tab("/")
  tab.store(:local, "plan", `{"loads":3}`)
  tab.reload()
  expect tab.is_visible("Your saved plan couldn't be read, so this is the example school.")
}

test "two tabs keep each other's changes" {
  (first, second) = (open_tab("/"), open_tab("/"))
  first.click("Edit Security light")
  second.type("Study lasts", "5")
  second.click("Edit Laptops")
  second.click("Remove")
  first.type("Study starts at", "17")

  saved = saved_plan(first)
  expect saved.study_hours == 5 and saved.study_start == 17 and saved.loads.size == 2
  expect answer_lines(first) == answer_lines(second)
}

test "it fits a small phone, with the answer in sight below the forms" {
  var school = plan.example()
  (school.weather.cloudy_days, school.weather.refill_days, school.goal) = (10, 7, :fixed_budget)
  tab = open_then_receive(school)
  tab.resize(340, 640)
  for part in ["Show all 288", "Show each day", "Edit Laptops", "Weather", "Equipment"] {
    tab.click(part)
    expect not tab.overflows_horizontally(css("html"))
  }

  enter(tab, "Budget", "9,000,000")
  expect tab.texts(css(".running-answer > *")) == answer_lines(tab)[..2]
}

test "nothing breaks under random use" {
  set_time_limit(3m)
  open_tab("/").run_random_steps(150)
}

test "nothing breaks under random use of several quotes" {
  set_time_limit(3m)
  tab = open_then_receive(three_quotes())
  tab.click("Equipment")
  tab.run_random_steps(80)
}
