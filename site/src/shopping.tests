import test_tabs { BrowserTab, css, open_tab }
import ./helpers {
  answer_lines, enter, enter_stock, open_saved, open_then_receive, plain_school, three_quotes,
  what_if_note,
}
import ./plan { Goal, Load, Plan }

with test_tabs

test "the list adds up for the system that's on show" {
  tab = open_tab("/")
  tab.click("4 panels and 6 batteries, MWK 3,880,000. Sufficient")
  expect tab.texts(css(".shopping li span, .shopping li small, .shopping li b")) == [
    "4 panels of 150 W",
    "600 W in all, at 190,000 each",
    "760,000",
    "6 batteries of 12 V, 100 Ah",
    "3 sets of 2 for 24 V, holding 7,200 Wh, at 420,000 each",
    "2,520,000",
    "Other costs",
    "Ask for parts that can take 600 W of panels at 24 V, and 200 W of loads at once",
    "600,000",
    "MWK 3,880,000",
  ]
}

test "a list for a system that falls short says so" {
  tab = open_tab("/")
  tab.click("3 panels and 2 batteries, MWK 2,010,000. Dips below the reserve")
  expect tab.texts(css(".shopping .badge")) == ["Dips below the reserve"]
}

test "a printout has what the plan counts on, in place of the forms" {
  tab = open_tab("/")
  tab.click("Include Security light")
  expect tab.is_visible("Your school") and not tab.is_visible("What this plan counts on")
  tab.set_printing(true)
  expect not tab.is_visible("Your school") and tab.is_visible("What this plan counts on")
  expect tab.texts(css(".basis li")) == [
    "Classroom lights: 16 × 9 W, 18:00 to 21:00",
    "Laptops: 4 × 45 W, 14:00 to 17:00, from the inverter",
    "5.5 peak sun hours, and 25% of that for 3 cloudy days, with 2 clear days to refill",
    "A reserve of 50%, and losses of 15% in charging, 20% at the panels and 10% in the inverter",
  ]
}

test "a printout has study that runs past midnight, and a load that's never off" {
  tab = open_tab("/")
  tab.type("Study starts at", "22")
  tab.type("Study lasts", "4")
  tab.click("Edit Security light")
  tab.type("On for", "24")
  expect answer_lines(tab)[..2] == ["9 panels and 2 batteries", "MWK 3,150,000"]
  expect tab.texts(css(".lowest")) == ["Lowest 52%"]

  tab.set_printing(true)
  expect tab.is_visible("Classroom lights: 16 × 9 W, 22:00 to 02:00")
  expect tab.is_visible("Security light: 1 × 10 W, day and night")
}

test "a printout gives the open quote's stock, if it has one" {
  tab = open_saved(three_quotes())
  enter_stock(tab, "6")
  is_limited = each(true, false)
  if not is_limited { tab.click("Open Quote 1") }
  tab.set_printing(true)
  expect tab.texts(css(".basis li")).filter(line => line.contains("stock")).join("")
    == if is_limited { "6 batteries in stock from Quote 2" } else { "" }
}

test "a list for a shorter evening than the headline's says how short" {
  // For the headline's five hours, these five panels would let the battery dip below its reserve.
  tab = open_tab("/")
  tab.click("I have a budget")
  tab.click("1 hour: MWK 2,390,000")
  expect tab.texts(css(".answer h2")) == ["5 hours of study every evening"]
  expect tab.texts(css(".shopping h2, .shopping .badge"))
    == ["Shopping list, for 1 hour of study", "Sufficient"]
}

test "a printed list says when it isn't the headline's" {
  tab = open_tab("/")
  expect not tab.is_visible(what_if_note)
  tab.click("4 panels and 6 batteries, MWK 3,880,000. Sufficient")
  tab.set_printing(true)
  expect tab.is_visible(what_if_note)
}

test "with a battery life, the list has the ten-year cost of the system on show" {
  tab = open_tab("/")
  tab.click("Equipment")
  expect tab.value("Battery life") == "" and tab.count(css(".ten-years")) == 0
  enter(tab, "Battery life", "4")
  tab.click("4 panels and 6 batteries, MWK 3,880,000. Sufficient")
  expect tab.texts(css(".ten-years"))
    == ["Over ten years it costs MWK 8,920,000, with batteries that last 4 years."]
}

const idle_warning = "The sizing counts on the inverter being switched off whenever the loads that need it are off. If it stays on, you must add what it uses while idle as a load."

fn warns(tab: BrowserTab) -> Bool { tab.has_text(css(".shopping"), idle_warning) }

test "the list and its printout warn that an idle inverter isn't counted" {
  tab = open_tab("/")
  expect warns(tab) and answer_lines(tab)[0] == "7 panels and 2 batteries"
  tab.set_printing(true)
  expect warns(tab)
}

test "the warning goes with the laptops, and idle use can be added as a load" {
  tab = open_tab("/")
  tab.click("Include Laptops")
  expect not warns(tab)
  tab.click("Include Laptops")
  expect warns(tab)

  tab.click("Add a load")
  tab.click("Something else")
  enter(tab, "Each uses", "15")
  tab.type("On for", "24")
  expect answer_lines(tab)[..2] == ["10 panels and 2 batteries", "MWK 3,340,000"]
}

data Appliance { is_included: Bool, uses_inverter: Bool, is_for_study: Bool }

type Appliances = List<Appliance> where it.size <= 3

test "any list warns just when an included load needs the inverter" (
  goal: Goal,
  appliances: Appliances,
  is_what_if: Bool,
) {
  set_time_limit(3m)
  var school = Plan { ..plain_school(), goal }
  for it in appliances {
    school.loads.push(Load {
      name: "Appliance",
      count: 1,
      watts: 40,
      is_included: it.is_included,
      uses_inverter: it.uses_inverter,
      is_for_study: it.is_for_study,
    })
  }

  tab = open_then_receive(school)
  if is_what_if { tab.click(css("tr:last-child td:last-child .square")) }
  expect warns(tab) == appliances.any(it => it.is_included and it.uses_inverter)
}
