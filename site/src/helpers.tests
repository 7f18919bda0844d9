import json
import test_tabs { BrowserTab, css, open_blank_tab, open_tab }
import ./equipment { Equipment, Money, Wiring }
import ./plan { Load, Plan, StudyHours, Weather, example }
import ./quote { Quote }

pub const too_few = "Too few batteries are in stock"
pub const what_if_note = "This list is only a what-if. It isn't the answer at the top of the page."

// Opens the page on the example school, and then gives it this plan as another tab would. So the
// first quote stays open.
pub fn open_then_receive(school: Plan) -> BrowserTab {
  tab = open_blank_tab()
  tab.visit("/")
  tab.store(:local, "plan", json.encode(school))
  tab
}

// Opens the page with this plan already saved, so that the winner is open.
pub fn open_saved(school: Plan) -> BrowserTab {
  tab = open_then_receive(school)
  tab.reload()
  tab
}

pub fn open_equipment_form(school: Plan) -> BrowserTab {
  tab = open_saved(school)
  tab.click("Equipment")
  tab
}

// Opens the example school with that much study, and enters its stock.
pub fn open_with_stock(hours: StudyHours, stock: Str) -> BrowserTab {
  tab = open_saved(Plan { ..example(), study_hours: hours })
  enter_stock(tab, stock)
  tab
}

// Copies the tab's link, and follows it on another device.
pub fn open_copied_link(tab: BrowserTab) -> BrowserTab {
  tab.click("Copy link")
  address = tab.copied() else panic("nothing was copied")
  expect address.starts_with("http")
  open_tab("/#{address.cut('#').1 else ""}", browser: "phone")
}

pub fn name_of_open_quote(tab: BrowserTab) -> Text {
  tab.texts(css(".quotes [aria-current=true]")).join("")
}

pub fn winner(tab: BrowserTab) -> Text {
  tab.texts(css(".quotes .name:has(.badge) button")).join("")
}

// A column of the table of quotes, counting from 1.
pub fn cells(tab: BrowserTab, number: Int) -> List<Text> {
  tab.texts(css(".quotes tbody td:nth-child({number})"))
}

// The answer's headline, and the lines below it.
pub fn answer_lines(tab: BrowserTab) -> List<Text> { tab.texts(css(".answer > :not(.eyebrow)")) }

pub fn count_undos(tab: BrowserTab) -> Int { tab.count(css(".toast button", text: "Undo")) }

// A school whose figures are easy to work out by hand. Its lights use 300 Wh an evening, and no sun
// gets through its three cloudy days. So each hour of study takes 400 Wh over four evenings. A
// panel stores 510 Wh on a clear day, and a set holds 2,400 Wh, of which it can spare half.
pub fn plain_school() -> Plan {
  Plan {
    ..example(),
    loads: [Load { name: "Lights", count: 10, watts: 10, is_for_study: true }],
    weather: Weather { sun_hours: 5.0, cloudy_days: 3, cloudy_percent: 0, refill_days: 1 },
  }
}

// The example school, with a quote for larger panels, and one that has a lithium battery too.
pub fn three_quotes() -> Plan {
  first = example().quotes[0]
  larger = Equipment { ..first.equipment, panel_watts: 330, panel_price: 300_000 }
  lithium = Equipment {
    ..larger,
    wiring: Wiring { system: :v24, battery: :v24 },
    battery_price: 1_400_000,
    reserve: 20,
    charging_loss: 5,
    other_costs: 650_000,
  }

  Plan {
    ..example(),
    quotes: [
      Quote { ..first, battery_life: 3 },
      Quote { id: "second", name: "Quote 2", equipment: larger, battery_life: 3 },
      Quote { id: "third", name: "Quote 3", equipment: lithium, battery_life: 10 },
    ],
  }
}

pub fn with_budget(school: Plan, budget: Money) -> Plan {
  Plan { ..school, goal: :fixed_budget, budget }
}

pub fn enter(tab: BrowserTab, label: Str, text: Str) {
  tab.type(label, text)
  tab.press("tab")
}

pub fn enter_budget(tab: BrowserTab, typed: Str) {
  tab.click("I have a budget")
  enter(tab, "Budget", typed)
}

pub fn enter_stock(tab: BrowserTab, typed: Str) {
  tab.click("Equipment")
  enter(tab, "Batteries in stock", typed)
}

pub fn saved_plan(tab: BrowserTab) -> Plan {
  json.decode<Plan>(tab.stored(:local, "plan") else panic("no plan is saved"))
}

pub fn saved_quote_names(tab: BrowserTab) -> List<Text> {
  saved_plan(tab).quotes.map(quote => "{quote.name}")
}

// Each saved quote's stock, as its field would have it.
pub fn saved_stocks(tab: BrowserTab) -> List<Text> {
  saved_plan(tab).quotes.map(quote => quote.equipment.stock?.with_commas() else "")
}
