import json
import test_tabs { BrowserTab, css, open_blank_tab }
import ./plan { Load, Plan, Weather, example }

// Opens the page with this plan already saved.
pub fn open_with(school: Plan) -> BrowserTab {
  tab = open_blank_tab()
  tab.visit("/")
  tab.store(:local, "plan", json.encode(school))
  tab
}

// The answer's headline, and the lines below it.
pub fn answer(tab: BrowserTab) -> List<Text> { tab.texts(css(".answer > :not(.eyebrow)")) }

// A school whose figures are easy to work out by hand. Its lights use 300 Wh an evening, and no sun
// gets through its three cloudy days. A panel stores 510 Wh on a clear day, and a set holds 2,400
// Wh.
pub fn plain_school() -> Plan {
  Plan {
    ..example(),
    loads: [Load { name: "Lights", count: 10, watts: 10, is_for_study: true }],
    weather: Weather { sun_hours: 5.0, cloudy_days: 3, cloudy_percent: 0, refill_days: 1 },
  }
}

pub fn enter(tab: BrowserTab, label: Str, text: Str) {
  tab.type(label, text)
  tab.press("tab")
}

pub fn saved_plan(tab: BrowserTab) -> Plan {
  json.decode<Plan>(tab.stored(:local, "plan") else panic("no plan is saved"))
}
