import json
import test_tabs { BrowserTab, css, open_blank_tab }
import ./plan { Plan }

// Opens the page with this plan already saved.
pub fn open_with(school: Plan) -> BrowserTab {
  tab = open_blank_tab()
  tab.visit("/")
  tab.store(:local, "plan", json.encode(school))
  tab
}

// The answer's headline, and the lines below it.
pub fn answer(tab: BrowserTab) -> List<Text> { tab.texts(css(".answer > :not(.eyebrow)")) }
