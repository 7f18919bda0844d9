// Follows a supplier's stock of batteries through the whole page.
import test_tabs { BrowserTab, css, open_tab }
import ./helpers { answer, enter, load_with, saved_plan, three_quotes }
import ./plan { Plan, example }

with test_tabs

fn set_stock(tab: BrowserTab, typed: Str) {
  tab.click("Equipment")
  enter(tab, "Batteries in stock", typed)
}

// Each saved quote's stock, as its field would have it.
fn stocks(tab: BrowserTab) -> List<Text> {
  saved_plan(tab).quotes.map(quote => quote.equipment.stock?.with_commas() else "")
}

test "a stock that's enough leaves the answer alone" {
  (tab, typed) = (load_with(example()), each("", "2", "100", "999"))
  set_stock(tab, typed)
  expect stocks(tab) == [typed]
  expect answer(tab)[..2] == ["7 panels and 2 batteries", "MWK 2,770,000"]
}

test "a stock that isn't a whole number from 1 to 999 is put back" {
  (tab, before) = (load_with(example()), each("", "4"))
  set_stock(tab, before)
  set_stock(tab, each("0", "1000", "2.5"))
  kept = if before == "" { "blank" } else { before }
  expect tab.is_visible(
    "“Batteries in stock” has to be blank or a whole number from 1 to 999, so it's still {kept}."
  )
  expect tab.value("Batteries in stock") == before and stocks(tab) == [before]
}

test "a stock belongs to one quote, and is copied with it" {
  tab = load_with(three_quotes())
  set_stock(tab, "6")
  tab.click("Add a quote")
  expect stocks(tab) == ["", "6", "", "6"] and tab.value("Batteries in stock") == "6"
  set_stock(tab, " ")
  expect stocks(tab) == ["", "6", "", ""]
}

test "a printout gives the open quote's stock, if it has one" {
  tab = load_with(three_quotes())
  set_stock(tab, "6")
  is_limited = each(true, false)
  if not is_limited { tab.click("Open Quote 1") }
  tab.set_printing(true)
  expect tab.texts(css(".basis li")).filter(line => line.contains("stock")).join("")
    == if is_limited { "6 batteries in stock from Quote 2" } else { "" }
}
