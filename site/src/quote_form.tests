import json
import test_tabs { BrowserTab, css, open_tab }
import ./helpers {
  answer_lines, cells, enter, enter_stock, name_of_open_quote, open_equipment_form, open_saved,
  saved_plan, saved_quote_names, saved_stocks, three_quotes, winner,
}
import ./plan { Plan, example }

with test_tabs

const try_again = "The quotes were changed in another tab, so please try that again."

fn remove_quote(tab: BrowserTab, name: Str) {
  tab.click("Open {name}")
  tab.click("Remove this quote")
}

test "a new quote is a copy that opens, and loses the tie" {
  tab = open_equipment_form(example())
  expect tab.value("Quote name") == "Quote 1" and not tab.is_visible("Remove this quote")
  tab.click("4 panels and 6 batteries, MWK 3,880,000. Sufficient")
  tab.click("Add a quote")
  expect tab.value("Quote name") == "Quote 2" and name_of_open_quote(tab) == "Quote 2"
  expect cells(tab, 3) == ["MWK 2,770,000", "MWK 2,770,000"] and winner(tab) == "Quote 1"
  expect cells(tab, 4) == ["", "The same price"]
  expect tab.texts(css(".shopping h2, .total b")) == ["Shopping list from Quote 2", "MWK 2,770,000"]
  expect tab.has_text(css(".shopping"), "only a what-if")
}

test "a stock belongs to one quote, and is copied with it" {
  tab = open_saved(three_quotes())
  enter_stock(tab, "6")
  tab.click("Add a quote")
  expect saved_stocks(tab) == ["", "6", "", "6"] and tab.value("Batteries in stock") == "6"
  enter_stock(tab, " ")
  expect saved_stocks(tab) == ["", "6", "", ""]
}

test "a fifth quote can't be added, even by a tab that hasn't heard of the fourth" {
  tab = open_equipment_form(three_quotes())
  tab.click("Add a quote")
  expect tab.is_disabled("Add a quote")
  four = saved_plan(tab)
  expect four.quotes[3].equipment == four.quotes[1].equipment

  tab.store(:local, "plan", json.encode(three_quotes()))
  tab.store(:local, "plan", json.encode(four), is_heard: false)
  tab.click("Add a quote")
  expect tab.is_visible("There's no room for it, since a plan holds up to 4 quotes.")
  expect saved_plan(tab) == four
}

test "a name that's repeated, blank or too long is put back" {
  (different, length) = ("different from the other quotes'", "1 to 30 characters long")
  (typed, rule) = each(
    ("Quote 1", different),
    (" Quote 1 ", different),
    ("", length),
    ("\u{a0} ", length),
    ("x".repeat(31), length),
  )

  tab = open_equipment_form(three_quotes())
  enter(tab, "Quote name", typed)
  expect tab.is_visible("“Quote name” has to be {rule}, so it's still Quote 2.")
  expect tab.value("Quote name") == "Quote 2" and saved_plan(tab) == three_quotes()
}

test "a name is trimmed and counted in characters, and frees its number" {
  name = "ŵ".repeat(30)
  tab = open_equipment_form(three_quotes())
  tab.click("Open Quote 1")
  enter(tab, "Quote name", "  {name} ")
  expect name_of_open_quote(tab) == name and tab.is_focused("Panel size")
  tab.click("Add a quote")
  expect saved_quote_names(tab) == [name, "Quote 2", "Quote 3", "Quote 1"]
}

test "removing the open quote opens the winner, and Undo puts it back in its place" {
  tab = open_equipment_form(three_quotes())
  tab.click("Open Quote 1")
  tab.click("Add a quote")
  enter(tab, "Panel size", "10")
  expect cells(tab, 2)[3] == "No small system is enough"
  expect answer_lines(tab)[..2] == ["4 panels and 2 batteries", "MWK 2,640,000 from Quote 2"]

  four = saved_plan(tab)
  remove_quote(tab, "Quote 2")
  expect winner(tab) == "Quote 1" and name_of_open_quote(tab) == "Quote 1"
  tab.click("Undo")
  expect saved_plan(tab) == four
    and winner(tab) == "Quote 2"
    and name_of_open_quote(tab) == "Quote 1"

  remove_quote(tab, "Quote 2")
  tab.click("Add a quote")
  expect saved_quote_names(tab) == ["Quote 1", "Quote 3", "Quote 4", "Quote 2"]

  tab.click("Undo")
  expect tab.is_visible("There's no room for it, since a plan holds up to 4 quotes.")
  expect saved_quote_names(tab) == ["Quote 1", "Quote 3", "Quote 4", "Quote 2"]
}

test "a quote whose name has been taken comes back under another" {
  tab = open_equipment_form(three_quotes())
  remove_quote(tab, "Quote 2")
  tab.click("Add a quote")
  tab.click("Undo")
  expect saved_quote_names(tab) == ["Quote 1", "Quote 4", "Quote 3", "Quote 2"]
  expect saved_plan(tab).quotes[1].equipment == three_quotes().quotes[1].equipment
  expect tab.is_visible("Another quote is now called “Quote 2”, so this one is back as “Quote 4”.")
}

test "a quote can't be put back into a plan that it never came from" {
  tab = open_equipment_form(three_quotes())
  remove_quote(tab, "Quote 3")
  expect tab.is_visible("Undo") and name_of_open_quote(tab) == "Quote 2"
  replacer = if each(true, false) { open_tab("/") } else { tab }
  replacer.click("Start over")
  replacer.click("Replace my plan")
  expect not tab.is_visible("Undo") and saved_plan(tab) == example()
}

test "an entry reaches the open quote after another tab removes one above it" {
  (first, is_typed_first) = (open_equipment_form(three_quotes()), each(true, false))
  if is_typed_first { first.type("Panel price", "310,000") }
  if each(true, false) {
    second = open_tab("/")
    second.click("Equipment")
    remove_quote(second, "Quote 1")
  } else {
    newer = Plan { ..three_quotes(), quotes: three_quotes().quotes[1..] }
    first.store(:local, "plan", json.encode(newer), is_heard: false)
  }

  if not is_typed_first { first.type("Panel price", "310,000") }
  first.press("enter")
  expect saved_quote_names(first) == ["Quote 2", "Quote 3"]
    and name_of_open_quote(first) == "Quote 2"
  expect saved_plan(first).quotes.map(quote => Int(quote.equipment.panel_price))
    == [310_000, 300_000]
}

test "another tab's rename doesn't switch the open quote, but its removal does" {
  (first, second) = (open_equipment_form(three_quotes()), open_equipment_form(three_quotes()))
  for tab in [first, second] { tab.click("Open Quote 3") }
  enter(second, "Quote name", "Lithium")
  expect name_of_open_quote(first) == "Lithium"
  second.click("Remove this quote")
  expect name_of_open_quote(first) == "Quote 2"
  second.click("Undo")
  expect name_of_open_quote(first) == "Quote 2"
}

// What another tab may do to Quote 2, which this one has open.
type Meddling = moves_it | removes_it | leaves_only_it | swaps_names | adds_a_twin | replaces_it

fn after(meddling: Meddling) -> Plan {
  [one, two, three] = three_quotes().quotes else panic("there are three")
  var school = Plan { ..three_quotes(), study_start: 17 }
  school.quotes = match meddling {
    :moves_it => [three, one, two]
    :removes_it => [one, three]
    :leaves_only_it => [two]
    :swaps_names => [one, Quote { ..two, name: three.name }, Quote { ..three, name: two.name }]
    :adds_a_twin => [one, Quote { ..two, id: "twin" }, three]
    :replaces_it => [one, Quote { ..three, id: two.id, name: two.name }]
  }

  school
}

type Deed = reprice | rename_it | remove_it

test "whatever another tab does, a change reaches the quote that she saw or none" {
  set_time_limit(3m)
  (meddling, deed) = (each(Meddling.all), each(Deed.all))

  // A button acts on what's on show, so only a typed entry can be out of date in a tab that hears.
  is_heard = deed != :remove_it and each(true, false)
  (seen, newer) = (three_quotes().quotes[1], after(meddling))
  tab = open_equipment_form(three_quotes())
  if deed == :reprice { tab.type("Panel price", "310,000") }
  if deed == :rename_it { tab.type("Quote name", "Hers") }
  tab.store(:local, "plan", json.encode(newer), is_heard: is_heard)
  if deed == :remove_it { tab.click("Remove this quote") } else { tab.press("enter") }

  var expected = copy newer
  if newer.quotes.find(seen) is some(at) {
    match deed {
      :reprice => expected.quotes[at].equipment.panel_price = 310_000
      :rename_it => expected.quotes[at].name = "Hers"
      :remove_it => if newer.quotes.size > 1 { _ = expected.quotes.remove(at) }
    }
  }

  expect saved_plan(tab) == expected
  expect tab.is_visible(try_again) == (expected == newer)

  // The tab has caught up, and its form has no trace of an entry that was refused.
  shown = expected.quotes.first_where(quote => quote.name == tab.value("Quote name"))
  expect shown?.equipment.panel_price.with_commas() == tab.value("Panel price")
}

test "an entry that she takes back leaves nothing behind" {
  tab = open_equipment_form(three_quotes())
  tab.type("Panel price", "1")
  tab.type("Panel price", "300,000")
  tab.click("Open Quote 3")
  enter(tab, "Panel price", "310,000")
  expect saved_plan(tab).quotes.map(quote => Int(quote.equipment.panel_price))
    == [190_000, 300_000, 310_000]
  expect not tab.is_visible(try_again)
}

test "one tap can finish an entry and open another quote" {
  tab = open_equipment_form(three_quotes())
  tab.type("Panel price", "310,000")
  tab.tap("Open Quote 3")
  expect saved_plan(tab).quotes.map(quote => Int(quote.equipment.panel_price))
    == [190_000, 310_000, 300_000]
  expect name_of_open_quote(tab) == "Quote 3" and tab.value("Panel price") == "300,000"
}
