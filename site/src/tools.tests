import json
import test_tabs { css, open_tab }
import ./helpers {
  answer_lines, open_copied_link, open_then_receive, open_with_stock, plain_school, saved_plan,
  saved_stocks,
}

with test_tabs

test "a copied link opens the same plan on another device" {
  other = open_copied_link(open_then_receive(plain_school()))
  expect saved_plan(other) == plain_school() and other.address() == "/"
  expect answer_lines(other)[0] == "3 panels and 2 batteries"
}

test "a reload, a link and a printout all keep the stock" {
  tab = open_with_stock(7, "2")
  other = open_copied_link(tab)
  tab.reload()
  for opened in [tab, other] {
    expect answer_lines(opened)[..2] == ["14 panels and 2 batteries", "MWK 4,100,000"]
    expect saved_stocks(opened) == ["2"]
  }

  tab.set_printing(true)
  expect tab.is_visible("2 batteries in stock")
}

test "a link replaces her own plan only if she agrees" {
  agrees = each(true, false)
  tab = open_then_receive(plain_school())
  shared = Plan { ..example(), study_hours: 5 }
  tab.visit("/#{link.pack(shared)}")
  tab.click(if agrees { "Open it" } else { "Cancel" })
  tab.reload()
  expect saved_plan(tab) == (if agrees { shared } else { plain_school() })
  expect not tab.is_visible("Open it")
}

test "a link that was cut short changes nothing" {
  tab = open_then_receive(plain_school())
  tab.visit("/#{link.pack(example()).first_bytes(200)}")
  expect tab.is_visible("That link is damaged, so its plan couldn't be opened.")
  expect saved_plan(tab) == plain_school()
}

test "starting over asks first, and forgets the system that was picked" {
  tab = open_then_receive(plain_school())
  tab.click("5 panels and 2 batteries, MWK 2,390,000. Sufficient")
  tab.click("Start over")
  tab.click("Cancel")
  expect saved_plan(tab) == plain_school()
  tab.click("Start over")
  tab.click("Replace my plan")
  expect tab.texts(css(".outlook h2")) == ["7 panels and 2 batteries, hour by hour"]
}

test "a tab that still shows the example asks before replacing work that it hasn't heard of" {
  tab = open_tab("/")
  tab.store(:local, "plan", json.encode(plain_school()), is_heard: false)
  if each(true, false) {
    tab.click("Start over")
  } else {
    tab.visit("/#{link.pack(Plan { ..example(), study_hours: 5 })}")
  }

  expect saved_plan(tab) == plain_school()
  tab.click("Cancel")
  expect answer_lines(tab)[0] == "3 panels and 2 batteries"
}

test "starting over asks about work that couldn't be saved" {
  tab = open_tab("/")
  tab.set_storage_full(true)
  tab.type("Study lasts", "5")
  tab.click("Start over")
  tab.click("Cancel")
  expect tab.value("Study lasts") == "5"
}
