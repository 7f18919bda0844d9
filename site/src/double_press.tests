// A removal moves the page under the pointer, so its second press may land on anything.
import test_tabs { BrowserTab, css, wait }
import ./helpers {
  count_undos, open_equipment_form, open_saved, saved_plan, saved_quote_names, three_quotes,
}
import ./plan { Plan }

with test_tabs

type Thing = quote | quote_of_two | load

type Way = mouse | finger | slow_finger | keyboard

// Returns the label of the button that removes it.
fn open(tab: BrowserTab, thing: Thing) -> Text {
  tab.click(if thing == :load { "Edit Classroom lights" } else { "Equipment" })
  if thing == :load { "Remove" } else { "Remove this quote" }
}

// Every press is at the same place in the window, whatever has come to be there.
fn press(tab: BrowserTab, label: Str, way: Way, times: Int) {
  // This lifts the button clear of the answer that's kept at the foot of a phone's screen.
  tab.hover(label)
  tab.scroll_by(label, 0.0, 200.0)
  button = tab.bounding_box(label)
  if way == :mouse {
    return if times == 1 { tab.click(label) } else { tab.double_click(label) }
  }

  if way == :keyboard { tab.focus(label) }
  for _ in 0..times {
    if way == :keyboard {
      tab.press("enter")
    } else {
      page = tab.bounding_box(css("body"))
      (x, y) = (button.x + button.width / 2.0, button.y + button.height / 2.0)
      tab.finger_down(css("body"), x - page.x, y - page.y)
      tab.finger_up()
    }

    wait(if way == :slow_finger { 700ms } else { 100ms })
  }
}

test "a double press on a removal does just what a single one does" {
  set_time_limit(3m)
  (thing, way, width) = (each(Thing.all), each(Way.all), each(360, 1280))
  var school = three_quotes()
  if thing == :quote_of_two { school.quotes = school.quotes[..2] }

  var outcomes = List<(Plan, Text, Int)>()
  for times in [1, 2] {
    tab = open_saved(school)
    tab.resize(width, 700)
    press(tab, open(tab, thing), way, times)
    outcomes.push((saved_plan(tab), tab.screen(), tab.count(css("input:focus, select:focus"))))
    tab.close()
  }

  expect outcomes[0].0 != school and outcomes[1] == outcomes[0]
}

test "a double click or a double tap removes one quote, with one Undo" {
  tab = open_equipment_form(three_quotes())
  if each(true, false) {
    tab.double_click("Remove this quote")
  } else {
    for _ in 0..2 { tab.tap("Remove this quote") }
  }

  expect saved_quote_names(tab) == ["Quote 1", "Quote 3"] and count_undos(tab) == 1
  tab.click("Undo")
  expect saved_plan(tab) == three_quotes()
}

test "presses that are a second or more apart remove one quote each" {
  (tab, gap, way) =
    (open_equipment_form(three_quotes()), each(1s, 2s), each("click", "tap", "enter"))
  tab.focus("Remove this quote")
  for _ in 0..2 {
    match way {
      "click" => tab.click("Remove this quote")
      "tap" => tab.tap("Remove this quote")
      else => tab.press("enter")
    }

    wait(gap)
  }

  expect saved_quote_names(tab) == ["Quote 3"] and count_undos(tab) == 2
}
