import json
import test_tabs { BrowserTab, css, open_tab }
import ./helpers { answer_lines, count_undos, enter, open_then_receive, plain_school, saved_plan }
import ./link

with test_tabs

fn load_names(tab: BrowserTab) -> List<Text> { tab.texts(css(".summary b")) }

test "each load shows its hours and a day's energy" {
  tab = open_tab("/")
  expect tab.texts(css(".summary small")) == [
    "16 × 9 W, during study", "432 Wh a day",
    "4 × 45 W, 14:00 to 17:00", "540 Wh a day",
    "1 × 10 W, 18:00 to 06:00", "120 Wh a day",
  ]
  expect tab.count(css(".strip .on")) == 3 + 3 + 12
  laptop_hours = List
    .filled_by(24, hour => hour)
    .filter(hour => tab.count(css(".loads li:nth-child(2) .on:nth-child({hour + 1})")) == 1)
  expect laptop_hours == [14, 15, 16]
  tab.type("Study lasts", "5")
  expect tab.texts(css(".energy")) == ["720 Wh a day", "540 Wh a day", "120 Wh a day"]
}

test "a new load opens, and each field changes that load alone" {
  tab = open_then_receive(plain_school())
  tab.click("Add a load")
  tab.click("Laptop")
  enter(tab, "Name", " Printer ")
  enter(tab, "How many", "2")
  enter(tab, "Each uses", "30")
  tab.click("On for as long as study lasts")
  tab.type("On from", "23")
  tab.type("On for", "2")
  tab.click("Needs mains power, from the inverter")

  printer = Load { name: "Printer", count: 2, watts: 30, own_hours: Span { start: 23, hours: 2 } }
  expect saved_plan(tab).loads == plain_school().loads + [printer]

  // Four nights of 420 Wh are more than one set can spare, or than three panels put back.
  expect answer_lines(tab)[0] == "4 panels and 4 batteries"
}

test "a blank name and half a lamp are put back" {
  tab = open_tab("/")
  tab.click("Edit Laptops")
  enter(tab, "Name", "  ")
  enter(tab, "How many", "2.5")
  expect tab.value("Name") == "Laptops" and tab.value("How many") == "4"
  expect tab.is_visible("“How many” has to be a whole number from 1 to 500, so it's still 4.")
}

test "an unfinished entry stays with its own load when another is opened" {
  tab = open_tab("/")
  tab.click("Edit Laptops")
  tab.type("How many", "6")
  tab.click("Edit Security light")
  expect saved_plan(tab).loads.map(load => Int(load.count)) == [16, 6, 1]
}

test "one tap can finish an entry and make another change to the same load" {
  tab = open_tab("/")
  tab.click("Edit Laptops")
  enter(tab, "How many", "6")
  expect tab.is_focused("Each uses")
  tab.type("Each uses", "30")
  tab.tap("Include Laptops")

  laptops = Load { ..plan.example().loads[1], count: 6, watts: 30, is_included: false }
  expect saved_plan(tab).loads[1] == laptops and tab.value("Name") == "Laptops"
}

test "an entry doesn't land on the next load when another tab removes one above it" {
  (first, second) = (open_tab("/"), open_tab("/"))
  first.click("Edit Laptops")
  first.type("How many", "6")
  second.click("Edit Classroom lights")
  second.click("Remove")
  first.press("enter")
  expect saved_plan(first).loads.last() == plan.example().loads.last()
}

test "Remove doesn't take another load in a tab that missed a change" {
  tab = open_tab("/")
  tab.click("Edit Laptops")
  var newer = plan.example()
  _ = newer.loads.remove(0)
  tab.store(:local, "plan", json.encode(newer), is_heard: false)
  tab.click("Remove")
  expect saved_plan(tab) == newer and load_names(tab) == ["Laptops", "Security light"]
  expect tab.is_visible("The loads were changed in another tab, so please try that again.")
}

type Deed = recount | leave_out | remove

// What the deed should make of the loads, going by the name of the one that it's meant for.
fn after(deed: Deed, name: Str, loads: [Load]) -> List<Load> {
  loads.filter(load => load.name != name or deed != :remove).map(load => Load {
    ..load,
    count: if load.name == name and deed == :recount { 7 } else { load.count },
    is_included: load.is_included and not (load.name == name and deed == :leave_out),
  })
}

test "whatever another tab does to the list, a change reaches its own load or none" {
  set_time_limit(3m)
  loads = plan.example().loads
  (position, deed, is_heard) = (each(0..3), each(Deed.all), each(true, false))
  order: List<Int> = each([0, 1, 2], [1, 2], [0, 2], [0, 1], [2, 0, 1], [])
  theirs = order.map(at => loads[at])
  name = loads[position].name

  tab = open_tab("/")
  tab.click("Edit {name}")
  if deed == :recount { tab.type("How many", "7") }
  newer = plan.Plan { ..plan.example(), loads: theirs, study_hours: 5 }
  tab.store(:local, "plan", json.encode(newer), is_heard: is_heard)
  match deed {
    :recount => tab.press("enter")
    :leave_out => if tab.is_visible("Include {name}") { tab.click("Include {name}") }
    :remove => if tab.is_visible("Remove") { tab.click("Remove") }
  }

  // It may come to nothing only if the load has left its place.
  saved = saved_plan(tab)
  has_moved = order.get(position) != position
  expect saved == plan.Plan { ..newer, loads: after(deed, name, theirs) }
    or (has_moved and saved == newer)
}

test "a load that's removed can be put back in its place" {
  tab = open_tab("/")
  tab.click("Edit Laptops")
  tab.click("Remove")
  expect load_names(tab) == ["Classroom lights", "Security light"]
  tab.click("Undo")
  expect saved_plan(tab) == plan.example()
}

test "Undo still works after the rest of the list has gone" {
  tab = open_tab("/")
  for name in ["Security light", "Laptops", "Classroom lights"] {
    tab.click("Edit {name}")
    tab.click("Remove")
  }

  expect tab.is_visible("There are no loads yet. Start with the lights that pupils will study by.")
  tab.click(css(".toast:last-child button", text: "Undo"))
  expect load_names(tab) == ["Security light"]
}

test "Undo doesn't add a second copy of a load after starting over" {
  tab = open_tab("/")
  tab.click("Edit Laptops")
  tab.click("Remove")
  tab.click("Start over")
  tab.click("Replace my plan")
  if tab.is_visible("Undo") { tab.click("Undo") }
  expect load_names(tab) == ["Classroom lights", "Laptops", "Security light"]
}

test "a removal can be undone in a tab that only then hears of another's change" {
  tab = open_tab("/")
  tab.click("Edit Laptops")
  newer = plan.Plan { ..plan.example(), study_hours: 5 }
  tab.store(:local, "plan", json.encode(newer), is_heard: false)
  tab.click("Remove")
  tab.click("Undo")
  expect saved_plan(tab) == newer
}

type Replacement = start_over | shared_link

test "however the plan is replaced, no earlier removal can be undone into it" {
  (way, is_in_other_tab, removals) = (each(Replacement.all), each(false, true), each(1, 2))
  tab = open_tab("/")
  for name in ["Laptops", "Security light"][..removals] {
    tab.click("Edit {name}")
    tab.click("Remove")
  }

  expect count_undos(tab) == removals
  replacer = if is_in_other_tab { open_tab("/") } else { tab }
  if way == :start_over {
    replacer.click("Start over")
    replacer.click("Replace my plan")
  } else {
    replacer.visit("/#{link.pack(plain_school())}")
    replacer.click("Open it")
  }

  expect not tab.is_visible("Undo")
  expect saved_plan(tab) == if way == :start_over { plan.example() } else { plain_school() }
}
