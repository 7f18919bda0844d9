// Picks quotes, squares and bars and changes the plan, in any order, and reads the page back after
// each step. What it should show comes from a model that tries every system. The model shares
// `Trial` and the price with the page, which have their own proofs, but none of the choosing or the
// words.
import test_tabs { BrowserTab, css, open_tab }
import ./helpers {
  answer_lines, enter, name_of_open_quote, open_saved, plain_school, saved_plan, winner,
}
import ./plan { Goal, Load, Plan, Span }
import ./quote { Quote }

with test_tabs

type Position = Int where 0 <= it < 32
type Place = Int where 0 <= it < 4
type Days = Int where 0 <= it <= 10
type Shelf = Int where 1 <= it <= 7

table Budget | amount: Int {
  too_small  | 1_000_000
  exact      | 2_010_000
  generous   | 4_500_000
}

type Change =
  | goal(Goal)
  | budget(Budget)
  | study(StudyHours)
  | cloud(Days)
  | toggle_lights
  | toggle_fan
  | swap_battery_price
  | stock(Shelf?)
  | add_quote
  | remove_quote

type Step =
  | row(Place)
  | square(Position)
  | bar(StudyHours)
  | change(Change)
  | in_other_tab(Change)
  | reload

type Steps = List<Step> where it.size <= 6

data Model { plan: Plan, open: Int, square: System? = none, bar: StudyHours? = none }

fn Model.has_bars(self) -> Bool { @plan.goal == :fixed_budget and @plan.loads[0].is_included }

// The complete sets in stock, up to twelve. Every plan here has 12 V batteries in pairs.
fn Model.sets_in_stock(self) -> Int { min(12, (@plan.quotes[@open].equipment.stock else 24) / 2) }

fn Model.is_short_of_stock(self, hours: StudyHours) -> Bool {
  @sets_in_stock() < 12 and @cheapest(hours) is none and @cheapest_within(12, hours) is not none
}

fn Model.cheapest(self, hours: StudyHours) -> System? { @cheapest_within(@sets_in_stock(), hours) }

fn Model.cheapest_within(self, most_sets: Int, hours: StudyHours) -> System? {
  stretch = Stretch(@plan.proposal(@open), hours)
  var best: System? = none
  for sets in 1..=most_sets {
    for panels in 1..=24 {
      system = System { panels, sets }
      if best is some(found) and @cost(found) <= @cost(system) { continue }
      if Trial(stretch, system).verdict == :sufficient { best = system }
    }
  }

  best
}

fn Model.draws_bars(self) -> Bool {
  @has_bars() and List.filled_by(8, at => at + 1).any(hours => @cheapest(hours) is not none)
}

fn Model.cost(self, system: System) -> Int { @plan.quotes[@open].equipment.cost(system) }

fn Model.is_over(self, system: System) -> Bool {
  @plan.goal == :fixed_budget and @cost(system) > @plan.budget
}

// The hours that the budget buys, or none if it buys none or that isn't the question.
fn Model.bought(self) -> StudyHours? {
  if not @has_bars() { return none }
  var most: StudyHours? = none
  for hours in 1..=8 {
    if @cheapest(hours) is some(system) and not @is_over(system) { most = hours }
  }

  most
}

fn Model.hours(self) -> StudyHours {
  if @has_bars() { @bar else (@bought() else 1) } else { @plan.study_hours }
}

fn Model.suggested(self) -> System {
  @cheapest(@hours()) else System { panels: 24, sets: max(1, @sets_in_stock()) }
}

// The model as it would be with each quote open in turn.
fn Model.each_quote(self) -> List<Model> {
  List.filled_by(@plan.quotes.size, open => Model { plan: @plan, open })
}

// The open quote's place in the contest, lowest first, or none if it has nothing to enter.
fn Model.rank(self) -> (Int, Int)? {
  if not @plan.loads.any(load => load.is_included) { return none }
  hours = if @plan.goal == :fixed_budget { try @bought() } else { @plan.study_hours }
  (-Int(hours), @cost(try @cheapest(hours)))
}

fn Model.winner(self) -> Int? {
  ranks = @each_quote().filter_map(model => some((try model.rank(), model.open)))
  (try ranks.min()).1
}

fn Model.from_quote(self) -> Text {
  if @plan.quotes.size > 1 { " from {@plan.quotes[@open].name}" } else { "" }
}

fn Model.has_table(self) -> Bool {
  is_asked = if @plan.goal == :fixed_budget { @has_bars() } else { @plan.proposal(0).has_loads() }
  is_asked and @plan.quotes.size > 1
}

fn name(system: System) -> Text {
  "{system.panels.with_noun("panel", "panels")} and {system.sets * 2} batteries"
}

fn kwacha(amount: Int) -> Text { "MWK {amount.with_commas()}" }

table label(verdict: Verdict) -> Str {
  :sufficient         => "Sufficient"
  :dips_below_reserve => "Dips below the reserve"
  :slow_refill        => "Refills too slowly"
}

fn square_at(at: Int) -> Text {
  "tr:nth-child({at / 8 + 1}) > td:nth-child({at % 8 + 2}) > .square"
}

// The systems that the map's headings give to its squares, row by row.
fn systems_on_map(tab: BrowserTab) -> List<System> {
  across = tab.texts(css(".comparison th[scope=col]")).filter_map(text => text.to_int())
  down = tab.texts(css(".comparison tbody th")).filter_map(text => text.to_int())
  down.flat_map(batteries => across.map(panels => System { panels, sets: batteries / 2 }))
}

// Makes the change in a tab and in the plan. Returns whether that sent the page any change.
fn make(tab: BrowserTab, edit plan: Plan, open: Int, change: Change) -> Bool {
  match change {
    :goal(goal) => {
      tab.click(if goal == :fixed_budget { "I have a budget" } else { "Find the cheapest" })
      plan.goal = goal
    }
    :budget(budget) => {
      if plan.goal != :fixed_budget or plan.budget == budget.amount { return false }
      enter(tab, "Budget", "{budget.amount}")
      plan.budget = budget.amount
    }
    :study(hours) => {
      if plan.goal != :cheapest_system or plan.study_hours == hours { return false }
      tab.type("Study lasts", "{hours}")
      plan.study_hours = hours
    }
    :cloud(days) => {
      if plan.weather.cloudy_days == days { return false }
      tab.click("Weather")
      tab.type("Cloudy days in a row", "{days}")
      plan.weather.cloudy_days = days
    }
    :toggle_lights | :toggle_fan => {
      edit load = plan.loads[if change == :toggle_lights { 0 } else { 1 }]
      tab.click("Loads")
      tab.click("Include {load.name}")
      load.is_included = not load.is_included
    }
    :swap_battery_price => {
      edit equipment = plan.quotes[open].equipment
      equipment.battery_price = if equipment.battery_price == 420_000 { 95_000 } else { 420_000 }
      tab.click("Equipment")
      enter(tab, "Battery price", "{equipment.battery_price}")
    }
    :stock(count) => {
      stock: equipment.Stock? = count.map(number => Int(number))
      if plan.quotes[open].equipment.stock == stock { return false }
      tab.click("Equipment")
      enter(tab, "Batteries in stock", stock?.with_commas() else "")
      plan.quotes[open].equipment.stock = stock
    }
    :add_quote => {
      if plan.quotes.size == 4 { return false }
      tab.click("Equipment")
      tab.click("Add a quote")
      var number = 1
      while plan.quotes.any(quote => quote.name == "Quote {number}") { number += 1 }
      id = saved_plan(tab).quotes[plan.quotes.size].id
      plan.quotes.push(Quote { ..plan.quotes[open], id, name: "Quote {number}" })
    }
    :remove_quote => {
      if plan.quotes.size == 1 { return false }
      tab.click("Equipment")
      tab.click("Remove this quote")
      _ = plan.quotes.remove(open)
    }
  }

  true
}

fn Model.take_step(edit self, tab: BrowserTab, step: Step) {
  match step {
    :row(at) => if @has_table() and at < @plan.quotes.size {
      tab.click("Open {@plan.quotes[at].name}")
      (@open, @square, @bar) = (at, none, none)
    }
    :square(at) => if @plan.proposal(0).has_loads() {
      // A square that's chosen already can't be chosen again.
      (system, suggested) = (systems_on_map(tab)[at], @suggested())
      tab.click(css(square_at(at)))
      if system != (@square else suggested) {
        @square = if system == suggested { none } else { system }
      }
    }
    :bar(hours) => if @draws_bars() {
      tab.click(css(".bar:nth-child({hours})"))
      (@square, @bar) = (none, hours)
    }
    :change(change) => if make(tab, edit @plan, @open, change) {
      @bar = none
      if change is :goal(_) | :budget(_) | :add_quote | :remove_quote { @square = none }
      if change == :add_quote { @open = @plan.quotes.size - 1 }
      if change == :remove_quote { @open = @winner() else 0 }
    }
    :in_other_tab(change) => {
      (other, theirs, id) = (open_tab("/"), @winner() else 0, copy @plan.quotes[@open].id)
      _ = make(other, edit @plan, theirs, change)
      other.close()
      @open = @plan.quotes.find_where(quote => quote.id == id) else (@winner() else 0)
    }
    :reload => {
      tab.reload()
      (@open, @square, @bar) = (@winner() else 0, none, none)
    }
  }
}

// The system that the headline names, if it's for the quote and hours on show, after checking its
// words.
fn Model.expect_headline(self, tab: BrowserTab) -> System? {
  lines = answer_lines(tab)
  leader = Model { plan: @plan, open: @winner() else 0 }
  if @plan.goal == :cheapest_system and leader.cheapest(@plan.study_hours) is some(best) {
    expect lines[..2] == [name(best), kwacha(leader.cost(best)) + leader.from_quote()]
    return if leader.open == @open { best } else { none }
  }

  if leader.bought() is some(hours) and leader.cheapest(hours) is some(best) {
    expect lines[..2] == [
      "{hours.with_noun("hour", "hours")} of study every evening",
      name(best) + leader.from_quote(),
    ]
    expect lines[2].starts_with("The whole system costs {kwacha(leader.cost(best))}. ")
    return if leader.open == @open and hours == @hours() { best } else { none }
  }

  least_hours: StudyHours = if @has_bars() { 1 } else { @plan.study_hours }
  expect lines[0]
    == if @plan.goal == :fixed_budget and not @has_bars() {
      "Nothing is on for study"
    } else if @has_bars() and @each_quote().any(model => model.cheapest(1) is not none) {
      "No study hours to count on"
    } else if @each_quote().any(model => model.is_short_of_stock(least_hours)) {
      "Too few batteries are in stock"
    } else {
      "No small system is enough"
    }

  none
}

fn selector(part: Str, is_wanted: Bool) -> Text {
  if is_wanted { part } else { ":not({part})" }
}

fn Model.expect_map(self, tab: BrowserTab, hours: StudyHours, shown: System) {
  (stretch, best) = (Stretch(@plan.proposal(@open), hours), @cheapest(hours))
  var squares = List<Text>()
  for at, system in systems_on_map(tab) {
    verdict = Trial(stretch, system).verdict
    over = if @is_over(system) { ", over budget" } else { "" }
    is_missing = system.sets > @sets_in_stock()
    missing = if is_missing { ", not in stock" } else { "" }
    parts = [
      "{square_at(at)}.{verdict.name}",
      selector(".best", best == system),
      selector(".over-budget", @is_over(system)),
      selector(":has(.not-in-stock)", is_missing),
      " > [aria-label='{name(system)}, {kwacha(@cost(system))}{over}{missing}. {label(verdict)}']",
      selector(":checked", system == shown),
    ]
    squares.push(parts.join(""))
  }

  // Questions to the page are slow, so it's asked about each square only to say which is wrong.
  suspects = if tab.count(css(squares.join(", "))) == 32 { squares[..0] } else { squares[..] }
  expect squares.size == 32 and suspects.filter(square => tab.count(css(square)) != 1) == []
  expect tab.count(css("td .best")) == if best is none { 0 } else { 1 }
}

fn Model.expect_bars(self, tab: BrowserTab, shown_hours: StudyHours) {
  expect tab.count(css(".bar")) == if @draws_bars() { 8 } else { 0 }
  is_bare = @has_bars() and not @draws_bars()
  expect tab.is_visible("No small system{@from_quote()} is enough for even one hour of study.")
    == (is_bare and not @is_short_of_stock(1))
  expect tab.is_visible("Too few batteries{@from_quote()} are in stock for even one hour of study.")
    == (is_bare and @is_short_of_stock(1))
  if not @draws_bars() { return }
  expect tab.texts(css(".bar[aria-pressed=true] b")) == ["{shown_hours} h"]
  for hours in 1..=8 {
    price = match @cheapest(hours) {
      some(best) => kwacha(@cost(best)) + (if @is_over(best) { ", over budget" } else { "" })
      none if @is_short_of_stock(hours) => "too few batteries are in stock"
      none => "no small system is enough"
    }

    expect tab.name_of(css(".bar:nth-child({hours})"))
      == "{hours.with_noun("hour", "hours")}: {price}"
  }
}

fn Model.expect_shown(self, tab: BrowserTab) {
  expect saved_plan(tab) == @plan
  expect name_of_open_quote(tab) == if @has_table() { "{@plan.quotes[@open].name}" } else { "" }
  expect winner(tab)
    == if @has_table() and @winner() is some(at) { "{@plan.quotes[at].name}" } else { "" }

  if not @plan.proposal(0).has_loads() {
    expect answer_lines(tab)[0] == "There's nothing to power yet"
    expect tab.count(css(".badge, .square, .bar, .shopping")) == 0
    return
  }

  (hours, shown) = (@hours(), @square else @suggested())
  named = @expect_headline(tab)
  expect tab.texts(css(".hero .time"))[0].ends_with("if you had {name(shown)}{@from_quote()}")
    == (named != shown)

  length = if @has_bars() {
    "for {hours.with_noun("hour", "hours")} of study"
  } else {
    "hour by hour"
  }

  expect tab.texts(css(".outlook h2, .chosen b"))
    == ["{name(shown)}{@from_quote()}, {length}", name(shown)]

  // A bar can put other hours on show than the headline's, so any panel with a verdict names them.
  // The table of quotes has a badge too, but there each row gives its own hours.
  judging = tab.texts(css(".panel:not(.quotes):has(.badge, .square) h2"))
  expect judging.size >= 3
  if @has_bars() {
    expect judging.filter(heading => not heading.ends_with(length)) == []
  }

  expect tab.has_text(css(".shopping"), "only a what-if") == (named != shown)

  trial = Trial(Stretch(@plan.proposal(@open), hours), shown)
  expect tab.texts(css(".lowest")) == ["Lowest {trial.lowest_percent()}%"]
  var badges: List<Text> = [label(trial.verdict)]
  if @is_over(shown) { badges.push("Over budget") }
  if shown.sets > @sets_in_stock() { badges.push("Not in stock") }
  for place in [".outlook", ".chosen", ".shopping"] {
    expect tab.texts(css("{place} .badge")) == badges
  }

  expect tab.texts(css(".shopping li span, .shopping li b")) == [
    "{shown.panels.with_noun("panel", "panels")} of 150 W",
    (shown.panels * 190_000).with_commas(),
    "{shown.sets * 2} batteries of 12 V, 100 Ah",
    (shown.sets * 2 * @plan.quotes[@open].equipment.battery_price).with_commas(),
    "Other costs",
    "600,000",
    kwacha(@cost(shown)),
  ]

  @expect_map(tab, hours, shown)
  @expect_bars(tab, hours)
}

fn expect_page_follows(goal: Goal, steps: [Step], has_rival: Bool = false) {
  var school = Plan { ..plain_school(), goal, budget: 3_100_000 }
  fan = Load { name: "Fan", count: 1, watts: 300, own_hours: Span { start: 9, hours: 8 } }
  school.loads.push(Load { ..fan, is_included: false })

  if has_rival {
    var rival = Quote { ..school.quotes[0], id: "rival", name: "Rival" }
    (rival.equipment.battery_price, rival.equipment.reserve) = (300_000, 30)
    school.quotes.push(rival)
  }

  var model = Model { plan: school, open: 0 }
  model.open = model.winner() else 0
  tab = open_saved(school)
  for step in steps {
    model.take_step(tab, step)
    model.expect_shown(tab)
  }
}

test "a square, a bar and a change can come in any order" {
  set_time_limit(3m)
  change: Step =
    each(:change(:cloud(5)), :change(:budget(:exact)), :in_other_tab(:swap_battery_price))
  steps: List<Step> = [:square(9), :bar(7), change]
  order = each([0, 1, 2], [0, 2, 1], [1, 0, 2], [1, 2, 0], [2, 0, 1], [2, 1, 0])
  expect_page_follows(:fixed_budget, order.map(at => steps[at]))
}

test "a pick outlasts every kind of headline" {
  set_time_limit(3m)
  expect_page_follows(:fixed_budget, [
    :bar(8),
    :square(0),
    :in_other_tab(:budget(:too_small)),
    :in_other_tab(:toggle_lights),
    :in_other_tab(:toggle_fan),
    :in_other_tab(:toggle_lights),
    :in_other_tab(:cloud(10)),
    :in_other_tab(:goal(:cheapest_system)),
    :change(:toggle_fan),
    :change(:study(1)),
    :reload,
  ])
}

test "a pick outlasts another tab's changes to the quotes, but not her own" {
  set_time_limit(3m)
  steps: List<Step> = [
    :square(3),
    :bar(2),
    :square(9),
    :in_other_tab(:remove_quote),
    :in_other_tab(:add_quote),
    :change(:add_quote),
    :change(:swap_battery_price),
    :square(12),
    :change(:remove_quote),
    :square(5),
    :row(1),
    :reload,
  ]
  expect_page_follows(each(Goal.all), steps, has_rival: true)
}

test "a pick is judged afresh as the stock changes" {
  set_time_limit(3m)
  steps: List<Step> = [
    :bar(7),
    :square(20),
    :in_other_tab(:stock(3)),
    :change(:stock(1)),
    :change(:cloud(6)),
    :row(0),
    :change(:stock(1)),
    :square(9),
    :change(:add_quote),
    :change(:stock(4)),
    :reload,
    :change(:stock(none)),
  ]
  expect_page_follows(each(Goal.all), steps, has_rival: true)
}

test "the page agrees with the model after any steps" (goal: Goal, has_rival: Bool, steps: Steps) {
  set_time_limit(3m)
  expect_page_follows(goal, steps, has_rival: has_rival)
}
