// The page's state: the plan, which is saved in the browser, and all that follows from it.
import storage
import ./contest { Contest }
import ./display { Display }
import ./equipment { Money, System }
import ./plan { Goal, Plan, StudyHours, example }
import ./stretch { Stretch }
import ./trial { Trial }
import ./words

// Counts the plans that have taken this one's place. Any that another tab saves may be a new one.
pub var replacements = 0

live saved = storage.slot("plan", example(), on.outside_change: @replacements += 1)

// The id of the quote that's open. If the plan has no such quote, its leader opens.
var opened: Text? = none

// A system that she has chosen to look at. It stays as the plan changes, so that she can see what
// it would stand up to.
var picked: System? = none

// With a fixed budget, a length of study that she has chosen to look at.
var picked_hours: StudyHours? = none

pub live plan = @saved.value
pub live is_unreadable = @saved.is_unreadable

pub live contest = Contest(@plan)

// The open quote.
pub live position = @plan.quotes.find_where(quote => quote.id == @opened) else @contest.leader()
pub live quote = @plan.quotes[@position]
pub live from_quote = words.from_quote(@plan, @position)
pub live ladder = @contest.workings[@position].ladder

// This is kept apart from the system that's picked, so that a pick doesn't work the map out again.
pub live display = Display(@contest, @position, @picked_hours)

pub live proposal = @display.proposal
pub live headline = @display.headline
pub live sizing = @display.sizing
pub live suggested = @display.suggested()

// The system that's on show.
pub live trial = @display.trial(@picked)
pub live rating = @display.rate(@trial.system)
pub live is_what_if = @display.is_what_if(@trial.system)

// The proofs can't see these live values, so every page test checks that they're joined up.
tested claim @display.plan == @saved.value and @display.plan.quotes[@display.position] == @quote
tested claim @trial == Trial(Stretch(@proposal, @display.hours), @picked else @suggested)
tested claim @rating.verdict == @trial.verdict

// A quote that opened because it led stays open, though an edit may take the lead from it.
task keep_open {
  run while @opened != @quote.id

  @opened = @quote.id
}

pub fn open(id: Text?) { (@opened, @picked, @picked_hours) = (id, none, none) }

pub fn change<R: Owned>(make_change: pure fn(edit Plan) -> R) -> R {
  @picked_hours = none
  @saved.change(it => make_change(edit it))
}

// A new question is met with its own answer, and not with a system that was picked for the last.
pub fn set_goal(goal: Goal) {
  change(it => it.goal = goal)
  @picked = none
}

pub fn set_budget(amount: Money) {
  change(it => it.budget = amount)
  @picked = none
}

pub fn replace_plan(new_plan: Plan) {
  @saved.set(new_plan)
  forget_old_plan()
}

// Returns false if that would lose any of her work. It goes by the newest saved plan, which this
// tab may not have heard of.
pub fn replace_untouched_plan(new_plan: Plan) -> Bool {
  is_replaced = @saved.change(it => {
    if it == example() { it = new_plan }
    it == new_plan
  })

  if is_replaced { forget_old_plan() }
  is_replaced
}

fn forget_old_plan() {
  @replacements += 1
  open(none)
}

// Picking the suggested system goes back to following the suggestion.
pub fn pick(system: System) {
  @picked = if system == @suggested { none } else { system }
}

pub fn pick_hours(hours: StudyHours) { (@picked_hours, @picked) = (hours, none) }
