// The page's state: the plan, which is saved in the browser, and all that follows from it.
import storage
import ./advice { Workings }
import ./equipment { Money, System, max_panels, max_sets }
import ./plan { Goal, Plan, StudyHours, example }
import ./trial { Trial }

const largest_system = System { panels: max_panels, sets: max_sets }

live saved = storage.slot("plan", example())

// A system that she has chosen to look at. It stays as the plan changes, so that she can see what
// it would stand up to.
var picked: System? = none

// With a fixed budget, a length of study that she has chosen to look at.
var picked_hours: StudyHours? = none

pub live plan = @saved.value
pub live is_unreadable = @saved.is_unreadable

live workings = Workings(@plan)

pub live advice = @workings.advice
pub live ladder = @workings.ladder

// The stretch that's on show, and its cheapest system.
pub live sizing = if @ladder is some(rungs) and @picked_hours is some(hours) {
  rungs.rung(hours)
} else {
  @workings.sizing
}

// If no system is sufficient, the largest shows how far short they fall.
pub live suggested = @sizing.best else largest_system

// The system that's on show.
pub live trial = Trial(@sizing.stretch, @picked else @suggested)

// Whether the system that's on show is anything other than one that the answer tells her to buy.
pub live is_what_if = @sizing.best != @trial.system
  or @ladder is some(rungs)
    and rungs.affordable_hours() != StudyHours.of(@sizing.stretch.study.hours)

pub fn change(make_change: pure fn(edit Plan)) {
  @saved.change(it => make_change(edit it))
  @picked_hours = none
}

// A new question is met with its own answer, and not with a system that was picked for the last.
pub fn set_goal(goal: Goal) {
  change(it => it.goal = goal)
  @picked = none
}

pub fn set_budget(amount: Money) {
  change(it => it.budget = amount)
  @picked = none
}

pub fn replace_plan(new_plan: Plan) {
  @saved.set(new_plan)
  (@picked, @picked_hours) = (none, none)
}

// Picking the suggested system goes back to following the suggestion.
pub fn pick(system: System) {
  @picked = if system == @suggested { none } else { system }
}

pub fn pick_hours(hours: StudyHours) { (@picked_hours, @picked) = (hours, none) }
