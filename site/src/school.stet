// The page's state: the plan, which is saved in the browser, and all that follows from it.
import storage
import ./equipment { System, max_panels, max_sets }
import ./plan { Plan, example }
import ./sizing { Sizing }
import ./stretch { Stretch }
import ./trial { Trial }

const largest_system = System { panels: max_panels, sets: max_sets }

live saved = storage.slot("plan", example())

pub live plan = @saved.value
pub live sizing = Sizing(Stretch(@plan, @plan.study_hours))

// If no system is sufficient, the largest shows how far short they fall.
pub live suggested = @sizing.best else largest_system

// A system that she has chosen to look at. It stays as the plan changes, so that she can see what
// it would stand up to.
var picked: System? = none

// The system that's on show.
pub live trial = Trial(@sizing.stretch, @picked else @suggested)

pub fn change(make_change: pure fn(edit Plan)) { @saved.change(it => make_change(edit it)) }

// Picking the suggested system goes back to following the suggestion.
pub fn pick(system: System) {
  @picked = if system == @suggested { none } else { system }
}
