// The page's state: the plan, which is saved in the browser, and all that follows from it.
import storage
import ./equipment { System, max_panels, max_sets }
import ./plan { Plan, example }
import ./sizing { Sizing }
import ./stretch { Stretch }
import ./trial { Trial }

const largest_system = System { panels: max_panels, sets: max_sets }

live saved = storage.slot("plan", example())

pub live plan = @saved.value
pub live sizing = Sizing(Stretch(@plan, @plan.study_hours))

// The system that's on show. If none is sufficient, the largest shows how far short they fall.
pub live trial = Trial(@sizing.stretch, @sizing.best else largest_system)

pub fn change(make_change: pure fn(edit Plan)) { @saved.change(it => make_change(edit it)) }
