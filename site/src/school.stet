// The page's state: the plan, which is saved in the browser, and all that follows from it.
import storage
import ./plan { Plan, example }
import ./sizing { Sizing }
import ./stretch { Stretch }

live saved = storage.slot("plan", example())

pub live plan = @saved.value
pub live sizing = Sizing(Stretch(@plan, @plan.study_hours))

pub fn change(make_change: pure fn(edit Plan)) { @saved.change(it => make_change(edit it)) }
