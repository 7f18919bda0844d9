// The answer to the head teacher's question, in a headline and a sentence.
import ./equipment { max_panels, max_sets }
import ./school
import ./words

pub view Answer() {
  <div class="answer" role="status">
    if school.plan.has_loads() {
      <CheapestSystem/>
    } else {
      <h2>"There's nothing to power yet"</h2>
      <p class="detail">"Add a load, or tick one in the list."</p>
    }
  </div>
}

view CheapestSystem() {
  live plan = school.plan

  <p class="eyebrow">"The cheapest system that works"</p>
  if school.sizing.best is some(system) {
    <h2>{words.system(@plan.equipment, system)}</h2>
    <p class="price">{words.money(@plan.currency, @plan.equipment.cost(system))}</p>
    <p class="detail">
      if @plan.has_study_loads() {
        "Enough for {words.hours(@plan.study_hours)} of study every evening, {through_cloud(@plan.weather.cloudy_days)}."
      } else {
        "Enough for these loads, {through_cloud(@plan.weather.cloudy_days)}. None of them is set to be on for study."
      }
    </p>
  } else {
    <NothingWorks/>
  }
}

view NothingWorks() {
  <h2>"No small system is enough"</h2>
  <p class="detail">
    "Even {max_panels} panels and {max_sets} sets of batteries fall short. "
    "Try larger ones, fewer loads or fewer cloudy days."
  </p>
}

fn through_cloud(days: Int) -> Text {
  match days {
    0 => "as long as the sky stays clear"
    1 => "even through a cloudy day"
    else => "even through {days} cloudy days in a row"
  }
}
