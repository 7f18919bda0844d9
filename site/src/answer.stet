// The answer to the head teacher's question, in a headline and a sentence.
import ./budget { Ladder }
import ./equipment { System, max_panels, max_sets }
import ./plan { Plan, StudyHours, max_study_hours }
import ./school
import ./words

data Wording { headline: Text, figure: Text = "", detail: Text }

live wording = if not school.plan.has_loads() {
  Wording {
    headline: "There's nothing to power yet",
    detail: "Add a load, or tick one in the list.",
  }
} else if school.plan.goal == :cheapest_system {
  cheapest_system(school.plan, school.sizing.best)
} else if school.ladder is some(ladder) {
  within_budget(school.plan, ladder)
} else {
  Wording {
    headline: "Nothing is on for study",
    detail: "To count study hours, set a load to be on for as long as study lasts.",
  }
}

pub view Answer() {
  <div class="answer" role="status">
    <p class="eyebrow">
      match school.plan.goal {
        :cheapest_system => "The cheapest system that works"
        :fixed_budget => "What {words.money(school.plan.currency, school.plan.budget)} buys"
      }
    </p>
    <h2>{@wording.headline}</h2>
    if not @wording.figure.is_empty() { <p class="figure">{@wording.figure}</p> }
    <p class="detail">{@wording.detail}</p>
  </div>
}

// On a phone the answer is above the forms, so this keeps it in sight while she fills them in.
pub view RunningAnswer() {
  <p class="running-answer" aria-hidden="true">
    <b>{@wording.headline}</b><span>{@wording.figure}</span>
  </p>
}

fn cheapest_system(plan: Plan, best: System?) -> Wording {
  system = best else return nothing_works()
  cloud = through_cloud(plan.weather.cloudy_days)
  Wording {
    headline: words.system(plan.equipment, system),
    figure: words.money(plan.currency, plan.equipment.cost(system)),
    detail: if plan.has_study_loads() {
      "Enough for {words.hours(plan.study_hours)} of study every evening, {cloud}."
    } else {
      "Enough for these loads, {cloud}. None of them is set to be on for study."
    },
  }
}

fn within_budget(plan: Plan, ladder: Ladder) -> Wording {
  hours = ladder.affordable_hours() else return too_little(plan, ladder)
  system = ladder.rung(hours).best else panic("hours that are affordable have a system")
  cost = words.money(plan.currency, plan.equipment.cost(system))
  Wording {
    headline: "{words.hours(hours)} of study every evening",
    figure: words.system(plan.equipment, system),
    detail: "They cost {cost} in all, and last {through_cloud(plan.weather.cloudy_days)}. {next_hour(plan, ladder, hours)}",
  }
}

fn next_hour(plan: Plan, ladder: Ladder, hours: StudyHours) -> Text {
  if hours == max_study_hours { return "That's the longest evening that this page tries." }
  cost = ladder.rung(hours + 1).cost() else return "No small system gives another hour."
  "Another hour needs {words.money(plan.currency, cost - plan.budget)} more in the budget."
}

fn too_little(plan: Plan, ladder: Ladder) -> Wording {
  cost = ladder.rung(1).cost() else return nothing_works()
  Wording {
    headline: "No study hours to count on",
    detail: "One hour needs {words.money(plan.currency, cost - plan.budget)} more in the budget. Try leaving out a load that can wait.",
  }
}

fn nothing_works() -> Wording {
  Wording {
    headline: "No small system is enough",
    detail: "Even {max_panels} panels and {max_sets} sets of batteries fall short. Try larger ones, fewer loads or fewer cloudy days.",
  }
}

fn through_cloud(days: Int) -> Text {
  match days {
    0 => "as long as the sky stays clear"
    1 => "even through a cloudy day"
    else => "even through {days} cloudy days in a row"
  }
}
