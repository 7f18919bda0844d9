// The column in which the plan is entered.
import icons { Icon }
import widgets/tabs
import ./answer { RunningAnswer }
import ./equipment_form { EquipmentForm }
import ./fields { HourOptions, MoneyField }
import ./loads_form { LoadsForm }
import ./plan { Goal, max_study_hours }
import ./school
import ./weather_form { WeatherForm }
import ./words

table Part  | label: Str  | icon: icons.Drawing {
  loads     | "Loads"     | icons.lamp_ceiling
  weather   | "Weather"   | icons.cloud_sun
  equipment | "Equipment" | icons.battery_charging
}

pub view Planner() {
  var part = Part.loads

  <section class="panel planner">
    <header><h2>"Your school"</h2></header>
    if school.is_unreadable {
      <p class="alert warning" role="alert">
        "Your saved plan couldn't be read, so this is the example school."
      </p>
    }
    <div class="segmented" role="group" aria-label="What to work out">
      <GoalButton goal={:cheapest_system} label="Find the cheapest"/>
      <GoalButton goal={:fixed_budget} label="I have a budget"/>
    </div>
    <Study/>
    <tabs.Tabs
      id="parts"
      aria-label="Parts of the plan"
      items={Part.all}
      selected={@part}
      on.select={@part = value}
    >
      view label(tab) { <Icon name={tab.icon}/>{tab.label} }
    </tabs.Tabs>
    <tabs.Panel id="parts">
      match @part {
        :loads => <LoadsForm/>
        :weather => <WeatherForm/>
        :equipment => <EquipmentForm/>
      }
    </tabs.Panel>
    if words.example_prices(school.proposal.equipment) is some(note) {
      <small class="muted">
        if school.plan.quotes.size > 1 { "{school.quote.name}. " }
        "{note} Enter yours under Equipment."
      </small>
    }
    <RunningAnswer/>
  </section>
}

view GoalButton(goal: Goal, label: Str) {
  <button aria-pressed={school.plan.goal == goal} on.click={school.set_goal(goal)}>{label}</button>
}

view Study() {
  <div class="pairs">
    <label>
      "Study starts at"
      <select
        value={school.plan.study_start}
        on.change={school.change(it => it.study_start = value)}
      >
        <HourOptions/>
      </select>
    </label>
    match school.plan.goal {
      :cheapest_system => <StudyLength/>
      :fixed_budget => <MoneyField
        label="Budget"
        currency={school.plan.currency}
        amount={school.plan.budget}
        on.enter={school.set_budget(value)}
      />
    }
  </div>
}

view StudyLength() {
  <label>
    "Study lasts"
    <select value={school.plan.study_hours} on.change={school.change(it => it.study_hours = value)}>
      for hours in 1..=max_study_hours { <option value="{hours}">{words.hours(hours)}</option> }
    </select>
  </label>
}
