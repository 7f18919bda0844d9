// The list of loads. Each is one line until it's opened.
import icons { Icon }
import widgets/menus
import widgets/toasts
import ./equipment { max_watts }
import ./fields { Field, HourOptions, WholeField }
import ./plan { Load, Span, max_count }
import ./school
import ./stretch { hours_of }
import ./words

const common_loads = [
  Load { name: "LED lights", count: 4, watts: 9, is_for_study: true },
  Load { name: "Laptop", count: 1, watts: 45, is_for_study: true, uses_inverter: true },
  Load { name: "Phone chargers", count: 4, watts: 5, own_hours: Span { start: 10, hours: 4 } },
  Load {
    name: "Projector",
    count: 1,
    watts: 200,
    own_hours: Span { start: 10, hours: 2 },
    uses_inverter: true,
  },
  Load { name: "Outside light", count: 1, watts: 10, own_hours: Span { start: 18, hours: 12 } },
  Load { name: "Something else", count: 1, watts: 20 },
]

// The position of the load that's open.
var opened: Int? = none

live study = school.sizing.stretch.study

fn add(load: Load) {
  school.change(it => it.loads.push(load))
  @opened = school.plan.loads.size - 1
}

fn change(position: Int, make_change: pure fn(edit Load)) {
  school.change(it => make_change(edit it.loads[position]))
}

action remove(position: Int) {
  overlap if running

  load = copy school.plan.loads[position]
  school.change(it => _ = it.loads.remove(position))
  @opened = none
  if await toasts.show_with_button("Removed “{load.name}”.", "Undo") {
    school.change(it => it.loads.insert(min(position, it.loads.size), load))
    @opened = none
  }
}

pub view LoadsForm() {
  <div class="stack" tabindex="-1">
    if school.plan.loads.is_empty() {
      <p class="muted">
        "There are no loads yet. Start with the lights that pupils will study by."
      </p>
    }
    <ul class="loads">
      for position, load in school.plan.loads key position {
        <li class.left-out={not load.is_included}>
          <Summary position={position} load={load}/>
          if @opened == position { <Editor position={position} load={load}/> }
        </li>
      }
    </ul>
    <menus.Menu>
      view label() { <Icon name={icons.plus}/>"Add a load" }
      for load in common_loads key load.name {
        <menus.MenuItem on.click={add(load)}>{load.name}</menus.MenuItem>
      }
    </menus.Menu>
  </div>
}

view Summary(position: Int, load: Load) {
  live span = hours_of(load, @study)
  live is_open = @opened == position

  <div class="summary">
    <input
      type="checkbox"
      aria-label="Include {load.name}"
      checked={load.is_included}
      on.change={change(position, it => it.is_included = checked)}
    />
    <button
      class="plain"
      aria-label="Edit {load.name}"
      aria-expanded={@is_open}
      on.click={@opened = if @is_open { none } else { position }}
    >
      <b>{load.name}</b>
      <Icon name={if @is_open { icons.chevron_up } else { icons.pencil }}/>
      <small>
        "{load.count} × {load.watts.with_commas()} W, "
        if load.is_for_study { "during study" } else { {words.span(@span)} }
      </small>
      <small class="energy">
        "{(load.count * load.watts * @span.hours).with_commas()} Wh a day"
      </small>
      <span class="strip" class.for-study={load.is_for_study}>
        for hour in 0..24 { <i class.on={@span.covers(hour)}></i> }
      </span>
    </button>
  </div>
}

view Editor(position: Int, load: Load) {
  fn rename(typed: Str) {
    if not typed.is_blank() { change(position, it => it.name = typed.trim()) }
  }

  <div class="editor pairs">
    <div class="whole-row">
      <Field label="Name" text={load.name} maxlength="40" on.enter={rename(value)}/>
    </div>
    <WholeField
      label="How many"
      number={load.count}
      high={max_count}
      on.enter={change(position, it => it.count = value)}
    />
    <WholeField
      label="Each uses"
      unit="W"
      number={load.watts}
      high={max_watts}
      on.enter={change(position, it => it.watts = value)}
    />
    <label class="whole-row">
      <input
        type="checkbox"
        checked={load.is_for_study}
        on.change={change(position, it => it.is_for_study = checked)}
      />
      "On for as long as study lasts"
    </label>
    if not load.is_for_study { <OwnHours position={position} span={load.own_hours}/> }
    <label class="whole-row">
      <input
        type="checkbox"
        checked={load.uses_inverter}
        on.change={change(position, it => it.uses_inverter = checked)}
      />
      "Needs mains power, from the inverter"
    </label>
    <button class="small ghost" on.click={remove(position)}>
      <Icon name={icons.trash_2}/>"Remove"
    </button>
  </div>
}

view OwnHours(position: Int, span: Span) {
  <label>
    "On from"
    <select value={span.start} on.change={change(position, it => it.own_hours.start = value)}>
      <HourOptions/>
    </select>
  </label>
  <label>
    "On for"
    <select value={span.hours} on.change={change(position, it => it.own_hours.hours = value)}>
      for hours in 1..=24 { <option value="{hours}">{words.hours(hours)}</option> }
    </select>
  </label>
}
