// The list of loads. Each is one line until it's opened.
import icons { Icon }
import widgets/menus
import widgets/toasts
import ./double_press { may_remove }
import ./equipment { max_watts }
import ./fields { Field, HourOptions, WholeField }
import ./plan { Load, Row, Span, max_count }
import ./school
import ./stretch { hours_of }
import ./undo { wants_undo }
import ./words

const common_loads = [
  Load { name: "LED lights", count: 4, watts: 9, is_for_study: true },
  Load { name: "Laptop", count: 1, watts: 45, is_for_study: true, uses_inverter: true },
  Load { name: "Phone chargers", count: 4, watts: 5, own_hours: Span { start: 10, hours: 4 } },
  Load {
    name: "Projector",
    count: 1,
    watts: 200,
    own_hours: Span { start: 10, hours: 2 },
    uses_inverter: true,
  },
  Load { name: "Outside light", count: 1, watts: 10, own_hours: Span { start: 18, hours: 12 } },
  Load { name: "Something else", count: 1, watts: 20 },
]

// The row that's open. It closes by itself if another tab moves or changes its load.
var opened: Row? = none

live study = school.sizing.stretch.study

fn add(load: Load) {
  school.change(it => it.loads.push(load))
  @opened = Row { position: school.plan.loads.size - 1, load }
}

fn change(row: Row, make_change: pure fn(edit Load)) {
  var load = copy row.load
  make_change(edit load)
  if not school.change(it => it.replace_load(row, load)) { return ask_again() }
  if @opened == row { @opened = Row { ..row, load } }
}

action remove(row: Row) {
  overlap if running

  if not school.change(it => it.remove_load(row)) { return ask_again() }
  @opened = none
  if await wants_undo(row.load.name) {
    school.change(it => it.loads.insert(min(row.position, it.loads.size), row.load))
    @opened = none
  }
}

fn ask_again() {
  toasts.show("The loads were changed in another tab, so please try that again.", kind: :warning)
}

pub view LoadsForm() {
  <div class="stack" tabindex="-1">
    if school.plan.loads.is_empty() {
      <p class="muted">
        "There are no loads yet. Start with the lights that pupils will study by."
      </p>
    }
    <ul class="loads">
      for position, load in school.plan.loads key position {
        row = Row { position, load }
        <li class.left-out={not load.is_included}>
          <Summary row={row}/>
          if @opened == row { <Editor row={row}/> }
        </li>
      }
    </ul>
    <menus.Menu>
      view label() { <Icon name={icons.plus}/>"Add a load" }
      for load in common_loads key load.name {
        <menus.MenuItem on.click={add(load)}>{load.name}</menus.MenuItem>
      }
    </menus.Menu>
  </div>
}

view Summary(row: Row) {
  live span = hours_of(row.load, @study)
  live is_open = @opened == row

  <div class="summary">
    <input
      type="checkbox"
      aria-label="Include {row.load.name}"
      checked={row.load.is_included}
      on.change={change(row, it => it.is_included = checked)}
    />
    <button
      class="plain"
      aria-label="Edit {row.load.name}"
      aria-expanded={@is_open}
      on.click={@opened = if @is_open { none } else { row }}
    >
      <b>{row.load.name}</b>
      <Icon name={if @is_open { icons.chevron_up } else { icons.pencil }}/>
      <small>
        "{row.load.count} × {row.load.watts.with_commas()} W, "
        if row.load.is_for_study { "during study" } else { {words.span(@span)} }
      </small>
      <small class="energy">
        "{(row.load.count * row.load.watts * @span.hours).with_commas()} Wh a day"
      </small>
      <span class="strip" class.for-study={row.load.is_for_study}>
        for hour in 0..24 { <i class.on={@span.covers(hour)}></i> }
      </span>
    </button>
  </div>
}

view Editor(row: Row) {
  fn rename(typed: Str) {
    if not typed.is_blank() { change(row, it => it.name = typed.trim()) }
  }

  <div class="editor pairs">
    <div class="whole-row">
      <Field label="Name" text={row.load.name} maxlength="40" on.enter={rename(value)}/>
    </div>
    <WholeField
      label="How many"
      number={row.load.count}
      high={max_count}
      on.enter={change(row, it => it.count = value)}
    />
    <WholeField
      label="Each uses"
      unit="W"
      number={row.load.watts}
      high={max_watts}
      on.enter={change(row, it => it.watts = value)}
    />
    <label class="whole-row">
      <input
        type="checkbox"
        checked={row.load.is_for_study}
        on.change={change(row, it => it.is_for_study = checked)}
      />
      "On for as long as study lasts"
    </label>
    if not row.load.is_for_study { <OwnHours row={row}/> }
    <label class="whole-row">
      <input
        type="checkbox"
        checked={row.load.uses_inverter}
        on.change={change(row, it => it.uses_inverter = checked)}
      />
      "Needs mains power, from the inverter"
    </label>
    <button class="small ghost" on.click={if may_remove(event) { remove(row) }}>
      <Icon name={icons.trash_2}/>"Remove"
    </button>
  </div>
}

view OwnHours(row: Row) {
  live span = row.load.own_hours

  <label>
    "On from"
    <select value={@span.start} on.change={change(row, it => it.own_hours.start = value)}>
      <HourOptions/>
    </select>
  </label>
  <label>
    "On for"
    <select value={@span.hours} on.change={change(row, it => it.own_hours.hours = value)}>
      for hours in 1..=24 { <option value="{hours}">{words.hours(hours)}</option> }
    </select>
  </label>
}
