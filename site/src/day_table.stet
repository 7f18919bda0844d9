// The chart's days, as figures.
import fields as records
import extra/data_table
import ./ledger
import ./school
import ./stretch { day_count, is_cloudy }
import ./trial { Trial }
import ./words

data DayRow { day: Int, made: Int, used: Int, lost: Int, spare: Int, unmet: Int, lowest: Int }
DayRow is records.Fields

live rows = List.filled_by(day_count(school.plan.weather), day => row_for(school.trial, day))

fn row_for(trial: Trial, day: Int) -> DayRow {
  account = ledger.account_for_day(trial, day)
  DayRow {
    day,
    made: account.made,
    used: account.used,
    lost: account.lost_in_charging,
    spare: account.spare,
    unmet: account.unmet,
    lowest: ledger.lowest_percent_of_day(trial, day),
  }
}

const columns = [
  data_table.column("day", "Day"),
  data_table.column("made", "Panels make"),
  data_table.column("used", "Loads use"),
  data_table.column("lost", "Lost in charging"),
  data_table.column("spare", "Spare sun"),
  data_table.column("unmet", "Unmet"),
  data_table.column("lowest", "Lowest"),
]

pub view DayTable() {
  var is_open = false

  <section class="panel day-table">
    <header>
      <h2>"Where the energy goes"</h2>
      <button class="small end" aria-expanded={@is_open} on.click={@is_open = not @is_open}>
        if @is_open { "Hide the days" } else { "Show each day" }
      </button>
    </header>
    if @is_open { <Days/> }
  </section>
}

view Days() {
  live days = data_table.table(@rows, row => "{row.day}", columns, default_sort: "day")

  <p class="muted">
    "In watt-hours, with the inverter's loss counted as use. "
    "Sun is spare when the battery is full, and loads are unmet when it's empty."
  </p>
  <data_table.Table table={@days} label="Energy on each day" cards={false} class="pin-first">
    view cell(row, field) { <Cell row={row} field={field}/> }
  </data_table.Table>
}

view Cell(row: DayRow, field: Str) {
  match field {
    "day" => "{row.day + 1}, {if is_cloudy(school.plan.weather, row.day) { "cloudy" } else { "clear" }}"
    "made" => "{words.whole_units(row.made)}"
    "used" => "{words.whole_units(row.used)}"
    "lost" => "{words.whole_units(row.lost)}"
    "spare" => "{words.whole_units(row.spare)}"
    "unmet" => "{words.whole_units(row.unmet)}"
    else => <b class.danger={row.lowest < school.trial.bank.reserve}>"{row.lowest}%"</b>
  }
}
