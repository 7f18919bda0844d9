// The form for the local sunshine, and the cloud to get through.
import ./entry
import ./fields { Field, Slider, refuse }
import ./plan {
  SunHours, Tenths, max_cloudy_days, max_cloudy_percent, max_refill_days, max_sun_hours,
  min_refill_days, min_sun_hours,
}
import ./school
import ./words

pub view WeatherForm() {
  live weather = school.plan.weather

  <div class="stack">
    <Sunshine hours={@weather.sun_hours}/>
    <Slider
      label="Cloudy days in a row"
      hint="The longest grey spell that study has to carry on through."
      number={@weather.cloudy_days}
      min="0"
      max={max_cloudy_days}
      on.slide={school.change(it => it.weather.cloudy_days = value)}
    />
    <Slider
      label="Sun through the cloud"
      hint="What the panels get on a cloudy day, next to a clear one. Heavy rain can mean 10% or less."
      number={@weather.cloudy_percent}
      unit="%"
      min="0"
      max={max_cloudy_percent}
      step="5"
      on.slide={school.change(it => it.weather.cloudy_percent = value)}
    />
    <Slider
      label="Clear days to refill"
      hint="How soon after the cloud the battery has to be ready for more."
      number={@weather.refill_days}
      min={min_refill_days}
      max={max_refill_days}
      on.slide={school.change(it => it.weather.refill_days = value)}
    />
  </div>
}

view Sunshine(hours: SunHours) {
  fn enter(typed: Str) {
    if entry.read_tenths(typed) is some(tenths)
        and SunHours.of(Tenths.units(tenths)) is some(entered) {
      school.change(it => it.weather.sun_hours = entered)
    } else {
      allowed = "from {words.tenths(min_sun_hours)} to {words.tenths(max_sun_hours)} hours"
      refuse("Sunshine on a clear day", allowed, "{hours}")
    }
  }

  <Field
    label="Sunshine on a clear day"
    unit="peak sun hours"
    hint="This is the same number as kWh per m² a day. Use the darkest month of the school year."
    text="{hours}"
    inputmode="decimal"
    on.enter={enter(value)}
  />
}
