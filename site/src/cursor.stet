// The hour of the stretch that's being looked at, which can be chosen or played through.
import icons { Icon }
import ./school
import ./words

const time_per_hour = 140ms

var chosen: Int? = none
pub var is_playing = false

live last_hour = school.trial.flows.size - 1

// Until an hour is chosen, it's the middle of study on the last cloudy day.
live hardest_evening = {
  stretch = school.sizing.stretch
  stretch.weather.cloudy_days * 24 + stretch.study.start + stretch.study.hours / 2
}

// The stretch may have got shorter since the hour was chosen.
pub live hour = (@chosen else @hardest_evening).clamp(0, @last_hour)

// The charge at the end of that hour.
pub live charge = school.trial.charges[@hour + 1]

pub fn move_to(new_hour: Int) { (@chosen, @is_playing) = (new_hour, false) }

task play {
  run while @is_playing

  @chosen = 0
  while @hour < @last_hour {
    await sleep(time_per_hour)
    @chosen = @hour + 1
  }

  @is_playing = false
}

pub view Controls() {
  live flow = school.trial.flows[@hour]
  live when = "Day {@hour / 24 + 1}, {words.clock(@hour % 24)} to {words.clock(@hour % 24 + 1)}"

  <div class="controls">
    <button
      class="icon primary"
      aria-label={if @is_playing { "Stop" } else { "Play the days" }}
      on.click={@is_playing = not @is_playing}
    >
      <Icon name={if @is_playing { icons.square } else { icons.play }}/>
    </button>
    <input
      type="range"
      aria-label="Hour"
      aria-valuetext={@when}
      min="0"
      max={@last_hour}
      value={@hour}
      on.input={move_to(value)}
    />
  </div>
  <ul class="readout">
    <li class="when">{@when}</li>
    <li class="key-made">"Panels make " <b>"{words.whole_units(@flow.made)} W"</b></li>
    <li class="key-used">"Loads use " <b>"{words.whole_units(@flow.used)} W"</b></li>
    <li class="key-charge">"Battery " <b>"{school.trial.bank.percent(@charge)}%"</b></li>
    <li class="key-study">"Study hours"</li>
  </ul>
}
