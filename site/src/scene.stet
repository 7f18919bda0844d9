// A picture of the school at the hour that's being looked at, with the system that's on show.
import ./cursor
import ./school
import ./stretch { is_cloudy }
import ./words

type Sky = night | twilight | day
type Lamps = off | lit | on_reserve

table sky_at(hour: Int) -> Sky {
  7..=16             => :day
  5 or 6 or 17 or 18 => :twilight
  else               => :night
}

const stars = [
  (28, 62), (66, 34), (104, 70), (150, 22), (196, 58), (238, 30), (284, 66), (318, 18), (398, 74),
]

const panels_in_row = 12

live hour_of_day = cursor.hour % 24
live is_overcast = is_cloudy(school.plan.weather, cursor.hour / 24)
live is_below_reserve = school.trial.bank.is_below_reserve(cursor.charge)

live is_study_time =
  school.proposal.has_study_loads() and school.sizing.stretch.study.covers(@hour_of_day)

live lamps: Lamps = if not @is_study_time or cursor.charge == 0 {
  :off
} else if @is_below_reserve {
  :on_reserve
} else {
  :lit
}

pub view Scene() {
  <div
    class="scene {sky_at(@hour_of_day).name} lamps-{@lamps.name}"
    class.overcast={@is_overcast}
    aria-hidden="true"
  >
    <svg viewBox="0 0 420 220" preserveAspectRatio="xMidYMax meet">
      <Heavens/>
      <Land/>
      <Schoolhouse/>
      <Panels count={school.trial.system.panels}/>
      <Gauge percent={school.trial.bank.percent(cursor.charge)}/>
    </svg>
    <span class="time">
      "Day {cursor.hour / 24 + 1} · {words.clock(@hour_of_day)}"
      if school.is_what_if {
        " · if you had {words.system(school.proposal.equipment, school.trial.system)}{school.from_quote}"
      }
    </span>
  </div>
}

view Heavens() {
  <g class="stars">
    for (x, y) in stars key x { <circle cx={x} cy={y} r="1.2"/> }
    <path d="M372 22a15 15 0 1 0 13 23a13 13 0 0 1 -13 -23z"/>
  </g>

  // The angle goes on growing from day to day, so that the sun never swings back at midnight.
  <circle class="sun" cx="210" cy="34" r="17" style.rotate="{cursor.hour * 15 - 172}deg"/>
  <g class="clouds">
    for (x, y) in [(10, 66), (132, 40), (232, 70), (330, 46)] key x {
      <path d="M{x} {y}a14 14 0 0 1 12 -21a21 21 0 0 1 39 -6a15 15 0 0 1 22 10a9 9 0 0 1 3 17z"/>
    }
  </g>
}

view Land() {
  <path
    class="hills"
    d="M-200 230V160l110 -22l90 10l40 -38l22 4l16 -14l34 6l40 44l120 -6l90 -8l30 -14l60 24l170 14V230z"
  />
  <path class="ground" d="M-200 230V192Q210 172 620 192V230z"/>
  <g class="baobab">
    <path
      class="trunk"
      d="M36 194q7 -24 4 -48l-16 -16l4 -3l17 12l3 -19h5l3 19l18 -13l3 4l-16 17q-3 24 5 47z"
    />
    <ellipse cx="24" cy="125" rx="19" ry="7"/>
    <ellipse cx="51" cy="115" rx="23" ry="8"/>
    <ellipse cx="78" cy="124" rx="18" ry="7"/>
  </g>
}

view Schoolhouse() {
  <rect class="wall" x="122" y="134" width="264" height="56"/>
  <rect class="plinth" x="118" y="184" width="272" height="8"/>
  <path class="roof" d="M130 94h248l20 43H110z"/>
  <path class="glow" d="M243 192h22l26 28h-74z"/>
  <rect class="window" x="243" y="146" width="22" height="38"/>
  for x in [136, 188, 280, 332] {
    <rect class="window" x={x} y="146" width="40" height="27" rx="1.5"/>
    for seat in [x + 11, x + 29] {
      <path class="pupil" d="M{seat - 7} 173q0 -8 7 -8a4.2 4.2 0 1 1 0.1 0q7 0 7 8z"/>
    }
  }
}

view Panels(count: Int) {
  live rows = count.ceil_div(panels_in_row)
  live columns = count.ceil_div(@rows)
  live height = 32 / @rows

  for panel in 0..count {
    <rect
      class="module"
      x={255 - @columns * 10 + panel % @columns * 20}
      y={100 + panel / @columns * @height}
      width="18"
      height={@height - 2}
      rx="1"
    />
  }
}

view Gauge(percent: Int) {
  <g class="gauge" class.low={@is_below_reserve} transform="translate(334 199)">
    <path class="case" d="M0 0h30v14H0zM32 4v6"/>
    <rect x="2" y="2" width={F64(percent) * 0.26} height="10"/>
    <text x="38" y="11.5">"{percent}%"</text>
  </g>
}
