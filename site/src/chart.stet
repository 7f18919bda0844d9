// Draws the battery's charge over the stretch, above the sunshine and the use that explain it.
// The drawings stretch to fit any screen, so their labels are HTML, placed by percentages.
import icons { Icon }
import ./plot
import ./stretch { Stretch, day_count, is_cloudy }
import ./trial { Trial }
import ./words

pub view Chart(stretch: Stretch, trial: Trial, has_study: Bool, hour: Int, on.point: Int) {
  live hours = trial.flows.size

  fn point_at(event: PointerEvent) {
    on.point((event.x / event.width * F64(@hours)).floor().to_int_clamped(0, @hours - 1))
  }

  <div class="chart" on.pointerdown={point_at(event)} on.pointermove={point_at(event)}>
    <ol class="days">
      for day in 0..day_count(stretch.weather) {
        <Day number={day + 1} is_cloudy={is_cloudy(stretch.weather, day)}/>
      }
    </ol>
    <Charge stretch={stretch} trial={trial} has_study={has_study}/>
    <Power trial={trial}/>
    <span
      class="cursor"
      style.left="{F64(hour) * 100.0 / F64(@hours)}%"
      style.width="{100.0 / F64(@hours)}%"
    ></span>
  </div>
}

view Day(number: Int, is_cloudy: Bool) {
  <li class.cloudy={is_cloudy}>
    <Icon name={if is_cloudy { icons.cloud } else { icons.sun }}/>
    <span><span class="word">"Day "</span>"{number}"</span>
    <span class="sr-only">
      if is_cloudy { ", cloudy" } else { ", clear" }
    </span>
  </li>
}

view Charge(stretch: Stretch, trial: Trial, has_study: Bool) {
  live hours = trial.flows.size
  live reserve = trial.bank.reserve
  live line = plot.charge_line(trial)
  live lowest = trial.lowest_moment()

  <div class="plot charge">
    <svg
      viewBox="0 0 {@hours} 100"
      preserveAspectRatio="none"
      role="img"
      aria-label="The battery's charge, which is lowest at {words.moment(@lowest)}"
    >
      <clipPath id="in-reserve">
        <rect y={100 - @reserve} width={@hours} height={@reserve + 5}/>
      </clipPath>
      <rect class="cloud" x="24" width={stretch.weather.cloudy_days * 24} height="100"/>
      for hour in 0..@hours if has_study and stretch.study.covers(hour % 24) {
        <rect class="study" x={hour} width="1" height="100"/>
      }
      for day in 1..day_count(stretch.weather) {
        <line class="midnight" x1={day * 24} x2={day * 24} y2="100"/>
      }
      <polygon class="level" points="0,100 {@line} {@hours},100"/>
      <line class="reserve" x2={@hours} y1={100 - @reserve} y2={100 - @reserve}/>
      <polyline class="line" points={@line}/>
      <polyline class="line too-low" points={@line} clip-path="url(#in-reserve)"/>
    </svg>
    for percent in [0, 50, 100] {
      <span class="tick" style.bottom="{percent}%">"{percent}%"</span>
    }
    // This label keeps to the side that's away from the lowest point's.
    <span
      class="reserve-label"
      class.above={@reserve < 12}
      class.right={@lowest * 5 < @hours * 2}
      style.bottom="{@reserve}%"
    >
      "Reserve {@reserve}%"
    </span>
    <LowestPoint trial={trial} moment={@lowest}/>
  </div>
}

view LowestPoint(trial: Trial, moment: Int) {
  live across = F64(moment) * 100.0 / F64(trial.flows.size)
  live height = plot.height_of_charge(trial, moment)

  <span
    class="lowest"
    class.too-low={trial.verdict == :dips_below_reserve}
    class.leftward={@across > 80.0}
    class.above={@height < 14.0}
    style.left="{@across}%"
    style.bottom="{@height}%"
  >
    <b>"Lowest {trial.lowest_percent()}%"</b>
  </span>
}

view Power(trial: Trial) {
  live peak = max(1000, trial.flows.map(flow => max(flow.made, flow.used)).max() else 0)

  <div class="plot power">
    <svg
      viewBox="0 0 {trial.flows.size} 100"
      preserveAspectRatio="none"
      role="img"
      aria-label="What the panels make and the loads use in each hour"
    >
      <polygon class="made" points={plot.bars(trial.flows.map(flow => Int(flow.made)), @peak)}/>
      <polygon class="used" points={plot.bars(trial.flows.map(flow => Int(flow.used)), @peak)}/>
    </svg>
    <span class="tick" style.bottom="88%">"{words.whole_units(@peak)} W"</span>
  </div>
}
