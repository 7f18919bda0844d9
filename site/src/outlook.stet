// How the system that's on show gets through the stretch.
import ./chart { Chart }
import ./cursor
import ./scene { Scene }
import ./school
import ./trial { Trial }
import ./words

pub view Outlook() {
  <section class="panel outlook">
    <header>
      <h2>
        {words.system(school.proposal.equipment, school.trial.system)}
        {school.from_quote}
        if not school.proposal.counts_study_hours() { ", hour by hour" }
        <ForHours/>
      </h2>
      <Badges/>
      if school.sizing.best() is some(best) and best != school.trial.system {
        <button class="link end" on.click={school.pick(best)}>"Back to the cheapest"</button>
      }
    </header>
    <p class="finding">{finding(school.trial, school.plan.weather.refill_days)}</p>
    // On a phone the picture at the top is out of sight by now.
    <div class="beside-chart"><Scene/></div>
    <Chart
      stretch={school.sizing.stretch}
      trial={school.trial}
      has_study={school.proposal.has_study_loads()}
      hour={cursor.hour}
      on.point={if not cursor.is_playing { cursor.move_to(value) }}
    />
    <cursor.Controls/>
  </section>
}

// Ends the heading of a panel that has a verdict. With a budget, that may be for other hours than
// the headline's.
pub view ForHours() {
  if school.proposal.counts_study_hours() { ", for {words.hours(school.display.hours)} of study" }
}

pub view Badges() {
  live verdict = school.rating.verdict

  <span class="badges">
    <span
      class="badge"
      class.success={@verdict == :sufficient}
      class.warning={@verdict == :slow_refill}
      class.danger={@verdict == :dips_below_reserve}
    >
      {words.verdict(@verdict)}
    </span>
    if school.rating.is_over_budget {
      <span class="badge danger">"Over budget"</span>
    }
    if not school.rating.is_in_stock { <span class="badge danger">"Not in stock"</span> }
  </span>
}

fn finding(trial: Trial, refill_days: Int) -> Text {
  (lowest, reserve) = (trial.lowest_percent(), trial.bank.reserve)
  if trial.first_dip() is some(dip) {
    return "The battery is below its {reserve}% reserve by {words.moment(dip)}, and falls to {lowest}%."
  }

  wait = words.clear_days(refill_days)
  if trial.verdict == :slow_refill {
    return "The battery keeps its reserve this time, but isn't back to normal after {wait}. It would meet the next cloud with less."
  }

  "The battery is lowest at {words.moment(trial.lowest_moment())}, with {lowest}% left, and is back to normal within {wait}."
}
