// What each length of study costs, as bars against the budget.
import ./school
import ./sizing { Sizing }
import ./words

live budget = school.plan.budget
live rungs = school.ladder.rungs

pub view Prices() {
  live dearest = @rungs.filter_map(sizing => sizing.cost()).max()
  live tallest = max(max(1, @budget), @dearest else 0)

  <section class="panel">
    <header><h2>"What each hour of study costs{school.from_quote}"</h2></header>
    if @dearest is none and @rungs[0].finding is :blocked(obstacle) {
      <p>"{words.obstacle(obstacle, source: school.from_quote)} for even one hour of study."</p>
    } else {
      <p>"The dashed line is your budget. Choose a bar to see the system that it takes."</p>
      <div class="bars" style.--budget={F64(@budget) / F64(@tallest)}>
        for at, sizing in @rungs key at {
          <Bar sizing={sizing} tallest={@tallest}/>
        }
      </div>
      if @rungs.first_where(it => it.finding == :blocked(:short_of_stock)) is some(short) {
        <small class="muted">
          "{words.obstacle(:short_of_stock)} for {words.hours(short.stretch.study.hours)}."
        </small>
      }
    }
  </section>
}

view Bar(sizing: Sizing, tallest: Int) {
  live hours = sizing.stretch.study.hours
  live cost = sizing.cost()
  live is_affordable = @cost is some(amount) and amount <= @budget

  <button
    class="plain bar"
    class.affordable={@is_affordable}
    aria-label="{words.hours(@hours)}: {describe(sizing, school.plan.currency, @is_affordable)}"
    aria-pressed={school.display.hours == @hours}
    on.click={school.pick_hours(@hours)}
  >
    <span class="track">
      if @cost is some(amount) {
        <span class="fill" style.height="{F64(amount) * 100.0 / F64(tallest)}%"></span>
      }
    </span>
    <b>"{@hours} h"</b>
    <small>
      if @cost is some(amount) { {words.short_number(amount)} } else { "none" }
    </small>
  </button>
}

fn describe(sizing: Sizing, currency: Str, is_affordable: Bool) -> Text {
  match sizing.finding {
    :found(system) => {
      price = words.money(currency, sizing.stretch.equipment.cost(system))
      if is_affordable { price } else { "{price}, over budget" }
    }
    :blocked(obstacle) => words.obstacle(obstacle).lower_ascii()
  }
}
