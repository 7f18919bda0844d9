// What each length of study costs, as bars against the budget.
import ./budget { Ladder }
import ./plan { StudyHours, max_study_hours }
import ./school
import ./words

live budget = school.plan.budget

pub view Prices(ladder: Ladder) {
  live costs = List.filled_by(max_study_hours, at => ladder.rung(at + 1).cost())
  live tallest = max(max(1, @budget), @costs.map(cost => cost else 0).max() else 0)
  live short_hours = List
    .filled_by(max_study_hours, at => at + 1)
    .filter(hours => ladder.rung(hours).is_short_of_stock)

  <section class="panel">
    <header><h2>"What each hour of study costs{school.from_quote}"</h2></header>
    if @costs.all(cost => cost is none) {
      if @short_hours.has(1) {
        <p>"Too few batteries{school.from_quote} are in stock for even one hour of study."</p>
      } else {
        <p>"No small system{school.from_quote} is enough for even one hour of study."</p>
      }
    } else {
      <p>"The dashed line is your budget. Choose a bar to see the system that it takes."</p>
      <div class="bars" style.--budget={F64(@budget) / F64(@tallest)}>
        for at, cost in @costs key at {
          <Bar
            hours={at + 1}
            cost={cost}
            is_short_of_stock={@short_hours.has(at + 1)}
            tallest={@tallest}
          />
        }
      </div>
      if @short_hours.first() is some(hours) {
        <small class="muted">"Too few batteries are in stock for {words.hours(hours)}."</small>
      }
    }
  </section>
}

view Bar(hours: StudyHours, cost: Int?, is_short_of_stock: Bool, tallest: Int) {
  live is_affordable = cost is some(amount) and amount <= @budget
  live description = if is_short_of_stock {
    "too few batteries are in stock"
  } else {
    describe(cost, school.plan.currency, @is_affordable)
  }

  <button
    class="plain bar"
    class.affordable={@is_affordable}
    aria-label="{words.hours(hours)}: {@description}"
    aria-pressed={school.sizing.stretch.study.hours == hours}
    on.click={school.pick_hours(hours)}
  >
    <span class="track">
      if cost is some(amount) {
        <span class="fill" style.height="{F64(amount) * 100.0 / F64(tallest)}%"></span>
      }
    </span>
    <b>"{hours} h"</b>
    <small>
      if cost is some(amount) { {words.short_number(amount)} } else { "none" }
    </small>
  </button>
}

fn describe(cost: Int?, currency: Str, is_affordable: Bool) -> Text {
  price = words.money(currency, cost else return "no small system is enough")
  if is_affordable { price } else { "{price}, over budget" }
}
