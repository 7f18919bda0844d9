// A map of the combinations around the answer, with each one's price and verdict.
import icons { Icon }
import ./equipment { System, max_panels, max_sets }
import ./outlook { Badges, ForHours }
import ./school
import ./trial { Verdict }
import ./words

const nearby_panels = 8
const nearby_sets = 4

live equipment = school.proposal.equipment

// A square that isn't in stock may work too, and cost less than the star's.
live in_stock = if @equipment.stock is none { "" } else { " in stock" }

// That many counts in a row, from 1 to `limit`, with `middle` as near their middle as it can be.
fn counts_around(middle: Int, size: Int, limit: Int) -> List<Int> {
  first = (middle - size / 2).clamp(1, limit - size + 1)
  List.filled_by(size, at => first + at)
}

pub view Comparison() {
  var shows_all = false
  live panel_counts = counts_around(
    school.suggested.panels,
    if @shows_all { max_panels } else { nearby_panels },
    max_panels,
  )
  live set_counts =
    counts_around(school.suggested.sets, if @shows_all { max_sets } else { nearby_sets }, max_sets)

  <section class="panel comparison">
    <header>
      <h2>"Other combinations{school.from_quote}"<ForHours/></h2>
      <button class="small end" on.click={@shows_all = not @shows_all}>
        if @shows_all { "Show the nearest" } else { "Show all {max_panels * max_sets}" }
      </button>
    </header>
    <p>"Each square has a whole system's price. Choose one to follow its battery in the chart."</p>
    <div class="scroller">
      <table aria-label="Prices of combinations">
        <thead>
          <tr>
            <td></td>
            <th class="axis" colspan={@panel_counts.size}>
              <span>"Panels across, batteries down"</span>
            </th>
          </tr>
          <tr>
            <th scope="col" aria-label="Batteries"><Icon name={icons.battery}/></th>
            for panels in @panel_counts { <th scope="col">"{panels}"</th> }
          </tr>
        </thead>
        <tbody>
          for sets in @set_counts {
            <tr>
              <th scope="row">"{sets * @equipment.wiring.set_size()}"</th>
              for panels in @panel_counts { <Square system={System { panels, sets }}/> }
            </tr>
          }
        </tbody>
      </table>
    </div>
    <Legend/>
    <Chosen/>
  </section>
}

view Square(system: System) {
  live rating = school.display.rate(system)
  live price = words.money(school.plan.currency, @rating.cost)
    + (if @rating.is_over_budget { ", over budget" } else { "" })
    + (if @rating.is_in_stock { "" } else { ", not in stock" })

  <td>
    <label
      class="square {@rating.verdict.name}"
      class.best={@rating.is_best}
      class.over-budget={@rating.is_over_budget}
    >
      <input
        type="radio"
        name="combination"
        aria-label="{words.system(@equipment, system)}, {@price}. {words.verdict(@rating.verdict)}"
        checked={school.trial.system == system}
        on.change={school.pick(system)}
      />
      <Icon name={if @rating.is_best { icons.star } else { mark(@rating.verdict) }}/>
      {words.short_number(@rating.cost)}
      if not @rating.is_in_stock { <NotInStock/> }
    </label>
  </td>
}

view NotInStock() { <span class="not-in-stock"><Icon name={icons.ban}/></span> }

table mark(verdict: Verdict) -> icons.Drawing {
  :sufficient         => icons.check
  :dips_below_reserve => icons.x
  :slow_refill        => icons.hourglass
}

view Legend() {
  <ul class="marks">
    <li>
      <span class="square best"><Icon name={icons.star}/></span>"Cheapest{@in_stock} that works"
    </li>
    for verdict in Verdict.all {
      <li>
        <span class="square {verdict.name}"><Icon name={mark(verdict)}/></span>
        {words.verdict(verdict)}
      </li>
    }
    if school.plan.goal == :fixed_budget {
      <li><span class="square over-budget"></span>"Over budget"</li>
    }
    if @equipment.stock is not none { <li><NotInStock/>"Not in stock"</li> }
  </ul>
}

view Chosen() {
  live cost = school.rating.cost

  <p class="chosen">
    <span>
      <b>{words.system(@equipment, school.trial.system)}</b>
      ": {words.money(school.plan.currency, @cost)}"
      if school.sizing.cost() is some(least) and least != @cost {
        ", which is {(@cost - least).abs().with_commas()} "
        if @cost < least { "less" } else { "more" }
        " than the cheapest{@in_stock} that works"
      }
    </span>
    <Badges/>
  </p>
}
