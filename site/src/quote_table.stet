// The quotes side by side, with the winner marked. Choosing a row opens its quote.
import fields as records
import extra/data_table
import ./quote { Quote }
import ./saving { best_saving }
import ./school
import ./standings { Standing, standing }
import ./words

// The table is given only the quotes' places, and each cell looks up its own figures.
data QuoteRow { position: Size }
QuoteRow is records.Fields

live rows = List.filled_by(school.plan.quotes.size, position => QuoteRow { position })

live columns = {
  var shown: List<data_table.Column> = [
    column("name", "Quote"),
    column("system", "System"),
    column("price", "Price"),
    match school.plan.goal {
      :cheapest_system => column("extra", "Against the winner")
      :fixed_budget => column("hours", "Study")
    },
  ]

  if school.plan.quotes.any(quote => quote.battery_life is not none) {
    shown.push(column("ten_years", "Over ten years"))
  }

  shown
}

fn column(field: Str, label: Str) -> data_table.Column {
  data_table.column(field, label, sortable: false, has_data: false)
}

pub view QuoteTable() {
  if school.plan.quotes.size > 1 and school.headline is not (:no_loads | :no_study_loads) {
    <Quotes/>
  }
}

view Quotes() {
  live quotes = data_table.table(@rows, row => "{row.position}", @columns)

  <section class="panel quotes">
    <header><h2>"Your quotes"</h2></header>
    <p class="hint">"Choose one to look at it or change it."</p>
    <data_table.Table table={@quotes} label="Quotes">
      view cell(row, field) {
        if school.plan.quotes.get(row.position) is some(quote) {
          <Cell quote={quote} standing={standing(school.contest, row.position)} field={field}/>
        }
      }
    </data_table.Table>
    if best_saving(school.contest) is some(saving) {
      quote = school.plan.quotes[saving.offer.position]
      <p class="saving">
        "Over ten years, "
        <b>"{words.system(quote.equipment, saving.offer.system)} from {quote.name}"</b>
        " save {money(saving.amount)} against the winner. "
        "That system costs {money(saving.offer.cost)} to buy."
      </p>
    }
  </section>
}

view Cell(quote: Quote, standing: Standing, field: Str) {
  match field {
    "name" => <Name quote={quote} is_winner={standing.is_winner}/>
    "system" => if standing.offer is some(offer) {
      {words.system(quote.equipment, offer.system)}
    } else if standing.advice is :blocked(obstacle) {
      {words.obstacle(obstacle)}
    }
    "price" => if standing.offer is some(offer) { <b class="price"><Amount of={offer.cost}/></b> }
    "extra" => if standing.extra is some(extra) and not standing.is_winner {
      if extra == 0 { "The same price" } else { <span><Amount of={extra}/>" more"</span> }
    }
    "ten_years" => if standing.ten_year_cost is some(cost) { <Amount of={cost}/> }
    else => match standing.advice {
      :affords(hours, _, _) => "{words.hours(hours)}"
      :too_little(shortfall) => <span>"One hour needs " <Amount of={shortfall}/> " more"</span>
      else => {}
    }
  }
}

view Name(quote: Quote, is_winner: Bool) {
  <div class="name">
    <button
      class="plain row-link"
      aria-label="Open {quote.name}"
      aria-current={quote.id == school.quote.id}
      on.click={school.open(quote.id)}
    >
      {quote.name}
    </button>
    if is_winner { <span class="badge success">"Winner"</span> }
    if words.example_prices(quote.equipment) is some(note) { <small class="muted">{note}</small> }
  </div>
}

view Amount(of: Int) { <span class="amount">{money(of)}</span> }

fn money(amount: Int) -> Text { words.money(school.plan.currency, amount) }
