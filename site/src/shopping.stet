// What to buy for the system that's on show, and what to tell the supplier.
import ./outlook { Badges, ForHours }
import ./school
import ./stretch { hours_of }
import ./words

live equipment = school.proposal.equipment
live system = school.trial.system

pub view ShoppingList() {
  live order = school.display.order(@system)
  live volts = @equipment.wiring.system.volts
  live array_watts = @order.panels.count * @equipment.panel_watts

  <section class="panel shopping">
    <header><h2>"Shopping list{school.from_quote}"<ForHours/></h2><Badges/></header>
    if school.is_what_if {
      <p>"This list is only a what-if. It isn't the answer at the top of the page."</p>
    }
    <ul class="list">
      <Item
        name="{words.panels(@order.panels.count)} of {@equipment.panel_watts.with_commas()} W"
        note="{@array_watts.with_commas()} W in all, at {@equipment.panel_price.with_commas()} each"
        cost={@order.panels.cost}
      />
      <Item
        name="{words.batteries(@order.batteries.count)} of {@equipment.wiring.battery.volts} V, {@equipment.battery_amp_hours.with_commas()} Ah"
        note="{@system.sets.with_noun("set", "sets")} of {@equipment.wiring.set_size()} for {@volts} V, holding {words.whole_units(school.trial.bank.capacity)} Wh, at {@equipment.battery_price.with_commas()} each"
        cost={@order.batteries.cost}
      />
      <Item
        name="Other costs"
        note="Ask for parts that can take {@array_watts.with_commas()} W of panels at {@volts} V, and {words.whole_units(@order.peak)} W of loads at once"
        cost={@order.other_costs}
      />
      <li class="total">
        <div>"Total"</div><b>{words.money(school.plan.currency, @order.total)}</b>
      </li>
    </ul>
    if @order.ten_year_cost is some(cost) and school.quote.battery_life is some(life) {
      <p class="ten-years">
        "Over ten years it costs " <b>{words.money(school.plan.currency, cost)}</b>
        ", with batteries that last {words.years(life)}."
      </p>
    }
    if school.proposal.needs_inverter() {
      <p class="alert warning">
        "The sizing counts on the inverter being switched off whenever the loads that need it are "
        "off. If it stays on, you must add what it uses while idle as a load."
      </p>
    }
    if words.example_prices(@equipment) is some(note) { <small class="muted">{note}</small> }
  </section>
}

view Item(name: Str, note: Str, cost: Int) {
  <li><div><span>{name}</span><small>{note}</small></div><b>{cost.with_commas()}</b></li>
}

// On paper there are no forms, so this says what the answer was worked out from.
pub view Basis() {
  live weather = school.plan.weather

  <section class="panel basis">
    <header><h2>"What this plan counts on"</h2></header>
    <ul>
      for i, load in school.plan.loads if load.is_included key i {
        <li>
          "{load.name}: {load.count} × {load.watts.with_commas()} W, "
          {words.span(hours_of(load, school.sizing.stretch.study))}
          if load.uses_inverter { ", from the inverter" }
        </li>
      }
      <li>
        "{@weather.sun_hours} peak sun hours, and {@weather.cloudy_percent}% of that for "
        "{words.cloudy_days(@weather.cloudy_days)}, with {words.clear_days(@weather.refill_days)} to refill"
      </li>
      <li>
        "A reserve of {@equipment.reserve}%, and losses of {@equipment.charging_loss}% in charging, "
        "{@equipment.panel_loss}% at the panels and {@equipment.inverter_loss}% in the inverter"
        if school.plan.quotes.size > 1 { ", as in {school.quote.name}" }
      </li>
      if @equipment.stock is some(stock) {
        <li>"{words.batteries(stock)} in stock{school.from_quote}"</li>
      }
    </ul>
  </section>
}
