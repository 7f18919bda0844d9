// The form for the quote that's open, and for the losses along the way.
import ./battery { Loss, max_loss, max_reserve }
import ./equipment {
  BatteryVoltage, SystemVoltage, Wiring, can_wire, max_amp_hours, max_stock, max_watts,
}
import ./fields { Field, MoneyField, OptionalField, WholeField }
import ./quote { max_battery_life }
import ./quote_form { QuoteForm, change_equipment, change_quote }
import ./school
import ./words

live equipment = school.proposal.equipment
live currency = school.plan.currency

pub view EquipmentForm() {
  <QuoteForm>
    <Panel/>
    <Battery/>
    <fieldset class="pairs">
      <legend>"Everything else"</legend>
      <Field
        label="Currency"
        hint={if school.plan.quotes.size > 1 { "The same for every quote." } else { "" }}
        text={@currency}
        maxlength="8"
        on.enter={school.change(it => it.currency = value.trim())}
      />
      <MoneyField
        label="Other costs"
        currency={@currency}
        amount={@equipment.other_costs}
        on.enter={change_equipment(it => it.other_costs = value)}
      />
      <small>"The charge controller, inverter, cables, lamps and labour."</small>
    </fieldset>
    <Losses/>
  </QuoteForm>
}

view Panel() {
  <fieldset class="pairs">
    <legend>"One panel"</legend>
    <WholeField
      label="Panel size"
      unit="W"
      number={@equipment.panel_watts}
      high={max_watts}
      on.enter={change_equipment(it => it.panel_watts = value)}
    />
    <MoneyField
      label="Panel price"
      currency={@currency}
      amount={@equipment.panel_price}
      on.enter={change_equipment(it => it.panel_price = value)}
    />
  </fieldset>
}

view Battery() {
  <fieldset class="pairs">
    <legend>"One battery"</legend>
    <WholeField
      label="Battery size"
      unit="Ah"
      number={@equipment.battery_amp_hours}
      high={max_amp_hours}
      on.enter={change_equipment(it => it.battery_amp_hours = value)}
    />
    <MoneyField
      label="Battery price"
      currency={@currency}
      amount={@equipment.battery_price}
      on.enter={change_equipment(it => it.battery_price = value)}
    />
    <Voltages wiring={@equipment.wiring}/>
    <OptionalField
      label="Battery life"
      unit="years"
      number={school.quote.battery_life}
      high={max_battery_life}
      on.enter={change_quote(it => it.battery_life = value)}
    />
    <OptionalField
      label="Batteries in stock"
      number={@equipment.stock}
      high={max_stock}
      on.enter={change_equipment(it => it.stock = value)}
    />
    <small>
      "Battery life is optional. It gives the cost over ten years, which doesn't pick the winner. "
      "Leave the stock blank if the supplier has as many batteries as you need."
    </small>
  </fieldset>
}

view Voltages(wiring: Wiring) {
  <label>
    "Battery voltage"
    <select value={wiring.battery} on.change={rewire(wiring.system, value)}>
      for voltage in BatteryVoltage.all {
        <option value={voltage.name} disabled={not can_wire(wiring.system, voltage)}>
          "{voltage.volts} V"
        </option>
      }
    </select>
  </label>
  <label>
    "System voltage"
    <select value={wiring.system} on.change={rewire(value, wiring.battery)}>
      for voltage in SystemVoltage.all {
        <option value={voltage.name} disabled={not can_wire(voltage, wiring.battery)}>
          "{voltage.volts} V"
        </option>
      }
    </select>
  </label>
  <small>
    "A complete set is {words.batteries(wiring.set_size())}. "
    "A battery's voltage can't be above the system's."
  </small>
}

fn rewire(system: SystemVoltage, battery: BatteryVoltage) {
  if can_wire(system, battery) {
    change_equipment(it => it.wiring = Wiring { system, battery })
  }
}

view Losses() {
  <fieldset class="pairs">
    <legend>"Reserve and losses"</legend>
    <WholeField
      label="Reserve"
      unit="%"
      hint="Never used. About 50 for lead-acid, 20 for lithium."
      number={@equipment.reserve}
      high={max_reserve}
      on.enter={change_equipment(it => it.reserve = value)}
    />
    <LossField
      label="Charging loss"
      hint="About 15 for lead-acid, 5 for lithium."
      loss={@equipment.charging_loss}
      on.enter={change_equipment(it => it.charging_loss = value)}
    />
    <LossField
      label="Panel loss"
      hint="Heat, dust, cables and the controller."
      loss={@equipment.panel_loss}
      on.enter={change_equipment(it => it.panel_loss = value)}
    />
    <LossField
      label="Inverter loss"
      hint="Only for loads that need mains power."
      loss={@equipment.inverter_loss}
      on.enter={change_equipment(it => it.inverter_loss = value)}
    />
  </fieldset>
}

view LossField(label: Str, hint: Str, loss: Loss, on.enter: Loss) {
  <WholeField
    label={label}
    unit="%"
    hint={hint}
    number={loss}
    high={max_loss}
    on.enter={on.enter(value)}
  />
}
