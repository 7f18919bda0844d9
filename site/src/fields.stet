// The controls that the forms are made of. A typed entry counts once it's finished, by Enter or by
// leaving the field. One that can't be used is put back, so a field never disagrees with the
// answer.
import widgets/toasts
import ./entry
import ./equipment { Money, max_money }
import ./words

pub view Field(label: Str, unit: Str = "", hint: Str = "", text: Str, on.enter: Text, ...input) {
  <div class="field">
    <label>
      <span>{label}</span>
      <span class="input">
        <input aria-label={label} value={text} on.change={on.enter(value)} .../>
        if not unit.is_empty() { <span class="unit">{unit}</span> }
      </span>
    </label>
    if not hint.is_empty() { <small>{hint}</small> }
  </div>
}

pub fn refuse(label: Str, allowed: Str, kept: Str) {
  toasts.show("“{label}” has to be {allowed}, so it's still {kept}.", kind: :error, duration: 10s)
}

pub view WholeField(
  label: Str,
  unit: Str = "",
  hint: Str = "",
  number: Int,
  low: Int = 1,
  high: Int,
  on.enter: Int,
  ...input,
) {
  fn enter(typed: Str) {
    if entry.read_whole(typed, low, high) is some(entered) {
      on.enter(entered)
    } else {
      refuse(label, "a whole number from {low} to {high.with_commas()}", number.with_commas())
    }
  }

  <Field
    label={label}
    unit={unit}
    hint={hint}
    text={number.with_commas()}
    inputmode="numeric"
    on.enter={enter(value)}
    ...
  />
}

// A whole number from 1 to `high`, which may be left blank.
pub view OptionalField(label: Str, unit: Str = "", number: Int?, high: Int, on.enter: Int?) {
  live text = number?.with_commas() else ""

  fn enter(typed: Str) {
    if typed.is_blank() {
      on.enter(none)
    } else if entry.read_whole(typed, 1, high) is some(entered) {
      on.enter(entered)
    } else {
      kept = if number is none { "blank" } else { @text }
      refuse(label, "blank or a whole number from 1 to {high.with_commas()}", kept)
    }
  }

  <Field label={label} unit={unit} text={@text} inputmode="numeric" on.enter={enter(value)}/>
}

pub view MoneyField(label: Str, currency: Str, amount: Money, on.enter: Money) {
  <WholeField
    class="money"
    label={label}
    unit={currency}
    number={amount}
    low={0}
    high={max_money}
    on.enter={on.enter(value)}
  />
}

pub view Slider(label: Str, hint: Str, number: Int, unit: Str = "", on.slide: Int, ...input) {
  <label class="slider">
    <span>{label} <b>"{number}{unit}"</b></span>
    <input type="range" aria-label={label} value={number} on.input={on.slide(value)} .../>
    <small>{hint}</small>
  </label>
}

pub view HourOptions() {
  for hour in 0..24 { <option value="{hour}">{words.clock(hour)}</option> }
}
