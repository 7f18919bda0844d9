// Adds, names and removes quotes, and sees that an entry lands on the quote that it was meant for.
import icons { Icon }
import page
import widgets/toasts
import ./double_press { may_remove }
import ./equipment { Equipment }
import ./fields { Field, refuse }
import ./quote as quotes
import ./quote { Outcome, Quote, max_name_length, max_quotes }
import ./school
import ./undo { wants_undo }

// The open quote as it was when she began an entry that she hasn't finished.
var typed_for: Quote? = none

fn quote_as_seen() -> Quote {
  if @typed_for is some(quote) and quote.id == school.quote.id { quote } else { school.quote }
}

pub fn change_quote(make_change: pure fn(edit Quote)) {
  seen = quote_as_seen()
  var changed = copy seen
  make_change(edit changed)
  explain(school.change(it => quotes.replace(edit it.quotes, seen, changed)))
}

pub fn change_equipment(make_change: pure fn(edit Equipment)) {
  change_quote(it => make_change(edit it.equipment))
}

fn rename(typed: Str) {
  if quotes.read_name(typed) is some(name) {
    change_quote(it => it.name = name)
  } else {
    refuse("Quote name", "1 to {max_name_length} characters long", school.quote.name)
  }
}

fn add() {
  (original, id) = (school.quote, page.uuid())
  outcome = school.change(it => quotes.add_copy(edit it.quotes, original, id))
  if outcome == :done { school.open(id) } else { explain(outcome) }
}

action remove(quote: Quote, position: Size) {
  overlap if running

  removal = school.change(it => quotes.remove(edit it.quotes, quote))
  if removal != :done { return explain(removal) }
  school.open(none)
  if not await wants_undo(quote.name) { return }

  explain(school.change(it => quotes.put_back(edit it.quotes, quote, position)))
  if school.plan.quotes.first_where(it => it.id == quote.id) is some(back)
      and back.name != quote.name {
    toasts.show("Another quote is now called “{quote.name}”, so this one is back as “{back.name}”.")
  }
}

fn explain(outcome: Outcome) {
  match outcome {
    :done => {}
    :name_is_taken => refuse("Quote name", "different from the other quotes'", school.quote.name)
    :no_room => warn("There's no room for it, since a plan holds up to {max_quotes} quotes.")
    :not_as_seen | :only_quote =>
      warn("The quotes were changed in another tab, so please try that again.")
  }
}

fn warn(text: Str) { toasts.show(text, kind: :warning) }

// The children are the rest of the open quote's fields.
pub view QuoteForm(children: view()) {
  live count = school.plan.quotes.size

  task report_dropped_entry {
    run while @typed_for is some(quote) and quote.id != school.quote.id

    @typed_for = none
    explain(:not_as_seen)
  }

  <div class="stack" tabindex="-1">
    <div class="row">
      <button class="small" disabled={@count == max_quotes} on.click={add()}>
        <Icon name={icons.plus}/>"Add a quote"
      </button>
      if @count > 1 {
        <button
          class="small ghost end remove"
          on.click={if may_remove(event) { remove(school.quote, school.position) }}
        >
          <Icon name={icons.trash_2}/>"Remove this quote"
        </button>
      }
    </div>
    if @count == max_quotes {
      <small class="muted">"A plan holds up to {max_quotes} quotes."</small>
    }

    // The key drops an unfinished entry if another quote opens.
    <div
      class="stack"
      key={school.quote.id}
      on.input={@typed_for = quote_as_seen()}
      on.change={@typed_for = none}
      on.focusout={@typed_for = none}
    >
      <Field label="Quote name" text={school.quote.name} on.enter={rename(value)}/>
      children()
    </div>
  </div>
}
