// A supplier's quote, and the rules for a plan's list of them.
import json { Json }
import unicode
import ./equipment { Equipment, System }

pub const max_quotes = 4
pub const max_name_length = 30
pub const max_battery_life = 20

pub type Name = Text where 1 <= it.char_count() <= max_name_length and unicode.trim(it) == it

pub type Years = Int where 1 <= it <= max_battery_life

// The id tells a quote from the others, however another tab renames or moves it.
pub data Quote is Json { id: Text, name: Name, equipment: Equipment, battery_life: Years? = none }

pub fn Quote.ten_year_cost(self, system: System) -> Int? {
  claim (result is none) == (@battery_life is none)

  // The harm to rule out is a figure that flatters: it's never less than the price.
  claim if result is some(cost) { cost >= @equipment.cost(system) }

  // All the batteries are bought again in each year that they wear out, but not in the tenth.
  claim if @battery_life is some(life) {
    purchases = [1, 2, 3, 4, 5, 6, 7, 8, 9].count(year => year % life == 0)
    result
      == @equipment.cost(system)
        + purchases * @equipment.batteries(system) * @equipment.battery_price
  }

  years = try @battery_life
  replacements = 9 / years
  prove [1, 2, 3, 4, 5, 6, 7, 8, 9].count(year => year % years == 0) == replacements
  @equipment.cost(system) + replacements * @equipment.batteries(system) * @equipment.battery_price
}

pub type Quotes = List<Quote> where 1 <= it.size <= max_quotes and are_distinct(it)

fn are_distinct(quotes: [Quote]) -> Bool {
  for later, quote in quotes {
    if quotes[..later].any(other => other.id == quote.id or other.name == quote.name) {
      return false
    }
  }

  true
}

// The quotes that a plan begins with.
pub fn only(equipment: Equipment) -> Quotes { [Quote { id: "first", name: "Quote 1", equipment }] }

pub fn read_name(typed: Str) -> Name? { Name.of("{unicode.trim(typed)}") }

// How a change to the list ends. One that isn't `done` changes nothing.
pub type Outcome = done | not_as_seen | name_is_taken | no_room | only_quote

// `seen` is the quote as she saw it. Another tab may have moved, changed or removed it since.
pub fn replace(edit quotes: Quotes, seen: Quote, changed: Quote) -> Outcome {
  require changed.id == seen.id

  spec before = old quotes
  spec is_taken = any other in before { other != seen and other.name == changed.name }
  claim never panics
  claim (result == :done) == (before.has(seen) and not is_taken)
  claim quotes.size == before.size and every at, other in before {
    quotes[at] == if result == :done and other == seen { changed } else { other }
  }

  position = quotes.find(seen) else return :not_as_seen
  if quotes.any(other => other.id != seen.id and other.name == changed.name) {
    return :name_is_taken
  }

  quotes[position] = changed
  :done
}

pub fn remove(edit quotes: Quotes, seen: Quote) -> Outcome {
  spec before = old quotes
  claim never panics
  claim (result == :done) == (before.has(seen) and before.size > 1)
  claim if result == :done and before.find(seen) is some(at) {
    quotes == before[..at] + before[at + 1..]
  } else {
    quotes == before
  }

  position = quotes.find(seen) else return :not_as_seen
  if quotes.size == 1 { return :only_quote }
  _ = quotes.remove(position)
  :done
}

pub fn add_copy(edit quotes: Quotes, original: Quote, id: Str) -> Outcome {
  spec before = old quotes
  claim never panics
  claim (result == :done) == (before.size < max_quotes and every other in before { other.id != id })
  claim if result == :done {
    quotes == before + [Quote { ..original, id, name: unused_name(before) }]
  } else {
    quotes == before
  }

  if quotes.size == max_quotes { return :no_room }
  put_back(edit quotes, Quote { ..original, id, name: unused_name(quotes) }, quotes.size)
}

// The list may have got shorter since the quote left it, and its name may have been taken.
pub fn put_back(edit quotes: Quotes, quote: Quote, position: Size) -> Outcome {
  spec before = old quotes
  spec at = min(position, before.size)
  spec is_taken = any other in before { other.name == quote.name }
  claim never panics
  claim (result == :done)
    == (before.size < max_quotes and every other in before { other.id != quote.id })
  claim if result == :done {
    restored = if is_taken { Quote { ..quote, name: unused_name(before) } } else { quote }
    quotes == before[..at] + [restored] + before[at..]
  } else {
    quotes == before
  }

  if quotes.size == max_quotes { return :no_room }
  if quotes.any(other => other.id == quote.id) { return :not_as_seen }
  name = if has_name(quotes, quote.name) { unused_name(quotes) } else { quote.name }
  quotes.insert(min(position, quotes.size), Quote { ..quote, name })
  :done
}

fn has_name(quotes: [Quote], name: Str) -> Bool { quotes.any(quote => quote.name == name) }

const numbered_names: [Name; 4] = ["Quote 1", "Quote 2", "Quote 3", "Quote 4"]

fn unused_name(quotes: [Quote]) -> Name {
  proved require quotes.size < max_quotes
  claim never panics
  claim every quote in quotes { quote.name != result }
  claim any at in 0..max_quotes {
    result == numbered_names[at]
      and every lower in 0..at { has_name(quotes, numbered_names[lower]) }
  }

  numbered_names.first_where(name => not has_name(quotes, name)) else panic("one is always unused")
}
