// A supplier's quote, and the rules for a plan's list of them.
import json { Json }
import unicode
import ./equipment { Equipment }

pub const max_quotes = 4
pub const max_name_length = 30

pub type Name = Text where 1 <= it.char_count() <= max_name_length and unicode.trim(it) == it

// The id tells a quote from the others, however another tab renames or moves it.
pub data Quote is Json { id: Text, name: Name, equipment: Equipment }

pub type Quotes = List<Quote> where 1 <= it.size <= max_quotes and are_distinct(it)

fn are_distinct(quotes: [Quote]) -> Bool {
  for later, quote in quotes {
    if quotes[..later].any(other => other.id == quote.id or other.name == quote.name) {
      return false
    }
  }

  true
}

// The quotes that a plan begins with.
pub fn only(equipment: Equipment) -> Quotes { [Quote { id: "first", name: "Quote 1", equipment }] }
