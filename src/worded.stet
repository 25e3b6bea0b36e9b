// Finds a state's name among the other words that a heading or a total may have, as in "Total
// Chiapas" or "CHIAPAS (124 municipios)".
import ./states
import ./words

// The first that fits is taken, so each comes before any that it begins with.
const openings: List<Text> = [
  "total de la", "total de", "total del", "total",
  "subtotal de la", "subtotal de", "subtotal del", "subtotal",
  "sub total de la", "sub total de", "sub total del", "sub total",
  "municipios de la", "municipios de", "municipios del",
]

// That's enough for a span of years, a note and the country.
const most_endings = 4

// Returns the name, in the case that it was written in, or none if the text isn't a state's name
// with other words.
pub fn bare_name(text: Str) -> Text? {
  plain = words.without_accents(text)
  var name = openings.filter_map(opening => after(opening, plain)).first() else plain[..]
  for _ in 0..most_endings {
    // The brackets in "Baja California (Sur)" and "Chiapas (07)" are part of the name.
    shorter = without_ending(name) else break
    written = words.split(name)
    if (states.named(written) else states.before_own_number(written)) is not none { break }
    name = shorter
  }

  is_name = name.size < plain.size and name.bytes.any(byte => byte.is_letter())
  if is_name and states.read_heading(name) is not none { copy name } else { none }
}

fn is_in_word(byte: u8) -> Bool { byte.is_letter() or byte.is_digit() }

// Returns what follows the opening's words, if the text begins with them.
fn after(opening: Str, text: Str) -> Str? {
  from text

  var rest = text
  for word in opening.words() {
    rest = rest[(try rest.bytes.find_where(is_in_word))..]
    end = rest.bytes.find_where(byte => not is_in_word(byte)) else rest.size
    if rest[..end].lower_ascii() != word { return none }
    rest = rest[end..]
  }

  rest
}

// Drops a note in brackets, a year or ", México" from the end.
fn without_ending(text: Str) -> Str? {
  end = (try text.bytes.find_last_where(is_in_word)) + 1
  if text.bytes[..end].find_last_where(byte => byte is '(' | '[') is some(open)
      and not text.bytes[open..end].any(byte => byte is ')' | ']') {
    return if has_state(text[open..end]) { none } else { text[..open] }
  }

  start = (try text.bytes[..end].find_last_where(byte => not is_in_word(byte))) + 1
  (before, word) = (text[..start], text[start..end])
  is_year = word.size == 4 and word.to_int() is some(1800..=2099)
  is_country = word.lower_ascii() == "mexico" and before.trim_end().ends_with(",")
  if is_year or is_country { before } else { none }
}

// "Hidalgo (Coah.)" and "Hidalgo (Coa.)" are towns. A word of a longer note is no state, as "sin"
// isn't in "sin datos".
fn has_state(note: Str) -> Bool {
  note.split_in(ascii_set(",;/")).any(part => {
    // In "Chihuahua (estado)", the note says what kind of place it is, and begins no other name.
    is_kind = words.key(part) is "estado" | "edo" | "est" | "ciudad" | "cd"
    written = words.split(part)
    states.after_town(written) is not none or (states.is_cut_short(written) and not is_kind)
  })
}
