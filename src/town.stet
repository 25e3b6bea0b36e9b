// Reads a town cell, which may end in a state, as "Juárez, Chih." does, or in a note's mark.
import ./marks
import ./places { Place }
import ./search { Candidate, Index }
import ./spelling { SortKeys }
import ./states { State }
import ./worded
import ./words { Word }

// What the list has for the cell, in any state and at any date.
pub data Town {
  keys: SortKeys,  // Those of the name, without its state.
  stated_state: State?,
  has_unreadable_state: Bool = false,  // It ends in half a state, as "Tuxtla, Chi." does.
  may_be_surname: Bool = false,  // The state may be the end of a village's name.
  likely_state: State? = none,  // It ends in this state, unless it's a misspelled name.
  as_state: State? = none,  // The whole cell can be read as this state's name.
  bare_name: BareName? = none,  // That name has other words beside it, as in "Total Chiapas".
  has_initial: Bool = false,  // That name is a surname after one letter, as in "M. Hidalgo".
  candidates: List<Candidate>,
  lookalikes: List<Frozen<Place>>,
}

// A state's name without the other words, and what the list has for that.
pub data BareName { text: Text, candidates: List<Candidate> }

// Returns the places that a possible heading may be.
pub fn Town.namesakes(self) -> [Candidate] {
  if @bare_name is some(name) { name.candidates } else { @candidates }
}

// Returns whether the whole cell, with any state in it, matches a place and isn't misspelled. Then
// it's no heading with other words, as "Morelos, México" may not be.
pub fn Town.is_listed(self) -> Bool {
  not @has_unreadable_state and @candidates.any(one => {
    one.likeness.typos is none and (@stated_state else one.place.state) == one.place.state
  })
}

// Returns whether the cell only labels the national total, or an alphabetical section.
pub fn is_divider(text: Str) -> Bool {
  key = words.key(marks.without(text))
  key == "nacional" or is_one_letter(key)
}

fn is_one_letter(key: Str) -> Bool { key.size == 1 and key[0].is_letter() }

// Many towns are named after the same people as these states.
fn is_surname(key: Str) -> Bool { key is "guerrero" | "hidalgo" | "morelos" }

pub fn read(text: Str, index: Index) -> Town {
  // A state's name that's spelled right is no misspelling of any place, in any list.
  claim if states.named(words.split(marks.without(text))) is not none
      and marks.through_brackets(text) is none {
    every candidate in result.candidates { candidate.likeness.typos is none }
  }

  claim every candidate in result.candidates { index.lists(candidate.place) }

  unmarked = read_worded(marks.without(text), index)
  bracketed = read_worded(marks.through_brackets(text) else return unmarked, index)

  // Brackets after a state's name are a heading's other words, as in "Chihuahua (a)", or the end of
  // that name, as in "La Paz, Baja California (S)".
  is_state = unmarked.as_state is not none and not unmarked.has_initial
  if is_state or bracketed.stated_state is not none { bracketed } else { unmarked }
}

fn read_worded(text: Str, index: Index) -> Town {
  claim if states.named(words.split(text)) is not none {
    every candidate in result.candidates { candidate.likeness.typos is none }
  }

  claim every candidate in result.candidates { index.lists(candidate.place) }

  var found = read_as_written(text, index)
  if worded.bare_name(text) is some(name) and not found.is_listed() {
    bare = read_as_written(name, index)
    if bare.as_state is not none {
      found.as_state = bare.as_state
      found.has_initial = bare.has_initial
      found.bare_name = BareName { text: name, candidates: bare.candidates }
    }
  }

  found
}

fn read_as_written(text: Str, index: Index) -> Town {
  written = words.split(text)
  var found = read_name(text, written, index)

  // "Chiapas" isn't Chiapa de Corzo, nor "Hidalgo" Hidalgo del Parral in another state. But
  // "Oaxaca" may be Oaxaca de Juárez.
  if states.named(written) is some(state) {
    found.candidates.retain(one => {
      one.likeness.typos is none and (one.likeness.distance() == 0 or one.place.state == state)
    })

    found.as_state = state
  } else if written is [first, last] and is_one_letter(first.text) and is_surname(last.text) {
    found.as_state = states.named(written[1..])
    found.has_initial = true
  } else {
    // A lone number is no state here, and Xalisco is a town and not a misspelled Jalisco.
    is_number = written.all(word => word.text.to_int() is not none)
    is_exact = found.candidates.any(one => one.likeness.distance() == 0)
    if not is_number and not is_exact { found.as_state = states.read_heading(text) }
  }

  found
}

fn read_name(text: Str, written: [Word], index: Index) -> Town {
  if before_half_a_state(text) is some(name) {
    return Town { ..look_up(name, none, index), has_unreadable_state: true }
  }

  if state_after_punctuation(text) is some((name, state)) { return look_up(name, state, index) }
  whole = look_up(written, none, index)
  (name_size, state) = state_in_last_words(written) else return whole

  // The last word of "Vicente Guerrero" is no state, but that of "Iguala Guerrero" is. The listed
  // name may go on after it, as Dolores Hidalgo's does, or be one word, as Montemorelos is.
  last_words = words.join(written[name_size..], " ")
  namesakes = whole.candidates.filter(candidate => {
    spaced = "{candidate.listed_key} "
    spaced.contains("{last_words} ") or spaced.contains("{words.key(state.title)} ")
  })

  if namesakes.any(candidate => candidate.likeness.distance() == 0) { return whole }
  split = look_up(written[..name_size], state, index)
  is_in_state = split.candidates.any(candidate => candidate.place.state == state)
  if not is_in_state and not namesakes.is_empty() {
    // "Ocotepec Morelos" is a village in Morelos, though it's two typos from Ecatepec de Morelos.
    has_typos = namesakes.all(candidate => candidate.likeness.typos is some(1..))
    return if has_typos { Town { ..whole, likely_state: state } } else { whole }
  }

  Town { ..split, may_be_surname: is_surname(last_words) }
}

fn look_up(name: [Word], stated_state: State?, index: Index) -> Town {
  candidates = index.candidates(name)
  Town { keys: SortKeys(name), stated_state, candidates, lookalikes: index.lookalikes(name) }
}

// Returns the name and the state in "Juárez, Chih.", "Juárez (Chihuahua)" or "Juárez, Chih.,
// México".
fn state_after_punctuation(text: Str) -> (List<Word>, State)? {
  parts = parts_of(text, ascii_set(",;([/"))
  [.., last] = parts else return none
  if parts.size >= 3 {
    (name, next_to_last) = (parts[..parts.size - 2].flat_map(part => part), parts[parts.size - 2])
    if states.named(next_to_last + last) is some(state) { return (name, state) }
    if is_country(last) and states.after_town(next_to_last) is some(state) { return (name, state) }
  }

  if parts.size < 2 { return none }
  (parts[..parts.size - 1].flat_map(part => part), try states.after_town(last))
}

// Returns the name in "Tuxtla, Chi.", "Tuxtla (Ch.)" or "Tuxtla, Chi., México".
fn before_half_a_state(text: Str) -> List<Word>? {
  var parts = parts_of(text, ascii_set(",(["))
  if parts is [_, .., next_to_last, last] {
    if states.named(next_to_last + last) is not none { return none }
    if is_country(last) { _ = parts.pop() }
  }

  state = try parts.pop()
  if not parts.is_empty() and states.is_cut_short(state) {
    parts.flat_map(part => part)
  } else {
    none
  }
}

fn parts_of(text: Str, breaks: AsciiSet) -> List<List<Word>> {
  text.split_in(breaks).map(part => words.split(part)).filter(part => not part.is_empty())
}

fn is_country(part: [Word]) -> Bool { words.join(part, " ") is "mexico" | "mex" | "mx" }

// "Estado de Veracruz de Ignacio de la Llave"
const most_words_in_state = 8

// Returns how many words come before a state at the end, and that state. After "de", as in
// "Ecatepec de Morelos", it's part of the name.
fn state_in_last_words(written: [Word]) -> (Size, State)? {
  if states.named(written) is not none { return none }
  for start in max(1, written.size - most_words_in_state)..written.size {
    if written[start - 1].text is "de" | "del" { continue }
    if states.named(written[start..]) is some(state) { return (start, state) }
  }

  none
}
