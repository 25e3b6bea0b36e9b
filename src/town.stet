// Reads a town cell, which may end in a state, as "Juárez, Chih." does, or in a note's mark.
import ./marks
import ./places { Place }
import ./search { Candidate, Index }
import ./spelling { SortKeys }
import ./states { State }
import ./worded
import ./words { Word }

// What the list has for the cell, in any state and at any date.
pub data Town {
  keys: SortKeys,  // Those of the name, without its state.
  state_after: StateAfter,
  as_state: StateName?,
  candidates: List<Candidate>,
  lookalikes: List<Frozen<Place>>,
}

// What follows the town's name in its cell.
pub type StateAfter =
  | nothing
  | stated(State)             // "Juárez, Chih."
  | stated_or_surname(State)  // "Tula Hidalgo", which may also be a village's whole name
  | likely(State)             // "Ocotepec Morelos", unless it's a misspelled Ecatepec de Morelos
  | unreadable                // "Tuxtla, Chi.", with half a state

pub fn StateAfter.stated_state(self) -> State? {
  if self is :stated(state) | :stated_or_surname(state) { state } else { none }
}

// The whole cell read as a state's name, which may make it a heading or a total.
pub data StateName {
  state: State,
  has_initial: Bool = false,   // It's a surname after one letter, as in "M. Hidalgo".
  bare_name: Text? = none,     // The name itself, if it has other words, as in "Total Chiapas".
  namesakes: List<Candidate>,  // The places that the name may be instead.
}

// Returns whether the whole cell, with any state in it, matches a place and isn't misspelled. Then
// it's no heading with other words, as "Morelos, México" may not be.
pub fn Town.is_listed(self) -> Bool { is_listed(@candidates, @state_after) }

fn is_listed(candidates: [Candidate], state_after: StateAfter) -> Bool {
  state_after is not :unreadable and candidates.any(one => {
    one.likeness.typos is none
      and (state_after.stated_state() else one.place.state) == one.place.state
  })
}

// Returns whether the cell only labels the national total, or an alphabetical section.
pub fn is_divider(text: Str) -> Bool {
  key = words.key(marks.without(text))
  key == "nacional" or is_one_letter(key)
}

fn is_one_letter(key: Str) -> Bool { key.size == 1 and key[0].is_letter() }

// Many towns are named after the same people as these states.
fn is_surname(key: Str) -> Bool { key is "guerrero" | "hidalgo" | "morelos" }

pub fn read(text: Str, index: Index) -> Town {
  // A state's name that's spelled right is no misspelling of any place, in any list.
  claim if states.named(words.split(marks.without(text))) is not none
      and marks.through_brackets(text) is none {
    every candidate in result.candidates { candidate.likeness.typos is none }
  }

  claim every candidate in result.candidates { index.lists(candidate.place) }

  // With no other words, a state's name may be just the places that the cell matches.
  claim if result.as_state is some(name) and name.bare_name is none {
    name.namesakes == result.candidates
  }

  unmarked = read_words(marks.without(text), index)
  bracketed = read_words(marks.through_brackets(text) else return unmarked, index)

  // Brackets after a state's name are a heading's other words, as in "Chihuahua (a)", or the end of
  // that name, as in "La Paz, Baja California (S)".
  follows_state = unmarked.as_state is some(name) and not name.has_initial
  ends_state = bracketed.state_after.stated_state() is not none
  if follows_state or ends_state { bracketed } else { unmarked }
}

// Reads the text both as a town and as a state's name. Nothing in it is taken for a mark.
fn read_words(text: Str, index: Index) -> Town {
  claim if states.named(words.split(text)) is not none {
    every candidate in result.candidates { candidate.likeness.typos is none }
  }

  claim every candidate in result.candidates { index.lists(candidate.place) }

  claim if result.as_state is some(name) and name.bare_name is none {
    name.namesakes == result.candidates
  }

  found = look_up(text, index)
  as_state = state_among_other_words(text, found, index) else state_alone(text, found.candidates)
  Town {
    keys: SortKeys(found.name),
    state_after: found.state_after,
    as_state,
    candidates: found.candidates,
    lookalikes: index.lookalikes(found.name),
  }
}

// Reads a state's name that has other words, as in "Total Chiapas".
fn state_among_other_words(text: Str, whole: Lookup, index: Index) -> StateName? {
  bare_name = try worded.bare_name(text)
  if is_listed(whole.candidates, whole.state_after) { return none }
  StateName { ..try state_alone(bare_name, look_up(bare_name, index).candidates), bare_name }
}

// Reads a text that's just a state's name. `namesakes` are the places that it matches.
fn state_alone(text: Str, namesakes: [Candidate]) -> StateName? {
  written = words.split(text)
  if states.named(written) is some(state) { return StateName { state, namesakes } }
  if written is [first, last] and is_one_letter(first.text) and is_surname(last.text) {
    return StateName { state: try states.named(written[1..]), has_initial: true, namesakes }
  }

  // A lone number is no state here, and Xalisco is a town and not a misspelled Jalisco.
  is_number = written.all(word => word.text.to_int() is not none)
  if is_number or namesakes.any(one => one.likeness.is_exact()) { return none }
  StateName { state: try states.read_heading(text), namesakes }
}

// A text that's been split into a town's name and what follows it, and that name's places.
data Lookup { name: List<Word>, state_after: StateAfter, candidates: List<Candidate> }

fn Lookup.new(name: [Word], state_after: StateAfter, index: Index) -> Lookup {
  Lookup { name, state_after, candidates: index.candidates(name) }
}

fn look_up(text: Str, index: Index) -> Lookup {
  written = words.split(text)
  var found = if split_at_punctuation(text) is some((name, state_after)) {
    Lookup(name, state_after, index)
  } else {
    look_up_unpunctuated(written, index)
  }

  // "Chiapas" isn't Chiapa de Corzo, nor "Hidalgo" Hidalgo del Parral in another state. But
  // "Oaxaca" may be Oaxaca de Juárez.
  if states.named(written) is some(state) {
    found.candidates.retain(one => {
      one.likeness.typos is none and (one.likeness.is_exact() or one.place.state == state)
    })
  }

  found
}

// With no punctuation before a state's name, only the list shows whether it's part of the town's.
fn look_up_unpunctuated(written: [Word], index: Index) -> Lookup {
  whole = Lookup(written, :nothing, index)
  (name_size, state) = state_in_last_words(written) else return whole

  // The last word of "Vicente Guerrero" is no state, but that of "Iguala Guerrero" is. The listed
  // name may go on after it, as Dolores Hidalgo's does, or be one word, as Montemorelos is.
  last_words = words.join(written[name_size..], " ")
  named_for_state = whole.candidates.filter(candidate => {
    spaced = "{candidate.listed_key} "
    spaced.contains("{last_words} ") or spaced.contains("{words.key(state.title)} ")
  })

  if named_for_state.any(candidate => candidate.likeness.is_exact()) { return whole }
  state_after: StateAfter = if is_surname(last_words) {
    :stated_or_surname(state)
  } else {
    :stated(state)
  }

  split = Lookup(written[..name_size], state_after, index)
  is_in_state = split.candidates.any(candidate => candidate.place.state == state)
  if is_in_state or named_for_state.is_empty() { return split }

  // "Ocotepec Morelos" is a village in Morelos, though it's two typos from Ecatepec de Morelos.
  has_typos = named_for_state.all(candidate => candidate.likeness.typos is some(1..))
  if has_typos { Lookup { ..whole, state_after: :likely(state) } } else { whole }
}

// A whole state is plain to see behind any of these signs. Half of one may as well be a short word
// of the name, so it only counts where a state is usually written: behind a comma or in brackets.
const signs_before_state = ascii_set(",;([/")
const signs_before_half_state = ascii_set(",([")

// Returns the name and what follows it in "Juárez, Chih.", "Juárez (Chihuahua)" or "Tuxtla, Chi.".
fn split_at_punctuation(text: Str) -> (List<Word>, StateAfter)? {
  split_off(text, signs_before_half_state, half_state)
    else split_off(text, signs_before_state, whole_state)
}

fn half_state(part: [Word]) -> StateAfter? {
  if states.is_cut_short(part) { :unreadable } else { none }
}

fn whole_state(part: [Word]) -> StateAfter? { :stated(try states.after_town(part)) }

// Splits the text at the signs, and returns the words before a state that `read_state` accepts.
fn split_off(
  text: Str,
  signs: AsciiSet,
  read_state: fn([Word]) -> StateAfter?,
) -> (List<Word>, StateAfter)? {
  parts = text.split_in(signs).map(part => words.split(part)).filter(part => not part.is_empty())

  // The state may be two parts, as "México, D.F." is, or have the country after it.
  if parts is [_, .., next_to_last, last] {
    (name, both) = (parts[..parts.size - 2].flat_map(part => part), next_to_last + last)
    if states.named(both) is not none { return (name, try read_state(both)) }
    if is_country(last) and read_state(next_to_last) is some(state) { return (name, state) }
  }

  [_, .., last] = parts else return none
  state = try read_state(last)
  (parts[..parts.size - 1].flat_map(part => part), state)
}

fn is_country(part: [Word]) -> Bool { words.join(part, " ") is "mexico" | "mex" | "mx" }

// "Estado de Veracruz de Ignacio de la Llave"
const most_words_in_state = 8

// Returns how many words come before a state at the end, and that state. After "de", as in
// "Ecatepec de Morelos", it's part of the name.
fn state_in_last_words(written: [Word]) -> (Size, State)? {
  if states.named(written) is not none { return none }
  for start in max(1, written.size - most_words_in_state)..written.size {
    if written[start - 1].text is "de" | "del" { continue }
    if states.named(written[start..]) is some(state) { return (start, state) }
  }

  none
}
