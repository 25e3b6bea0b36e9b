// The three cells that a row is given.
import ./contest { Contest, Facts }
import ./dates { Period }
import ./places { Place }
import ./search { Candidate }
import ./states { State }
import ./town { Town }
import ./words

pub const column_names: List<Text> = ["place_code", "place_reason", "place_shortlist"]

// A shortlist names this many places at most, of which only a few may be lookalikes.
const shortlist_size = 10
const lookalike_count = 3

pub type Tag {
  pub readonly code: Text = "",
  pub readonly reason: Text,
  pub readonly shortlist: List<Frozen<Place>> = [],
  pub readonly asks_question: Bool = false,  // Whether a reporter's answer may replace it.
}
  claim not @reason.is_empty()

// Returns what goes under each of `column_names`.
pub fn Tag.texts(self) -> List<Text> {
  claim result.size == column_names.size and result[0] == @code and result[1] == @reason

  [@code, @reason, list_text(@shortlist)]
}

// For a row that has no town to look up.
pub fn Tag.remark(reason: Str) -> Tag {
  require not reason.is_empty()
  claim result.code.is_empty() and result.shortlist.is_empty()

  Tag { reason }
}

// For a row that may be a heading or a town.
pub fn Tag.doubt(state: State, namesakes: Contest) -> Tag {
  claim result.code.is_empty()
  claim every place in result.shortlist {
    contest.age(place.founded, namesakes.facts.date) is not :too_young
  }

  Tag {
    reason: "heading or town: {state.title}",
    shortlist: namesakes.finalists.map(one => one.place),
  }
}

// Where a row's scope came from.
pub table Basis      | label: Str {
  nothing            | ""
  stated             | "stated state"
  heading            | "state heading"
  unreadable_heading | "unreadable heading"
  unreadable         | "unreadable state"
  conflicting        | "conflicting states"
}

// Why a town has no code.
table Problem     | label: Str        | asks_question: Bool {
  tie             | "tie"             | true
  no_match        | "no match"        | true
  no_state        | "no state"        | false
  too_early       | "too early"       | false
  vague_date      | "vague date"      | false
  unreadable_date | "unreadable date" | false
}

pub fn Tag.new(decided: Contest, basis: Basis, town: Town) -> Tag {
  claim if decided.winner() is some(chosen) {
    result.code == chosen.place.code
  } else {
    result.code.is_empty()
  }

  // Without a code, every finalist is on the shortlist, with any that it was tied with. But one
  // that had no rival isn't offered if the row's own date stopped it.
  claim if result.code.is_empty() and not decided.finalists.is_empty() {
    if decided.is_stopped_by_own_date() and decided.passed_over.is_empty() {
      not result.shortlist.has(decided.finalists[0].place)
    } else {
      every one in decided.finalists + decided.passed_over { result.shortlist.has(one.place) }
    }
  }

  claim every place in result.shortlist {
    contest.age(place.founded, decided.facts.date) is not :too_young
  }

  if decided.winner() is some(chosen) {
    is_misspelled = chosen.likeness.typos is not none
    reason = why_chosen(chosen, decided, basis)
    return Tag { code: chosen.place.code, reason, asks_question: is_misspelled }
  }

  shortlist = if decided.finalists.is_empty() {
    fallbacks(decided.facts, town)
  } else if decided.is_stopped_by_own_date() and decided.passed_over.is_empty() {
    day = decided.facts.latest_day else panic("only a latest day stops a place")
    fallbacks(Facts { ..decided.facts, date: :during(Period { first: day, last: day }) }, town)
  } else {
    // If the neighbors' choice may be too young, the row may still mean one of its rivals.
    (decided.finalists + decided.passed_over).map(finalist => finalist.place)
  }

  (problem, detail) = why_unsettled(decided, basis)
  reason = if detail is some(text) { "{problem.label}: {text}" } else { copy problem.label }
  Tag { reason, shortlist, asks_question: problem.asks_question }
}

// Returns the tag that replaces this one when the reporter answers with a place.
pub fn Tag.answered_with(self, place: Place, facts: Facts) -> Tag {
  claim if facts.allows(place) and facts.is_old_enough(place) {
    result.code == place.code and result.shortlist.is_empty()
  } else {
    result.code.is_empty() and result.shortlist == @shortlist
  }

  fact = fact_against(place, facts)
    else return Tag { code: place.code, reason: "answered: {name_of(place)}" }
  Tag { reason: "answer ruled out by {fact}: {place.code} {name_of(place)}", shortlist: @shortlist }
}

fn fact_against(place: Place, facts: Facts) -> Text? {
  if not facts.scope.allows(place.state) { return "state" }
  if not facts.allows(place) { return "postal code" }
  if facts.is_old_enough(place) { none } else { "date" }
}

fn why_chosen(chosen: Candidate, decided: Contest, basis: Basis) -> Text {
  var reason = "{chosen.likeness.label()}"
  if chosen.is_alias { reason += " alias" }
  reason += ": {name_of(chosen.place)}"
  if basis is not :nothing { reason += "; {basis.label}" }
  for clue in decided.clues { reason += "; {clue.label}" }
  reason
}

// Returns the problem, and any detail that follows its label.
fn why_unsettled(decided: Contest, basis: Basis) -> (Problem, Text?) {
  if decided.finalists.size > 1 {
    return (:tie, "{decided.finalists.size} places fit equally well")
  }

  if decided.finalists.first() is some(only) {
    founding = founding_of(only.place)
    if decided.is_stopped_by_own_date() { return (:too_early, founding) }
    if decided.facts.date is :unreadable { return (:unreadable_date, founding) }
    return (:vague_date, founding)
  }

  if decided.too_young.first() is some(young) { return (:too_early, founding_of(young.place)) }
  match decided.facts.scope {
    :anywhere if decided.facts.postal_state() is some(state) =>
      (:no_match, "the postal code is in {state.title}")
    :anywhere => (:no_match, none)
    :within([]) => (:no_state, basis.label)
    :within(allowed) =>
      (:no_match, "not in {allowed.map(state => state.title).join(" or ")}; {basis.label}")
  }
}

// With no finalists, a reporter gets the lookalikes in the row's state, and then the best matches
// in other states, in case it's the state that's wrong.
fn fallbacks(facts: Facts, town: Town) -> List<Frozen<Place>> {
  claim every place in result { contest.age(place.founded, facts.date) is not :too_young }

  possible =
    town.lookalikes.filter(place => contest.age(place.founded, facts.date) is not :too_young)
  var found = copy possible.filter(place => facts.allows(place)).first_items(lookalike_count)
  for finalist in Contest(town.candidates, Facts { date: facts.date }).finalists {
    if not found.any(place => place.code == finalist.place.code) { found.push(finalist.place) }
  }

  if found.is_empty() { copy possible.first_items(lookalike_count) } else { found }
}

fn list_text(shortlist: [Frozen<Place>]) -> Text {
  var items = shortlist.first_items(shortlist_size).map(place => "{place.code} {name_of(place)}")
  if shortlist.size > shortlist_size { items.push("and {shortlist.size - shortlist_size} more") }
  items.join(" | ")
}

fn name_of(place: Place) -> Text { "{words.to_ascii(place.name)} ({place.state.title})" }

fn founding_of(place: Place) -> Text {
  founded = place.founded else panic("only a place with a founding date can be too young")
  "{place.code} {name_of(place)} was founded {founded.label()}"
}
