// Learns how a table writes its headings and its towns, which may show whether a name such as
// "Hidalgo" is the state or a town. Each text here comes without its marks.
import unicode
import ./columns { Columns }
import ./contest { Scope }
import ./states { State }

pub type Style {
  heading_in_capitals: Bool? = none,  // How the latest of each that shows it was written.
  town_in_capitals: Bool? = none,
  has_seen_town: Bool = false,
  has_seen_town_alone: Bool = false,  // Whether a town has been alone in its row.
}

pub fn Style.new() -> Style { Style {} }

pub fn Style.note_heading(edit self, text: Str, state: State) {
  // "EDOMEX" and "CDMX" are in capitals however the table writes its headings.
  if state.is_written_out_in(text) { @heading_in_capitals = is_in_capitals(text) }
}

pub fn Style.note_town(edit self, text: Str, is_alone: Bool) {
  @has_seen_town = true
  @town_in_capitals = is_in_capitals(text) else @town_in_capitals
  if is_alone { @has_seen_town_alone = true }
}

// For a town field that may only be a remark, and so doesn't show how towns are written.
pub fn Style.note_doubtful_town(edit self) { @has_seen_town = true }

pub type Hint = heading | town | unsure

// Says what a name that's alone in its row looks like. `above` is what the headings allow.
pub fn Style.hint(self, text: Str, state: State, above: Scope, layout: Columns) -> Hint {
  in_capitals = is_in_capitals(text) == true
  if above is :anywhere {
    opens_table = in_capitals and not @has_seen_town
    lacks_figures = layout.has_more_than_places() and not @has_seen_town_alone
    return if opens_table or lacks_figures { :heading } else { :unsure }
  }

  if @heading_in_capitals == true {
    if not in_capitals { return :town }
    if @town_in_capitals == false { return :heading }
  }

  is_capital_city = above == :within([state]) and not layout.has_more_than_places()
  if is_capital_city { :town } else { :unsure }
}

// Only the letters A to Z show it, since some tools leave the others as they are, as in "GüéMEZ".
fn is_in_capitals(text: Str) -> Bool? {
  composed = unicode.nfc(text)
  if composed.bytes.any(byte => byte is 'a'..='z') { return false }
  if composed.bytes.any(byte => byte is 'A'..='Z') { true } else { none }
}
