// Judges each row by its own fields and the heading above it.
import ./columns { Columns, Role }
import ./contest { Contest, Facts, RowDate, Scope }
import ./dates
import ./headings { Headings }
import ./postal
import ./search { Index }
import ./states { State }
import ./tag { Basis, Tag }
import ./town { Town }

// Tables repeat their towns, so searches are remembered. This bounds the memory that it takes.
const remembered_towns = 20_000

pub data Settings {
  chosen_columns: Map<Role, Text> = Map(),
  has_headings: Bool = true,
  headings_have_totals: Bool = false,
}

pub type Verdict =
  | heading(Tag)
  | possible_heading(Tag)
  | skipped(Tag)
  | contested(Contest, Basis, Frozen<Town>)

pub type Judge {
  index: Index,
  pub readonly columns: Columns,
  headings: Headings?,  // With none, no row is taken for a heading.
  remembered: Map<Text, Frozen<Town>> = Map(),
}

pub fn Judge.new(take index: Index, take header: List<Text>, settings: Settings) -> Judge {
  Judge {
    index,
    columns: Columns(header, settings.chosen_columns),
    headings: if settings.has_headings { Headings(settings.headings_have_totals) } else { none },
  }
}

// Takes each of the table's rows in turn.
pub fn Judge.judge(edit self, row: [Text]) -> Verdict {
  // A heading, or a row that's marked as a possible one, has no code.
  claim if result is :heading(given) | :possible_heading(given) { given.code.is_empty() }

  found = if @columns.field(row, :town) is some(text) { @search(text) } else { none }
  edit seen = @headings else return @judge_record(row, found)
  match seen.read(row, @columns, found?.value) {
    :ordinary => @judge_record(row, found)
    :heading(state) => :heading(Tag.remark("heading: {state.title}"))
    :unreadable_heading => :possible_heading(Tag.remark("unreadable heading"))
    :heading_or_town(state) => {
      namesakes = found else panic("only a town can be mistaken for a heading")
      facts = Facts { scope: @heading_scope(), date: read_date(@columns.field(row, :date)) }
      :possible_heading(Tag.doubt(state, Contest(namesakes.candidates, facts)))
    }
  }
}

fn Judge.heading_scope(self) -> Scope { @headings?.scope else :anywhere }

fn Judge.judge_record(self, row: [Text], searched: Frozen<Town>?) -> Verdict {
  // A separator inside a field has probably moved the others out of their columns.
  width = @columns.header.size
  if row.size > width and row[width..].any(text => not text.is_blank()) {
    return :skipped(Tag.remark("too many fields"))
  }

  found = searched else return :skipped(Tag.remark("no town"))
  (scope, basis) = scope_of(@columns.field(row, :state), found, @heading_scope())
  facts = Facts {
    scope,
    date: read_date(@columns.field(row, :date)),
    postal_code: postal.read(@columns.field(row, :postal) else ""),
  }

  :contested(Contest(found.candidates, facts), basis, found)
}

// Returns none if the text names no town.
fn Judge.search(edit self, text: Str) -> Frozen<Town>? {
  if @remembered.get(text) is some(known) { return known }
  if town.is_divider(text) { return none }
  if @remembered.size >= remembered_towns { @remembered.clear() }
  found = Frozen.of(town.read(text, @index))
  @remembered[text] = found
  found
}

// A state that can't be read, or that contradicts another, is still stated. It allows no place.
fn scope_of(state_field: Text?, found: Town, heading: Scope) -> (Scope, Basis) {
  // No state is allowed but the one that the row states, or if it states none, the heading's.
  claim if state_field is some(text) {
    result.0 is :within(allowed) and every state in allowed { states.read(text) == state }
  }

  claim if found.stated_state is some(stated) {
    result.0 is :within(allowed) and every state in allowed { state == stated }
  }

  claim if state_field is none and found.stated_state is none { result.0 == heading }

  if state_field is some(text) {
    state = states.read(text) else return (:within([]), :unreadable)
    if found.stated_state is some(other) and other != state { return (:within([]), :conflicting) }
    return (:within([state]), :stated)
  }

  if found.stated_state is some(state) {
    // Under OAXACA, "San Pedro Hidalgo" is as likely a village there as a town in Hidalgo.
    is_contradicted = found.may_be_surname and heading is :within(above) and not above.has(state)
    return if is_contradicted { (:within([]), :conflicting) } else { (:within([state]), :stated) }
  }

  match heading {
    :anywhere => (heading, :nothing)
    :within([]) => (heading, :unreadable_heading)
    :within(_) => (heading, :heading)
  }
}

fn read_date(field: Text?) -> RowDate {
  text = field else return :undated
  if dates.read(text) is some(period) { :during(period) } else { :unreadable }
}
