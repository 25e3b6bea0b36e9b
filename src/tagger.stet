// Takes a table's records one at a time, and gives them back with their tags.
import ./columns { Columns, Role }
import ./contest { Contest, Facts, RowDate, Scope }
import ./dates
import ./headings { Headings }
import ./postal
import ./records { Record }
import ./search { Index }
import ./states { State }
import ./tag { Basis, Tag }
import ./town { Town }
import ./words

// Tables repeat their towns, so searches are remembered. This bounds the memory that it takes.
const remembered_towns = 20_000

pub data Settings { chosen_columns: Map<Role, Text> = Map(), has_headings: Bool = true }

pub type Tagger {
  index: Index,
  pub readonly columns: Columns,
  headings: Headings?,  // With none, no row is taken for a heading.
  remembered: Map<Text, Frozen<Town>> = Map(),
  pub readonly coded: Int = 0,
  pub readonly unsettled: Int = 0,
  pub readonly heading_count: Int = 0,
}

// Reads the header, and writes it out with the new columns' names.
pub fn Tagger.start(
  take index: Index,
  take header: Record,
  settings: Settings,
  edit out: List<u8>,
) -> Tagger {
  tagger = Tagger {
    index,
    columns: Columns(texts_of(header), settings.chosen_columns),
    headings: if settings.has_headings { Headings() } else { none },
  }

  tagger.write(header, tag.column_names, edit out)
  tagger
}

fn texts_of(record: Record) -> List<Text> {
  List.filled_by(record.cells.size, column => words.decode(record.value(column)))
}

pub fn Tagger.add(edit self, take record: Record, edit out: List<u8>) {
  if record.is_blank_line() { return record.write(edit out) }
  given = @judge(texts_of(record))
  @write(record, [given.code, given.reason, given.shortlist], edit out)
}

fn Tagger.write(self, take record: Record, added: [Str], edit out: List<u8>) {
  record.insert(@columns.header.size, added.map(text => records.cell_for(text, record.separator)))
  record.write(edit out)
}

fn Tagger.judge(edit self, row: [Text]) -> Tag {
  found = if @columns.field(row, :town) is some(text) { @search(text) } else { none }
  line = if edit @headings is some(seen) {
    seen.read(row, @columns, found?.value)
  } else {
    :ordinary
  }

  given = match line {
    :heading(state) => {
      @heading_count += 1
      return Tag.remark("heading: {state.title}")
    }
    :unreadable_heading => Tag.remark("unreadable heading")
    :heading_or_town(state) => {
      namesakes = found else panic("only a town can be mistaken for a heading")
      Tag.doubt(state, Contest(namesakes.candidates, Facts { scope: @heading_scope() }).finalists)
    }
    :ordinary => @judge_record(row, found)
  }

  if given.code.is_empty() { @unsettled += 1 } else { @coded += 1 }
  given
}

fn Tagger.heading_scope(self) -> Scope { @headings?.scope else :anywhere }

fn Tagger.judge_record(self, row: [Text], searched: Frozen<Town>?) -> Tag {
  // A separator inside a field has probably moved the others out of their columns.
  width = @columns.header.size
  if row.size > width and row[width..].any(text => not text.is_blank()) {
    return Tag.remark("too many fields")
  }

  found = searched else return Tag.remark("no town")
  (scope, basis) = scope_of(@columns.field(row, :state), found.stated_state, @heading_scope())
  facts = Facts {
    scope,
    date: read_date(@columns.field(row, :date)),
    postal_code: postal.read(@columns.field(row, :postal) else ""),
  }

  Tag(Contest(found.candidates, facts), basis, found)
}

fn Tagger.search(edit self, text: Str) -> Frozen<Town> {
  if @remembered.get(text) is some(known) { return known }
  if @remembered.size >= remembered_towns { @remembered.clear() }
  found = Frozen.of(town.read(text, @index))
  @remembered[text] = found
  found
}

// A state that can't be read, or that contradicts another, is still stated. It allows no place.
fn scope_of(state_field: Text?, after_town: State?, heading: Scope) -> (Scope, Basis) {
  // No state is allowed but the one that the row states, or if it states none, the heading's.
  claim if state_field is some(text) {
    result.0 is :within(allowed) and every state in allowed { states.read(text) == state }
  }

  claim if after_town is some(stated) {
    result.0 is :within(allowed) and every state in allowed { state == stated }
  }

  claim if state_field is none and after_town is none { result.0 == heading }

  if state_field is some(text) {
    state = states.read(text) else return (:within([]), :unreadable)
    if after_town is some(other) and other != state { return (:within([]), :conflicting) }
    return (:within([state]), :stated)
  }

  if after_town is some(state) { return (:within([state]), :stated) }
  match heading {
    :anywhere => (heading, :nothing)
    :within([]) => (heading, :unreadable_heading)
    :within(_) => (heading, :heading)
  }
}

fn read_date(field: Text?) -> RowDate {
  text = field else return :undated
  if dates.read(text) is some(period) { :during(period) } else { :unreadable }
}
