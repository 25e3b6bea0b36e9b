// Takes a table's records one at a time, and gives them back with their tags.
import ./columns { Columns, Role }
import ./contest { Contest, Facts, RowDate, Scope }
import ./dates
import ./postal
import ./records { Record }
import ./search { Index }
import ./states { State }
import ./tag { Basis, Tag }
import ./town { Town }
import ./words

// Tables repeat their towns, so searches are remembered. This bounds the memory that it takes.
const remembered_towns = 20_000

pub type Tagger {
  index: Index,
  pub readonly columns: Columns,
  remembered: Map<Text, Frozen<Town>> = Map(),
  pub readonly coded: Int = 0,
  pub readonly unsettled: Int = 0,
}

// Reads the header, and writes it out with the new columns' names.
pub fn Tagger.start(
  take index: Index,
  take header: Record,
  chosen: Map<Role, Text>,
  edit out: List<u8>,
) -> Tagger {
  tagger = Tagger { index, columns: Columns(texts_of(header), chosen) }
  tagger.write(header, tag.column_names, edit out)
  tagger
}

fn texts_of(record: Record) -> List<Text> {
  List.filled_by(record.cells.size, column => words.decode(record.value(column)))
}

pub fn Tagger.add(edit self, take record: Record, edit out: List<u8>) {
  if record.is_blank_line() { return record.write(edit out) }
  given = @judge(texts_of(record))
  if given.code.is_empty() { @unsettled += 1 } else { @coded += 1 }
  @write(record, [given.code, given.reason, given.shortlist], edit out)
}

fn Tagger.write(self, take record: Record, added: [Str], edit out: List<u8>) {
  record.insert(@columns.header.size, added.map(text => records.cell_for(text, record.separator)))
  record.write(edit out)
}

fn Tagger.judge(edit self, row: [Text]) -> Tag {
  // A separator inside a field has probably moved the others out of their columns.
  if row.size > @columns.header.size
      and row[@columns.header.size..].any(text => not text.is_blank()) {
    return Tag.remark("too many fields")
  }

  found = @search(@field(row, :town) else return Tag.remark("no town"))
  (scope, basis) = read_state(@field(row, :state), found.stated_state)
  facts = Facts {
    scope,
    date: read_date(@field(row, :date)),
    postal_code: postal.read(@field(row, :postal) else ""),
  }

  Tag(Contest(found.candidates, facts), basis, found)
}

// Returns none if there's no such column, or if the row says nothing in it.
fn Tagger.field(self, row: [Text], role: Role) -> Text? {
  text = try row.get(try @columns.position(role))
  if words.says_nothing(text) { none } else { text }
}

fn Tagger.search(edit self, text: Str) -> Frozen<Town> {
  if @remembered.get(text) is some(known) { return known }
  if @remembered.size >= remembered_towns { @remembered.clear() }
  found = Frozen.of(town.read(text, @index))
  @remembered[text] = found
  found
}

// A state that can't be read, or that contradicts another, is still stated. It allows no place.
fn read_state(field: Text?, after_town: State?) -> (Scope, Basis) {
  text = field else {
    return if after_town is some(state) {
      (:within([state]), :stated)
    } else {
      (:anywhere, :nothing)
    }
  }

  state = states.read(text) else return (:within([]), :unreadable)
  if after_town is some(other) and other != state { return (:within([]), :conflicting) }
  (:within([state]), :stated)
}

fn read_date(field: Text?) -> RowDate {
  text = field else return :undated
  if dates.read(text) is some(period) { :during(period) } else { :unreadable }
}
