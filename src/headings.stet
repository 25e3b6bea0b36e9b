// Follows a table's state headings, which are rows that hold a state and nothing else, or if the
// user says so, a state and its totals.
//
// In the town column that may just be a town: Coahuila has a Guerrero, a Hidalgo and a Morelos. If
// the table's style doesn't tell which it is, the rows below may be in either state. So may those
// below a state's name that has figures beside it, unless it fits a town.
//
// A name with other words, such as "Total Hidalgo", is judged as the bare name is, but is no town.
// One with an initial, such as "M. Hidalgo", is no heading.
import ./columns { Columns }
import ./contest { Scope }
import ./marks
import ./scopes
import ./states { State }
import ./style { Style }
import ./town { StateName, Town }
import ./words

pub type Line = ordinary | heading(State) | heading_or_town(State) | unreadable_heading

pub type Headings {
  pub readonly scope: Scope = :anywhere,
  have_totals: Bool,
  is_from_state_column: Bool = false,
  style: Style = Style(),
}

pub fn Headings.new(have_totals: Bool) -> Headings { Headings { have_totals } }

// Takes each row in turn. `found` is what the list has for its town, if it has one. `bare_name` is
// the state's name in its `field_without_town`, if that has other words.
pub fn Headings.read(
  edit self,
  row: [Text],
  layout: Columns,
  found: read Town?,
  bare_name: Text?,
) -> Line {
  // A heading applies from here on, and a doubtful one rules out neither state.
  claim if result is :heading(state) { @scope == :within([state]) }
  claim if result is :heading_or_town(state) and old @scope is :within(before) {
    @scope is :within(after) and after.has(state) and every earlier in before { after.has(earlier) }
  }

  // A state that's allowed stays so until the next heading, and a possible heading's is allowed.
  claim if result is :heading_or_town(state) { allows(@scope, state) }
  claim if result is :ordinary | :heading_or_town(_) {
    every state: State {
      if allows(old @scope, state) { allows(@scope, state) }
    }
  }

  // No other state is let in, and an unreadable heading lets in none.
  claim if result is :unreadable_heading { @scope == :within([]) }
  claim if result is :heading_or_town(state) and old @scope is :within(before) {
    @scope is :within(after) and (after == before or after == before + [state])
  }

  // A record only ends a heading that was in the state column, by naming another state there.
  claim if result is :ordinary and @scope != old @scope {
    old @is_from_state_column
      and state_in_column(row, layout, bare_name) is some(stated)
      and if old @scope is :within([own, ..]) { stated != own }
  }

  // A heading is in the state column only if that's filled, or is the town column too.
  claim if @is_from_state_column {
    if result is :heading(_) | :unreadable_heading {
      layout.position(:state) is some(at)
        and (not row[at].is_blank()
          or layout.field(row, :state) is not none
          or layout.position(:town) == at)
    } else {
      old @is_from_state_column
    }
  }

  // A heading's state is one that its row names.
  claim if result is :heading(state) | :heading_or_town(state) {
    found?.as_state?.state == state
      or any text in row { states.read_heading(bare_name else text) == state }
  }

  // A state's name isn't passed over unless its row states a state, or it fits a town that's
  // allowed.
  claim if found is some(cell)
      and cell.as_state is some(name)
      and layout.field(row, :state) is none {
    result == :heading(name.state)
      or result == :heading_or_town(name.state)
      or any one in cell.candidates { allows(old @scope, one.place.state) }
  }

  // With other words beside it, it's never passed over for a town.
  claim if found is some(cell)
      and cell.as_state is some(name)
      and name.bare_name is not none
      and layout.field(row, :state) is none {
    result == :heading(name.state) or result == :heading_or_town(name.state)
  }

  // With an initial, it's never a heading.
  claim if found?.as_state is some(name) and name.has_initial {
    result is :ordinary | :heading_or_town(_)
  }

  lone = only_filled_column(row) else @column_beside_totals(row, layout, found, bare_name)
  name = found?.as_state?.bare_name else bare_name
  line = if lone is some(column) {
    @classify(name else row[column], column, layout, found)
  } else {
    @classify_record(row, layout, found)
  }

  match line {
    :heading(state) => @scope = :within([state])
    :unreadable_heading => @scope = :within([])
    :heading_or_town(state) => if edit @scope is :within(allowed) { allowed.push_unique(state) }
    :ordinary => @note_ordinary(row, layout, bare_name, found, lone is not none)
  }

  if line is :heading(_) | :unreadable_heading and lone is some(column) {
    @is_from_state_column = layout.position(:state) == column
    if line is :heading(state) {
      @style.note_heading(marks.without(name else row[column]), state)
    }
  }

  line
}

spec fn allows(scope: Scope, state: State) -> Bool {
  if scope is :within(allowed) { allowed.has(state) } else { true }
}

// Returns the field that may be a heading or a total in a row that has no town.
pub fn field_without_town(row: [Text], layout: Columns) -> Text? {
  if layout.field(row, :town) is not none { return none }
  if only_filled_column(row) is some(column) { row[column] } else { layout.field(row, :state) }
}

fn state_in_column(row: [Text], layout: Columns, bare_name: Text?) -> State? {
  text = try layout.field(row, :state)
  states.read(bare_name else text)
}

fn only_filled_column(row: [Text]) -> Size? {
  if row.count(text => not text.is_blank()) == 1 {
    row.find_where(text => not text.is_blank())
  } else {
    none
  }
}

// If headings have totals, what may be one counts as alone in its row when it's in the town or the
// state column, and the other one is empty. Even if they don't, so does what may be a heading that
// can't be read: a state's label in the town column, or any text in the state column below a
// heading there.
fn Headings.column_beside_totals(
  self,
  row: [Text],
  layout: Columns,
  found: read Town?,
  bare_name: Text?,
) -> Size? {
  if layout.field(row, :state) is some(text) {
    if layout.field(row, :town) is not none or labels_total(text) { return none }
    is_heading =
      @have_totals or (@is_from_state_column and state_in_column(row, layout, bare_name) is none)
    return if is_heading { layout.position(:state) } else { none }
  }

  (name, cell) = (try layout.field(row, :town), try found)
  is_heading = if cell.as_state is not none {
    @have_totals
  } else {
    // A page's header, such as "Entidad y municipio", may be repeated among the rows. And "Edo.
    // Neri" is Eduardo Neri.
    has_state_label(marks.without(name))
      and row != layout.header
      and (@have_totals or not @fits_place(cell))
  }

  if is_heading { layout.position(:town) } else { none }
}

fn Headings.fits_place(self, cell: Town) -> Bool {
  cell.candidates.any(one => {
    @scope.allows(one.place.state) or cell.state_after.stated_state() == one.place.state
  })
}

fn has_state_label(text: Str) -> Bool { states.after_label(words.split(text)) is not none }

fn labels_total(text: Str) -> Bool {
  words.key(text).replace("sub total", "subtotal").words().all(word => {
    word is "total" | "totales" | "subtotal" | "suma" | "nacional" | "estatal" | "general"
  })
}

fn Headings.classify(self, field: Str, column: Size, layout: Columns, found: read Town?) -> Line {
  in_town_column = layout.position(:town) == column
  text = if in_town_column { marks.without(field) } else { field }
  if found?.as_state is some(name) {
    if name.has_initial { return @town_or_doubt(name) }
    if not @could_be_town(name) { return :heading(name.state) }
    return match @style.hint(text, name.state, @scope, layout) {
      :heading => :heading(name.state)
      :town => as_town(name)
      :unsure => :heading_or_town(name.state)
    }
  }

  in_state_column = layout.position(:state) == column
  if words.says_nothing(text) { return :ordinary }
  is_number = words.split(text).all(word => word.text.to_int() is not none)
  if is_number and not in_state_column { return :ordinary }

  // A heading that can't be read still ends the one before it.
  state = states.read_heading(text) else {
    return if in_state_column or has_state_label(text) { :unreadable_heading } else { :ordinary }
  }

  if found is none and not in_town_column { :heading(state) } else { :ordinary }
}

// A row with several fields may be a state's total, if no town fits its name.
fn Headings.classify_record(self, row: [Text], layout: Columns, found: read Town?) -> Line {
  name = found?.as_state else return :ordinary
  if layout.field(row, :state) is none { @town_or_doubt(name) } else { :ordinary }
}

fn Headings.town_or_doubt(self, name: StateName) -> Line {
  if @could_be_town(name) { as_town(name) } else { :heading_or_town(name.state) }
}

// A state's name that would be taken for a town is only marked if it has other words.
fn as_town(name: StateName) -> Line {
  if name.bare_name is none { :ordinary } else { :heading_or_town(name.state) }
}

fn Headings.could_be_town(self, name: StateName) -> Bool {
  // "V. Guerrero" is short for Vicente Guerrero, but is no misspelling of a Guerrero.
  name.namesakes.any(one => {
    @scope.allows(one.place.state) and (not name.has_initial or one.likeness.fits_initial())
  })
}

fn Headings.note_ordinary(
  edit self,
  row: [Text],
  layout: Columns,
  bare_name: Text?,
  found: read Town?,
  is_alone: Bool,
) {
  claim if @is_from_state_column { old @is_from_state_column }
  claim if @scope != old @scope {
    @scope is :anywhere
      and old @is_from_state_column
      and state_in_column(row, layout, bare_name) is some(stated)
      and not is_headed_by(old @scope, stated)
  }

  if found is some(cell) and layout.field(row, :town) is some(name) {
    if @shows_style(cell, layout.field(row, :state)) {
      @style.note_town(marks.without(name), is_alone)
    } else {
      @style.note_doubtful_town()
    }
  }

  // A heading in the state column lasts until that column names another state. It may only have
  // been a record that lacked its town.
  if @is_from_state_column
      and state_in_column(row, layout, bare_name) is some(state)
      and not is_headed_by(@scope, state) {
    @scope = :anywhere
    @is_from_state_column = false
  }
}

// Under a heading, a row that matches no allowed place may only be a remark, such as "Continúa".
fn Headings.shows_style(self, cell: Town, state_field: Text?) -> Bool {
  if @scope is :anywhere { return true }
  (allowed, _) = scopes.scope_of(state_field, cell.state_after, @scope)
  cell.candidates.any(one => allowed.allows(one.place.state))
}

// A heading's own state is the first in its scope. Those of possible headings come after it.
fn is_headed_by(scope: Scope, state: State) -> Bool { scope is :within([own, ..]) and own == state }
