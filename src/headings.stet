// Follows a table's state headings, which are rows that hold a state and nothing else, or if the
// user says so, a state and its totals.
//
// In the town column that may just be a town: Coahuila has a Guerrero, a Hidalgo and a Morelos. If
// the table's style doesn't tell which it is, the rows below may be in either state.
// `Headings.classify` has the rules, in their order.
import ./columns { Columns }
import ./contest { Scope }
import ./marks
import ./scopes
import ./states { State }
import ./style { Style }
import ./subjects { Subject }
import ./town { StateName, Town }
import ./words

pub type Line = ordinary | heading(State) | heading_or_town(State) | unreadable_heading

pub type Headings {
  pub readonly scope: Scope = :anywhere,
  have_totals: Bool,
  is_from_state_column: Bool = false,
  style: Style = Style(),
}

pub fn Headings.new(have_totals: Bool) -> Headings { Headings { have_totals } }

// Takes each row in turn. `found` is what the list has for its town, if it has one. `bare_name` is
// the state's name in its subject, if that has other words.
pub fn Headings.read(
  edit self,
  row: [Text],
  layout: Columns,
  found: read Town?,
  bare_name: Text?,
) -> Line {
  // A heading applies from here on, and a doubtful one rules out neither state.
  claim if result is :heading(state) { @scope == :within([state]) }
  claim if result is :heading_or_town(state) and old @scope is :within(before) {
    @scope is :within(after) and after.has(state) and every earlier in before { after.has(earlier) }
  }

  // A state that's allowed stays so until the next heading, and a possible heading's is allowed.
  claim if result is :heading_or_town(state) { allows(@scope, state) }
  claim if result is :ordinary | :heading_or_town(_) {
    every state: State {
      if allows(old @scope, state) { allows(@scope, state) }
    }
  }

  // No other state is let in, and an unreadable heading lets in none.
  claim if result is :unreadable_heading { @scope == :within([]) }
  claim if result is :heading_or_town(state) and old @scope is :within(before) {
    @scope is :within(after) and (after == before or after == before + [state])
  }

  // A record only ends a heading that was in the state column, by naming another state there.
  claim if result is :ordinary and @scope != old @scope {
    old @is_from_state_column
      and named_in_column(row, layout, found, bare_name) is some(stated)
      and if old @scope is :within([own, ..]) { stated != own }
  }

  // A heading is in the state column only if that's filled, or is the town column too.
  claim if @is_from_state_column {
    if result is :heading(_) | :unreadable_heading {
      layout.position(:state) is some(at)
        and (layout.position(:town) == at
          or layout.field(row, :state) is not none
          or not row[at].is_blank())
    } else {
      old @is_from_state_column
    }
  }

  // A heading's state is one that its row names.
  claim if result is :heading(state) | :heading_or_town(state) {
    found?.as_state?.state == state
      or any text in row { states.read_heading(bare_name else text) == state }
  }

  // A state's name isn't passed over unless its row states a state, or it fits a town that's
  // allowed.
  claim if found is some(cell)
      and cell.as_state is some(name)
      and layout.field(row, :state) is none {
    result == :heading(name.state)
      or result == :heading_or_town(name.state)
      or any one in name.namesakes { allows(old @scope, one.place.state) }
  }

  // With other words beside it, it's never passed over for a town.
  claim if found is some(cell)
      and cell.as_state is some(name)
      and bare_name is not none
      and layout.field(row, :state) is none {
    result == :heading(name.state) or result == :heading_or_town(name.state)
  }

  // With an initial, it's never a heading.
  claim if found?.as_state is some(name) and name.has_initial {
    result is :ordinary | :heading_or_town(_)
  }

  subject = subject_of(row, layout, found, bare_name)
  is_alone = subject is some(field) and @counts_as_alone(field, row, layout, found)
  line: Line = if subject is some(field) {
    @classify(field, is_alone, layout, found)
  } else {
    :ordinary
  }

  match line {
    :heading(state) => @scope = :within([state])
    :unreadable_heading => @scope = :within([])
    :heading_or_town(state) => if edit @scope is :within(allowed) { allowed.push_unique(state) }
    :ordinary => {
      if found is some(cell) { @note_town(cell, is_alone, row, layout) }
      @end_at_other_state(row, layout, subject)
    }
  }

  if line is :heading(_) | :unreadable_heading and subject is some(field) {
    @is_from_state_column = field.is_in_state_column
    if line is :heading(state) { @style.note_heading(field.without_marks(), state) }
  }

  line
}

spec fn allows(scope: Scope, state: State) -> Bool {
  if scope is :within(allowed) { allowed.has(state) } else { true }
}

// The state that the state column names. A bare name is from there if the row has no other town.
spec fn named_in_column(row: [Text], layout: Columns, found: Town?, bare_name: Text?) -> State? {
  text = try layout.field(row, :state)
  has_no_other_town = (found is none and layout.field(row, :town) is none)
    or row.count(field => not field.is_blank()) == 1
  states.read(if has_no_other_town { bare_name else text } else { text })
}

fn subject_of(row: [Text], layout: Columns, found: read Town?, bare_name: Text?) -> Subject? {
  // A town field such as "Nacional" is filled, though it names no town.
  has_town = found is not none or layout.field(row, :town) is not none
  subjects.find(row, layout, has_town, bare_name)
}

// Says what a row with this subject is. The first rule that fits decides.
fn Headings.classify(
  self,
  subject: Subject,
  is_alone: Bool,
  layout: Columns,
  found: read Town?,
) -> Line {
  text = if subject.is_in_town_column { subject.without_marks() } else { subject.text[..] }

  if found?.as_state is some(name) {
    // 1. A state's name in the town field may be a heading if it's alone and has no initial.
    may_be_heading = is_alone and not name.has_initial

    // 2. If it fits no allowed town, it's a heading if it may be one, and is marked otherwise.
    if not @could_be_town(name) {
      return if may_be_heading { :heading(name.state) } else { :heading_or_town(name.state) }
    }

    // 3. If it could be either, the table's style decides, or else it's marked.
    if may_be_heading {
      match @style.hint(text, name.state, @scope, layout) {
        :heading => return :heading(name.state)
        :unsure => return :heading_or_town(name.state)
        :town => {}
      }
    }

    // 4. What's left is a town, but one with other words, such as "Total Hidalgo", is only marked.
    return if subject.has_other_words { :heading_or_town(name.state) } else { :ordinary }
  }

  // 5. Any other subject has to be alone, and to say something.
  if not is_alone or words.says_nothing(text) { return :ordinary }

  // 6. A number is only a state in the state column.
  is_number = words.split(text).all(word => word.text.to_int() is not none)
  if is_number and not subject.is_in_state_column { return :ordinary }

  // 7. A state is a heading, except in the town column, where it's a town such as Xalisco.
  if states.read_heading(text) is some(state) {
    return if found is none and not subject.is_in_town_column { :heading(state) } else { :ordinary }
  }

  // 8. Other text in the state column, or after a state's label, is a heading that can't be read.
  if subject.is_in_state_column or has_state_label(text) { :unreadable_heading } else { :ordinary }
}

// Returns whether the row has no other fields, or they may be a heading's totals. If the user
// hasn't said that headings have totals, that only goes for what looks like a heading that can't be
// read.
fn Headings.counts_as_alone(
  self,
  subject: Subject,
  row: [Text],
  layout: Columns,
  found: read Town?,
) -> Bool {
  if subject.is_only_field { return true }
  if layout.field(row, :state) is some(text) {
    if labels_total(text) { return false }
    return @have_totals or (@is_from_state_column and state_in_column(row, layout, subject) is none)
  }

  cell = found else return false
  if cell.as_state is not none { return @have_totals }

  // A page's header, such as "Entidad y municipio", may be repeated among the rows. And "Edo. Neri"
  // is Eduardo Neri.
  has_state_label(town_text(row, layout))
    and row != layout.header
    and (@have_totals or not @fits_place(cell))
}

fn Headings.could_be_town(self, name: StateName) -> Bool {
  // "V. Guerrero" is short for Vicente Guerrero, but is no misspelling of a Guerrero.
  name.namesakes.any(one => {
    @scope.allows(one.place.state) and (not name.has_initial or one.likeness.fits_initial())
  })
}

fn Headings.fits_place(self, cell: Town) -> Bool {
  cell.candidates.any(one => {
    @scope.allows(one.place.state) or cell.state_after.stated_state() == one.place.state
  })
}

fn has_state_label(text: Str) -> Bool { states.after_label(words.split(text)) is not none }

fn labels_total(text: Str) -> Bool {
  words.key(text).replace("sub total", "subtotal").words().all(word => {
    word is "total" | "totales" | "subtotal" | "suma" | "nacional" | "estatal" | "general"
  })
}

// Returns the town field without its marks.
fn town_text(row: [Text], layout: Columns) -> Text {
  field = layout.field(row, :town) else panic("a town was found in it")
  copy marks.without(field)
}

// If the state field is filled and the row has a subject, that field is the subject.
fn state_in_column(row: [Text], layout: Columns, subject: read Subject?) -> State? {
  text = try layout.field(row, :state)
  states.read(if subject is some(field) and field.has_other_words { field.text } else { text })
}

fn Headings.note_town(edit self, cell: Town, is_alone: Bool, row: [Text], layout: Columns) {
  if @shows_style(cell, layout.field(row, :state)) {
    @style.note_town(town_text(row, layout), is_alone)
  } else {
    @style.note_doubtful_town()
  }
}

// Under a heading, a row that matches no allowed place may only be a remark, such as "Continúa".
fn Headings.shows_style(self, cell: Town, state_field: Text?) -> Bool {
  if @scope is :anywhere { return true }
  (allowed, _) = scopes.scope_of(state_field, cell.state_after, @scope)
  cell.candidates.any(one => allowed.allows(one.place.state))
}

// A heading in the state column lasts until that column names another state. It may only have been
// a record that lacked its town.
fn Headings.end_at_other_state(edit self, row: [Text], layout: Columns, subject: read Subject?) {
  claim if @is_from_state_column { old @is_from_state_column }
  claim if @scope != old @scope {
    @scope is :anywhere
      and old @is_from_state_column
      and state_in_column(row, layout, subject) is some(stated)
      and not is_headed_by(old @scope, stated)
  }

  if @is_from_state_column
      and state_in_column(row, layout, subject) is some(state)
      and not is_headed_by(@scope, state) {
    @scope = :anywhere
    @is_from_state_column = false
  }
}

// A heading's own state is the first in its scope. Those of possible headings come after it.
fn is_headed_by(scope: Scope, state: State) -> Bool { scope is :within([own, ..]) and own == state }
