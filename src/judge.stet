// Judges each row by its own fields and the heading above it.
import ./columns { Columns, Role }
import ./contest { Contest, Facts, Scope }
import ./dates { Period }
import ./headings { Headings, Line }
import ./places { Place }
import ./postal
import ./row_dates { RowDates }
import ./rules
import ./scopes
import ./search { Index }
import ./split_fields
import ./subjects
import ./tag { Basis, Tag }
import ./town { Town }
import ./worded

// Tables repeat their towns, so searches are remembered. This bounds the memory that it takes.
const remembered_towns = 20_000

pub data Settings {
  chosen_columns: Map<Role, Text> = Map(),
  has_headings: Bool = true,
  headings_have_totals: Bool = false,
  as_of: Period? = none,  // When the table is from.
}

pub type Verdict =
  | heading(Tag)
  | possible_heading(Tag)
  | skipped(Tag)
  | contested(Contest, Basis, Frozen<Town>)

pub type Judge {
  pub readonly index: Index,
  pub readonly columns: Columns,
  pub readonly as_of: Period?,
  headings: Headings?,  // With none, no row is taken for a heading.
  remembered: Map<Text, Frozen<Town>> = Map(),
}
  // A remembered search is what a new one would find, and there's a limit to them.
  claim every text, known in @remembered { town_in(text, @index) == known.value }
  claim @remembered.size <= remembered_towns

pub fn Judge.new(take index: Index, take header: List<Text>, settings: Settings) -> Judge {
  claim if succeeds { result.as_of == settings.as_of }

  Judge {
    index,
    columns: Columns(header, settings.chosen_columns),
    as_of: settings.as_of,
    headings: if settings.has_headings { Headings(settings.headings_have_totals) } else { none },
  }
}

// Takes each of the table's rows in turn.
pub fn Judge.judge(edit self, row: [Text]) -> Verdict {
  // A heading, or a row that's marked as a possible one, has no code.
  claim if result is :heading(given) | :possible_heading(given) { given.code.is_empty() }

  // The verdict rests on this row's own fields, the table's date and the headings above it.
  claim is_verdict_for(
    result,
    row,
    @columns,
    @as_of,
    town_of(row, @columns, @index),
    old @heading_scope(),
  )
  claim identical(@columns, old @columns) and identical(@index, old @index)
  claim @as_of == old @as_of

  // The headings read the row once and change in no other way, and the verdict follows them.
  claim if old @headings is some(before) {
    (after, line) = after_reading(
      before,
      row,
      @columns,
      town_of(row, @columns, @index),
      bare_name_of(row, @columns, town_of(row, @columns, @index), @index),
    )
    @headings == after and match line {
      :heading(_) => result is :heading(_)
      :heading_or_town(_) | :unreadable_heading => result is :possible_heading(_)
      :ordinary => result is :contested(_, _, _) | :skipped(_)
    }
  } else {
    @headings is none and result is :contested(_, _, _) | :skipped(_)
  }

  found = if @columns.field(row, :town) is some(text) { @search(text) } else { none }
  bare_name = if @headings is none { none } else { @find_bare_name(row, found?.value) }
  above = @heading_scope()
  edit seen = @headings else return judge_record(row, @columns, @as_of, found, above)
  match seen.read(row, @columns, found?.value, bare_name) {
    :ordinary => judge_record(row, @columns, @as_of, found, above)
    :heading(state) => :heading(Tag.remark("heading: {state.title}"))
    :unreadable_heading => :possible_heading(Tag.remark("unreadable heading"))
    :heading_or_town(state) => {
      name = found?.as_state else panic("only a town can be mistaken for a heading")

      // Its shortlist only goes by the headings and the date.
      facts = Facts { ..facts_of(row, @columns, @as_of, @heading_scope()), postal_code: none }
      :possible_heading(Tag.doubt(state, Contest(name.namesakes, facts)))
    }
  }
}

// `found` is what the list has for the row's town, and `above` is what the headings allow.
pub spec fn is_verdict_for(
  verdict: Verdict,
  row: [Text],
  layout: Columns,
  as_of: Period?,
  found: Town?,
  above: Scope,
) -> Bool {
  match verdict {
    :heading(given) | :possible_heading(given) => given.code.is_empty()
      and every place in given.shortlist {
        not rules.is_plainly_too_young(place, row, layout, as_of)
      }
    :skipped(given) => given.code.is_empty()
      and given.shortlist.is_empty()
      and (found is none or row.size > layout.header.size)
    :contested(decided, _, cell) => found == cell.value
      and not rules.may_have_lost_field(row, layout)
      and is_contest_for(decided, row, layout, as_of, cell, above)
      and keeps_rules(decided, row, layout, as_of, cell, above)
  }
}

pub spec fn is_contest_for(
  decided: Contest,
  row: [Text],
  layout: Columns,
  as_of: Period?,
  found: Town,
  above: Scope,
) -> Bool {
  opaque

  decided.facts.scope == scopes.scope_of(layout.field(row, :state), found.state_after, above).0
    and decided.facts.latest_day == RowDates(layout.field(row, :date), as_of).latest_day
    and decided.facts.date == RowDates(layout.field(row, :date), as_of).date
    and decided.facts.postal_code == postal.read(layout.field(row, :postal) else "")
    and decided == Contest(found.candidates, decided.facts)
}

// The contest takes a place for too young just if it plainly is, and for old enough just if it
// surely existed. No finalist is from another state, nor is any place that the facts allow.
pub spec fn keeps_rules(
  decided: Contest,
  row: [Text],
  layout: Columns,
  as_of: Period?,
  found: Town,
  above: Scope,
) -> Bool {
  (every place: Place {
    (contest.age(place.founded, decided.facts.date) is :too_young)
        == rules.is_plainly_too_young(place, row, layout, as_of)
      and decided.facts.is_old_enough(place) == rules.surely_existed(place, row, layout, as_of)
  })
    and (every place: Place {
      if decided.facts.allows(place) { rules.is_in_state(place, row, layout, found, above) }
    })
    and every one in decided.finalists {
      found.candidates.has(one) and rules.is_in_state(one.place, row, layout, found, above)
    }
}

pub spec fn town_of(row: [Text], layout: Columns, index: Index) -> Town? {
  town_in(try layout.field(row, :town), index)
}

spec fn bare_name_of(row: [Text], layout: Columns, found: Town?, index: Index) -> Text? {
  if found is some(named) { return named.as_state?.bare_name }
  text = try subjects.field_without_town(row, layout)
  name = try worded.bare_name(text)
  if town_in(text, index) is some(cell) and cell.is_listed() { none } else { name }
}

// Only for claims, which can't call a method that edits.
fn after_reading(
  take seen: Headings,
  row: [Text],
  layout: Columns,
  found: Town?,
  bare_name: Text?,
) -> (Headings, Line) {
  line = seen.read(row, layout, found, bare_name)
  (seen, line)
}

pub fn Judge.heading_scope(self) -> Scope { @headings?.scope else :anywhere }

fn judge_record(
  row: [Text],
  layout: Columns,
  as_of: Period?,
  searched: Frozen<Town>?,
  above: Scope,
) -> Verdict {
  claim result is :contested(_, _, _) | :skipped(_)
  claim is_verdict_for(result, row, layout, as_of, searched?.value, above)

  if split_fields.has_split_field(row, layout) { return :skipped(Tag.remark("too many fields")) }
  found = searched else return :skipped(Tag.remark("no town"))
  (scope, basis) = scopes.scope_of(layout.field(row, :state), found.state_after, above)
  :contested(Contest(found.candidates, facts_of(row, layout, as_of, scope)), basis, found)
}

fn facts_of(row: [Text], layout: Columns, as_of: Period?, take scope: Scope) -> Facts {
  RowDates { date, latest_day } = RowDates(layout.field(row, :date), as_of)
  Facts { scope, date, latest_day, postal_code: postal.read(layout.field(row, :postal) else "") }
}

// Returns the state's name in the row's subject, if that has other words and isn't a listed place.
fn Judge.find_bare_name(edit self, row: [Text], found: read Town?) -> Text? {
  claim result == bare_name_of(row, @columns, found, @index)

  // A town's was found when it was read, and is remembered with it.
  if found is some(named) { return named.as_state?.bare_name }
  text = try subjects.field_without_town(row, @columns)
  name = try worded.bare_name(text)
  if @search(text) is some(cell) and cell.is_listed() { none } else { name }
}

fn Judge.search(edit self, text: Str) -> Frozen<Town>? {
  claim result?.value == town_in(text, @index)

  if @remembered.get(text) is some(known) { return known }
  found = Frozen.of(try town_in(text, @index))
  if @remembered.size >= remembered_towns { @remembered.clear() }
  @remembered[text] = found
  found
}

// Returns none if the text names no town.
fn town_in(text: Str, index: Index) -> Town? {
  if town.is_divider(text) { none } else { town.read(text, index) }
}
