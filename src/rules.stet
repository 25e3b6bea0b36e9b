// The rules about a row's tag, in terms of the row's own fields. Only claims use them, and they
// share no code with what they judge, apart from the readers of fields.
import ./answers { Answers }
import ./columns { Columns, Role }
import ./contest { Scope }
import ./dates { Period }
import ./places { Place }
import ./questions { Question }
import ./states
import ./tag { Tag }
import ./town { Town }

// The place is in every state that the row states, or if it states none, in one of the headings'.
// No place is in a state that can't be read.
pub spec fn is_in_state(
  place: Place,
  row: [Text],
  layout: Columns,
  found: Town,
  above: Scope,
) -> Bool {
  if found.state_after is :unreadable { return false }
  column = layout.field(row, :state)
  if column is none and found.state_after is :nothing | :likely(_) {
    return if above is :within(allowed) { allowed.has(place.state) }
  }

  (if column is some(text) { states.read(text) == place.state })
    and (if found.state_after is :stated(state) | :stated_or_surname(state) {
      state == place.state
    })
}

spec fn own_days(row: [Text], layout: Columns) -> Period? {
  dates.read(try layout.field(row, :date))
}

// The days after which the row can't be: its own date's, or with a date for the table, the latest
// year in one that can't be read.
spec fn own_limit(row: [Text], layout: Columns, as_of: Period?) -> Period? {
  text = try layout.field(row, :date)
  if as_of is none { dates.read(text) } else { dates.read(text) else dates.latest_year(text) }
}

// The days that the row counts as being from: the table's, unless its own are all among those.
spec fn days_of(row: [Text], layout: Columns, as_of: Period?) -> Period? {
  given = as_of else return own_days(row, layout)
  own = own_days(row, layout) else return given
  if own.first < given.first or own.last > given.last { given } else { own }
}

spec fn is_founded_after(place: Place, days: Period?) -> Bool {
  place.founded is some(founding) and days is some(period) and period.last < founding.first
}

// The place existed on every one of those days, and the row's own date doesn't deny it.
pub spec fn surely_existed(place: Place, row: [Text], layout: Columns, as_of: Period?) -> Bool {
  if place.founded is some(founding)
      and (as_of is not none or layout.field(row, :date) is not none) {
    days_of(row, layout, as_of) is some(period)
      and founding.last <= period.first
      and not is_founded_after(place, own_limit(row, layout, as_of))
  }
}

// The place existed on none of them.
pub spec fn is_plainly_too_young(
  place: Place,
  row: [Text],
  layout: Columns,
  as_of: Period?,
) -> Bool {
  is_founded_after(place, days_of(row, layout, as_of))
}

// Whichever date the row counts as being from, the place was there by the end of the table's, and
// wasn't founded after the row's own.
spec fn is_after_neither_date(place: Place, row: [Text], layout: Columns, as_of: Period?) -> Bool {
  founding = place.founded else return true
  (if as_of is some(given) { founding.last <= given.last })
    and (if own_limit(row, layout, as_of) is some(own) { founding.first <= own.last })
}

// The row has more fields than the header, and its state or its date may be in the wrong column.
pub spec fn may_have_lost_field(row: [Text], layout: Columns) -> Bool {
  row.size > layout.header.size and any role: Role {
    role is :state | :date and layout.position(role) is not none and layout.field(row, role) is none
  }
}

// A code is that of a place that the row's town fits, in the row's state, that existed at its date.
// A shortlist has none that's plainly too young.
pub spec fn allow(
  given: Tag,
  row: [Text],
  layout: Columns,
  as_of: Period?,
  found: Town?,
  above: Scope,
) -> Bool {
  (every place in given.shortlist { not is_plainly_too_young(place, row, layout, as_of) })
    and if not given.code.is_empty() {
      not may_have_lost_field(row, layout) and found is some(cell) and any one in cell.candidates {
        one.place.code == given.code
          and is_in_state(one.place, row, layout, cell, above)
          and surely_existed(one.place, row, layout, as_of)
          and is_after_neither_date(one.place, row, layout, as_of)
      }
    }
}

// The same goes for an answered row, but its place is one that the reporter gave.
pub spec fn allow_answer(
  given: Tag,
  answered: Answers,
  row: [Text],
  layout: Columns,
  as_of: Period?,
  found: Town?,
  above: Scope,
) -> Bool {
  (every place in given.shortlist { not is_plainly_too_young(place, row, layout, as_of) })
    and if not given.code.is_empty() {
      not may_have_lost_field(row, layout) and found is some(cell) and any question: Question {
        answered.get(question) is some(:place(place))
          and place.code == given.code
          and is_in_state(place, row, layout, cell, above)
          and surely_existed(place, row, layout, as_of)
          and is_after_neither_date(place, row, layout, as_of)
      }
    }
}
