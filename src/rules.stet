// The rules about a row's tag, in terms of the row's own fields. Only claims use them, and they
// share no code with what they judge, apart from the readers of fields.
import ./answers { Answers }
import ./columns { Columns, Role }
import ./contest { Scope }
import ./dates
import ./places { Place }
import ./questions { Question }
import ./states
import ./tag { Tag }
import ./town { Town }

// The place is in every state that the row states, or if it states none, in one of the headings'.
// No place is in a state that can't be read.
pub spec fn is_in_state(
  place: Place,
  row: [Text],
  layout: Columns,
  found: Town,
  above: Scope,
) -> Bool {
  if found.has_unreadable_state { return false }
  column = layout.field(row, :state)
  if column is none and found.stated_state is none {
    return if above is :within(allowed) { allowed.has(place.state) }
  }

  (if column is some(text) { states.read(text) == place.state })
    and (if found.stated_state is some(state) { state == place.state })
}

// The place existed on every day that the row's date may stand for.
pub spec fn surely_existed(place: Place, row: [Text], layout: Columns) -> Bool {
  if place.founded is some(founding) and layout.field(row, :date) is some(text) {
    dates.read(text) is some(period) and founding.last <= period.first
  }
}

// The place existed on none of those days.
pub spec fn is_plainly_too_young(place: Place, row: [Text], layout: Columns) -> Bool {
  place.founded is some(founding)
    and layout.field(row, :date) is some(text)
    and dates.read(text) is some(period)
    and period.last < founding.first
}

// The row has more fields than the header, and its state or its date may be in the wrong column.
pub spec fn may_have_lost_field(row: [Text], layout: Columns) -> Bool {
  row.size > layout.header.size and any role: Role {
    role is :state | :date and layout.position(role) is not none and layout.field(row, role) is none
  }
}

// A code is that of a place that the row's town fits, in the row's state, that existed at its date.
// A shortlist has none that's plainly too young.
pub spec fn allow(given: Tag, row: [Text], layout: Columns, found: Town?, above: Scope) -> Bool {
  (every place in given.shortlist { not is_plainly_too_young(place, row, layout) })
    and if not given.code.is_empty() {
      not may_have_lost_field(row, layout) and found is some(cell) and any one in cell.candidates {
        one.place.code == given.code
          and is_in_state(one.place, row, layout, cell, above)
          and surely_existed(one.place, row, layout)
      }
    }
}

// The same goes for an answered row, but its place is one that the reporter gave.
pub spec fn allow_answer(
  given: Tag,
  answered: Answers,
  row: [Text],
  layout: Columns,
  found: Town?,
  above: Scope,
) -> Bool {
  (every place in given.shortlist { not is_plainly_too_young(place, row, layout) })
    and if not given.code.is_empty() {
      not may_have_lost_field(row, layout) and found is some(cell) and any question: Question {
        answered.get(question) is some(:place(place))
          and place.code == given.code
          and is_in_state(place, row, layout, cell, above)
          and surely_existed(place, row, layout)
      }
    }
}
