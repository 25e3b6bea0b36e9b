// Says what the right output is for a row. Only claims use this, and it's kept apart from the code
// that it judges, however alike they look, so that one slip can't change both.
import ./answers { Answers }
import ./columns { Columns }
import ./contest { Contest }
import ./dates { Period }
import ./doubts
import ./judge { Verdict }
import ./questions { Question }
import ./records { Record }
import ./rules
import ./search { Index }
import ./tag { Tag }
import ./tagger { Waiting }

// The row's verdict is the one for its own record, and a blank line has none.
pub spec fn is_judged(row: Waiting, layout: Columns, as_of: Period?, index: Index) -> Bool {
  opaque

  verdict = row.verdict else return row.record.is_blank_line()
  fields = row.record.texts()
  not row.record.is_blank_line()
    and judge.is_verdict_for(
      verdict,
      fields,
      layout,
      as_of,
      judge.town_of(fields, layout, index),
      row.above,
    )
}

// A blank line is as it was. Any other row has a tag in the new columns, which follows from its
// verdict and any answer, and keeps the rules.
pub spec fn is_output_for(
  ready: Record,
  row: Waiting,
  layout: Columns,
  as_of: Period?,
  index: Index,
  answered: Answers,
) -> Bool {
  opaque

  verdict = row.verdict else return ready == row.record
  fields = row.record.texts()
  found = judge.town_of(fields, layout, index)
  keeps_cells(ready, row.record, layout.header.size) and any given: Tag, unanswered: Tag {
    has_texts(ready, layout.header.size, given.texts())
      and follows(unanswered, verdict)
      and rules.allow(unanswered, fields, layout, as_of, found, row.above)
      and follows_answer(given, unanswered, row.record, verdict, layout, answered)
      and (given == unanswered
        or rules.allow_answer(given, answered, fields, layout, as_of, found, row.above))
  }
}

pub proof fn tag_makes_output(
  ready: Record,
  given: Tag,
  unanswered: Tag,
  row: Waiting,
  layout: Columns,
  as_of: Period?,
  index: Index,
  answered: Answers,
) {
  require is_judged(row, layout, as_of, index)
  require row.verdict is some(verdict)
    and follows(unanswered, verdict)
    and follows_answer(given, unanswered, row.record, verdict, layout, answered)
  require keeps_cells(ready, row.record, layout.header.size)
  require has_texts(ready, layout.header.size, given.texts())
  claim is_output_for(ready, row, layout, as_of, index, answered)
}

pub spec fn has_texts(tagged: Record, width: Size, texts: [Text]) -> Bool {
  tagged.cells.size >= width + texts.size and every at, text in texts {
    tagged.cells[width + at] == records.cell_for(text, tagged.separator)
  }
}

pub spec fn follows(given: Tag, verdict: Verdict) -> Bool {
  match verdict {
    :heading(remark) | :possible_heading(remark) | :skipped(remark) => given == remark
    :contested(decided, _, _) => follows_contest(given, decided)
  }
}

// A winner's code is given, and any other code is a finalist's. With no code, the shortlist has
// them all, unless there's just one and the row's own date stopped it.
spec fn follows_contest(given: Tag, decided: Contest) -> Bool {
  date = decided.facts.date
  if decided.winner() is some(chosen) and given.code != chosen.place.code { return false }
  if given.shortlist.any(place => contest.age(place.founded, date) is :too_young) { return false }
  if given.code.is_empty() {
    decided.is_stopped_by_own_date()
      or every one in decided.finalists { given.shortlist.has(one.place) }
  } else {
    any one in decided.finalists {
      given.code == one.place.code and decided.facts.is_old_enough(one.place)
    }
  }
}

// The cells under the header are where they were, and any others are at the end. Nothing is added
// but the tag's cells, and the empty ones that fill up a short row.
pub spec fn keeps_cells(tagged: Record, original: Record, width: Size) -> Bool {
  added = tagged.cells.size - original.cells.size
  tagged.cells.size == max(original.cells.size, width) + tag.column_names.size
    and (every at in original.cells.size..width { tagged.cells[at].is_empty() })
    and tagged.separator == original.separator
    and tagged.ending == original.ending
    and every at, cell in original.cells {
      tagged.cells[if at < width { at } else { at + added }] == cell
    }
}

pub spec fn question_of(
  record: Record,
  verdict: Verdict,
  unanswered: Tag,
  layout: Columns,
) -> Question? {
  :contested(decided, _, _) = verdict else return none
  questions.asked_by(doubts.town_field(record, layout), decided.facts.scope, unanswered)
}

// A tag only changes if its row asks an answered question. Then it has that answer's code, unless
// the row's own facts are against it.
pub spec fn follows_answer(
  given: Tag,
  unanswered: Tag,
  record: Record,
  verdict: Verdict,
  layout: Columns,
  answered: Answers,
) -> Bool {
  :contested(decided, _, _) = verdict else return given == unanswered
  question = question_of(record, verdict, unanswered, layout) else return given == unanswered
  match answered.get(question) {
    none => given == unanswered
    some(:no_place) => given.code.is_empty() and given.shortlist.is_empty()
    some(:place(place)) => if decided.facts.allows(place) and decided.facts.is_old_enough(place) {
      given.code == place.code and given.shortlist.is_empty()
    } else {
      given.code.is_empty() and given.shortlist == unanswered.shortlist
    }
  }
}
