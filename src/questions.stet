// The doubts that a reporter can settle for many rows at once, and how many rows ask each.
import ./contest { Scope }
import ./records { Record }
import ./states { State }
import ./tag { Tag }
import ./words

// This bounds the memory that a table's questions take.
pub const most_kept = 10_000

pub data Question { town_key: Text, state: State? }

// The key comes from the town as it's printed, so that a printed question reads back as itself.
pub fn Question.new(town_field: Str, state: State?) -> Question {
  Question { town_key: words.key(printed(town_field)), state }
}

// `words.to_ascii` would join the words around a long dash or a line break.
fn printed(town_field: Str) -> Text { copy words.without_accents(town_field).trim() }

// Returns what a row asks, given its scope and the tag that it has without answers.
pub fn asked_by(town_field: Str, scope: Scope, given: Tag) -> Question? {
  if not given.asks_question { return none }
  Question(town_field, if scope is :within([only]) { only } else { none })
}

// The town and the tag are those of the first row that asked.
data Asked { town: Text, state: State?, tag_texts: List<Text>, rows: Int = 0 }

pub type Tally {
  asked: Map<Question, Asked> = Map(),  // In the order in which they were first asked.
  pub readonly rows_left_out: Int = 0,
}
  claim @asked.size <= most_kept

pub fn Tally.new() -> Tally { Tally {} }

pub spec fn Tally.rows_under(self, question: Question) -> Int { @asked.get(question)?.rows else 0 }

pub fn Tally.add(edit self, question: Question, town_field: Str, given: Tag) {
  // The row counts under its own question alone, or is left out if that's new and there's no room.
  spec kept = if (old @asked).has(question) or (old @asked).size < 10_000 { 1 } else { 0 }
  claim @rows_under(question) == old @rows_under(question) + kept
  claim @rows_left_out == old @rows_left_out + 1 - kept
  claim every other: Question {
    other == question or @asked.get(other) == (old @asked).get(other)
  }

  if @asked.size >= most_kept and not @asked.has(question) {
    @rows_left_out += 1
    return
  }

  if not @asked.has(question) {
    @asked[question] = Asked {
      town: printed(town_field),
      state: question.state,
      tag_texts: given.texts(),
    }
  }

  @asked[question].rows += 1
}

// Writes the questions as CSV, with the highest count first.
pub fn Tally.write(self, edit out: List<u8>) {
  write_line(["town", "state", "rows"] + tag.column_names + ["answer"], edit out)
  for asked in @asked.values().sorted_by(one => -one.rows) {
    about: List<Text> = [asked.town, asked.state?.title else "", "{asked.rows}"]
    write_line(about + asked.tag_texts + [""], edit out)
  }
}

fn write_line(texts: [Text], edit out: List<u8>) {
  cells = texts.map(text => records.cell_for(text, ','))
  Record { cells, separator: ',', ending: :lf }.write(edit out)
}
