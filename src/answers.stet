// The reporter's answers to questions. The file has been through a spreadsheet, so it's split and
// decoded as a table is.
import unicode
import ./places { Place }
import ./questions { Question }
import ./records { Record, Separator, Splitter }
import ./states { State }
import ./words

pub type Answer = place(Frozen<Place>) | no_place

pub type Answers { by_question: Map<Question, Answer> = Map() }

pub fn Answers.new() -> Answers { Answers {} }

pub fn Answers.is_empty(self) -> Bool { @by_question.is_empty() }

pub fn Answers.get(self, question: Question) -> Answer? { @by_question.get(question) }

pub data BadAnswers { message: Text }

const column_names: List<Text> = ["town", "state", "answer"]

// One answer may reach thousands of rows, so any mistake refuses the whole file.
pub fn load(file: [u8], listed: [Place]) -> Answers {
  bytes = file.strip_prefix(records.byte_order_mark) else file
  var splitter = Splitter.of_whole(bytes, separator_of(bytes))
  (header, header_row) = read_header(edit splitter)
  [town_at, state_at, answer_at] =
    column_names.map(name => position(header, name)) else panic("there are three columns")

  codes = Codes(listed)
  var found = Answers(), first_rows = Map<Question, Int>(), row = header_row
  while splitter.next() is some(record) {
    row += 1
    (town, written) = (cell(record, town_at), cell(record, answer_at))
    if written.is_empty() { continue }
    question = Question(town, read_state(cell(record, state_at), row))
    answer = codes.read_answer(written, row)
    first_row = first_rows.get_or_insert(question, row)
    if found.by_question.get_or_insert(question, answer) != answer {
      fail bad_row(row, "town", town, "has a different answer in row {first_row}")
    }
  }

  found
}

// The header's first separator won't do, as a column of notes may have a comma in its name.
fn separator_of(bytes: [u8]) -> u8 {
  best = Separator.all.max_by(separator => {
    var splitter = Splitter.of_whole(bytes, separator.byte)
    (header, _) = read_header(edit splitter)
    column_names.count(name => header.has(name))
  })

  best?.byte else panic("there are separators")
}

// Returns the columns' names in lower case, and the number of their row.
fn read_header(edit splitter: Splitter) -> (List<Text>, Int) {
  var row = 0
  while splitter.next() is some(record) {
    row += 1
    if record.is_blank_line() { continue }
    return (List.filled_by(record.cells.size, at => cell(record, at).lower_ascii()), row)
  }

  ([], row)
}

fn position(header: [Text], name: Str) -> Size {
  if header.count(other => other == name) > 1 {
    fail BadAnswers { message: "there's more than one column \"{name}\"" }
  }

  header.find(name) else fail BadAnswers { message: "there's no column \"{name}\"" }
}

fn cell(record: Record, column: Size) -> Text {
  copy unicode.trim(words.decode(record.value(column)))
}

fn read_state(text: Str, row: Int) -> State? {
  if words.says_nothing(text) { return none }
  states.read(words.without_point_zero(text))
    else fail bad_row(row, "state", text, "isn't a Mexican state")
}

// The listed places, by what's left of their codes without leading zeros.
type Codes { by_rest: Map<Text, List<Frozen<Place>>> }

fn Codes.new(listed: [Place]) -> Codes {
  Codes {
    by_rest: listed
      .map(place => Frozen.of(place))
      .group_by(place => copy without_zeros(place.code)),
  }
}

fn without_zeros(code: Str) -> Str { code[code.bytes.skip(0, "0")..] }

fn Codes.read_answer(self, written: Str, row: Int) -> Answer {
  code = words.without_point_zero(written)
  fitting = (@by_rest.get(without_zeros(code)) else []).filter(place => place.code.ends_with(code))
  if fitting.first_where(place => place.code == code) is some(place) { return :place(place) }
  if written.lower_ascii() == "none" { return :no_place }
  match fitting {
    [only] if not code.is_empty() => :place(only)
    [_, _, ..] => fail bad_row(
      row,
      "answer",
      written,
      "could be {fitting.map(place => place.code).join(" or ")}",
    )
    else => fail bad_row(row, "answer", written, "isn't a listed code or \"none\"")
  }
}

// Rows are numbered as in a spreadsheet.
fn bad_row(row: Int, column: Str, text: Str, complaint: Str) -> BadAnswers {
  BadAnswers { message: "row {row}: {column} \"{text}\" {complaint}" }
}
