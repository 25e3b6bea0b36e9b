// The newsroom's list of municipalities.
import csv
import ./dates { Period }
import ./postal { PostalRange }
import ./states { State }
import ./words

// Codes are written into tables, so one can't need quotes, or run as a formula in a spreadsheet.
pub type Code = Text where is_code(it)

fn is_code(text: Str) -> Bool {
  text.size > 0
    and text[0] != '-'
    and text.bytes.all(b => b.is_letter() or b.is_digit() or b == '-')
}

pub data Place {
  code: Code,
  name: Text,
  state: State,
  founded: Period? = none,  // With none, it's older than any row.
  aliases: List<Text> = [],
  postal_codes: List<PostalRange> = [],
}

pub data BadList { message: Text }

// `founded` is required, so that a misspelled header can't turn the rule about dates off.
const required_columns = ["code", "name", "state", "founded"]

// A mistake in the list would spoil every table that's tagged with it, so it refuses the whole
// list.
pub fn load(bytes: [u8]) -> List<Place> {
  text = words.decode_mixed(bytes)
  read_rows(text) catch csv.ParseError(problem) { fail BadList { message: "{problem}" } }
}

fn read_rows(text: Str) -> List<Place> {
  var reader = csv.named_reader(text, csv.guess_separator(text))
  reader.rename_columns(name => name.trim().lower_ascii())
  for column in required_columns {
    if not reader.names.has(column) { fail BadList { message: "there's no column \"{column}\"" } }
  }

  var found = List<Place>(), lines_by_code = Map<Text, Int>()
  while reader.next() {
    if reader.row.all(value => value.is_blank()) { continue }
    place = read_place(reader)
    if lines_by_code.get(place.code) is some(line) {
      fail bad_row(reader, "code", "is also on line {line}; put other names under aliases")
    }

    lines_by_code[place.code] = reader.line
    found.push(place)
  }

  if found.is_empty() { fail BadList { message: "there are no places" } }
  found
}

fn read_place(row: csv.Reader) -> Place {
  code = Code.of(copy cell(row, "code"))
    else fail bad_row(row, "code", "has to be letters, digits and inner hyphens")
  state = states.read(cell(row, "state")) else fail bad_row(row, "state", "isn't a Mexican state")
  name = cell(row, "name")
  if words.split(name).is_empty() { fail bad_row(row, "name", "is empty") }

  var postal_codes = List<PostalRange>()
  for item in items(row, "postal_codes") {
    range =
      postal.read_range(item) else fail bad_row(row, "postal_codes", "isn't like 44100|45400-45429")
    postal_codes.push(range)
  }

  aliases = items(row, "aliases")
  Place { code, name, state, founded: read_founding(row), aliases, postal_codes }
}

fn read_founding(row: csv.Reader) -> Period? {
  text = cell(row, "founded")
  if text.is_empty() { return none }
  if dates.read_with_century(text) is some(period) { return period }
  fail bad_row(row, "founded", "isn't a date such as 1995 or 1995-08-27")
}

fn cell(row: csv.Reader, column: Str) -> Str { (row.get(column) else "").trim() }

fn items(row: csv.Reader, column: Str) -> List<Text> {
  cell(row, column).split('|').filter(item => not item.is_blank()).map(item => copy item.trim())
}

fn bad_row(row: csv.Reader, column: Str, complaint: Str) -> BadList {
  BadList { message: "line {row.line}: {column} \"{cell(row, column)}\" {complaint}" }
}
