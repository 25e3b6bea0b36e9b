import csv

fn split(input: [u8], chunk_size: Size = 4096) -> List<Record> {
  var splitter = Splitter.new(none), found = List<Record>()
  for chunk in input.chunks(chunk_size) {
    splitter.add(chunk)
    while splitter.next() is some(record) { found.push(record) }
  }

  splitter.close()
  while splitter.next() is some(record) { found.push(record) }
  found
}

fn values(input: [u8]) -> List<List<Text>> {
  split(input).map(record => List.filled_by(record.cells.size, at => record.value(at).utf8_lossy()))
}

fn rewritten(input: [u8]) -> List<u8> {
  var out = List<u8>()
  for record in split(input) { record.write(edit out) }
  out
}

expect values("").is_empty()
expect values("a,b\n1,") == [["a", "b"], ["1", ""]]
expect values("a,b\r\"x,\"\"y\"\"\nz\",2\r\n") == [["a", "b"], ["x,\"y\"\nz", "2"]]

test "the header settles the separator" {
  expect values("\na;b\n1,5;2\n") == [[""], ["a", "b"], ["1,5", "2"]]
  expect values("\"a,b\"\tc\n1|2\t3\n") == [["a,b", "c"], ["1|2", "3"]]
  expect values("a\n1;2,3\n") == [["a"], ["1;2", "3"]]
}

test "a stray quote is text, and swallows no rows" {
  expect values("\"a,b\nc,d\n") == [["\"a", "b"], ["c", "d"]]
  expect values("\"a,b\n\"c\",d\n") == [["\"a", "b"], ["c", "d"]]
  expect values("\"El Sol\" ejido,5\" pipe\n") == [["\"El Sol\" ejido", "5\" pipe"]]
  expect rewritten("\"a,b\n") == "\"\"\"a\",b\n".bytes
}

test "needless quotes, other encodings and line endings are kept" {
  input = concat(["\"a\",b\r\nJu", [0xe1], "rez, 007 \n\n"])
  expect rewritten(input) == input
}

table Piece | text: Str {
  letter    | "á"
  comma     | ","
  quote     | "\""
  lf        | "\n"
  crlf      | "\r\n"
  cr        | "\r"
}

fn text_of(pieces: [Piece]) -> Text { pieces.map(piece => piece.text).join("") }

test "where the chunks end makes no difference" (pieces: List<Piece>, size: u8) {
  input = text_of(pieces)
  expect split(input, size % 4 + 1) == split(input)
}

test "what's written reads back the same, however damaged the input" (pieces: List<Piece>) {
  input = text_of(pieces)
  expect values(rewritten(input)) == values(input)
}

test "agrees with the csv library" (pairs: List<(List<Piece>, List<Piece>)>) {
  rows: List<List<Text>> = pairs.map(((left, right)) => [text_of(left), text_of(right)])
  var input = ""
  for row in rows { csv.add_exact_row(edit input, row, ',') }
  expect values(input) == rows
  expect rewritten(input) == input.bytes
}

test "added cells line up in short and long records" {
  var out = List<u8>()
  for record in take split("a,b\n1\n1,2,3\n") {
    var wider = record
    wider.insert(2, [cell_for("x,y", ',')])
    wider.write(edit out)
  }

  expect out == "a,b,\"x,y\"\n1,,\"x,y\"\n1,2,\"x,y\",3\n".bytes
}

test "the rows below a quote that's never closed come out before the table ends" {
  var splitter = Splitter.new(none), count = 0
  splitter.add("\"Tepic,1\n{"Tepic,2\n".repeat(20_000)}")
  while splitter.next() is not none { count += 1 }
  expect count == 20_001
}

// Returns a field of this many lines, which has quotes of its own in it.
fn long_field(lines: Size, ending: Ending) -> Text {
  "\"a,\"\"{"{ending.bytes}b".repeat(lines - 1)}\""
}

test "a field may have 10,000 lines, however they end and wherever the chunks do" {
  (ending, chunk_size) = (each(Ending.all), each(1, 4096))
  field = long_field(10_000, ending)
  expect split("{field},{field}{ending.bytes}", chunk_size).map(record => record.cells)
    == [[copy field.bytes, copy field.bytes]]

  longer = split(long_field(10_001, ending), chunk_size)
  expect longer.size == 10_001 and longer[0].value(0) == "\"a".bytes
}

test "the splitter never holds more than 10,000 lines, whatever opens the table" (
  opening: [Piece; 4],
  ending: Ending,
) {
  var splitter = Splitter.new(none)
  splitter.add(text_of(opening))
  line = "x,\"\"{ending.bytes}"
  for _ in 0..12 {
    splitter.add(line.repeat(1000))
    while splitter.next() is not none {}
    expect splitter.buffer.size - splitter.cell_start <= 10_001 * line.size
  }
}
