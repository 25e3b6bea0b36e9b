// Splits a table into records as its bytes arrive, and writes them back with more cells.
//
// The csv library wants UTF-8 and rewrites quotes. This keeps each cell's bytes as they were
// written, so that a table in any of the usual encodings goes through unharmed.
import ./words

pub const byte_order_mark = "\u{feff}"

pub table Separator | byte: u8 {
  comma             | ','
  semicolon         | ';'
  tab               | '\t'
  bar               | '|'
}

pub table Ending | bytes: Str {
  lf             | "\n"
  crlf           | "\r\n"
  cr             | "\r"
}

// A cell as it was written, with its quotes.
pub type Cell = List<u8>

pub data Record { cells: List<Cell>, separator: u8, ending: Ending }

pub fn Record.is_blank_line(self) -> Bool { @cells.size == 1 and @cells[0].is_empty() }

// Returns what the cell says, without its quotes. A short record's missing cells are empty.
pub fn Record.value(self, column: Size) -> List<u8> {
  cell = @cells.get(column) else return []
  if not cell.starts_with("\"") { return cell }
  cell[1..cell.size - 1].replace("\"\"", "\"")
}

// Returns what each cell says, as text.
pub fn Record.texts(self) -> List<Text> {
  List.filled_by(@cells.size, column => words.decode(@value(column)))
}

// Puts `added` after the first `width` cells, so that they're in the same columns in every record.
pub fn Record.insert(edit self, width: Size, take added: List<Cell>) {
  // Every cell is kept, in order, and a short record is filled up with empty ones.
  claim if (old @cells).size >= width {
    @cells == (old @cells)[..width] + old added + (old @cells)[width..]
  } else {
    @cells == old @cells + List.filled(width - (old @cells).size, Cell()) + old added
  }

  @cells.grow_to(width, [])
  extra = @cells.split_off(width)
  @cells.append(added)
  @cells.append(extra)
}

// The cells with a separator between each two, and then the line's ending.
pub spec fn Record.line(self) -> [u8] { joined(@cells, @separator) + @ending.bytes.bytes }

spec fn joined(cells: [Cell], separator: u8) -> [u8] {
  last = cells.last() else return []
  if cells.size == 1 {
    last
  } else {
    joined(cells[..cells.size - 1], separator) + [separator] + last
  }
}

pub fn Record.write(self, edit out: List<u8>) {
  claim out == old out + @line()

  for column, cell in @cells {
    if column > 0 { out.push(@separator) }
    out.extend(cell)
  }

  out.extend(@ending.bytes)
}

// Returns a cell that says `value`, in quotes if it needs them.
pub fn cell_for(value: [u8], separator: u8) -> Cell {
  // Plain text, such as a code, is written as it is.
  claim if every byte in value { byte != separator and byte is not '"' | '\r' | '\n' } {
    result == value
  }

  needs_quotes = value.any(byte => byte == separator or byte is '"' | '\r' | '\n')
  if needs_quotes { concat(["\"", value.replace("\"", "\"\""), "\""]) } else { copy value }
}

// How far the splitter is into a cell. A cell is `stray` if it opens a quote and doesn't close it
// properly. That quote is then taken as text, so that it can't swallow the rows below.
type Stage = start | in_quotes | plain | stray

// A quote has to be closed within this many lines, counting its own. Until then they're all held.
const most_quoted_lines = 10_000

const quote_or_break = ascii_set("\"\r\n")

pub type Splitter {
  separator: u8?,  // If it's none, the first one in the header settles it.
  buffer: List<u8> = [],
  cell_start: Size = 0,
  scanned: Size = 0,
  stage: Stage = :start,
  quoted_lines: Size = 0,  // How many lines have ended since the cell's quote was opened.
  cells: List<Cell> = [],
  ending: Ending = :lf,  // The latest one seen, which also serves a last line that has none.
  pub readonly is_closed: Bool = false,
}

pub fn Splitter.new(separator: u8?) -> Splitter { Splitter { separator } }

pub fn Splitter.of_whole(input: [u8], separator: u8) -> Splitter {
  Splitter { separator, buffer: input, is_closed: true }
}

pub fn Splitter.add(edit self, chunk: [u8]) {
  @buffer.remove_range(0, @cell_start)
  @scanned -= @cell_start
  @cell_start = 0
  @buffer.extend(chunk)
}

// Says that no more input will come.
pub fn Splitter.close(edit self) { @is_closed = true }

// Returns the next record, or none if the input so far holds no whole one.
pub fn Splitter.next(edit self) -> Record? {
  loop {
    end = try @find_cell_end()
    stop = @buffer.get(end)
    if stop == '\r' and end + 1 == @buffer.size and not @is_closed { return none }

    written = @buffer[@cell_start..end]
    @cells.push(if @stage is :stray { cell_for(written, ',') } else { copy written })
    @stage = :start
    if stop is some(byte) and byte is not '\r' | '\n' {
      @separator = byte
      @start_cell(end + 1)
      continue
    }

    if stop == '\n' { @ending = :lf }
    if stop == '\r' {
      @ending = if @buffer.get(end + 1) == '\n' { :crlf } else { :cr }
    }

    @start_cell(if stop is none { end } else { end + @ending.bytes.size })
    record = Record {
      cells: replace(edit @cells, []),
      separator: @separator else ',',
      ending: @ending,
    }

    if not record.is_blank_line() { @separator = record.separator }
    return record
  }
}

fn Splitter.start_cell(edit self, at: Size) {
  @cell_start = at
  @scanned = at
  @quoted_lines = 0
}

fn Splitter.ends_cell(self, byte: u8) -> Bool {
  if byte is '\r' | '\n' { return true }
  if @separator is some(known) { byte == known } else { byte is ',' | ';' | '\t' | '|' }
}

// Scans on from where the last call stopped, so that a huge cell is still read in linear time.
fn Splitter.find_cell_end(edit self) -> Size? {
  if @stage is :start {
    first = @buffer.get(@cell_start)
    if first is none and (not @is_closed or @cells.is_empty()) { return none }
    @stage = if first == '"' { :in_quotes } else { :plain }
    if first == '"' { @scanned += 1 }
  }

  if @stage is :in_quotes { @stage = try @leave_quotes() }
  while @scanned < @buffer.size and not @ends_cell(@buffer[@scanned]) { @scanned += 1 }
  if @scanned < @buffer.size or @is_closed { @scanned } else { none }
}

// Returns the stage that follows the quotes, or none if it takes more input to tell.
fn Splitter.leave_quotes(edit self) -> Stage? {
  loop {
    rest = @buffer[@scanned..]
    @scanned += rest.find_in(quote_or_break) else rest.size
    if @buffer.get(@scanned) is some('\r' | '\n') {
      if @buffer[@scanned - 1..=@scanned] != "\r\n".bytes { @quoted_lines += 1 }
      if @quoted_lines == most_quoted_lines { break }
      @scanned += 1
      continue
    }

    if @scanned + 1 >= @buffer.size and not @is_closed { return none }
    if @scanned == @buffer.size { break }

    after = @buffer.get(@scanned + 1)
    if after == '"' {
      @scanned += 2
      continue
    }

    if after is some(byte) and not @ends_cell(byte) { break }
    @scanned += 1
    return :plain
  }

  @scanned = @cell_start
  :stray
}
