// The command: reads the options and the files, and streams the table to standard output.
import cli
import io
import system
import ./answers { Answers, BadAnswers }
import ./columns { BadHeader, Role }
import ./counts { Counts }
import ./dates { Period }
import ./judge { Settings }
import ./places { BadList }
import ./questions
import ./records { Record, Separator, Splitter, byte_order_mark }
import ./search { Index }
import ./tagger { Tagger }

// Adds municipality codes to a table of Mexican records, and prints it.
data Options {
  file: cli.FileOrDash?,  // the table, as CSV with a header (default: standard input)
  places: cli.File,       // the list of places, as CSV
  town: Text?,            // the column of towns (default: found by its header)
  state: Text?,           // the column of states, or "" for none
  date: Text?,            // the column of dates, or "" for none
  postal: Text?,          // the column of postal codes, or "" for none
  as_of: cli.AnyText?,    // the year, month or day that the table is from
  no_headings: Bool,      // never take a row for a state heading
  heading_totals: Bool,   // the state headings have totals or other fields beside them
  questions: Bool,        // print the doubts that rows share, in place of the table
  answers: cli.File?,     // those questions, with their answers filled in
  separator: Separator?,  // what separates the fields (default: the first one in the header)
} where not (heading_totals and no_headings), "--heading-totals can't be used with --no-headings"

Options is cli.Cli {
  file as "FILE",
  places as "-p --places LIST",
  town as "--town COLUMN",
  state as "--state COLUMN",
  date as "--date COLUMN",
  postal as "--postal COLUMN",
  as_of as "--as-of DATE",
  answers as "--answers FILE",
  separator as "--separator"
}

data BadDate { text: Text }

// std/cli could read the date, but its messages don't quote a value.
fn Options.table_date(self) -> Period? {
  text = (try @as_of).text()
  dates.read_with_century(text) else fail BadDate { text }
}

fn Options.settings(self) -> Settings {
  var chosen = Map<Role, Text>()
  for role in Role.all {
    option = match role {
      :town => @town
      :state => @state
      :date => @date
      :postal => @postal
    }

    if option is some(name) { chosen[role] = name }
  }

  Settings {
    chosen_columns: chosen,
    has_headings: not @no_headings,
    headings_have_totals: @heading_totals,
    as_of: @table_date(),
  }
}

// Prints the tagged table or its questions, and returns the tagger for its counts.
fn tag_table(options: Options, print: fn([u8]) fails io.Error) -> Tagger {
  settings = options.settings()
  listed = places.load(io.read(options.places.path()))
  index = Index(listed)
  answered = if options.answers is some(file) {
    answers.load(io.read(file.path()), listed)
  } else {
    Answers()
  }

  var reader = io.reader_or_stdin(options.file?.path())
  var splitter = Splitter.new(options.separator?.byte), out = List<u8>()

  // Excel needs the mark to read UTF-8, so it's passed on.
  _ = reader.fill(byte_order_mark.size)
  if reader.buffered().starts_with(byte_order_mark) {
    reader.skip(byte_order_mark.size)
    out.extend(byte_order_mark)
  }

  header = read_header(edit reader, edit splitter, edit out)
  var tagger = Tagger.start(
    index,
    header,
    settings,
    edit out,
    counts_questions: options.questions,
    answers: answered,
  )
  loop {
    // A stray quote can hold back thousands of rows, so each row is printed as it's ready.
    if not options.questions { print(out) }
    out.clear()
    if splitter.next() is some(record) {
      tagger.add(record, edit out)
    } else if splitter.is_closed {
      break
    } else {
      read_more(edit reader, edit splitter)
    }
  }

  tagger.finish(edit out)
  if tagger.doubts.tally is some(tally) {
    out.clear()
    tally.write(edit out)
  }

  print(out)
  tagger
}

// Passes on any blank lines that come before the header.
fn read_header(edit reader: io.Reader, edit splitter: Splitter, edit out: List<u8>) -> Record {
  loop {
    while splitter.next() is some(record) {
      if not record.is_blank_line() { return record }
      record.write(edit out)
    }

    if splitter.is_closed { fail BadHeader { message: "the table is empty" } }
    read_more(edit reader, edit splitter)
  }
}

fn read_more(edit reader: io.Reader, edit splitter: Splitter) {
  if reader.next() is some(chunk) { splitter.add(chunk) } else { splitter.close() }
}

// Returns the lines for standard error.
fn summarize(tagger: Tagger) -> List<Text> {
  var lines = List<Text>()
  if tagger.doubts.tally?.rows_left_out is some(count) and count > 0 {
    rows = if count == 1 { "1 row was" } else { "{count} rows were" }
    lines.push(
      "{rows} left out, as only the first {questions.most_kept.with_commas()} questions are kept"
    )
  }

  Counts { coded, unsettled, headings } = tagger.counts
  counts = "{coded} coded, {unsettled} unsettled, {headings.with_noun("heading", "headings")}"
  lines + ["{counts}; {tagger.judge.columns.describe()}"]
}

fn report(exit_code: u8, message: Str) -> u8 {
  io.report(exit_code, "placetag: {system.unquoted_line(message)}")
}

fn main() -> u8 {
  options = cli.read<Options>("placetag") catch e { return cli.report(e) }
  var summary = List<Text>()
  io.with_stdout(print => { summary = summarize(tag_table(options, print)) }) catch e {
    return match e {
      BadDate(problem) =>
        report(2, "--as-of \"{problem.text}\" isn't a date such as 2024, 2024-01 or 2024-01-15")
      BadList(problem) => report(1, "{options.places.text()}: {problem.message}")
      BadAnswers(problem) => {
        file = options.answers else panic("only a file of answers can have mistakes")
        report(1, "{file.text()}: {problem.message}")
      }
      BadHeader(problem) => report(1, problem.message)
      io.Error(problem) => report(2, "{problem}")
    }
  }

  for line in summary { _ = report(0, line) }
  0
}
