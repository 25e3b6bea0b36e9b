// The command: reads the options and the files, and streams the table to standard output.
import cli
import io
import system
import ./records { Splitter }

const byte_order_mark = "\u{feff}"

// Adds municipality codes to a table of Mexican records, and prints it.
data Options {
  file: cli.FileOrDash?,  // the table, as CSV with a header (default: standard input)
  separator: Separator?,  // what separates its fields (default: the first one in the header)
}

Options is cli.Cli { file as "FILE", separator as "--separator" }

table Separator | byte: u8 {
  comma         | ','
  semicolon     | ';'
  tab           | '\t'
  bar           | '|'
}

fn tag_table(options: Options, print: fn([u8]) fails io.Error) {
  var reader = io.reader_or_stdin(options.file?.path())
  var splitter = Splitter.new(options.separator?.byte), out = List<u8>()

  // Excel needs the mark to read UTF-8, so it's passed on.
  _ = reader.fill(byte_order_mark.size)
  if reader.buffered().starts_with(byte_order_mark) {
    reader.skip(byte_order_mark.size)
    out.extend(byte_order_mark)
  }

  loop {
    chunk = reader.next()
    if chunk is some(bytes) { splitter.add(bytes) } else { splitter.close() }
    while splitter.next() is some(record) { record.write(edit out) }
    print(out)
    out.clear()
    if chunk is none { return }
  }
}

fn report(exit_code: u8, message: Str) -> u8 {
  io.report(exit_code, "placetag: {system.unquoted_line(message)}")
}

fn main() -> u8 {
  options = cli.read<Options>("placetag") catch e { return cli.report(e) }
  io.with_stdout(print => tag_table(options, print)) catch e { return report(2, "{e}") }
  0
}
