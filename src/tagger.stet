// Takes a table's records one at a time, and gives them back with their tags.
import ./judge { Judge, Settings, Verdict }
import ./records { Record }
import ./search { Index }
import ./tag { Tag }
import ./words

pub data Counts { coded: Int = 0, unsettled: Int = 0, headings: Int = 0 }

pub type Tagger { pub readonly judge: Judge, pub readonly counts: Counts = Counts {} }

// Reads the header, and writes it out with the new columns' names.
pub fn Tagger.start(
  take index: Index,
  take header: Record,
  settings: Settings,
  edit out: List<u8>,
) -> Tagger {
  tagger = Tagger { judge: Judge(index, texts_of(header), settings) }
  tagger.widened(header, tag.column_names).write(edit out)
  tagger
}

fn texts_of(record: Record) -> List<Text> {
  List.filled_by(record.cells.size, column => words.decode(record.value(column)))
}

pub fn Tagger.add(edit self, take record: Record, edit out: List<u8>) {
  if record.is_blank_line() { return record.write(edit out) }
  given = @conclude(@judge.judge(texts_of(record)))
  @widened(record, [given.code, given.reason, given.shortlist]).write(edit out)
}

fn Tagger.conclude(edit self, take verdict: Verdict) -> Tag {
  is_heading = verdict is :heading(_)
  given = match take verdict {
    :heading(remark) | :possible_heading(remark) | :skipped(remark) => remark
    :contested(decided, basis, found) => Tag(decided, basis, found)
  }

  if is_heading {
    @counts.headings += 1
  } else if given.code.is_empty() {
    @counts.unsettled += 1
  } else {
    @counts.coded += 1
  }

  given
}

fn Tagger.widened(self, take record: Record, added: [Str]) -> Record {
  cells = added.map(text => records.cell_for(text, record.separator))
  record.insert(@judge.columns.header.size, cells)
  record
}
