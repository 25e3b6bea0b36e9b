// Takes a table's records one at a time, and gives them back with their tags.
//
// A row comes straight out unless it's tied. Then it waits for the rows below it, and they wait
// behind it.
import ./columns { Columns }
import ./contest { Contest, Facts, Scope }
import ./judge { Judge, Settings, Verdict }
import ./neighbors { Anchor }
import ./questions { Tally }
import ./records { Record }
import ./rules
import ./search { Index }
import ./tag { Tag }
import ./trail { Trail }
import ./words

// A tied row makes do with the neighbors that it has once this many rows have followed it.
const most_rows_waiting = 10_000

// A blank line has no verdict. `position` is the row's place in the trail, and `above` is what
// the headings allowed when it came.
data Waiting { record: Record, verdict: Verdict?, position: Int, above: ProofOnly<Scope> }

fn Waiting.is_tied(self) -> Bool {
  @verdict is some(:contested(decided, _, _)) and decided.finalists.size > 1
}

pub data Counts { coded: Int = 0, unsettled: Int = 0, headings: Int = 0 }

pub type Tagger {
  pub readonly judge: Judge,
  pub readonly counts: Counts = Counts {},
  pub readonly tally: Tally?,  // With none, questions aren't counted.
  trail: Trail = Trail(),
  waiting: Deque<Waiting> = Deque(),
  just_written: ProofOnly<List<Record>> = proof_only([]),  // By the latest `add` or `finish`.
}
  // A verdict stays with the record that it's for.
  claim every at in 0..@waiting.size { is_judged(@waiting[at], @judge.columns, @judge.index) }
  // The trail only has a mark for each waiting row, and a few from before them.
  claim every at in 0..@waiting.size {
    0 <= @trail.position() - @waiting[at].position <= @waiting.size - at
  }
  claim @trail.size() <= @waiting.size + neighbors.reach + 1

spec fn is_judged(row: Waiting, layout: Columns, index: Index) -> Bool {
  opaque

  verdict = row.verdict else return row.record.is_blank_line()
  fields = texts_of(row.record)
  not row.record.is_blank_line()
    and judge.is_verdict_for(
      verdict,
      fields,
      layout,
      judge.town_of(fields, layout, index),
      row.above,
    )
}

// Reads the header, and writes it out with the new columns' names.
pub fn Tagger.start(
  take index: Index,
  take header: Record,
  settings: Settings,
  edit out: List<u8>,
  counts_questions: Bool = false,
) -> Tagger {
  tagger = Tagger {
    judge: Judge(index, texts_of(header), settings),
    tally: if counts_questions { Tally() } else { none },
  }

  tagger.widened(header, tag.column_names).write(edit out)
  tagger
}

fn texts_of(record: Record) -> List<Text> {
  List.filled_by(record.cells.size, column => words.decode(record.value(column)))
}

fn town_field(record: Record, layout: Columns) -> Text {
  words.decode(record.value(layout.position(:town) else panic("every table has a town column")))
}

// Writes every row that's now ready, which may be none.
pub fn Tagger.add(edit self, take record: Record, edit out: List<u8>) {
  claim any row: Waiting {
    row.record == old record
      and row.above == old @judge.heading_scope()
      and @has_moved_on((old @waiting).items() + [row])
  }

  claim out == old out + @just_written.flat_map(ready => ready.line())
  claim @waiting.size <= most_rows_waiting

  @enqueue(record)
  @write_ready(is_final: false, edit out)
}

// Writes the rows that are still waiting when the table ends.
pub fn Tagger.finish(edit self, edit out: List<u8>) {
  claim @waiting.is_empty() and @has_moved_on((old @waiting).items())
  claim out == old out + @just_written.flat_map(ready => ready.line())

  @write_ready(is_final: true, edit out)
}

// The queue's first rows were just written, each once and in order, and the rest are still waiting.
spec fn Tagger.has_moved_on(self, queue: [Waiting]) -> Bool {
  gone = @just_written.size
  gone + @waiting.size == queue.size
    and (every at in 0..gone {
      is_output_for(@just_written[at], queue[at], @judge.columns, @judge.index)
    })
    and every at in 0..@waiting.size { @waiting[at] == queue[gone + at] }
}

fn Tagger.write_ready(edit self, is_final: Bool, edit out: List<u8>) {
  claim @has_moved_on((old @waiting).items())
  claim out == old out + @just_written.flat_map(ready => ready.line())
  claim @waiting.is_empty() or (not is_final and @waiting.size <= most_rows_waiting)

  @just_written = proof_only([])
  while @dequeue(is_final) is some(ready) {
    // The first two claims hold after each row.
    invariant @has_moved_on((old @waiting).items())
    invariant out == old out + @just_written.flat_map(one => one.line())

    ready.write(edit out)
    @just_written = proof_only(@just_written + [ready])
  }
}

fn Tagger.enqueue(edit self, take record: Record) {
  // The record goes to the back of the queue, and no other moves.
  claim @waiting.size == (old @waiting).size + 1
    and @waiting[@waiting.size - 1].record == old record
  claim every at in 0..(old @waiting).size { @waiting[at] == (old @waiting)[at] }

  // It's judged once, under the headings that came before it.
  claim Judge.judge.calls.size == if (old record).is_blank_line() { 0 } else { 1 }
  claim @waiting[@waiting.size - 1].above == old @judge.heading_scope()

  spec above = @judge.heading_scope()
  verdict = if record.is_blank_line() { none } else { @judge.judge(texts_of(record)) }
  row = Waiting { record, verdict, position: @trail.position(), above: proof_only(above) }
  prove is_judged(row, @judge.columns, @judge.index)
  if row.verdict is some(:heading(_) | :possible_heading(_)) { @trail.add_heading() }
  if row.is_tied() { @trail.add_tie() }
  if row.verdict is some(:contested(decided, _, found)) and decided.winner() is some(chosen) {
    @trail.add_anchor(Anchor(chosen, found.key))
  }

  @waiting.push_back(row)
}

fn Tagger.dequeue(edit self, is_final: Bool) -> Record? {
  // Only the front record leaves, and it has the cells that it came with.
  spec gone = if result is none { 0 } else { 1 }
  claim @waiting.size == (old @waiting).size - gone
  claim every at in 0..@waiting.size { @waiting[at] == (old @waiting)[at + gone] }
  claim identical(@judge, old @judge) and @just_written == old @just_written
  claim if result is some(ready) {
    came = (old @waiting)[0].record
    if came.is_blank_line() { ready == came } else { keeps_cells(ready, came, @width()) }
  }

  claim if result is some(ready) {
    is_output_for(ready, (old @waiting)[0], @judge.columns, @judge.index)
  }

  // No row is held for ever.
  claim if result is none {
    @waiting.is_empty() or (not is_final and @waiting.size <= most_rows_waiting)
  }

  front = try @waiting.first()
  can_wait = not is_final and @waiting.size <= most_rows_waiting
  if can_wait and front.is_tied() and @trail.is_open_after(front.position) { return none }

  spec leaving = front
  prove is_judged(leaving, @judge.columns, @judge.index)
  Waiting { record, verdict, position, .. } = @waiting.pop_front() else panic("it has a front")
  prove every at in 0..@waiting.size { identical(@waiting[at], (old @waiting)[at + 1]) }
  @trail.advance_to(position)
  judged = verdict else return record
  facts = if judged is :contested(decided, _, _) and @tally is not none {
    copy decided.facts
  } else {
    none
  }

  given = @conclude(judged, position)
  if facts is some(known) {
    @count_question(town_field(record, @judge.columns), known, given)
  }

  tagged = @widened(record, given.texts())
  proof tag_makes_output(tagged, given, leaving, @judge.columns, @judge.index)
  tagged
}

// A blank line is as it was. Any other row has a tag in the new columns, which follows from its
// verdict and keeps the rules.
spec fn is_output_for(ready: Record, row: Waiting, layout: Columns, index: Index) -> Bool {
  opaque

  verdict = row.verdict else return ready == row.record
  fields = texts_of(row.record)
  keeps_cells(ready, row.record, layout.header.size) and any given: Tag {
    has_texts(ready, layout.header.size, given.texts())
      and follows(given, verdict)
      and rules.allow(given, fields, layout, judge.town_of(fields, layout, index), row.above)
  }
}

proof fn tag_makes_output(ready: Record, given: Tag, row: Waiting, layout: Columns, index: Index) {
  require is_judged(row, layout, index)
  require row.verdict is some(verdict) and follows(given, verdict)
  require keeps_cells(ready, row.record, layout.header.size)
  require has_texts(ready, layout.header.size, given.texts())
  claim is_output_for(ready, row, layout, index)
}

spec fn has_texts(tagged: Record, width: Size, texts: [Text]) -> Bool {
  tagged.cells.size >= width + texts.size and every at, text in texts {
    tagged.cells[width + at] == records.cell_for(text, tagged.separator)
  }
}

spec fn follows(given: Tag, verdict: Verdict) -> Bool {
  match verdict {
    :heading(remark) | :possible_heading(remark) | :skipped(remark) => given == remark
    :contested(decided, _, _) => follows_contest(given, decided)
  }
}

// A winner's code is given, and any other code is a finalist's. With no code, the shortlist has
// them all.
spec fn follows_contest(given: Tag, decided: Contest) -> Bool {
  date = decided.facts.date
  if decided.winner() is some(chosen) and given.code != chosen.place.code { return false }
  if given.shortlist.any(place => contest.age(place.founded, date) is :too_young) { return false }
  if given.code.is_empty() {
    every one in decided.finalists { given.shortlist.has(one.place) }
  } else {
    any one in decided.finalists {
      given.code == one.place.code and contest.age(one.place.founded, date) is :old_enough
    }
  }
}

// The cells under the header are where they were, and any others are at the end. Nothing is added
// but the tag's cells, and the empty ones that fill up a short row.
spec fn keeps_cells(tagged: Record, original: Record, width: Size) -> Bool {
  added = tagged.cells.size - original.cells.size
  tagged.cells.size == max(original.cells.size, width) + tag.column_names.size
    and (every at in original.cells.size..width { tagged.cells[at].is_empty() })
    and tagged.separator == original.separator
    and tagged.ending == original.ending
    and every at, cell in original.cells {
      tagged.cells[if at < width { at } else { at + added }] == cell
    }
}

fn Tagger.conclude(edit self, take verdict: Verdict, position: Int) -> Tag {
  // Neighbors can't give a heading a code either.
  claim if old verdict is :heading(remark) | :possible_heading(remark) { result == remark }
  claim follows(result, old verdict)

  // A tied row only gets a code if its neighbors point to that place.
  claim if old verdict is :contested(decided, _, found)
      and decided.finalists.size > 1
      and not result.code.is_empty() {
    @trail.around(position).choose(decided.finalists, found.key) is some((at, _))
      and result.code == decided.finalists[at].place.code
  }

  is_heading = verdict is :heading(_)
  given = match take verdict {
    :heading(remark) | :possible_heading(remark) | :skipped(remark) => remark
    :contested(decided, basis, found) =>
      Tag(@ask_neighbors(decided, found.key, position), basis, found)
  }

  if is_heading {
    @counts.headings += 1
  } else if given.code.is_empty() {
    @counts.unsettled += 1
  } else {
    @counts.coded += 1
  }

  given
}

fn Tagger.count_question(edit self, town: Str, facts: Facts, given: Tag) {
  question = questions.asked_by(town, facts.scope, given) else return
  if edit @tally is some(tally) { tally.add(question, town, given) }
}

fn Tagger.ask_neighbors(self, take decided: Contest, written_key: Str, position: Int) -> Contest {
  // Neighbors only choose among the finalists, and leave the row's state and date in force.
  claim result.facts == old decided.facts
  claim every finalist in result.finalists { (old decided.finalists).has(finalist) }

  // A tie stands unless they point to one place, and the others aren't forgotten.
  claim result == old decided
    or ((old decided.finalists).size > 1
      and @trail.around(position).choose(old decided.finalists, written_key) is some((at, _))
      and result.finalists == [(old decided.finalists)[at]])
  claim every one in old decided.finalists {
    result.finalists.has(one) or result.passed_over.has(one)
  }

  if decided.finalists.size < 2 { return decided }
  if @trail.around(position).choose(decided.finalists, written_key) is some((at, clue)) {
    decided.break_tie(at, clue)
  }

  decided
}

fn Tagger.width(self) -> Size { @judge.columns.header.size }

fn Tagger.widened(self, take record: Record, added: [Text]) -> Record {
  require added.size == tag.column_names.size
  claim keeps_cells(result, old record, @width()) and has_texts(result, @width(), added)

  cells = added.map(text => records.cell_for(text, record.separator))
  record.insert(@width(), cells)
  record
}
