// Takes a table's records one at a time, and gives them back with their tags.
//
// A row comes straight out unless it's tied. Then it waits for the rows below it, and they wait
// behind it. output.stet says what has to come out.
import ./answers { Answers }
import ./conclusions
import ./contest { Scope }
import ./counts { Counts }
import ./doubts { Doubts }
import ./judge { Judge, Settings, Verdict }
import ./neighbors { Anchor }
import ./output { has_texts, is_judged, is_output_for, keeps_cells, tag_makes_output }
import ./records { Record }
import ./search { Index }
import ./tag
import ./trail { Trail }

// A tied row makes do with the neighbors that it has once this many rows have followed it.
const most_rows_waiting = 10_000

// A blank line has no verdict. `position` is the row's place in the trail, and `above` is what
// the headings allowed when it came.
pub data Waiting { record: Record, verdict: Verdict?, position: Int, above: ProofOnly<Scope> }

fn Waiting.is_tied(self) -> Bool {
  @verdict is some(:contested(decided, _, _)) and decided.finalists.size > 1
}

pub type Tagger {
  pub readonly judge: Judge,
  pub readonly counts: Counts = Counts {},
  pub readonly doubts: Doubts,
  trail: Trail = Trail(),
  waiting: Deque<Waiting> = Deque(),
  just_written: ProofOnly<List<Record>> = proof_only([]),  // By the latest `add` or `finish`.
}
  // A verdict stays with the record that it's for.
  claim every at in 0..@waiting.size {
    is_judged(@waiting[at], @judge.columns, @judge.as_of, @judge.index)
  }
  // The trail only has a mark for each waiting row, and a few from before them.
  claim every at in 0..@waiting.size {
    0 <= @trail.position() - @waiting[at].position <= @waiting.size - at
  }
  claim @trail.size() <= @waiting.size + neighbors.reach + 1

// Reads the header, and writes it out with the new columns' names.
pub fn Tagger.start(
  take index: Index,
  take header: Record,
  settings: Settings,
  edit out: List<u8>,
  counts_questions: Bool = false,
  take answers: Answers = Answers(),
) -> Tagger {
  claim if succeeds { result.judge.as_of == settings.as_of }

  tagger = Tagger {
    judge: Judge(index, header.texts(), settings),
    doubts: Doubts(answers, counts_questions),
  }

  tagger.widened(header, tag.column_names).write(edit out)
  tagger
}

// Writes every row that's now ready, which may be none.
pub fn Tagger.add(edit self, take record: Record, edit out: List<u8>) {
  claim any row: Waiting {
    row.record == old record
      and row.above == old @judge.heading_scope()
      and @has_moved_on((old @waiting).items() + [row])
  }

  claim out == old out + @just_written.flat_map(ready => ready.line())
  claim @waiting.size <= most_rows_waiting
  claim @judge.as_of == old @judge.as_of

  @enqueue(record)
  @write_ready(is_final: false, edit out)
}

// Writes the rows that are still waiting when the table ends.
pub fn Tagger.finish(edit self, edit out: List<u8>) {
  claim @waiting.is_empty() and @has_moved_on((old @waiting).items())
  claim out == old out + @just_written.flat_map(ready => ready.line())
  claim @judge.as_of == old @judge.as_of

  @write_ready(is_final: true, edit out)
}

// The queue's first rows were just written, each once and in order, and the rest are still waiting.
spec fn Tagger.has_moved_on(self, queue: [Waiting]) -> Bool {
  gone = @just_written.size
  gone + @waiting.size == queue.size
    and (every at in 0..gone {
      is_output_for(
        @just_written[at],
        queue[at],
        @judge.columns,
        @judge.as_of,
        @judge.index,
        @doubts.answers,
      )
    })
    and every at in 0..@waiting.size { @waiting[at] == queue[gone + at] }
}

fn Tagger.write_ready(edit self, is_final: Bool, edit out: List<u8>) {
  claim @has_moved_on((old @waiting).items())
  claim out == old out + @just_written.flat_map(ready => ready.line())
  claim @waiting.is_empty() or (not is_final and @waiting.size <= most_rows_waiting)

  @just_written = proof_only([])
  while @dequeue(is_final) is some(ready) {
    // The first two claims hold after each row.
    invariant @has_moved_on((old @waiting).items())
    invariant out == old out + @just_written.flat_map(one => one.line())

    ready.write(edit out)
    @just_written = proof_only(@just_written + [ready])
  }
}

fn Tagger.enqueue(edit self, take record: Record) {
  // The record goes to the back of the queue, and no other moves.
  claim @waiting.size == (old @waiting).size + 1
    and @waiting[@waiting.size - 1].record == old record
  claim every at in 0..(old @waiting).size { @waiting[at] == (old @waiting)[at] }

  // It's judged once, under the headings that came before it.
  claim Judge.judge.calls.size == if (old record).is_blank_line() { 0 } else { 1 }
  claim @waiting[@waiting.size - 1].above == old @judge.heading_scope()

  spec above = @judge.heading_scope()
  verdict = if record.is_blank_line() { none } else { @judge.judge(record.texts()) }
  row = Waiting { record, verdict, position: @trail.position(), above: proof_only(above) }
  prove is_judged(row, @judge.columns, @judge.as_of, @judge.index)
  if row.verdict is some(:heading(_) | :possible_heading(_)) { @trail.add_heading() }
  if row.is_tied() { @trail.add_tie() }
  if row.verdict is some(:contested(decided, _, found)) and decided.winner() is some(chosen) {
    @trail.add_anchor(Anchor(chosen, found.keys))
  }

  prove identical(@judge.columns, old @judge.columns) and identical(@judge.index, old @judge.index)
  prove every at in 0..@waiting.size {
    is_judged(@waiting[at], @judge.columns, @judge.as_of, @judge.index)
  }

  @waiting.push_back(row)
}

fn Tagger.dequeue(edit self, is_final: Bool) -> Record? {
  // Only the front record leaves, and it has the cells that it came with.
  spec gone = if result is none { 0 } else { 1 }
  claim @waiting.size == (old @waiting).size - gone
  claim every at in 0..@waiting.size { @waiting[at] == (old @waiting)[at + gone] }
  claim identical(@judge, old @judge) and identical(@doubts.answers, old @doubts.answers)
  claim @just_written == old @just_written
  claim if result is some(ready) {
    came = (old @waiting)[0].record
    if came.is_blank_line() { ready == came } else { keeps_cells(ready, came, @width()) }
  }

  claim if result is some(ready) {
    is_output_for(
      ready,
      (old @waiting)[0],
      @judge.columns,
      @judge.as_of,
      @judge.index,
      @doubts.answers,
    )
  }

  // A row is settled once, as it leaves.
  claim Doubts.settle.calls.size
    == if result is not none and (old @waiting)[0].verdict is not none { 1 } else { 0 }

  // No row is held for ever.
  claim if result is none {
    @waiting.is_empty() or (not is_final and @waiting.size <= most_rows_waiting)
  }

  front = try @waiting.first()
  can_wait = not is_final and @waiting.size <= most_rows_waiting
  if can_wait and front.is_tied() and @trail.is_open_after(front.position) { return none }

  spec leaving = front
  prove is_judged(leaving, @judge.columns, @judge.as_of, @judge.index)
  Waiting { record, verdict, position, .. } = @waiting.pop_front() else panic("it has a front")
  prove every at in 0..@waiting.size { identical(@waiting[at], (old @waiting)[at + 1]) }
  @trail.advance_to(position)
  judged = verdict else return record
  unanswered = conclusions.tag_for(judged, @trail, position)
  spec plain = unanswered
  given = @doubts.settle(record, @judge.columns, judged, unanswered)
  @counts.add(judged, given)
  tagged = @widened(record, given.texts())
  proof tag_makes_output(
    tagged, given, plain, leaving, @judge.columns, @judge.as_of, @judge.index, @doubts.answers,
  )
  tagged
}

fn Tagger.width(self) -> Size { @judge.columns.header.size }

fn Tagger.widened(self, take record: Record, added: [Text]) -> Record {
  require added.size == tag.column_names.size
  claim keeps_cells(result, old record, @width()) and has_texts(result, @width(), added)

  cells = added.map(text => records.cell_for(text, record.separator))
  record.insert(@width(), cells)
  record
}
