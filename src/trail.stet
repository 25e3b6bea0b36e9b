// Remembers the anchors that tied rows still need, and forgets the rest.
import ./neighbors { Anchor, Surroundings, reach }
import ./states { State }

// Rows on the two sides of a heading aren't neighbors.
type Mark = anchor(Anchor) | heading

// A position is the count of marks that came before a row.
pub type Trail {
  marks: Deque<Mark> = Deque(),
  forgotten: Int = 0,
  has_tie_at_end: Bool = false,
  anchor_count: Int = 0,
  last_state: State? = none,
  seen_states: Set<State> = Set(),
  returns: Int = 0,  // How often the table has come back to a state that it had left.
}

pub fn Trail.new() -> Trail { Trail {} }

pub fn Trail.position(self) -> Int { @forgotten + @marks.size }

pub spec fn Trail.size(self) -> Int { @marks.size }

pub fn Trail.add_heading(edit self) { @marks.push_back(:heading) }

pub fn Trail.add_tie(edit self) { @has_tie_at_end = true }

pub fn Trail.add_anchor(edit self, take anchor: Anchor) {
  // A table may have many rows for each town. They're one piece of evidence, unless a tie is
  // between them.
  if not @has_tie_at_end
      and edit @marks.last() is some(:anchor(last))
      and last.state == anchor.state
      and last.sort_key == anchor.sort_key {
    last.as_written.last = anchor.as_written.last
    return
  }

  @has_tie_at_end = false

  @anchor_count += 1
  if @last_state != anchor.state and @seen_states.has(anchor.state) { @returns += 1 }
  @last_state = anchor.state
  @seen_states.add(anchor.state)
  @marks.push_back(:anchor(anchor))
}

// Says that no row before this position will ask for its surroundings.
pub fn Trail.advance_to(edit self, position: Int) {
  spec end = old @forgotten + old @size()
  claim if position <= end {
    @forgotten + @size() == end and @size() <= min(old @size(), end - position + reach)
  }

  while @forgotten < position - reach {
    _ = @marks.pop_front()
    @forgotten += 1
  }
}

// Returns whether more rows could still change the anchors after this position.
pub fn Trail.is_open_after(self, position: Int) -> Bool {
  at = position - @forgotten
  @marks.size < at + reach and every later in at..@marks.size { @marks[later] is :anchor(_) }
}

pub fn Trail.around(self, position: Int) -> Surroundings {
  at = position - @forgotten

  // In a national list by name, all of "San Juan …" may be in Oaxaca by chance. Such a table keeps
  // returning to states, which one that's grouped by state does only now and then.
  is_grouped_by_state = @returns * 10 <= @anchor_count
  Surroundings { before: @walk(at - 1, -1).reversed(), after: @walk(at, 1), is_grouped_by_state }
}

fn Trail.walk(self, start: Int, step: Int) -> List<Anchor> {
  var found = List<Anchor>()
  while found.size < reach and @marks.get(start + step * found.size) is some(:anchor(anchor)) {
    found.push(anchor)
  }

  found
}
