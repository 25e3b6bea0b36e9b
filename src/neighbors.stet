// Breaks a tie by the rows around it.
//
// Only anchors count, which are rows that got their code on their own evidence. A code that came
// from neighbors is never evidence for another, so one bad guess can't spread.
import ./contest { Clue }
import ./search { Candidate }
import ./spelling { SortKeys }
import ./states { State }

// How many anchors are looked at on each side.
pub const reach = 4

// One town's run of rows. `sort_key` is the name that the table probably sorts it by.
pub data Anchor { state: State, sort_key: Text, as_written: Spellings }

// How the first and the last row of a run write their town.
pub data Spellings { first: Text, last: Text }

pub fn Anchor.new(chosen: Candidate, keys: SortKeys) -> Anchor {
  Anchor {
    state: chosen.place.state,
    sort_key: sort_key_of(chosen, keys),
    as_written: Spellings { first: keys.as_written, last: keys.as_written },
  }
}

// A table that shortens its names is probably sorted by the short ones.
fn sort_key_of(chosen: Candidate, keys: SortKeys) -> Text {
  if chosen.likeness.is_shortened { keys.spelled_out } else { chosen.listed_key }
}

// The anchors before and after a row, in the table's order.
pub data Surroundings { before: List<Anchor>, after: List<Anchor>, is_grouped_by_state: Bool }

// Returns the position of the one finalist that the surroundings point to, if there's just one.
pub fn Surroundings.choose(self, finalists: [Candidate], keys: SortKeys) -> (Size, Clue)? {
  // With no neighbors, a tie stands.
  claim if @before.is_empty() and @after.is_empty() { result is none }

  // So it does between places that have the same name in the same state.
  claim if result is some((chosen, _)) {
    chosen < finalists.size
      and every at, rival in finalists { at == chosen or not are_twins(rival, finalists[chosen]) }
  }

  if @order() is some(order) {
    gap = @gap_by_sort_key()
    fitting = only_one(finalists, finalist => {
      state = finalist.place.state
      gap.fits(order, state, finalist.listed_key)
        or gap.fits(order, state, sort_key_of(finalist, keys))
    })

    if fitting is some(at) and not @could_be_rival(order, finalists, at, keys) {
      return (at, :alphabetical_order)
    }
  }

  state = try @shared_state()
  (try only_one(finalists, finalist => finalist.place.state == state), :neighbors)
}

spec fn are_twins(one: Candidate, other: Candidate) -> Bool {
  one.place.state == other.place.state
    and one.listed_key == other.listed_key
    and one.likeness == other.likeness
}

fn only_one(finalists: [Candidate], fits: fn(Candidate) -> Bool) -> Size? {
  if finalists.count(fits) == 1 { finalists.find_where(fits) } else { none }
}

// A table that's sorted `by_state` starts the alphabet again in each state.
type Order = by_name | by_state

// It takes two steps up the alphabet, and none down, to show an order.
fn Surroundings.order(self) -> Order? {
  anchors = @before + @after
  var rises = 0, falls = 0, rises_in_state = 0, falls_in_state = 0, changes_of_state = 0
  for at in 1..anchors.size {
    (first, second) = (anchors[at - 1], anchors[at])
    is_one_state = first.state == second.state
    if not is_one_state { changes_of_state += 1 }
    if first.sort_key < second.sort_key {
      rises += 1
      if is_one_state { rises_in_state += 1 }
    } else if first.sort_key > second.sort_key {
      falls += 1
      if is_one_state { falls_in_state += 1 }
    }
  }

  // If both orders would explain it, this takes the one that says less.
  is_by_name = rises >= 2 and falls == 0
  if is_by_name and (changes_of_state > 0 or not @is_grouped_by_state) { return :by_name }
  is_by_state = rises_in_state >= 2 and falls_in_state == 0 and rises_in_state > changes_of_state
  if is_by_state and @is_grouped_by_state { :by_state } else { none }
}

// A spreadsheet sorts "Tona." above "Tonalá", whichever town it means. So an abbreviation that's in
// order as it's written could be any of its names, in a state that the order allows.
fn Surroundings.could_be_rival(
  self,
  order: Order,
  finalists: [Candidate],
  chosen: Size,
  keys: SortKeys,
) -> Bool {
  if not finalists.any(one => one.likeness.is_abbreviated and one.likeness.typos is none) {
    return false
  }

  gap = @gap_as_written()
  any at, rival in finalists {
    at != chosen and gap.fits(order, rival.place.state, keys.as_written)
  }
}

// What a row lies between: the nearest anchor on each side, by one way of sorting them.
data Gap { previous: Edge?, next: Edge? }
data Edge { state: State, key: Text }

fn Surroundings.gap_by_sort_key(self) -> Gap {
  Gap {
    previous: @before.last().map(anchor => Edge { state: anchor.state, key: anchor.sort_key }),
    next: @after.first().map(anchor => Edge { state: anchor.state, key: anchor.sort_key }),
  }
}

fn Surroundings.gap_as_written(self) -> Gap {
  Gap {
    previous: @before.last()
      .map(anchor => Edge { state: anchor.state, key: anchor.as_written.last }),
    next: @after.first().map(anchor => Edge { state: anchor.state, key: anchor.as_written.first }),
  }
}

// Returns whether the table would still be in order with this state and key in the gap.
fn Gap.fits(self, order: Order, state: State, key: Str) -> Bool {
  follows = if @previous is some(edge) { edge.key <= key } else { true }
  precedes = if @next is some(edge) { key <= edge.key } else { true }
  if order is :by_name { return follows and precedes }

  (with_previous, with_next) = (@previous?.state == state, @next?.state == state)
  (with_previous or with_next) and (follows or not with_previous) and (precedes or not with_next)
}

// Returns the state of the two nearest anchors on each side, if they agree. One will do on a side
// that has no more.
fn Surroundings.shared_state(self) -> State? {
  if not @is_grouped_by_state or @after.is_empty() { return none }
  state = (try @before.last()).state
  nearest = @before.last_items(2) + @after.first_items(2)
  if nearest.all(anchor => anchor.state == state) { state } else { none }
}
