// Turns a row's verdict into its tag, once the rows around it can help with a tie.
import ./contest { Contest }
import ./judge { Verdict }
import ./output { follows }
import ./spelling { SortKeys }
import ./tag { Tag }
import ./trail { Trail }

// `position` is the row's place in the trail.
pub fn tag_for(verdict: Verdict, trail: Trail, position: Int) -> Tag {
  // Neighbors can't give a heading a code either.
  claim if verdict is :heading(remark) | :possible_heading(remark) { result == remark }
  claim follows(result, verdict)

  // A tied row only gets a code if its neighbors point to that place.
  claim if verdict is :contested(decided, _, found)
      and decided.finalists.size > 1
      and not result.code.is_empty() {
    trail.around(position).choose(decided.finalists, found.keys) is some((at, _))
      and result.code == decided.finalists[at].place.code
  }

  match verdict {
    :heading(remark) | :possible_heading(remark) | :skipped(remark) => remark
    :contested(decided, basis, found) =>
      Tag(ask_neighbors(decided, found.keys, trail, position), basis, found)
  }
}

fn ask_neighbors(take decided: Contest, keys: SortKeys, trail: Trail, position: Int) -> Contest {
  // Neighbors only choose among the finalists, and leave the row's state and date in force.
  claim result.facts == old decided.facts
  claim every finalist in result.finalists { (old decided.finalists).has(finalist) }

  // A tie stands unless they point to one place, and the others aren't forgotten.
  claim result == old decided
    or ((old decided.finalists).size > 1
      and trail.around(position).choose(old decided.finalists, keys) is some((at, _))
      and result.finalists == [(old decided.finalists)[at]])
  claim every one in old decided.finalists {
    result.finalists.has(one) or result.passed_over.has(one)
  }

  if decided.finalists.size < 2 { return decided }
  if trail.around(position).choose(decided.finalists, keys) is some((at, clue)) {
    decided.break_tie(at, clue)
  }

  decided
}
