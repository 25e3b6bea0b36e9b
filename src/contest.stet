// Decides between a row's candidates. A row's code can only come from `Contest.winner`.
import time { Date }
import ./dates { Period }
import ./search { Candidate }
import ./states { State }

// The states that a row's place may be in.
pub type Scope = anywhere | within(List<State>)

pub fn Scope.allows(self, state: State) -> Bool {
  match self {
    :anywhere => true
    :within(allowed) => allowed.has(state)
  }
}

pub type RowDate = undated | during(Period) | unreadable

// What a row says, apart from its town.
pub data Facts { scope: Scope = :anywhere, date: RowDate = :undated }

// A place whose age is `unsure` can't win, but it's still a rival to the others.
pub type Age = old_enough | unsure | too_young

pub fn age(founded: Period?, date: RowDate) -> Age {
  founding = founded else return :old_enough
  match date {
    :undated => :old_enough
    :unreadable => :unsure
    :during(period) if founding.last <= period.first => :old_enough
    :during(period) if founding.first > period.last => :too_young
    :during(_) => :unsure
  }
}

// What ruled out a rival, other than the state and the spelling.
pub table Clue | label: Str {
  founding     | "founding date"
}

pub type Contest {
  pub readonly facts: Facts,
  pub readonly finalists: List<Candidate>,
  pub readonly too_young: List<Candidate>,  // Those that only their age keeps from being finalists.
  pub readonly clues: List<Clue>,
}
  claim every finalist in @finalists { @facts.scope.allows(finalist.place.state) }

// The date is applied last. If the town that a row plainly names didn't exist yet, the row has to
// go to a reporter, and not to an older town that's spelled a bit like it.
pub fn Contest.new(candidates: [Candidate], facts: Facts) -> Contest {
  claim result.facts == facts

  // The finalists are the closest spellings in the row's states, unless they're too young.
  claim every finalist in result.finalists {
    candidates.has(finalist) and is_closest(finalist, candidates, facts)
  }

  claim every candidate in candidates {
    if is_closest(candidate, candidates, facts)
        and age(candidate.place.founded, facts.date) is not :too_young {
      result.finalists.has(candidate)
    }
  }

  in_scope = candidates.filter(candidate => facts.scope.allows(candidate.place.state))
  closest = closest_spellings(in_scope)
  finalists = closest.filter(each_one => age(each_one.place.founded, facts.date) is not :too_young)
  too_young = closest.filter(each_one => age(each_one.place.founded, facts.date) is :too_young)

  var clues = List<Clue>()
  if not too_young.is_empty() { clues.push(:founding) }
  Contest { facts, finalists, too_young, clues }
}

spec fn is_closest(candidate: Candidate, candidates: [Candidate], facts: Facts) -> Bool {
  facts.scope.allows(candidate.place.state) and every rival in candidates {
    if facts.scope.allows(rival.place.state) {
      candidate.likeness.distance() <= rival.likeness.distance()
    }
  }
}

fn closest_spellings(candidates: [Candidate]) -> List<Candidate> {
  best = candidates.min_by(candidate => candidate.likeness.distance()) else return []
  candidates.filter(candidate => candidate.likeness.distance() == best.likeness.distance())
}

pub fn Contest.winner(self) -> Candidate? {
  // A tie has no winner, and a lone finalist that's old enough wins.
  claim (result is not none)
    == (@finalists.size == 1 and age(@finalists[0].place.founded, @facts.date) is :old_enough)
  claim if result is some(chosen) { chosen == @finalists[0] }

  // The winner is never in another state than the row's.
  claim if result is some(chosen) and @facts.scope is :within(allowed) {
    allowed.has(chosen.place.state)
  }

  // Whichever days the two dates stand for, the winner wasn't founded after the row.
  claim if result is some(chosen) and chosen.place.founded is some(founding) {
    @facts.date is not :unreadable
      and if @facts.date is :during(period) {
        every founding_day: Date, row_day: Date {
          if founding.first <= founding_day <= founding.last
              and period.first <= row_day <= period.last {
            founding_day <= row_day
          }
        }
      }
  }

  [only] = @finalists else return none
  if age(only.place.founded, @facts.date) is :old_enough { only } else { none }
}
