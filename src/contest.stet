// Decides between a row's candidates. Without an answer, a row's code can only come from
// `Contest.winner`.
import time { Date }
import ./dates { Period }
import ./places { Place }
import ./postal { PostalCode }
import ./row_dates { RowDate }
import ./search { Candidate }
import ./states { State }

// The states that a row's place may be in.
pub type Scope = anywhere | within(List<State>)

pub fn Scope.allows(self, state: State) -> Bool {
  if self is :within(allowed) { allowed.has(state) } else { true }
}

// What a row says, apart from its town.
pub data Facts {
  scope: Scope = :anywhere,
  date: RowDate = :undated,  // The date that it counts as being from.
  latest_day: Date? = none,  // The last day that its own date allows, which may be earlier.
  postal_code: PostalCode? = none,
}

pub fn Facts.postal_state(self) -> State? { postal.state_of(try @postal_code) }

// Returns 2 if the postal code is one of the place's own, 1 if it's from the place's state, or 0.
fn Facts.postal_fit(self, place: Place) -> Int {
  code = @postal_code else return 0
  if place.postal_codes.any(range => range.has(code)) { return 2 }
  if @postal_state() == place.state { 1 } else { 0 }
}

// A stated state has the last word. Only without one does a postal code rule places out.
pub fn Facts.allows(self, place: Place) -> Bool {
  match @scope {
    :within(allowed) => allowed.has(place.state)
    :anywhere => @postal_state() is none or @postal_fit(place) > 0
  }
}

// A place whose age is `unsure` can't win, but it's still a rival to the others.
pub type Age = old_enough | unsure | too_young

pub fn age(founded: Period?, date: RowDate) -> Age {
  // A place is too young just when its founding is after the row, whichever days they stand for.
  claim (result is :too_young)
    == (founded is some(founding)
      and date is :during(period)
      and every founding_day: Date, row_day: Date {
        if founding.first <= founding_day <= founding.last
            and period.first <= row_day <= period.last {
          founding_day > row_day
        }
      })

  founding = founded else return :old_enough
  match date {
    :undated => :old_enough
    :unreadable => :unsure
    :during(period) if founding.last <= period.first => :old_enough
    :during(period) if founding.first > period.last => :too_young
    :during(_) => :unsure
  }
}

// The table's date can't give a row a place that was plainly founded after its own.
pub fn Facts.is_old_enough(self, place: Place) -> Bool {
  age(place.founded, @date) is :old_enough and not @is_past_latest_day(place)
}

fn Facts.is_past_latest_day(self, place: Place) -> Bool {
  place.founded is some(founding) and @latest_day is some(day) and founding.first > day
}

// What a reporter should know about a decision, apart from the state and the spelling.
pub table Clue       | label: Str {
  postal_code        | "postal code"
  wrong_postal_code  | "postal code disagrees"
  founding           | "founding date"
  alphabetical_order | "alphabetical order"
  neighbors          | "neighboring rows"
}

pub type Contest {
  pub readonly facts: Facts,
  pub readonly finalists: List<Candidate>,
  pub readonly too_young: List<Candidate>,  // Those that only their age keeps from being finalists.
  pub readonly passed_over: List<Candidate> = [],  // The finalists that lost a broken tie.
  pub readonly clues: List<Clue>,
}
  claim every finalist in @finalists { @facts.allows(finalist.place) }
  claim every one in @finalists { age(one.place.founded, @facts.date) is not :too_young }
  claim every one in @passed_over { age(one.place.founded, @facts.date) is not :too_young }

// The date is applied last. If the town that a row plainly names didn't exist yet, the row has to
// go to a reporter, and not to an older town that's spelled a bit like it.
pub fn Contest.new(candidates: [Candidate], facts: Facts) -> Contest {
  claim result.facts == facts

  // The finalists are the best of those that the row allows, unless they're too young.
  claim every finalist in result.finalists {
    candidates.has(finalist) and is_best(finalist, candidates, facts)
  }

  claim every candidate in candidates {
    if is_best(candidate, candidates, facts)
        and age(candidate.place.founded, facts.date) is not :too_young {
      result.finalists.has(candidate)
    }
  }

  allowed = candidates.filter(candidate => facts.allows(candidate.place))
  best =
    lowest(lowest(allowed, one => -facts.postal_fit(one.place)), one => one.likeness.distance())

  // This spares the prover a long search.
  prove every one in best { allowed.has(one) }
  prove every one in best { candidates.has(one) }

  finalists = best.filter(one => age(one.place.founded, facts.date) is not :too_young)
  too_young = best.filter(one => age(one.place.founded, facts.date) is :too_young)

  var clues = List<Clue>()
  if best.first() is some(leader) and postal_clue(leader, candidates, facts) is some(clue) {
    clues.push(clue)
  }

  if not too_young.is_empty() { clues.push(:founding) }
  Contest { facts, finalists, too_young, clues }
}

// No allowed rival fits the postal code better, or as well and with a closer spelling.
spec fn is_best(candidate: Candidate, candidates: [Candidate], facts: Facts) -> Bool {
  fit = facts.postal_fit(candidate.place)
  facts.allows(candidate.place) and every rival in candidates {
    if facts.allows(rival.place) {
      rival_fit = facts.postal_fit(rival.place)
      fit > rival_fit
        or (fit == rival_fit and candidate.likeness.distance() <= rival.likeness.distance())
    }
  }
}

fn lowest<Score: Ordered + Equal>(
  candidates: [Candidate],
  score: fn(Candidate) -> Score,
) -> List<Candidate> {
  best = candidates.min_by(score) else return []
  candidates.filter(candidate => score(candidate) == score(best))
}

// Says whether the postal code is against the leader, or helped it past a rival.
fn postal_clue(leader: Candidate, candidates: [Candidate], facts: Facts) -> Clue? {
  fit = facts.postal_fit(leader.place)
  if fit == 0 and facts.postal_state() is not none { return :wrong_postal_code }
  without_code = Facts { ..facts, postal_code: none }
  has_helped = candidates.any(rival => {
    without_code.allows(rival.place)
      and facts.postal_fit(rival.place) < fit
      and rival.likeness.distance() <= leader.likeness.distance()
  })

  if has_helped { :postal_code } else { none }
}

// Keeps one finalist. It still has to be old enough to win.
pub fn Contest.break_tie(edit self, at: Size, clue: Clue) {
  require at < @finalists.size
  claim @finalists == [(old @finalists)[at]] and @facts == old @facts
  claim every one in old @finalists + old @passed_over {
    @finalists.has(one) or @passed_over.has(one)
  }

  kept = @finalists.remove(at)
  @passed_over.append(replace(edit @finalists, [kept]))
  @clues.push(clue)
}

pub fn Contest.winner(self) -> Candidate? {
  // A tie has no winner, and a lone finalist that's old enough wins.
  claim (result is not none) == (@finalists.size == 1 and @facts.is_old_enough(@finalists[0].place))
  claim if result is some(chosen) { chosen == @finalists[0] }

  // The winner is never in another state than the row's.
  claim if result is some(chosen) and @facts.scope is :within(allowed) {
    allowed.has(chosen.place.state)
  }

  // Whichever days the two dates stand for, the winner wasn't founded after the row.
  claim if result is some(chosen) and chosen.place.founded is some(founding) {
    @facts.date is not :unreadable
      and if @facts.date is :during(period) {
        every founding_day: Date, row_day: Date {
          if founding.first <= founding_day <= founding.last
              and period.first <= row_day <= period.last {
            founding_day <= row_day
          }
        }
      }
  }

  [only] = @finalists else return none
  if @facts.is_old_enough(only.place) { only } else { none }
}

// Returns whether a finalist would have won, if it weren't for the row's own date.
pub fn Contest.is_stopped_by_own_date(self) -> Bool {
  @finalists is [only]
    and age(only.place.founded, @facts.date) is :old_enough
    and @facts.is_past_latest_day(only.place)
}
