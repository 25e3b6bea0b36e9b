import ./places { Place }
import ./spelling { Likeness }

fn period(text: Str) -> Period { dates.read(text) else panic("it's a date") }

fn on(date: Str) -> Facts { Facts { date: :during(period(date)) } }

fn candidate(code: Str, state: State, typos: Int? = none, founded: Str = "") -> Candidate {
  place = Place { code, name: "Town", state, founded: dates.read(founded) }
  Candidate { place: Frozen.of(place), listed_key: "town", likeness: Likeness { typos } }
}

// The winner's code, or else the finalists' in brackets.
fn outcome(candidates: [Candidate], facts: Facts = Facts {}) -> Text {
  contest = Contest(candidates, facts)
  if contest.winner() is some(chosen) { return chosen.place.code }
  "[{contest.finalists.map(finalist => "{finalist.place.code}").join(" ")}]"
}

test "the closest spelling wins, unless it's tied" {
  expect outcome([]) == "[]"
  expect outcome([candidate("a", :sonora, typos: 1), candidate("b", :oaxaca)]) == "b"
  expect outcome([candidate("a", :sonora), candidate("b", :oaxaca)]) == "[a b]"
}

test "a stated state outranks a closer spelling elsewhere" {
  rivals = [candidate("a", :sonora, typos: 2), candidate("b", :oaxaca)]
  expect outcome(rivals, Facts { scope: :within([:sonora]) }) == "a"
  expect outcome(rivals, Facts { scope: :within([:colima]) }) == "[]"
}

test "a place exists from the day of its founding" {
  rivals = [candidate("old", :sonora), candidate("new", :oaxaca, founded: "2020-02-27")]
  expect outcome(rivals, on("2020-02-26")) == "old"
  expect outcome(rivals, on(each("2020-02-27", "9999"))) == "[old new]"
  expect outcome(rivals[1..], on("2020-02-27")) == "new"
}

test "a place that may not have existed can't win, and isn't ruled out" {
  rivals = [candidate("old", :sonora), candidate("new", :oaxaca, founded: "2020-02-27")]
  facts = each(on("2020"), on("2020-02"), on("1/3/20"), Facts { date: :unreadable })
  expect outcome(rivals, facts) == "[old new]"
  expect outcome(rivals[1..], facts) == "[new]"
  expect outcome(rivals[..1], facts) == "old"
}

test "a place that's too young doesn't leave the row to a worse spelling" {
  rivals = [candidate("old", :sonora, typos: 1), candidate("new", :sonora, founded: "2020")]
  expect outcome(rivals, on("2019")) == "[]"
}
