// Compares the program with a plain model of README.md and NOTES.md, on drawn lists and tables. The
// model uses none of the program's code. It leaves two choices to the program, and checks all that
// follows from them: what the table's style says of a name that's a town's and a state's, and which
// tied place the neighbors point to.
import csv
import ./drawn { Drawn, Listed, Place, Region, Row, Written, bare }

// The best comes first.
table Rank                 | label: Str {
  exact                    | "exact"
  cut_off                  | "shortened"
  reworded                 | "reworded"
  abbreviated              | "abbreviated"
  shortened                | "shortened"
  misspelled               | "misspelled"
  misspelled_and_shortened | "misspelled"
}

table rank_of(written: Written, listed: Listed) -> Rank? {
  :hidalgo or :hidalgo_capitals | :hidalgo                         => :exact
  :hidalgo or :hidalgo_capitals | :miguel_hidalgo                  => :shortened
  :initial                      | :hidalgo                         => :misspelled
  :initial                      | :miguel_hidalgo                  => :abbreviated
  _                             | :hidalgo or :miguel_hidalgo      => none
  :tonala                       | :tonala                          => :exact
  :tonila or :noted             | :tonila                          => :exact
  :cut_off                      | :tonala_de_leon                  => :cut_off
  :cut_off                      | :tonala                          => :reworded
  :tonala or :cut_off           | :la_tonala                       => :reworded
  :tonala or :cut_off           | :tonala_chico or :tonala_de_leon => :shortened
  :tonila or :noted or :tonela  | :tonala_chico or :tonala_de_leon => :misspelled_and_shortened
  :tonala or :cut_off or :tonila or :noted or :tonela | _          => :misspelled
  _                             | _                                => none
}

data Match { code: Text, place: Place, by_name: Listed, rank: Rank }

// Returns each place that the town fits, by its best name. An alias ranks like a name.
fn matches_of(town: Written, row: Row, listed: [Place]) -> List<Match> {
  var found = List<Match>()
  for code, place in listed {
    names = [place.name] + place.aliases.filter_map(alias => alias)
    all = names.filter_map(by_name => {
      rank_of(town, by_name).map(rank => Match { code: "{code}", place, by_name, rank })
    })

    if all.min_by(one => Int(one.rank)) is some(best) { found.push(best) }
  }

  // A state's name is only short for a place in that state.
  own = if row.state_after_town() is none { town.names } else { none }
  found.filter(one => one.rank is not :shortened or (own else one.place.region) == one.place.region)
}

fn postal_fit(place: Place, row: Row) -> Int {
  postal = row.postal() else return 0
  if postal.region != place.region { return 0 }
  if postal.is_listed and place.has_postal_codes { 2 } else { 1 }
}

// The days that a row counts as being from, and the last that its own date may stand for.
data Dated { first: Int, last: Int, own_last: Int }

fn date_of(row: Row, drawn: Drawn) -> Dated {
  own = row.date()
  if drawn.as_of is some(given) and not (given.first <= own.first <= own.last <= given.last) {
    own_last = if own.latest_year is some(year) { year * 10_000 + 12_31 } else { own.last }
    Dated { first: given.first, last: given.last, own_last }
  } else {
    Dated { first: own.first, last: own.last, own_last: own.last }
  }
}

fn is_too_young(place: Place, date: Dated) -> Bool { place.founded.first > date.last }

fn is_old_enough(place: Place, date: Dated) -> Bool {
  place.founded.last <= date.first and place.founded.first <= date.own_last
}

// Only the row's own date is against the place.
fn is_stopped(place: Place, date: Dated) -> Bool {
  place.founded.last <= date.first and place.founded.first > date.own_last
}

// The states that the headings allow. With none, there's no heading.
data Above { regions: List<Region>? = none, is_in_state_column: Bool = false }

fn Above.allows(self, region: Region) -> Bool { @regions?.has(region) else true }

// "M. Hidalgo" is a town in Hidalgo if it fits no listed name without a typo.
fn ends_in_state(row: Row, matches: [Match], above: Above) -> Bool {
  row.town is some(:initial)
    and matches.all(one => one.rank is :misspelled)
    and above.allows(:hidalgo)
}

// Steps 1 to 3 of README.md's "How a row is decided".
fn finalists_of(row: Row, date: Dated, matches: [Match], above: Above) -> List<Match> {
  (column, after_town) = (row.in_state_column(), row.state_after_town())
  allowed = matches.filter(one => {
    region = one.place.region
    if column is not none or after_town is not none {
      [column, after_town].all(stated => (stated else :region(region)) == :region(region))
    } else if ends_in_state(row, matches, above) {
      region == :hidalgo
    } else if above.regions is some(regions) {
      regions.has(region)
    } else {
      (row.postal()?.region else region) == region
    }
  })

  scores = allowed.map(one => (-postal_fit(one.place, row), Int(one.rank)))
  allowed.filter(one => {
    scores.all(score => (-postal_fit(one.place, row), Int(one.rank)) <= score)
      and not is_too_young(one.place, date)
  })
}

type Kind = heading(Region) | marked(Region) | unreadable_heading | no_town | town(Written)

// Returns the ways in which the row may be taken.
fn kinds_of(row: Row, drawn: Drawn, above: Above) -> List<Kind> {
  ordinary: Kind = if row.town is some(town) and town is not :divider {
    :town(town)
  } else {
    :no_town
  }

  if drawn.mode is :no_headings { return [ordinary] }

  is_alone = row.extras is none or drawn.mode is :totals
  match (row.town, row.in_state_column()) {
    (none, some(:region(region))) if is_alone => [:heading(region)]
    (none, some(:garbled)) if is_alone or above.is_in_state_column => [:unreadable_heading]
    (some(:garbled_heading), none) => [:unreadable_heading]
    (some(town), none) if row.state_after_town() is none and town.names is some(region) => {
      fits_town = matches_of(bare(town), row, drawn.places).any(one => {
        above.allows(one.place.region) and one.rank is not :misspelled
      })

      // A name with other words is never a town, and one with an initial is never a heading.
      as_town: Kind = if bare(town) == town { ordinary } else { :marked(region) }
      match (fits_town, is_alone and town is not :initial) {
        (false, true) => [:heading(region)]
        (false, false) => [:marked(region)]
        (true, true) => [:heading(region), :marked(region), as_town]
        (true, false) => [as_town]
      }
    }
    else => [ordinary]
  }
}

fn Above.after(self, row: Row, kind: Kind) -> Above {
  match kind {
    :heading(region) => Above { regions: [region], is_in_state_column: row.town is none }
    :unreadable_heading => Above { regions: [], is_in_state_column: row.town is none }
    :marked(region) => Above { ..self, regions: @regions.map(regions => regions + [region]) }
    :no_town | :town(_) => {
      some(:region(stated)) = row.in_state_column() else return self
      is_same = @regions is some([own, ..]) and own == stated
      if @is_in_state_column and not is_same { Above {} } else { self }
    }
  }
}

data Given { code: Text, reason: Text, shortlist: List<Text> }

fn Given.is_for(self, kind: Kind) -> Bool {
  match kind {
    :heading(region) => @reason == "heading: {region.title}"
    :marked(region) => @reason == "heading or town: {region.title}"
    :unreadable_heading => @reason == "unreadable heading"
    :no_town => @reason == "no town"
    :town(_) => not @reason.starts_with("heading") and @reason != "no town"
  }
}

fn check_town(given: Given, date: Dated, finalists: [Match]) {
  if finalists is [only] and is_stopped(only.place, date) {
    expect given.code.is_empty() and not given.shortlist.has(only.code)
    expect given.reason.starts_with("too early: {only.code} ")
    return
  }

  if given.code.is_empty() {
    if finalists.size == 1 { expect not is_old_enough(finalists[0].place, date) }
    if not finalists.is_empty() {
      expect given.shortlist.sorted() == finalists.map(one => one.code)
    }

    reasons = match finalists.size {
      0 => "no match/no state/too early"
      1 => "vague date/unreadable date"
      else => "tie/vague date/unreadable date"
    }

    // The neighbors may have chosen one that the row's own date stops.
    expect reasons.split('/').has(given.reason.cut(':').0)
      or finalists.any(
        one => is_stopped(one.place, date) and given.reason.starts_with("too early: {one.code} ")
      )
    return
  }

  expect finalists.any(one => one.code == given.code) and given.shortlist.is_empty()
  chosen = finalists.first_where(one => one.code == given.code) else return
  place = chosen.place
  expect is_old_enough(place, date)
  alias = if chosen.by_name == place.name { "" } else { " alias" }
  expect given.reason.starts_with(
    "{chosen.rank.label}{alias}: {place.name.text} ({place.region.title})"
  )

  // Only neighbors break a tie, and never one between namesakes in one state.
  by_neighbors =
    ["alphabetical order", "neighboring rows"].any(clue => given.reason.ends_with(clue))
  expect by_neighbors == (finalists.size > 1)
  expect finalists.count(one => one.place.region == place.region and one.by_name == chosen.by_name)
    == 1
}

test "each row gets the model's tag" (drawn: Drawn) {
  lines = csv.rows(drawn.tagged(), ',')[1..]
  expect lines.size == drawn.rows.size

  var above = Above {}
  for at, row in drawn.rows {
    expect lines[at][..5] == row.cells()
    [code, reason, shortlist] = lines[at][5..] else panic("a row gets three cells")
    items = shortlist.split('|').filter(item => not item.is_empty())
    given = Given { code, reason, shortlist: items.map(item => copy item.trim().cut(' ').0) }

    date = date_of(row, drawn)

    // No kind of row has a place on its shortlist that's plainly too young.
    for position, place in drawn.places {
      if is_too_young(place, date) { expect not given.shortlist.has("{position}") }
    }

    var kinds = kinds_of(row, drawn, above).filter(kind => given.is_for(kind))
    kinds.dedup()
    expect kinds.size == 1
    if kinds[0] is :town(town) {
      check_town(given, date, finalists_of(row, date, matches_of(town, row, drawn.places), above))
    } else {
      expect code.is_empty()
    }

    above = above.after(row, kinds[0])
  }
}

// A row that asks a question. `allowed` has its own state, or else those that its headings allow.
data Asking { at: Size, town: Text, allowed: List<Region>? }

fn Asking.state(self) -> Str {
  regions = @allowed else return ""
  if regions.all(other => other == regions[0]) { regions[0].title } else { "" }
}

// No two drawn towns differ only in their punctuation.
fn Asking.question(self) -> Text { "{@town.lower_ascii()}/{@state()}" }

// `lines` are the table's rows as they come out without answers, which the test above checks.
fn askings_of(drawn: Drawn, lines: [List<Text>]) -> List<Asking> {
  var found = List<Asking>(), above = Above {}
  for at, row in drawn.rows {
    given = Given { code: lines[at][5], reason: lines[at][6], shortlist: [] }
    kind = kinds_of(row, drawn, above).filter(one => given.is_for(one))[0]
    if kind is :town(town)
        and given.reason.cut(':').0 is "tie" | "no match" | "misspelled" | "misspelled alias" {
      allowed: List<Region>? = match row.in_state_column() else row.state_after_town() {
        some(:region(region)) => [region]
        some(:garbled) => panic("a row whose state can't be read asks nothing")
        // Without headings, that's a town and a state.
        none if town is :total_hidalgo => [:hidalgo]
        none if ends_in_state(row, matches_of(town, row, drawn.places), above) => [:hidalgo]
        none => above.regions
      }

      found.push(Asking { at, town: lines[at][0].replace("Á", "A"), allowed })
    }

    above = above.after(row, kind)
  }

  found
}

type Code = Int where 0 <= it < 6
type Reply = place(Code) | nowhere | blank

fn Reply.text(self) -> Text {
  match self {
    :place(code) => "{code}"
    :nowhere => "None"
    :blank => ""
  }
}

fn answered_cells(had: [Text], reply: Reply, asking: Asking, drawn: Drawn) -> List<Text> {
  if reply is :blank { return had }
  :place(code) = reply else return ["", "answered: none", ""]
  (row, place) = (drawn.rows[asking.at], drawn.places[code])
  name = "{place.name.text} ({place.region.title})"
  fact = if asking.allowed is some(regions) and not regions.has(place.region) {
    "state"
  } else if asking.allowed is none and (row.postal()?.region else place.region) != place.region {
    "postal code"
  } else if not is_old_enough(place, date_of(row, drawn)) {
    "date"
  } else {
    return ["{code}", "answered: {name}", ""]
  }

  ["", "answer ruled out by {fact}: {code} {name}", had[2]]
}

test "the questions are the model's, and each answer reaches just the rows that were counted" (
  drawn: Drawn,
  replies: [Reply; 5],
) {
  var expected = copy csv.rows(drawn.tagged(), ',')[1..]
  var groups = askings_of(drawn, expected).group_by(asking => asking.question()).values()
  groups.sort_by(group => (-group.size, group[0].at))
  asked = csv.rows(drawn.questions(), ',')
  expect asked[1..] == groups.map(group => {
    first = group[0]
    about: List<Text> = [first.town, first.state(), "{group.size}"]
    about + expected[first.at][5..] + [""]
  })

  // The reporter fills in the file that was printed.
  var file = "", still_open = copy asked[..1]
  csv.add_exact_row(edit file, asked[0], ';')
  for number, group in groups {
    (line, reply) = (asked[number + 1], replies[number % replies.size])
    csv.add_exact_row(edit file, line[..6] + [reply.text()], ';')
    if reply is :blank { still_open.push(line) }
    for asking in group {
      had = expected[asking.at]
      expected[asking.at] = had[..5] + answered_cells(had[5..], reply, asking, drawn)
    }
  }

  expect csv.rows(drawn.tagged(file), ',')[1..] == expected
  expect csv.rows(drawn.questions(file), ',') == still_open
}
