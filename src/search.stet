// Finds the listed places that a written name may mean.
import ./places { Place }
import ./spelling { Likeness, Name }
import ./words { Word }

pub data Candidate {
  place: Frozen<Place>,
  listed_key: Text,  // The name or the alias that matched, as plain words.
  likeness: Likeness,
  is_alias: Bool = false,
}

// One of a place's names.
data Entry { name: Name, pairs: LetterPairs, place: Frozen<Place>, is_alias: Bool }

// A place's entries are next to each other, with its own name first.
pub type Index { entries: List<Entry> }

pub fn Index.new(listed: [Place]) -> Index {
  claim every place: Place {
    if result.lists(place) { listed.has(place) }
  }

  var entries = List<Entry>()
  for each_place in listed {
    place = Frozen.of(each_place)
    for at, text in [place.name] + place.aliases {
      name = Name(words.split(text))
      entries.push(Entry { pairs: LetterPairs(name.key), name, place, is_alias: at > 0 })
    }
  }

  Index { entries }
}

pub spec fn Index.lists(self, place: Place) -> Bool {
  any entry in @entries { entry.place.value == place }
}

// Returns each place that the words may mean, once, by its closest name.
pub fn Index.candidates(self, written: [Word]) -> List<Candidate> {
  // Whichever name matched, the candidate has the code, the state and the dates of a listed place.
  claim every candidate in result { @lists(candidate.place) }

  town = without_leading(written, labels)
  name = Name(town)
  untitled = without_leading(town, titles)
  untitled_name = if untitled.size < town.size { Name(untitled) } else { none }

  var found = List<Candidate>()
  for entry in @entries {
    likeness = spelling.closer(
      spelling.compare(name, entry.name),
      compare_untitled(untitled_name, entry.name),
    )
    if likeness is some(alike) {
      keep_closest(edit found, Candidate {
        place: entry.place,
        listed_key: entry.name.key,
        likeness: alike,
        is_alias: entry.is_alias,
      })
    }
  }

  found
}

fn keep_closest(edit found: List<Candidate>, take next: Candidate) {
  if found.last() is some(last) and last.place.code == next.place.code {
    if last.likeness.distance() <= next.likeness.distance() { return }
    _ = found.pop()
  }

  found.push(next)
}

const labels = ["municipio", "mpio", "mun", "alcaldia", "delegacion"]
const titles = ["ciudad", "cd", "heroica", "h"]

// Drops any of these words from the start, with a "de" that follows, unless nothing would be left.
fn without_leading(written: [Word], dropped: [Str]) -> [Word] {
  from written

  var start = 0
  while start + 1 < written.size {
    word = written[start].text
    if not (dropped.has(word) or (start > 0 and word == "de")) { break }
    start += 1
  }

  written[start..]
}

// "Cd. Delicias" is Delicias, but "Cd. Guzmán" isn't every name with a Guzmán in it.
fn compare_untitled(untitled: Name?, listed: Name) -> Likeness? {
  likeness = try spelling.compare(try untitled, listed)
  if likeness.is_shortened and not likeness.is_cut_off {
    none
  } else {
    Likeness { ..likeness, is_reworded: true }
  }
}

// Returns the places whose names merely look like the words, the likeliest first. They may go on a
// shortlist, but never give a row its code.
pub fn Index.lookalikes(self, written: [Word]) -> List<Frozen<Place>> {
  pairs = LetterPairs(Name(without_leading(written, labels)).key)
  var scored = List<(Int, Size)>()
  for at, entry in @entries {
    percent = pairs.percent_shared(entry.pairs)
    if percent >= 50 { scored.push((-percent, at)) }
  }

  scored.sort()
  var found = List<Frozen<Place>>(), seen = Set<Text>()
  for (_, at) in scored {
    place = @entries[at].place
    if not seen.has(place.code) { found.push(place) }
    seen.add(place.code)
  }

  found
}

// A bit for each pair of letters that are next to each other in a name. Anything else counts as a
// 27th letter, and so does each end of the name.
type LetterPairs { bits: [u64; 12], count: Int }

fn LetterPairs.new(key: Str) -> LetterPairs {
  var bits: [u64; 12] = [0; 12], previous = 26
  for byte in "{key} ".bytes {
    letter = if byte is 'a'..='z' { Int(byte - 'a') } else { 26 }
    pair = previous * 27 + letter
    bits[pair / 64] |= u64(1) << (pair % 64)
    previous = letter
  }

  LetterPairs { bits, count: bits.sum(part => part.count_ones()) }
}

// Dice's coefficient.
fn LetterPairs.percent_shared(self, other: LetterPairs) -> Int {
  var shared = 0
  for at in 0..12 { shared += (@bits[at] & other.bits[at]).count_ones() }
  200 * shared / (@count + other.count)
}
