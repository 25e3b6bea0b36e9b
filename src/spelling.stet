// Judges how well a written name matches a listed one.
import ./words { Word, edit_distance }

// The ways in which a written name differs from a listed one.
pub data Likeness {
  is_reworded: Bool = false,     // "Carmen" for "El Carmen"
  is_abbreviated: Bool = false,  // "B. Juárez" for "Benito Juárez"
  is_shortened: Bool = false,    // "Acapulco" for "Acapulco de Juárez"
  is_cut_off: Bool = false,      // "Acapulco de" for it, which shows that the name goes on
  typos: Int? = none,            // With 0, it's spelled differently but sounds the same.
}

pub fn Likeness.is_exact(self) -> Bool { self == Likeness {} }

// Lower is better, and each field only counts if those above it are equal. So any number of
// harmless differences ranks above one misspelling.
pub data Distance { is_inexact: Bool, is_misspelled: Bool, typos: Int, wording_rank: Int }

Distance is Ordered

pub fn Likeness.distance(self) -> Distance {
  Distance {
    is_inexact: not @is_exact(),
    is_misspelled: @typos is not none,
    typos: @typos else 0,
    wording_rank: wording_rank(@is_cut_off, @is_abbreviated, @is_shortened, @is_reworded),
  }
}

// Ranks the harmless differences, with the closest first. A name that goes on from where the field
// was cut off comes just ahead of one that ends there.
table wording_rank(
  is_cut_off: Bool,
  is_abbreviated: Bool,
  is_shortened: Bool,
  is_reworded: Bool,
) -> Int {
  true  | false | _     | _     => 1
  false | false | false | false => 2
  false | false | false | true  => 3
  true  | true  | _     | _     => 4
  false | true  | false | false => 5
  false | false | true  | false => 5
  false | true  | false | true  => 6
  false | false | true  | true  => 6
  false | true  | true  | false => 7
  false | true  | true  | true  => 8
}

// Returns whether a name with an initial is the listed one, or is short for it.
pub fn Likeness.fits_initial(self) -> Bool { @typos is none and (@is_abbreviated or @is_exact()) }

pub fn Likeness.label(self) -> Str {
  if @typos is not none { return "misspelled" }
  if @is_abbreviated { return "abbreviated" }
  if @is_shortened { return "shortened" }
  if @is_reworded { "reworded" } else { "exact" }
}

const full_forms: Map<Text, Text> = Map.of_pairs([
  ("sn", "san"),
  ("sta", "santa"),
  ("sto", "santo"),
  ("stgo", "santiago"),
  ("cd", "ciudad"),
  ("gral", "general"),
  ("dr", "doctor"),
  ("fco", "francisco"),
  ("ma", "maria"),
  ("pto", "puerto"),
  ("nvo", "nuevo"),
  ("nva", "nueva"),
  ("gpe", "guadalupe"),
  ("va", "villa"),
])

fn is_particle(word: Str) -> Bool { word is "de" | "del" | "el" | "la" | "las" | "los" | "y" }

// These begin so many names that they don't identify one.
const generic_words: Set<Text> = Set.of([
  "san", "santa", "santo", "ciudad", "villa", "heroica", "general", "doctor", "nuevo", "nueva",
  "puerto", "valle",
])

// A run of letters, as it's spelled and as it sounds.
data Letters { text: Text, sound: Text }

fn letters_of(text: Str) -> Letters { Letters { text, sound: sound_of(text) } }

// A word other than a particle. It `is_core` if it can stand for the whole name, as "Acapulco" can
// and the honorific "de Juárez" can't. `particles` are those that follow it, each with a space
// after.
data Term { letters: Letters, has_dot: Bool, is_core: Bool, particles: Text = "" }

pub type Name {
  pub readonly key: Text,  // The words with spaces between them, as they'd be sorted.
  whole: Letters,
  terms: List<Term>,
  typo_limit: Int,
  all_letters: LetterSet,   // Those in any of its forms, spelled or heard.
  sure_letters: LetterSet,  // Those that are there however it's compared.
}

// What a table may have sorted a row's town by: "sta ana" as it's written, or "santa ana".
pub data SortKeys { as_written: Text, spelled_out: Text }

pub fn SortKeys.new(written: [Word]) -> SortKeys {
  SortKeys { as_written: words.join(written, " "), spelled_out: Name(written).key }
}

// A bit for each letter.
type LetterSet = u32

fn letter_set(text: Str) -> LetterSet {
  var set: LetterSet = 0
  for letter in text.bytes {
    if letter is 'a'..='z' { set |= u32(1) << (letter - 'a') }
  }

  set
}

pub fn Name.new(written: [Word]) -> Name {
  var spelled_out = List<Text>(), terms = List<Term>(), in_honorific = false
  for word in written {
    text = full_forms.get(word.text) else word.text
    spelled_out.push(text)
    if is_particle(text) {
      if text.starts_with("de") and terms.any(term => term.is_core) { in_honorific = true }
      if edit terms.last() is some(term) { term.particles += "{text} " }
      continue
    }

    is_core = not in_honorific and not generic_words.has(text)
    terms.push(Term { letters: letters_of(text), has_dot: word.has_dot, is_core })
  }

  whole = letters_of(spelled_out.join(""))
  var all_letters = letter_set(whole.text) | letter_set(whole.sound), sure_letters: LetterSet = 0
  for term in terms {
    all_letters |= letter_set(term.letters.sound)
    sure_letters |= letter_set(term.letters.text) & letter_set(term.letters.sound)
  }

  sure_letters &= letter_set(whole.sound)
  typo_limit = typos_in_name(Size(terms.sum(term => term.letters.text.size)))
  Name { key: spelled_out.join(" "), whole, terms, typo_limit, all_letters, sure_letters }
}

// Spells a word so that letters that Mexican Spanish confuses are the same.
fn sound_of(text: Str) -> Text {
  var sound = ""
  for at, letter in text.bytes {
    (before, after) = (text.get(at - 1), text.get(at + 1))
    is_soft = after is some('e' | 'i')
    heard: u8 = match letter {
      'h' if before != 'c' => continue
      'u' if before == 'q' => continue
      'c' if is_soft => 's'
      'c' if after != 'h' => 'k'
      'g' if is_soft => 'j'
      'l' if before == 'l' or after == 'l' => 'i'
      'q' => 'k'
      'v' => 'b'
      'x' => 'j'
      'y' => 'i'
      'z' => 's'
      else => letter
    }

    if sound.bytes.last() != heard { sound.push(heard) }
  }

  sound
}

// The longer a name is, the more typos it can have and still be recognized.
table typos_in_name(letter_count: Size) -> Int {
  0..=4  => 0
  5..=8  => 1
  9..=15 => 2
  else   => 3
}

// Each word has its own limit too, or "San Marcos" would pass for "San Carlos".
table typos_in_word(letter_count: Size) -> Int {
  0..=3 => 0
  4..=7 => 1
  else  => 2
}

// Returns none if the written name can't be taken for the listed one.
pub fn compare(written: Name, listed: Name) -> Likeness? {
  // Each letter that the listed name lacks costs a typo, which rules most names out at once.
  missing = (written.sure_letters & ~listed.all_letters).count_ones()
  if missing > written.typo_limit { none } else { compare_in_full(written, listed) }
}

fn compare_in_full(written: Name, listed: Name) -> Likeness? {
  if written.whole.text == listed.whole.text { return Likeness {} }
  limit = written.typo_limit
  by_word = align(written.terms, listed.terms, Likeness {}, false, limit)
    .map(found => if found == Likeness {} { Likeness { is_reworded: true } } else { found })

  // Comparing the names as wholes finds a typo that comes with a lost or a stray space.
  as_whole = count_typos(written.whole, listed.whole, min(limit, 1))
  closer(by_word, as_whole.map(typos => Likeness { typos }))
}

pub fn closer(first: Likeness?, second: Likeness?) -> Likeness? {
  (some(one), some(other)) = (first, second) else return first else second
  if other.distance() < one.distance() { other } else { one }
}

fn count_typos(written: Letters, listed: Letters, limit: Int) -> Int? {
  as_heard = edit_distance(written.sound, listed.sound, limit)
  edit_distance(written.text, listed.text, as_heard else limit) else as_heard
}

// Pairs each written term with a listed one, in order, in the best way. Listed terms may be left
// out, but one of the core terms has to be recognizable.
fn align(
  written: [Term],
  listed: [Term],
  so_far: Likeness,
  has_core: Bool,
  limit: Int,
) -> Likeness? {
  if written.size > listed.size { return none }
  shortened = Likeness { ..so_far, is_shortened: true }
  if written.is_empty() {
    if not has_core { return none }
    return if listed.is_empty() { so_far } else { shortened }
  }

  skipping = align(written, listed[1..], shortened, has_core, limit)
  (paired, is_recognizable) = pair(written[0], listed[0], so_far, limit) else return skipping
  now_has_core = has_core or (is_recognizable and listed[0].is_core)
  if written is [last] and goes_on_from(last, listed) {
    // "Valle de" has no core term, but it's just how the name begins.
    is_known = now_has_core or paired == Likeness {}
    if is_known {
      return closer(Likeness { ..paired, is_shortened: true, is_cut_off: true }, skipping)
    }
  }

  closer(align(written[1..], listed[1..], paired, now_has_core, limit), skipping)
}

// Returns whether the last written term has just "y" or "de" after it, and the listed name goes on
// from the same word.
fn goes_on_from(last: Term, listed: [Term]) -> Bool {
  last.particles is "y " | "de "
    and listed is [paired, _, ..]
    and paired.particles.starts_with(last.particles)
}

// Returns the likeness with one more pair of terms, and whether the written one says enough to be
// recognized without the rest of the name.
fn pair(written: Term, listed: Term, so_far: Likeness, limit: Int) -> (Likeness, Bool)? {
  (short, full) = (written.letters.text, listed.letters.text)
  if short == full { return (so_far, true) }

  // Without a dot, "Tula" is likelier a town of its own than the start of "Tulancingo".
  is_marked = written.has_dot or short.size == 1 or not short.bytes.any(is_vowel)
  is_cut = full.starts_with(short) and (is_marked or short.size >= 3)
  is_abbreviation = is_cut or (is_marked and is_contraction(short, full))
  abbreviated = Likeness { ..so_far, is_abbreviated: true }
  if is_abbreviation and is_marked { return (abbreviated, short.size >= 3) }

  used = so_far.typos else 0
  word_limit = min(limit - used, typos_in_word(max(short.size, full.size)))
  if count_typos(written.letters, listed.letters, word_limit) is some(typos) {
    return (Likeness { ..so_far, typos: used + typos }, true)
  }

  if is_abbreviation { (abbreviated, false) } else { none }
}

fn is_vowel(letter: u8) -> Bool { letter is 'a' | 'e' | 'i' | 'o' | 'u' }

// Returns whether `short` is the first letter of `full` and some of its consonants, as in "Gtz",
// and perhaps a last vowel, as in "Hgo".
fn is_contraction(short: Str, full: Str) -> Bool {
  if short.size < 2 or short[0] != full[0] { return false }
  if short.bytes[1..short.size - 1].any(is_vowel) { return false }
  var found = 0
  for letter in full.bytes {
    if short.get(found) == letter { found += 1 }
  }

  found == short.size
}
