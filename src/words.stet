// Reduces what people write to plain words, so that case, accents and punctuation don't count.
import text_search
import unicode

// A word in lower-case ASCII. It `has_dot` if it was written like "Mpio.".
pub data Word { text: Text, has_dot: Bool = false }

// Reads UTF-8, or else Latin-1, which covers the letters of Windows-1252 that Spanish uses.
pub fn decode(bytes: [u8]) -> Text {
  text = bytes.utf8() else return Text.from_latin1(bytes)
  undo_double_encoding(text) else copy text
}

// Like `decode`, but for a whole file, whose parts may have been saved in different encodings.
pub fn decode_mixed(bytes: [u8]) -> Text {
  if bytes.utf8() is some(text) and undo_double_encoding(text) is some(undone) { return undone }
  bytes
    .chunks_by(byte => byte < 0x80)
    .map(run => {
      // In Latin-1, the end of "MULEGÉ»" happens to be valid UTF-8, for a letter that no name has.
      as_latin1 = Text.from_latin1(run)
      if as_latin1.chars.all(is_spanish) { as_latin1 } else { decode(run) }
    })
    .join("")
}

// The control characters here are Windows-1252's dots, quotes and dashes.
fn is_spanish(char: Char) -> Bool {
  "ÁÉÍÑÓÚÜáéíñóúü¡¿«»´°ºª\u{a0}".chars.has(char) or char is '\u{85}' | '\u{91}'..='\u{97}'
}

// Turns "JuÃ¡rez" back into "Juárez".
fn undo_double_encoding(text: Str) -> Text? {
  if not text.contains("Ã") { return none }
  var bytes = List<u8>()
  for char in text.chars { bytes.push(try u8.of(Int(char))) }
  bytes.into_text()
}

pub fn split(text: Str) -> List<Word> {
  var found = List<Word>(), letters = ""
  for byte in text_search.fold(text).bytes {
    if byte is 'a'..='z' | '0'..='9' {
      letters.push(byte)
    } else if not letters.is_empty() {
      found.push(Word { text: replace(edit letters, ""), has_dot: byte == '.' })
    }
  }

  if not letters.is_empty() { found.push(Word { text: letters }) }
  found
}

pub fn join(list: [Word], between: Str) -> Text { list.map(word => word.text).join(between) }

// Returns the text's words with one space between them.
pub fn key(text: Str) -> Text { join(split(text), " ") }

const placeholders: Set<Text> = Set.of([
  "", "na", "n a", "nd", "n d", "s d", "s f", "null", "sin dato", "sin datos", "sin fecha",
  "se ignora", "desconocido", "no aplica", "no disponible", "no especificado", "no especificada",
])

// Returns whether a cell is empty, or only says that its value is unknown.
pub fn says_nothing(text: Str) -> Bool { placeholders.has(key(text)) }

// Data frames write a column of whole numbers as 2020.0 if it has gaps.
pub fn without_point_zero(text: Str) -> Str { text.trim().trim_suffix(".0") }

// Drops the accents and keeps the case. ASCII reads the same in every encoding that a table may
// have, so this is how names are written into one.
pub fn to_ascii(text: Str) -> Text {
  var plain = ""
  for char in unicode.nfkd(text).chars {
    if char is ' '..='~' { plain.push_char(char) }
  }

  plain
}

// Drops the accents and keeps the case. Anything else that isn't ASCII becomes a space.
pub fn without_accents(text: Str) -> Text {
  var plain = ""
  for char in unicode.nfkd(text).chars {
    if char is '\u{300}'..='\u{36f}' { continue }
    plain.push_char(if char is ' '..='~' { char } else { ' ' })
  }

  plain
}

// Returns how many letters have to be added, dropped, changed or swapped with the next to turn one
// text into the other, or none if that's more than `limit`.
pub fn edit_distance(from: [u8], to: [u8], limit: Int) -> Int? {
  // The limits are so small that trying each edit is quicker than filling in a table.
  if (from.size - to.size).abs() > limit { return none }
  var same = 0
  while same < from.size and same < to.size and from[same] == to[same] { same += 1 }
  (left, right) = (from[same..], to[same..])
  if left.is_empty() or right.is_empty() { return left.size + right.size }

  var best = limit + 1
  for (from_left, from_right) in [(1, 1), (1, 0), (0, 1)] {
    if edit_distance(left[from_left..], right[from_right..], best - 2) is some(rest) {
      best = rest + 1
    }
  }

  is_swap = left.size > 1 and right.size > 1 and left[0] == right[1] and left[1] == right[0]
  if is_swap and edit_distance(left[2..], right[2..], best - 2) is some(rest) { best = rest + 1 }
  if best <= limit { best } else { none }
}
