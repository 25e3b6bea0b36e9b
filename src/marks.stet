// Finds the marks of footnotes at the end of a field: one letter or digit before a slash, as in
// "Santiago p/", or one letter in brackets, as in "Guadalupe (c)".
import unicode

const endings = ascii_set("/)]")

// Returns what comes before the marks, or the whole text if it has none.
pub fn without(text: Str) -> Str {
  if text.find_in(endings) is none { return text }
  chars = text.char_list()
  var end = chars.size
  while start_of_last(chars[..end]) is some(start) { end = start }
  text[..chars[..end].sum(char => char.utf8_size())]
}

// Returns the text up to the end of its first mark, if that one is in brackets.
pub fn through_brackets(text: Str) -> Str? {
  start = without(text).size
  if text.get(start) is not some('(' | '[') { return none }
  text[..=start + try text[start..].find_in(endings)]
}

fn start_of_last(chars: [Char]) -> Size? {
  at = try chars.find_last_where(is_in_word)
  (before, sign) = (chars[..at], chars[at])
  match try chars[at + 1..].first_where(char => not char.is_space()) {
    '/' => {
      // A raised digit may have no space before it, but the "e" in "Guadalupe/" is no mark.
      is_joined = before.last() is some(last)
        and if is_digit(sign) { is_digit(last) } else { is_in_word(last) }
      if is_joined { none } else { at }
    }
    ')' | ']' if not is_digit(sign) => {
      open = try before.find_last_where(char => not char.is_space())
      if before[open] is '(' | '[' { open } else { none }
    }
    else => none
  }
}

fn is_digit(char: Char) -> Bool { char is '0'..='9' | '¹' | '²' | '³' | '⁴'..='⁹' }

// An accent may be a character of its own.
fn is_in_word(char: Char) -> Bool {
  unicode.is_letter(char) or is_digit(char) or char is '\u{300}'..='\u{36f}'
}
