// Postal codes, whose first two digits give the state.
import ./states { State }
import ./words

pub type PostalCode = Int where 1_000 <= it <= 99_999

pub data PostalRange { first: PostalCode, last: PostalCode } where first <= last

pub fn PostalRange.has(self, code: PostalCode) -> Bool { @first <= code <= @last }

// Spreadsheets drop the leading zero of Mexico City's codes, so four digits will do.
fn from_digits(digits: Str) -> PostalCode? {
  if digits.size > 5 { return none }
  PostalCode.of(try digits.parse_digits(10))
}

// Reads a row's "44100" or "C.P. 44100". Databases write 99999 for an unknown code.
pub fn read(text: Str) -> PostalCode? {
  digits = words.join(words.split(text), "").trim_prefix("cp")
  if digits == "99999" { none } else { from_digits(digits) }
}

// Reads the list's "44100" or "44100-44990".
pub fn read_range(text: Str) -> PostalRange? {
  (start, end) = text.cut('-')
  first = try from_digits(start.trim())
  last = try from_digits((end else start).trim())
  if first <= last { PostalRange { first, last } } else { none }
}

pub fn state_of(code: PostalCode) -> State? { state_of_prefix(code / 1_000) }

table state_of_prefix(prefix: Int) -> State? {
  1..=16  => :mexico_city
  20      => :aguascalientes
  21..=22 => :baja_california
  23      => :baja_california_sur
  24      => :campeche
  25..=27 => :coahuila
  28      => :colima
  29..=30 => :chiapas
  31..=33 => :chihuahua
  34..=35 => :durango
  36..=38 => :guanajuato
  39..=41 => :guerrero
  42..=43 => :hidalgo
  44..=49 => :jalisco
  50..=57 => :mexico
  58..=61 => :michoacan
  62      => :morelos
  63      => :nayarit
  64..=67 => :nuevo_leon
  68..=71 => :oaxaca
  72..=75 => :puebla
  76      => :queretaro
  77      => :quintana_roo
  78..=79 => :san_luis_potosi
  80..=82 => :sinaloa
  83..=85 => :sonora
  86      => :tabasco
  87..=89 => :tamaulipas
  90      => :tlaxcala
  91..=96 => :veracruz
  97      => :yucatan
  98..=99 => :zacatecas
  else    => none
}
