// Finds which of a table's columns hold the town and the other evidence.
import ./marks
import ./tag
import ./words

// A column takes a role if its header has one of the role's words. The option has the role's name.
pub table Role | header_words: Str {
  town         | "municipio mun mpio alcaldia localidad lugar ciudad municipality town place city"
  state        | "estado edo entidad ent state"
  date         | "fecha ano anio date year"
  postal       | "postal cp zip postcode"
}

// These count if no singular does. The words for years have none, since "Años" may be ages.
table plural_words(role: Role) -> Str {
  :town   => "municipios muns mpios alcaldias localidades lugares ciudades municipalities towns places cities"
  :state  => "estados edos entidades ents states"
  :date   => "fechas dates"
  :postal => "postales postals cps zips postcodes"
}

// The order in which the roles choose their columns, and the words that they look for. A plural
// takes no column from another role's singular, unless the table would be left with no towns.
const searches: List<(Role, Text)> = [
  (:town, Role.town.header_words),
  (:town, plural_words(:town)),
  (:state, Role.state.header_words),
  (:date, Role.date.header_words),
  (:postal, Role.postal.header_words),
  (:state, plural_words(:state)),
  (:date, plural_words(:date)),
  (:postal, plural_words(:postal)),
]

pub type Columns { pub readonly header: List<Text>, by_role: Map<Role, Size> }

pub data BadHeader { message: Text }

// `chosen` has the headers that the user named. An empty one says that no column has that role.
pub fn Columns.new(take header: List<Text>, chosen: Map<Role, Text>) -> Columns {
  for name in tag.column_names {
    if header.has(name) {
      fail BadHeader { message: "the table already has a column \"{name}\"" }
    }
  }

  var by_role = Map<Role, Size>()
  for role, name in chosen {
    if name.is_empty() { continue }
    by_role[role] = only_one(header, named(header, name), role)
      else fail BadHeader { message: "--{role.name}: the table has no column \"{name}\"" }
  }

  for (role, wanted) in searches {
    if chosen.has(role) or by_role.has(role) { continue }
    free =
      positions(header, name => has_any(name, wanted)).filter(at => not by_role.values().has(at))
    if only_one(header, free, role) is some(at) { by_role[role] = at }
  }

  if header.size == 1 and by_role.is_empty() { by_role[:town] = 0 }
  if not by_role.has(:town) {
    fail BadHeader { message: "can't tell which column has the towns; name it with --town" }
  }

  Columns { header, by_role }
}

fn named(header: [Text], wanted: Str) -> List<Size> {
  exact = positions(header, name => name == wanted)
  if exact.is_empty() {
    positions(header, name => words.key(name) == words.key(wanted))
  } else {
    exact
  }
}

fn has_any(name: Str, wanted: Str) -> Bool {
  // "FechaHechos" is two words and "PostCode" is one. Without its dots, so is "C.P.".
  both_ways = "{split_at_capitals(name)} {name}"
  words.split("{both_ways} {both_ways.replace(".", "")}").any(word => wanted.words().has(word.text))
}

// Puts a space before each capital that follows a small letter.
fn split_at_capitals(name: Str) -> Text {
  var spaced = ""
  for byte in words.without_accents(name).bytes {
    if byte is 'A'..='Z' and spaced.bytes.last() is some('a'..='z') { spaced.push(' ') }
    spaced.push(byte)
  }

  spaced
}

fn positions(header: [Text], is_wanted: fn(Str) -> Bool) -> List<Size> {
  var found = List<Size>()
  for at, name in header {
    if is_wanted(name) { found.push(at) }
  }

  found
}

// Guessing between two dates or two states could break a rule without anyone noticing.
fn only_one(header: [Text], found: [Size], role: Role) -> Size? {
  if found.size > 1 {
    names = found.map(at => "\"{header[at]}\"").join(" or ")
    fail BadHeader { message: "the {role.name} could be in {names}; choose with --{role.name}" }
  }

  found.first()
}

pub fn Columns.position(self, role: Role) -> Size? { @by_role.get(role) }

// Returns none if there's no such column, or if the row says nothing in it.
pub fn Columns.field(self, row: [Text], role: Role) -> Text? {
  text = try row.get(try @position(role))
  if words.says_nothing(if role is :town { marks.without(text) } else { text }) { return none }
  words.without_point_zero(text)
}

// Returns whether there's such a column, and the row says nothing in it.
pub fn Columns.lacks(self, row: [Text], role: Role) -> Bool {
  @position(role) is not none and @field(row, role) is none
}

// Returns whether there are columns, such as dates or figures, that a record would usually fill.
pub fn Columns.has_more_than_places(self) -> Bool {
  @header.size > @by_role.count((role, _) => role is not :date)
}

// Says which columns are used, so that the user can see when one was missed.
pub fn Columns.describe(self) -> Text {
  Role.all
    .map(role => if @position(role) is some(at) {
      "{role.name} from \"{@header[at]}\""
    } else {
      "no {role.name} column"
    })
    .join(", ")
}
