// The 32 states, and the ways that people write them.
import ./words

// In INEGI's order, so a state's number is its position plus one.
pub table State       | title: Str            | abbreviations: Str                         | full_names: Str {
  aguascalientes      | "Aguascalientes"      | "ags"                                      | ""
  baja_california     | "Baja California"     | "bc, bcn, b california"                    | "baja california norte"
  baja_california_sur | "Baja California Sur" | "bcs, b california sur, baja california s" | ""
  campeche            | "Campeche"            | "camp"                                     | ""
  coahuila            | "Coahuila"            | "coah"                                     | "coahuila de zaragoza"
  colima              | "Colima"              | "col"                                      | ""
  chiapas             | "Chiapas"             | "chis"                                     | ""
  chihuahua           | "Chihuahua"           | "chih"                                     | ""
  mexico_city         | "Ciudad de Mexico"    | "cdmx, df, cd de mexico, mexico df"        | "distrito federal, mexico city"
  durango             | "Durango"             | "dgo"                                      | ""
  guanajuato          | "Guanajuato"          | "gto"                                      | ""
  guerrero            | "Guerrero"            | "gro"                                      | ""
  hidalgo             | "Hidalgo"             | "hgo"                                      | ""
  jalisco             | "Jalisco"             | "jal"                                      | ""
  mexico              | "Estado de Mexico"    | "mex, edomex"                              | "mexico"
  michoacan           | "Michoacan"           | "mich"                                     | "michoacan de ocampo"
  morelos             | "Morelos"             | "mor"                                      | ""
  nayarit             | "Nayarit"             | "nay"                                      | ""
  nuevo_leon          | "Nuevo Leon"          | "nl, n leon, nvo leon"                     | ""
  oaxaca              | "Oaxaca"              | "oax"                                      | ""
  puebla              | "Puebla"              | "pue"                                      | ""
  queretaro           | "Queretaro"           | "qro"                                      | "queretaro de arteaga, queretaro arteaga"
  quintana_roo        | "Quintana Roo"        | "q roo, qr"                                | ""
  san_luis_potosi     | "San Luis Potosi"     | "slp"                                      | ""
  sinaloa             | "Sinaloa"             | "sin"                                      | ""
  sonora              | "Sonora"              | "son"                                      | ""
  tabasco             | "Tabasco"             | "tab"                                      | ""
  tamaulipas          | "Tamaulipas"          | "tamps, tamp, tams"                        | ""
  tlaxcala            | "Tlaxcala"            | "tlax"                                     | ""
  veracruz            | "Veracruz"            | "ver"                                      | "veracruz de ignacio de la llave, veracruz llave"
  yucatan             | "Yucatan"             | "yuc"                                      | ""
  zacatecas           | "Zacatecas"           | "zac"                                      | ""
}

// Returns the names that it has besides its title.
pub fn State.other_names(self) -> List<Text> { names_in(@abbreviations) + names_in(@full_names) }

fn names_in(list: Str) -> List<Text> {
  list.split(',').filter(name => not name.is_empty()).map(name => copy name.trim())
}

// The names have no spaces here, so that "S.L.P." and "SLP" are the same.
const by_name: Map<Text, State> = index_names()

fn index_names() -> Map<Text, State> {
  var index = Map<Text, State>()
  for state in State.all {
    index[words.join(words.split(state.title), "")] = state
    for name in state.other_names() { index[name.replace(" ", "")] = state }
  }

  index
}

// A shorter one isn't recognized with a typo, or by its start.
fn is_long(name: Str) -> Bool { name.size >= 6 }

const labels = ["entidad federativa", "estado de", "estado", "edo de", "edo", "entidad", "state of"]

// Returns what follows a label such as "Estado de", or none if there's no label.
pub fn after_label(written: [words.Word]) -> [words.Word]? {
  for label in labels {
    size = label.count(" ") + 1
    if written.size > size and words.join(written[..size], " ") == label { return written[size..] }
  }

  none
}

// Returns the words as `by_name` has them: with no label and no spaces.
fn lookup_key(written: [words.Word]) -> Text { words.join(after_label(written) else written, "") }

// Reads a state's name or abbreviation, which has to be spelled right.
pub fn named(written: [words.Word]) -> State? { by_name.get(lookup_key(written)) }

// Like `named`, but also takes a name that's one letter off from one state only.
pub fn roughly_named(written: [words.Word]) -> State? {
  if named(written) is some(state) { return state }
  name = lookup_key(written)
  near = Set.of(by_name.filter_map((known, state) => {
    if is_long(known) and words.edit_distance(name, known, 1) is not none { state } else { none }
  }))

  if near.size == 1 { near.keys()[0] } else { none }
}

// Returns whether the words are two letters or more that only begin a state's name, as "Chi." does.
pub fn is_cut_short(written: [words.Word]) -> Bool {
  begins_name = [words.join(written, ""), lookup_key(written)].any(start => {
    start.size >= 2 and by_name.any((known, _) => is_long(known) and known.starts_with(start))
  })

  begins_name and roughly_named(written) is none
}

// After a town, "pueblo" says what kind of place it is, and isn't a misspelling of Puebla.
pub fn after_town(part: [words.Word]) -> State? {
  if words.join(part, " ") == "pueblo" { none } else { roughly_named(part) }
}

// Reads a cell that holds a state's name, its INEGI number, or both.
pub fn read(text: Str) -> State? {
  written = words.split(text)
  number = (try written.first()).text.to_int() else return roughly_named(written)
  state = try State.all.get(number - 1)
  if written.size == 1 or roughly_named(written[1..]) == state { state } else { none }
}

// Like `read`, but a heading may have the table's own number before it, as in "5. Chiapas" or "VII.
// Chiapas", or INEGI's after it.
pub fn read_heading(text: Str) -> State? {
  if read(words.without_point_zero(text)) is some(state) { return state }
  written = words.split(text)
  if is_ordinal((try written.first()).text) { return roughly_named(written[1..]) }
  before_own_number(written)
}

// Returns whether a heading for this state has one of its full names, if only with a typo.
pub fn State.is_written_out_in(self, heading: Str) -> Bool {
  written =
    words.split(heading).filter(word => not is_ordinal(word.text) and word.text.to_int() is none)
  name = lookup_key(written)
  if names_in(@abbreviations).any(short => short.replace(" ", "") == name) { return false }
  ([copy @title] + names_in(@full_names)).any(full => {
    words.edit_distance(name, lookup_key(words.split(full)), 1) is not none
  })
}

// Reads a state that's followed by INEGI's number for it.
pub fn before_own_number(written: [words.Word]) -> State? {
  number = try (try written.last()).text.to_int()
  state = try roughly_named(written[..written.size - 1])
  if number == Int(state) + 1 { state } else { none }
}

// A longer number is likelier a town's code, as in "019 Morelos".
fn is_ordinal(word: Str) -> Bool {
  (word.size <= 2 and word.to_int() is not none) or word.bytes.all(byte => byte is 'i' | 'v' | 'x')
}
