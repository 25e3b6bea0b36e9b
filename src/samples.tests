// The example list and the helpers that the tests share.
import csv
import ./answers
import ./judge { Settings }
import ./places { Place }
import ./records { Splitter }
import ./search { Index }
import ./tagger { Tagger }

pub const list_file: [u8] = embed "../example/places.csv"

pub fn sample_places() -> List<Place> { places.load(list_file) }

pub const no_answers = "town,state,answer"

// Returns the whole output for a table.
pub fn tagged(
  input: [u8],
  listed: List<Place> = sample_places(),
  settings: Settings = Settings {},
  answer_file: Str = no_answers,
) -> List<u8> {
  run(input, listed, settings, answer_file).0
}

// Returns what `--questions` prints for a table.
pub fn questions_of(
  input: [u8],
  list: Str = tie_list,
  settings: Settings = Settings {},
  answer_file: Str = no_answers,
) -> Text {
  (_, tagger) = run(input, places.load(list), settings, answer_file, counts_questions: true)
  var out = List<u8>()
  (tagger.doubts.tally else panic("it counts questions")).write(edit out)
  out.into_text() else panic("questions are ASCII")
}

fn run(
  input: [u8],
  listed: [Place],
  settings: Settings,
  answer_file: Str,
  counts_questions: Bool = false,
) -> (List<u8>, Tagger) {
  answered = answers.load(answer_file, listed)
  var splitter = Splitter(none), out = List<u8>()
  splitter.add(input)
  splitter.close()
  header = splitter.next() else panic("the table has a header")
  var tagger = Tagger.start(Index(listed), header, settings, edit out, counts_questions, answered)
  while splitter.next() is some(record) { tagger.add(record, edit out) }
  tagger.finish(edit out)
  (out, tagger)
}

// Returns the output's lines, without the header.
pub fn tagged_rows(
  input: Str,
  list: Str = namesake_list,
  settings: Settings = Settings {},
  answer_file: Str = no_answers,
) -> List<Text> {
  output = tagged(input, places.load(list), settings, answer_file).utf8_lossy()
  output.lines()[1..].map(line => copy line)
}

// Returns each row's three new cells.
pub fn tags(input: Str, list: Str, have_totals: Bool) -> List<List<Text>> {
  output = tagged(input, places.load(list), Settings { headings_have_totals: have_totals })
  rows = csv.rows(output.utf8_lossy(), ',')
  rows[1..].map(cells => copy cells[rows[0].size - 3..])
}

// Returns each row's code, or its reason if it has none.
pub fn outcomes(input: Str, listed: List<Place> = sample_places()) -> List<Text> {
  output = tagged(input, listed).utf8_lossy()
  var reader = csv.named_reader(output, ','), found = List<Text>()
  while reader.next() {
    [.., code, reason, _] = reader.row else panic("every row has a tag")
    found.push(if code.is_empty() { reason } else { code })
  }

  found
}

// Returns the outcomes on one line, with each reason cut at its colon.
pub fn brief(input: Str) -> Text { outcomes(input).map(text => text.cut(':').0).join(", ") }

// Places that share a name with each other or with a state.
pub const namesake_list = """
  code,name,state,founded
  02006,San Quintín,Baja California,2020-02-27
  07048,Juárez,Chiapas,
  07097,Tonalá,Chiapas,
  07101,Tuxtla Gutiérrez,Chiapas,
  07102,Tuxtla Chico,Chiapas,
  08019,Chihuahua,Chihuahua,
  08037,Juárez,Chihuahua,
  09007,Iztapalapa,CDMX,
  09014,Benito Juárez,CDMX,
  09016,Miguel Hidalgo,CDMX,
  14101,Tonalá,Jalisco,
  14103,Tonila,Jalisco,
  15056,Morelos,Estado de México,
  23005,Benito Juárez,Quintana Roo,
  """

// Juárez and Tonalá tie here, and most of the others can be their neighbors.
pub const tie_list = """
  code,name,state,founded
  02001,Ensenada,Baja California,
  02006,San Quintín,Baja California,2020-02-27
  05013,Hidalgo,Coahuila,
  05015,Juárez,Coahuila,
  05030,Saltillo,Coahuila,
  07048,Juárez,Chiapas,
  07065,Palenque,Chiapas,
  07097,Tonalá,Chiapas,
  08037,Juárez,Chihuahua,
  14039,Guadalajara,Jalisco,
  14101,Tonalá,Jalisco,
  14103,Tonila,Jalisco,
  18017,Tepic,Nayarit,
  """

// Names that begin alike.
pub const prefix_list = """
  code,name,state,founded
  02001,Ensenada,Baja California,
  02006,San Quintín,Baja California,2020-02-27
  08028,Guadalupe,Chihuahua,
  08029,Guadalupe y Calvo,Chihuahua,
  10032,Santiago Papasquiaro,Durango,
  11020,León,Guanajuato,
  14039,Guadalajara,Jalisco,
  14100,Tomatlán,Jalisco,
  14101,Tonalá,Jalisco,
  14102,Tonaya,Jalisco,
  14103,Tonila,Jalisco,
  14108,Tuxpan,Jalisco,
  15012,Atizapán,México,
  15013,Atizapán de Zaragoza,México,
  15106,Toluca,México,
  19049,Santiago,Nuevo León,
  32017,Guadalupe,Zacatecas,
  """

// A list that has every column, with aliases and postal codes.
pub const full_list = """
  code,name,state,founded,aliases,postal_codes
  02006,San Quintín,Baja California,2020-02-27,,
  07065,Palenque,Chiapas,,,
  07097,Tonalá,Chiapas,,,
  07101,Tuxtla Gutiérrez,Chiapas,,,29000-29099
  07102,Tuxtla Chico,Chiapas,,,
  09014,Benito Juárez,CDMX,,,
  13076,Tula de Allende,Hidalgo,,,
  14101,Tonalá,Jalisco,,,45400-45429
  14103,Tonila,Jalisco,,,
  15033,Ecatepec de Morelos,México,,,
  15058,Nezahualcóyotl,México,1963-04-23,Neza|Ciudad Neza,
  18017,Tepic,Nayarit,,,
  23005,Benito Juárez,Quintana Roo,,Cancún,
  """
