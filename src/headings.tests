import ./judge { Settings }
import ./places { Place }
import ./samples { brief, full_list, outcomes, tagged, tagged_rows }

test "a heading holds until the next one" {
  expect brief("town,n\nCHIAPAS\nJuarez,1\n\nTonila,2\nEstado de Jalisco,\nTonala,3\nTepic,4\n")
    == "heading, 07048, 07097, heading, 14101, no match"
  expect tagged("town\nNuevo Leon\nJuarez\n")
    .ends_with("exact: Juarez (Nuevo Leon); state heading,\n")
}

test "a heading may be in any column, numbered or misspelled" {
  heading = each("Chihuahua,,", ",08 Chihuahua,", ",,CHIH.", "Chihuhua", ",Entidad: Chihuahua,")
  expect brief("id,town,n\n{heading}\n1,Juarez,1\n") == "heading, 08037"
}

test "a row's own state outranks the heading, which then goes on" {
  expect brief("town,state\nCHIAPAS,\nJuarez,NL\nJuarez Coah.,\nJuarez,\n")
    == "heading, 19031, 05015, 07048"
}

test "a heading in the state column ends when that column changes" {
  expect brief("state,town\n7,\n,Juarez\nNayarit,Tepic\n,Juarez\n") == "heading, 07048, 18017, tie"
}

test "a heading in the state column goes on past its own state, even below a possible heading" {
  expect brief("state,town,n\nChiapas,,\n,Sinaloa,4\nChiapas,Tonala,1\n,Tepic,1\n")
    == "heading, heading or town, 07097, no match"
  expect brief("state,town,n\nChiapas,,\n,Sinaloa,4\nJalisco,Tonala,1\n,Tepic,1\n")
    == "heading, heading or town, 14101, 18017"
}

test "an unreadable heading ends the one before" {
  expect brief("town\nCHIAPAS\nEstado de Nvo. L.\nJuarez\n")
    == "heading, unreadable heading, no state"
}

test "a lone number or a town like a state is no heading" {
  expect brief("town,n\n,7\nXalisco,\nJuarez,1\n") == "no town, 18008, tie"
}

test "capitals tell a heading from a town of the same name" {
  expect brief("town\nCOAHUILA\nHidalgo\nJuarez\nHIDALGO\nActopan\n")
    == "heading, 05013, 05015, heading, 13003"
  expect brief("town\nCHIHUAHUA\nCHIHUAHUA\nJUAREZ\n") == "heading, 08019, 08037"
}

test "when nothing tells a heading from a town, the rows below may be in either state" {
  expect brief("town\nCOAHUILA\nHIDALGO\nJUAREZ\nACTOPAN\nTEPIC\n")
    == "heading, heading or town, 05015, 13003, no match"
}

test "a town that's named like a state doesn't capture a plain list" {
  expect brief("town\nTepic\nChihuahua\nMexicali\n") == "18017, heading or town, 02002"
  expect brief("town,n\nChihuahua,1\nMexicali,2\n") == "08019, 02002"
}

test "a heading in the state column goes on past a total, a repeated header or a garbled record" {
  between = each("Total,,5", "SUBTOTAL ESTATAL,N/D,5", "state,town,n", "Chps.,Palenque,1")
  expect outcomes("state,town,n\nChiapas,,\n{between}\n,Tonila,1\n")[2] == "07097"
}

test "a subtotal's label may be two words, but its first half is no label" {
  label = each("Sub-total", "SUB TOTAL ESTATAL")
  settings = Settings { headings_have_totals: each(false, true) }
  expect tagged_rows("state,town,n\nChiapas,,\n{label},,5\n,Tonila,1\n", settings: settings)[1..]
    == ["{label},,5,,no town,", ",Tonila,1,07097,misspelled: Tonala (Chiapas); state heading,"]
  expect brief("state,town,n\nChiapas,,\nSub,,5\n") == "heading, unreadable heading"
}

test "below a heading in the state column, other text there with no town may be the next one" {
  expect brief("state,town,n\nChiapas,,\n{each("Chps.", "Total Chps.")},,5\n,Tonila,1\n")
    == "heading, unreadable heading, no state"
}

test "a heading's number needn't be INEGI's, or come first" {
  heading = each("5. Chiapas", "VII.- CHIAPAS", "Chiapas (07)")
  expect brief("town,n\nJALISCO,\n{heading},\nTonala,1\n") == "heading, heading, 07097"
}

test "a state's number is a heading as a data frame writes it" {
  expect brief("state,town\n7.0,\n,Tonala\n") == "heading, 07097"
}

test "a town with its code or a street number is no heading" {
  expect brief(
    "town,n\nJALISCO,\n{each("05012 Guerrero", "019 Morelos", "Morelos 25")},\nTonala,1\n"
  ).ends_with(", 14101")
}

type Ordinal = Int where 1 <= it <= 32

fn roman(number: Ordinal) -> Text {
  "X".repeat(number / 10)
    + ["", "I", "II", "III", "IV", "V", "VI", "VII", "VIII", "IX"][number % 10]
}

test "any state is a heading in any column, however the table numbers it" (
  state: State,
  ordinal: Ordinal,
) {
  (name, inegi) = (state.title, Int(state) + 1)
  listed = [Place { code: "1", name: "Tonala", state }]
  var lines: List<Text> = [",{inegi},", ",{inegi}.0,"]
  for text in [
    "{ordinal}. {name}",
    "{ordinal.zero_pad(2)} {name}",
    "{roman(ordinal)}.- {name}",
    "{name} ({inegi.zero_pad(2)})",
  ] {
    lines += ["{text},,", ",{text},", ",,{text}"]
  }

  // In the town column, a Roman number of one letter may be an initial.
  if ordinal is 1 | 5 | 10 and state is :guerrero | :hidalgo | :morelos {
    lines.retain(line => line != "{roman(ordinal)}.- {name},,")
  }

  for line in lines {
    expect outcomes("town,state,n\nEstado de Snra.,,\n{line}\nTonala,,1\n", listed)[1..]
      == ["heading: {name}", "1"]
  }
}

test "an initial and a surname are no heading" {
  input = """
    municipio,casos
    CDMX,
    Iztapalapa,1
    M. HIDALGO,
    Benito Juárez,3
    V. GUERRERO,
    Iztapalapa,2
    """
  expect tagged_rows(input) == [
    "CDMX,,,heading: Ciudad de Mexico,",
    "Iztapalapa,1,09007,exact: Iztapalapa (Ciudad de Mexico); state heading,",
    "M. HIDALGO,,09016,abbreviated: Miguel Hidalgo (Ciudad de Mexico); state heading,",
    "Benito Juárez,3,09014,exact: Benito Juarez (Ciudad de Mexico); state heading,",
    "V. GUERRERO,,,heading or town: Guerrero,",
    "Iztapalapa,2,09007,exact: Iztapalapa (Ciudad de Mexico); state heading,",
  ]
}

const people = """
  code,name,state,founded
  1,Miguel Hidalgo,CDMX,
  2,Vicente Guerrero,CDMX,
  3,José María Morelos,CDMX,
  4,Tonalá,CDMX,
  5,Tonalá,Jalisco,
  6,Guerrero,Jalisco,
  7,Hidalgo,Jalisco,
  8,Morelos,Jalisco,
  """

table short_for(initial: Str, surname: Str) -> Str {
  "M"        | "Hidalgo"  => "1"
  "V"        | "Guerrero" => "2"
  "J" or "M" | "Morelos"  => "3"
  _          | _          => ""
}

const initials = "A B C D E F G H I J K L M N Ñ O P Q R S T U V W X Y Z"

test "a letter and a surname are the allowed town that they're short for, or else are marked" {
  (heading, town_code) = each(("CDMX", "4"), ("JALISCO", "5"))
  surname = each("Guerrero", "Hidalgo", "Morelos")
  settings = Settings { headings_have_totals: each(false, true) }
  for initial in initials.words() {
    code = if heading == "CDMX" { short_for(initial, surname) } else { "" }
    tag = if code.is_empty() { ",heading or town: {surname}," } else { "{code},abbreviated" }
    for line in [
      "{initial}. {surname},",
      "{initial} {surname.upper_ascii()},",
      "{initial}.{surname},5",
    ] {
      below = tagged_rows("town,n\n{heading},\n{line}\nTonalá,1\n", people, settings)
      expect below[1].starts_with("{line},{tag}") and below[2].starts_with("Tonalá,1,{town_code},")
    }
  }
}

test "a letter and a surname are read as a town if the row states a state, or headings are off" {
  expect tagged_rows("state,town\nJalisco,V. Guerrero\n", people)[0].contains(",6,misspelled")
  expect tagged_rows("town\nA. Morelos\n", settings: Settings { has_headings: false })[0]
    .contains(",,no match")
}

test "with other words, a letter and a surname are marked" {
  expect brief("town,n\nCDMX,\n{each("Total M. Hidalgo", "V. Guerrero 2020")},\nIztapalapa,1\n")
    == "heading, heading or town, 09007"
}

const namesakes = """
  code,name,state,founded
  13076,Tula de Allende,Hidalgo,
  15056,Morelos,México,
  15104,Tlalnepantla de Baz,México,
  15106,Toluca,México,
  17023,Tlalnepantla,Morelos,
  28013,Güémez,Tamaulipas,
  28014,Guerrero,Tamaulipas,
  28016,Hidalgo,Tamaulipas,
  28039,Tula,Tamaulipas,
  """

test "EDOMEX doesn't show that headings are in capitals" {
  input = "municipio,casos\nHidalgo,\nTula,3\nEDOMEX,\nToluca,5\nMorelos,\nTlalnepantla,7\n"
  expect tagged_rows(input, namesakes) == [
    "Hidalgo,,,heading: Hidalgo,",
    "Tula,3,13076,shortened: Tula de Allende (Hidalgo); state heading,",
    "EDOMEX,,,heading: Estado de Mexico,",
    "Toluca,5,15106,exact: Toluca (Estado de Mexico); state heading,",
    "Morelos,,,heading or town: Morelos,15056 Morelos (Estado de Mexico)",
    "Tlalnepantla,7,17023,exact: Tlalnepantla (Morelos); state heading,",
  ]
}

test "the capitals that an earlier heading showed still count below EDOMEX" {
  input = """
    municipio,casos
    HIDALGO,3
    Tula,3
    EDOMEX,6
    Toluca,5
    Morelos,1
    MORELOS,7
    Tlalnepantla,7
    """
  expect tagged_rows(input, namesakes, Settings { headings_have_totals: true }) == [
    "HIDALGO,3,,heading: Hidalgo,",
    "Tula,3,13076,shortened: Tula de Allende (Hidalgo); state heading,",
    "EDOMEX,6,,heading: Estado de Mexico,",
    "Toluca,5,15106,exact: Toluca (Estado de Mexico); state heading,",
    "Morelos,1,15056,exact: Morelos (Estado de Mexico); state heading,",
    "MORELOS,7,,heading: Morelos,",
    "Tlalnepantla,7,17023,exact: Tlalnepantla (Morelos); state heading,",
  ]
}

// Any other name that a state is known by is an abbreviation.
const long_names = [
  "baja california norte",
  "coahuila de zaragoza",
  "distrito federal",
  "mexico city",
  "mexico",
  "michoacan de ocampo",
  "queretaro de arteaga",
  "queretaro arteaga",
  "veracruz de ignacio de la llave",
  "veracruz llave",
]

test "only a heading whose state is written out shows how headings are written" (
  state: State,
  in_capitals: Bool,
  is_earlier_in_capitals: Bool,
) {
  surname = if state is :guerrero { "Hidalgo" } else { "Guerrero" }
  listed = [Place { code: "1", name: surname, state }]
  earlier = if is_earlier_in_capitals { "ESTADO DE SONORA" } else { "Estado de Sonora" }
  number = Int(state) + 1
  for name in [state.title] + state.other_names() {
    is_written_out = name == state.title or long_names.has(name)
    shown = if is_written_out { in_capitals } else { is_earlier_in_capitals }
    for text in [copy name, "{name}.", "XII. {name}", "{name} ({number})", "Total {name} 2020"] {
      cased = if in_capitals { text.upper_ascii() } else { text.lower_ascii() }
      for heading in ["{cased},", ",{cased}"] {
        expect outcomes("town,state,n\n,{earlier}\n{heading}\n{surname}\n", listed)[2]
          == if shown { "1" } else { "heading or town: {surname}" }
      }
    }
  }

  // A number shows nothing either, nor does a heading that can't be read.
  for between in [",{number}", ",CHPS.\n,{number}", "Edo. de Chps.\n,{number}"] {
    expect outcomes("town,state,n\n,{earlier}\n{between}\n{surname}\n", listed).last()
      == if is_earlier_in_capitals { "1" } else { "heading or town: {surname}" }
  }
}

test "one small letter with an accent doesn't show that towns are in small letters" {
  expect tagged_rows("municipio\nTAMAULIPAS\nGüéMEZ\nGUERRERO\nHIDALGO\nTULA\n", namesakes) == [
    "TAMAULIPAS,,heading: Tamaulipas,",
    "GüéMEZ,28013,exact: Guemez (Tamaulipas); state heading,",
    "GUERRERO,,heading or town: Guerrero,28014 Guerrero (Tamaulipas)",
    "HIDALGO,,heading or town: Hidalgo,28016 Hidalgo (Tamaulipas)",
    "TULA,28039,exact: Tula (Tamaulipas); state heading,",
  ]
}

test "a note's mark or a row that's no town doesn't show that towns are in small letters" {
  input = "municipio,casos\nTAMAULIPAS,10\nGÜÉMEZ a/,1\nGUERRERO,2\nContinúa,\nHIDALGO,3\nTULA,4\n"
  expect tagged_rows(input, namesakes, Settings { headings_have_totals: true }) == [
    "TAMAULIPAS,10,,heading: Tamaulipas,",
    "GÜÉMEZ a/,1,28013,exact: Guemez (Tamaulipas); state heading,",
    "GUERRERO,2,,heading or town: Guerrero,28014 Guerrero (Tamaulipas)",
    "Continúa,,,no match: not in Tamaulipas or Guerrero; state heading,",
    "HIDALGO,3,,heading or town: Hidalgo,28016 Hidalgo (Tamaulipas)",
    "TULA,4,28039,exact: Tula (Tamaulipas); state heading,",
  ]
}

// A row below TAMAULIPAS, and whether it shows that the table's towns are in capitals.
table Styled | line: Str               | shows_capitals: Bool? {
  capitals   | "TULA,"                 | true
  accents    | "GüéMEZ,"               | true
  decomposed | "Gu\u{308}e\u{301}MEZ," | true
  slash      | "GÜÉMEZ a/,"            | true
  brackets   | "TULA (b),"             | true
  small      | "Güémez,"               | false
  marked     | "tula A/,"              | false
  misspelled | "Guemes,"               | false
  own_state  | "Toluca,Méx."           | false
  remark     | "Continúa,"             | none
  loud       | "CONTINÚA,"             | none
  elsewhere  | "Toluca,"               | none
  ruled_out  | "Güémez,Sonora"         | none
  half_state | "Güémez (Ta.),"         | none
  no_letters | "2020,"                 | none
}

test "a town in capitals is only taken for a heading if the latest real town wasn't in capitals" (
  rows: List<Styled>,
) {
  listed = places.load("{namesakes}\n28099,2020,Tamaulipas,\n")
  input = "town,state\nTAMAULIPAS,\n{rows.map(row => row.line).join("\n")}\nHIDALGO,\n"
  is_heading = rows.filter_map(row => row.shows_capitals).last() == false
  expect outcomes(input, listed).last()
    == if is_heading { "heading: Hidalgo" } else { "heading or town: Hidalgo" }
}

test "a heading in the state column outlasts a subtotal, but not another state's total or town" {
  input = """
    entidad,municipio,casos
    Municipios de Chiapas,,
    Subtotal,,5
    ,Tonila,1
    Total Jalisco,,5
    ,Tonila,2
    7,,
    ,Palenque,3
    Nayarit,Tepic,4
    ,Tepic,5
    """
  expect tagged_rows(input, full_list) == [
    "Municipios de Chiapas,,,,heading: Chiapas,",
    "Subtotal,,5,,no town,",
    ",Tonila,1,07097,misspelled: Tonala (Chiapas); state heading,",
    "Total Jalisco,,5,,no town,",
    ",Tonila,2,14103,exact: Tonila (Jalisco),",
    "7,,,,heading: Chiapas,",
    ",Palenque,3,07065,exact: Palenque (Chiapas); state heading,",
    "Nayarit,Tepic,4,18017,exact: Tepic (Nayarit); stated state,",
    ",Tepic,5,18017,exact: Tepic (Nayarit),",
  ]
}
