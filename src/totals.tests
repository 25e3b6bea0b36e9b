// Official tables, which have totals and section letters among their towns.
import sim
import ./judge { Settings }
import ./samples { tagged_rows, tags }

const list_file = """
  code,name,state,founded
  02006,San Quintín,Baja California,2020-02-27
  05013,Hidalgo,Coahuila,
  05030,Saltillo,Coahuila,
  07027,Chiapa de Corzo,Chiapas,
  07048,Juárez,Chiapas,
  07065,Palenque,Chiapas,
  07097,Tonalá,Chiapas,
  08019,Chihuahua,Chihuahua,
  08037,Juárez,Chihuahua,
  09005,Gustavo A. Madero,CDMX,
  14101,Tonalá,Jalisco,
  18017,Tepic,Nayarit,
  20067,Oaxaca de Juárez,Oaxaca,
  20482,Santiago Pinotepa Nacional,Oaxaca,
  23001,Cozumel,Quintana Roo,
  31060,Quintana Roo,Yucatán,
  """

const with_totals = Settings { headings_have_totals: true }

test "a state's total isn't a misspelling of one of its towns" {
  input = "entidad,municipio,casos\nChiapas,Chiapas,120\nChiapas,Chiapa,3\nOaxaca,Oaxaca,2\n"
  expect tagged_rows(input, list_file) == [
    "Chiapas,Chiapas,120,,no match: not in Chiapas; stated state,07027 Chiapa de Corzo (Chiapas)",
    "Chiapas,Chiapa,3,07027,shortened: Chiapa de Corzo (Chiapas); stated state,",
    "Oaxaca,Oaxaca,2,20067,shortened: Oaxaca de Juarez (Oaxaca); stated state,",
  ]
  expect tagged_rows("municipio,casos\nCHIAPAS,120\n", list_file)[0].starts_with("CHIAPAS,120,,")
}

test "the national total and a section's letter are no towns" {
  expect tagged_rows("municipio,casos\nNacional,900\nA,\nPinotepa Nacional,5\n", list_file) == [
    "Nacional,900,,no town,",
    "A,,,no town,",
    "Pinotepa Nacional,5,20482,shortened: Santiago Pinotepa Nacional (Oaxaca),",
  ]
  expect tagged_rows("entidad,municipio,casos\nOaxaca,nacional,5\nCDMX,a,1\n", list_file)
    == ["Oaxaca,nacional,5,,no town,", "CDMX,a,1,,no town,"]
}

test "a heading in the state column outlasts Nacional or a letter, unless it's in another state" {
  input = "entidad,municipio\nChiapas,\nNacional,Nacional\n,Tonalá\nJalisco,T\n,Tonalá\n"
  below = tagged_rows(input, list_file)
  expect below[2].starts_with(",Tonalá,07097,") and below[4].starts_with(",Tonalá,,tie")
}

const dividers =
  "Nacional NACIONAL nacional A b C D E F G H I J K L M N Ñ O P Q R S T U V W X Y Z Á z."

// A section of a table, whose headings may be in either column.
table Row         | text: Str {
  coahuila        | ",COAHUILA,"
  chihuahua       | ",CHIHUAHUA,"
  chiapas_column  | "Chiapas,,"
  hidalgo         | ",Hidalgo,"
  hidalgo_capital | ",HIDALGO,"
  juarez          | ",Juárez,1"
  tonala          | ",TONALA,2"
}

test "a row that names no town gets nothing, and changes no other row" (table_rows: List<Row>) {
  divider = sim.one_of(dividers.words().list())
  added = ",{divider},{sim.one_of(["", "900"])}"
  at = Sim.below(table_rows.size + 1)
  var lines = table_rows.map(row => copy row.text)

  // The list has a place that the divider is a word of.
  list = "{list_file}\n99001,San {divider} Alto,Chiapas,\n"
  settings = Settings { headings_have_totals: Sim.below(2) == 1 }
  var expected = tagged_rows("entidad,municipio,casos\n{lines.join("\n")}", list, settings)
  lines.insert(at, added)
  expected.insert(at, "{added},,no town,")
  expect tagged_rows("entidad,municipio,casos\n{lines.join("\n")}", list, settings) == expected
}

test "the rows below a state's total may be in that state" {
  input = "municipio,casos\nJALISCO,\nTonalá,3\nCHIAPAS,120\nTonalá,5\nPalenque,2\nTepic,1\n"
  expect tagged_rows(input, list_file) == [
    "JALISCO,,,heading: Jalisco,",
    "Tonalá,3,14101,exact: Tonala (Jalisco); state heading,",
    "CHIAPAS,120,,heading or town: Chiapas,",
    "Tonalá,5,,tie: 2 places fit equally well,07097 Tonala (Chiapas) | 14101 Tonala (Jalisco)",
    "Palenque,2,07065,exact: Palenque (Chiapas); state heading,",
    "Tepic,1,,no match: not in Jalisco or Chiapas; state heading,18017 Tepic (Nayarit)",
  ]
  lettered = "municipio,casos\nCOAHUILA,\nA,\nHidalgo,4\nCHIHUAHUA,1234\nJuárez,9\n"
  expect tagged_rows(lettered, list_file) == [
    "COAHUILA,,,heading: Coahuila,",
    "A,,,no town,",
    "Hidalgo,4,05013,exact: Hidalgo (Coahuila); state heading,",
    "CHIHUAHUA,1234,,heading or town: Chihuahua,08019 Chihuahua (Chihuahua)",
    "Juárez,9,08037,exact: Juarez (Chihuahua); state heading,",
  ]
}

test "before any heading, a total restricts nothing, and a town's name is that town" {
  input = "municipio,casos\nNacional,900\nChiapas,120\nTepic,1\nChihuahua,7\nOaxaca,2\n"
  expect tagged_rows(input, list_file) == [
    "Nacional,900,,no town,",
    "Chiapas,120,,heading or town: Chiapas,",
    "Tepic,1,18017,exact: Tepic (Nayarit),",
    "Chihuahua,7,08019,exact: Chihuahua (Chihuahua),",
    "Oaxaca,2,20067,shortened: Oaxaca de Juarez (Oaxaca),",
  ]
}

test "a row that states its state, a number or a town like a state is no total" {
  below = tagged_rows(
    "municipio,entidad,casos\nJALISCO,,\n{each("Chiapas,Chiapas", "7,", "Nayaris,")},1\nTonalá,,1\n",
    "{list_file}\n99001,Nayaris,Oaxaca,\n",
  )
  expect below[1].contains(",,no match") and below[2].starts_with("Tonalá,,1,14101,")
}

test "an unreadable heading doesn't shut out the state of a total below it" {
  expect tagged_rows("municipio,casos\nEstado de Snra.,\nCHIAPAS,2\nPalenque,2\n", list_file)[2]
    .contains(",07065,")
}

test "with --heading-totals, a total is a heading even if a town has its name" {
  input = "municipio,casos\nNACIONAL,1434\nCHIAPAS,120\nTonalá,120\nCHIHUAHUA,1234\nChihuahua,700\nJuárez,534\nQUINTANA ROO,80\nCozumel,80\n"
  expect tagged_rows(input, list_file, with_totals) == [
    "NACIONAL,1434,,no town,",
    "CHIAPAS,120,,heading: Chiapas,",
    "Tonalá,120,07097,exact: Tonala (Chiapas); state heading,",
    "CHIHUAHUA,1234,,heading: Chihuahua,",
    "Chihuahua,700,08019,exact: Chihuahua (Chihuahua); state heading,",
    "Juárez,534,08037,exact: Juarez (Chihuahua); state heading,",
    "QUINTANA ROO,80,,heading: Quintana Roo,",
    "Cozumel,80,23001,exact: Cozumel (Quintana Roo); state heading,",
  ]
}

test "with --heading-totals, a total may be in the state column" {
  input = "entidad,municipio,fecha,casos\nBaja California,,2019,2\n,San Quintín,2019,2\nChiapas,,2019,4\n,Tonalá,2019,4\nChihuahua,Chihuahua,2019,1\n"
  list = list_file.replace("31060,Quintana Roo,Yucatán,", "")
  expect tagged_rows(input, list, with_totals) == [
    "Baja California,,2019,2,,heading: Baja California,",
    ",San Quintín,2019,2,,too early: 02006 San Quintin (Baja California) was founded 2020-02-27,",
    "Chiapas,,2019,4,,heading: Chiapas,",
    ",Tonalá,2019,4,07097,exact: Tonala (Chiapas); state heading,",
    "Chihuahua,Chihuahua,2019,1,08019,exact: Chihuahua (Chihuahua); stated state,",
  ]
}

test "with --heading-totals, a name that the table's style doesn't settle is marked" {
  input = "municipio,casos\nCoahuila,30\nHidalgo,4\nSaltillo,26\n"
  expect tagged_rows(input, list_file, with_totals) == [
    "Coahuila,30,,heading: Coahuila,",
    "Hidalgo,4,,heading or town: Hidalgo,05013 Hidalgo (Coahuila)",
    "Saltillo,26,05030,exact: Saltillo (Coahuila); state heading,",
  ]
}

test "with --heading-totals, a town with a state's name keeps its date and postal code" {
  input = "municipio,fecha,cp\nCOAHUILA,2000,\nMorelos,2000,\nHidalgo,2000,44100\n"
  expect tagged_rows(input, "{list_file}\n05019,Morelos,Coahuila,2010\n", with_totals)[1..] == [
    "Morelos,2000,,,too early: 05019 Morelos (Coahuila) was founded 2010,",
    "Hidalgo,2000,44100,05013,exact: Hidalgo (Coahuila); state heading; postal code disagrees,",
  ]
}

test "a possible heading's shortlist has no place that's too young" {
  list = "{list_file}\n05019,Morelos,Coahuila,2010\n"
  input = "municipio,fecha\nCoahuila,2000\nMorelos,2009\nMorelos,2010\n"
  expect tagged_rows(input, list, with_totals)[1..] == [
    "Morelos,2009,,heading or town: Morelos,",
    "Morelos,2010,,heading or town: Morelos,05019 Morelos (Coahuila)",
  ]
  ruled_out = "municipio,fecha\nJALISCO,\nMorelos,2009\n"
  expect tagged_rows(ruled_out, "{list_file}\n17099,Morelos,Mor.,2010\n")
    == ["JALISCO,,,heading: Jalisco,", "Morelos,2009,,heading or town: Morelos,"]
}

test "with --heading-totals, a heading's other place field may say N/D, but not Nacional" {
  input = "entidad,municipio,casos\nChiapas,N/D,1\nN/D,Jalisco,2\nChiapas,Nacional,3\nTotal,,4\n"
  expect tagged_rows(input, list_file, with_totals) == [
    "Chiapas,N/D,1,,heading: Chiapas,",
    "N/D,Jalisco,2,,heading: Jalisco,",
    "Chiapas,Nacional,3,,no town,",
    "Total,,4,,no town,",
  ]
}

// Tables are drawn as sections, so each town's true code is known. `spellings` are the headings.
table Region   | spellings: Str                              | towns: Str {
  chiapas      | "CHIAPAS/Chiapas/Chis./07 Chiapas"          | "Tonalá 07097/Juárez 07048/Palenque 07065"
  jalisco      | "JALISCO/Jalisco/Estado de Jalisco/JALISOC" | "Tonalá 14101"
  nayarit      | "NAYARIT/Nayarit/NAY/Entidad: Nayarit"      | "Tepic 18017"
  coahuila     | "COAHUILA/Coahuila de Zaragoza/05 COAHUILA" | "Saltillo 05030"
  chihuahua    | "CHIHUAHUA/CHIH."                           | "Chihuahua 08019/Juárez 08037"
  oaxaca       | "OAXACA"                                    | "Oaxaca 20067/Pinotepa Nacional 20482"
  quintana_roo | "QUINTANA ROO/Q. ROO"                       | "Cozumel 23001"
}

data Section { region: Region, spelling: u8, has_total: Bool, towns: List<u8> }

// A row, and the code of the place that it's really about. A heading has none.
data Known { line: Text, code: Text = "" }

fn pick(choices: Str, number: u8) -> Text {
  all = choices.split('/').list()
  copy all[number % all.size]
}

fn Section.known_rows(self) -> List<Known> {
  total = if @has_total { "{@towns.size}" } else { "" }
  var known: List<Known> = [Known { line: "{pick(@region.spellings, @spelling)},{total}" }]
  for number in @towns {
    town = pick(@region.towns, number)
    (name, some(code)) = town.cut_last(' ') else panic("a town has a code")
    known.push(Known { line: "{name},1", code })
  }

  known
}

test "without --heading-totals, a town keeps its own state, whichever headings have totals" (
  sections: List<Section>,
) {
  // Without --heading-totals, a total under a name that's also a town's is taken for that town.
  known = sections
    .filter(section => section.region is not :chihuahua | :oaxaca | :quintana_roo)
    .flat_map(section => section.known_rows())
  output = tagged_rows("municipio,casos\n{known.map(row => row.line).join("\n")}", list_file)
  expect output.size == known.size

  for at, row in known {
    // It has its true code, or else it's tied with a namesake and the shortlist has that code.
    if row.code.is_empty() {
      expect output[at].starts_with("{row.line},,heading")
    } else if not output[at].starts_with("{row.line},{row.code},") {
      expect output[at].starts_with("{row.line},,tie") and output[at].contains(row.code)
    }
  }
}

test "with --heading-totals, a town gets its code if it's known for one, and no total does" (
  sections: List<Section>,
) {
  known = sections.flat_map(section => section.known_rows())
  output =
    tagged_rows("municipio,casos\n{known.map(row => row.line).join("\n")}", list_file, with_totals)
  expect output.size == known.size

  // Below "CHIH.", only an earlier heading in capitals shows that "Chihuahua" is the city.
  var shows_capitals = false
  for at, row in known {
    name = row.line.cut(',').0
    if output[at].contains(",,heading: ") and name is not "Chis." | "NAY" | "CHIH." | "Q. ROO" {
      shows_capitals = name == name.upper_ascii()
    }

    is_marked = row.code == "08019" and not shows_capitals
    tag = if is_marked { ",heading or town: Chihuahua,08019 " } else { "{row.code}," }
    expect output[at].starts_with("{row.line},{tag}")
  }
}

test "with --heading-totals, a total that can't be read ends the heading above it" {
  garbled = each(",Estado de Chps.,5", "Chps.,,5")
  expect tagged_rows(
    "entidad,municipio,casos\n,JALISCO,3\n{garbled}\n,Tonalá,5\n",
    list_file,
    with_totals,
  )[1..]
    == [
      "{garbled},,unreadable heading,",
      ",Tonalá,5,,no state: unreadable heading,07097 Tonala (Chiapas) | 14101 Tonala (Jalisco)",
    ]
}

test "with --heading-totals, a repeated header is no heading, though it begins like one" {
  header = "Entidad y municipio,casos"
  expect tagged_rows("{header}\nJALISCO,3\n{header}\nTonalá,3\n", list_file, with_totals)[2]
    .contains(",14101,")
}

// The state and the town field of a row that may have a figure.
table Named      | text: Str {
  jalisco        | ",JALISCO"
  chihuahua      | ",Chihuahua"
  garbled        | ",Edo. de Chps."
  chiapas_column | "Chiapas,"
  garbled_column | "Chps.,"
  tonala         | ",Tonalá"
  stated         | "Chihuahua,Juárez"
}

test "with --heading-totals, a figure on a heading changes no row's tag, even if it can't be read" (
  named: List<Named>,
) {
  given = ["", "5"].map(figure => {
    lines = named.map(row => "{row.text},{if row is :tonala | :stated { "1" } else { figure }}")
    tags("entidad,municipio,casos\n{lines.join("\n")}", list_file, have_totals: true)
  })

  expect given[0] == given[1]
}

test "without --heading-totals, a total that can't be read ends the heading above it" {
  input = """
    municipio,casos
    JALISCO,
    Tonalá,3
    Estado de Snra.,120
    Iztapalapa,5
    "Tonalá, Chis.",2
    """
  expect tagged_rows(input) == [
    "JALISCO,,,heading: Jalisco,",
    "Tonalá,3,14101,exact: Tonala (Jalisco); state heading,",
    "Estado de Snra.,120,,unreadable heading,",
    "Iztapalapa,5,,no state: unreadable heading,09007 Iztapalapa (Ciudad de Mexico)",
    "\"Tonalá, Chis.\",2,07097,exact: Tonala (Chiapas); stated state,",
  ]
}

test "no town gets a code from above a total in the town column that can't be read" {
  for label in [
    "Estado de", "ESTADO:", "Edo.", "Edo. de", "Entidad", "Entidad federativa", "State of",
  ] {
    for figures in ["120,", ",2019", "N/D,", "1,200,2019"] {
      input = "municipio,casos,fecha\nJALISCO,,\n{label} Snra.,{figures}\nTonalá,1,\n"
      for settings in [Settings {}, with_totals] {
        below = tagged_rows(input, list_file, settings)
        expect below[1].contains(",,unreadable heading,")
        expect below[2].starts_with("Tonalá,1,,,no state: unreadable heading,")
      }
    }
  }
}

test "without --heading-totals, a repeated header or a town that begins like a label ends no heading" {
  header = "Entidad y municipio,casos"
  expect tagged_rows("{header}\nJALISCO,\n{header}\nTonalá,3\n", list_file)[2].contains(",14101,")

  list = "{list_file}\n12075,Eduardo Neri,Guerrero,\n"
  below =
    tagged_rows("municipio,casos\nEdo. Neri,1\nJALISCO,\nEdo. Neri (Gro.),2\nTonalá,3\n", list)
  expect below[0].contains(",12075,") and below[2].contains(",12075,")
  expect below[3].contains(",14101,")
}

test "with headings off, a total that can't be read is a town with no match" {
  input = "municipio,casos\nEstado de Snra.,120\nTepic,1\n"
  expect tagged_rows(input, list_file, Settings { has_headings: false })
    == ["Estado de Snra.,120,,no match,", "Tepic,1,18017,exact: Tepic (Nayarit),"]
}
