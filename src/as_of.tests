// Tables whose date is given with --as-of.
import ./dates
import ./judge { Settings }
import ./places
import ./samples { no_answers, questions_of, tagged }

const list = """
  code,name,state,founded
  02001,Ensenada,Baja California,
  02006,San Quintín,Baja California,2020-02-27
  07097,Tonalá,Chiapas,
  07122,Emiliano Zapata,Chiapas,2011-11-23
  08017,Cuauhtémoc,Chihuahua,
  09015,Cuauhtémoc,Ciudad de México,
  14101,Tonalá,Jalisco,
  27007,Emiliano Zapata,Tabasco,
  """

const camalu = "town,state,answer\nCamalú,,02006"

// The tags that these tables get.
const quintin = "02006 San Quintin (Baja California)"
const exact = "02006,exact: San Quintin (Baja California),"
const too_early = ",too early: {quintin} was founded 2020-02-27,"
const vague = ",vague date: {quintin} was founded 2020-02-27,{quintin}"
const ruled_out = ",answer ruled out by date: {quintin},"
const zapatas = "07122 Emiliano Zapata (Chiapas) | 27007 Emiliano Zapata (Tabasco)"
const tie = ",tie: 2 places fit equally well,{zapatas}"

fn as_of(date: Str) -> Settings {
  Settings { as_of: dates.read_with_century(date) else panic("it's a date") }
}

// Each row has to come out as it went in, with the tag that's beside it.
fn check(date: Str, header: Str, rows: List<(Text, Text)>, answer_file: Str = no_answers) {
  var input = "{header}\n", expected = "{header},place_code,place_reason,place_shortlist\n"
  for (row, tag) in rows {
    input += "{row}\n"
    expected += "{row},{tag}\n"
  }

  expect tagged(input, places.load(list), as_of(date), answer_file).utf8_lossy() == expected
}

test "a table with no date column is from the date of --as-of" {
  check("2015", "municipio,casos", [
    ("San Quintín,4", too_early),
    ("Ensenada,9", "02001,exact: Ensenada (Baja California),"),
    ("Emiliano Zapata,2", tie),
  ])
}

test "a row whose date is vague, unreadable or missing is from the date of --as-of" {
  check("2024", "municipio,fecha", [
    ("San Quintín,15-ene-24", exact),
    ("San Quintín,45306", exact),
    ("San Quintín,01/15/2024", exact),
    ("San Quintín,s/f", exact),
    ("San Quintín,2024-01-15", exact),
  ])
}

test "a row's own date is used if it falls wholly inside that of --as-of" {
  check("2020", "municipio,fecha", [
    ("San Quintín,2020-05-01", exact),
    ("San Quintín,2020-01", too_early),
    ("San Quintín,", vague),
    ("Ensenada,", "02001,exact: Ensenada (Baja California),"),
    ("San Quintín,2020-01-01", too_early),
    ("San Quintín,2020-12-31", exact),
    ("San Quintín,2019-12-31", vague),
    ("San Quintín,2021-01-01", vague),
    ("San Quintín,1-may-20", vague),
    ("San Quintín,ayer", vague),
  ])
}

test "the table's date settles ties and shortlists, and outranks a later one" {
  check("2005-06", "entidad,municipio,fecha", [
    (",Emiliano Zapata,", "27007,exact: Emiliano Zapata (Tabasco); founding date,"),
    (
      "Jalisco,Emiliano Zapata,",
      ",no match: not in Jalisco; stated state,27007 Emiliano Zapata (Tabasco)",
    ),
    (",San Quintín,2021-05-01", too_early),
  ])
}

test "an answer counts from the day of its founding" {
  check(
    "26/02/2020",
    "municipio,casos",
    [("Camalú,3", ruled_out), ("San Quintín,1", too_early)],
    camalu,
  )
  check(
    "2020-02-27",
    "municipio,fecha",
    [
      ("Camalú,27-feb-20", "02006,answered: San Quintin (Baja California),"),
      ("San Quintín,", exact),
      ("San Quintín,2020", exact),
    ],
    camalu,
  )
}

test "a row never gets a place that was founded after its own date" {
  own = each("2015", "2020-02-26", "15-ene-19", "12/31/2019", "≤2019")
  check(
    each("2024", "2020-02-27", "9999"),
    "municipio,fecha",
    [
      ("San Quintín,{own}", too_early),
      ("San Kintín,{own}", too_early),
      ("Camalú,{own}", ruled_out),
    ],
    camalu,
  )
}

test "an own date that can't be read stops a place founded after its latest year" {
  check(
    "2024",
    "municipio,fecha",
    [
      ("San Quintín,<2019", too_early),
      ("San Quintín,<2020", too_early),
      ("San Quintín,01/15/2015", too_early),
      ("San Quintín,2015-2016", too_early),
      ("San Quintín,2015-2021", exact),
      ("San Quintín,>2015", exact),
      ("San Quintín,45306", exact),
      ("Ensenada,<2019", "02001,exact: Ensenada (Baja California),"),
      ("Camalú,01/15/2015", ruled_out),
      ("Camalú,01/15/2024", "02006,answered: San Quintin (Baja California),"),
    ],
    camalu,
  )
}

test "an own date from before --as-of breaks no tie, and stops no place that may have existed" {
  check("2024", "municipio,fecha", [
    ("Emiliano Zapata,2005", tie),
    ("Emiliano Zapata,<2005", tie),
    ("San Quintín,01/15/2020", exact),
    ("San Quintín,2020", exact),
    ("San Quintín,2020-02-27", exact),
  ])
  expect questions_of("municipio,fecha\nEmiliano Zapata,2005\n", list, as_of("2024"))
    .ends_with("Emiliano Zapata,,1,{tie},\n")
}

test "neighbors can't choose a place that was founded after the row's own date" {
  listed = places.load("{list}\n07065,Palenque,Chiapas,\n")
  near = "Palenque,\nPalenque,\n"
  [stopped, coded] = ["2005", "2012"].map(own => {
    output = tagged("town,year\n{near}Emiliano Zapata,{own}\n{near}", listed, as_of("2024"))
    copy output.utf8_lossy().lines()[3]
  }) else return

  expect coded.starts_with("Emiliano Zapata,2012,07122,")
  expect stopped
    == "Emiliano Zapata,2005,,too early: 07122 Emiliano Zapata (Chiapas) was founded 2011-11-23,{zapatas}"
}

test "a possible heading's shortlist goes by the table's date" {
  listed = places.load("{list}\n05013,Hidalgo,Coahuila,2010\n")
  expect tagged("town,n\nTotal Hidalgo,5\n", listed, as_of("2009")).ends_with("Hidalgo,\n")
  expect tagged("town,n\nTotal Hidalgo,5\n", listed, as_of("2011")).ends_with("(Coahuila)\n")
}

test "a row that may have lost its date to a comma still gets no code" {
  expect tagged("town,date\nEnsenada,,\n", places.load(list), as_of("2024"))
    .ends_with("Ensenada,,,too many fields,,\n")
}
