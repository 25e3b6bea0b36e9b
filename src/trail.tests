import ./neighbors { Spellings }
import ./places { Place }
import ./samples { brief, outcomes, prefix_list, tagged, tagged_rows }

fn table_of(towns: Str) -> Text { "town\n{towns.replace(", ", "\n")}\n" }

test "namesakes get their neighbors' state in a table that's sorted by state" {
  expect brief(table_of("Juarez, Monclova, Saltillo, Torreon, Delicias, Guachochi, Juarez, Madera"))
    == "05015, 05018, 05030, 05035, 08021, 08027, 08037, 08040"
  expect tagged("town\nMadera\nJuarez\nDelicias\n").contains("(Chihuahua); neighboring rows")
}

test "a town's many rows are one neighbor" {
  expect brief(table_of("Delicias, Madera, Madera, Madera, Madera, Madera, Ojinaga, Juarez"))
    .ends_with(" tie")
  expect brief(table_of("{"Juarez, ".repeat(30)}{"Monclova, ".repeat(30)}Saltillo, Torreon"))
      .count("05015")
    == 30
  expect brief(table_of("Madera, Juarez, Madera")) == "08040, 08037, 08040"
}

test "a code that came from neighbors is no evidence" {
  expect brief(table_of("Tonala, Tuxpan, Zapopan")) == "tie, tie, 14120"

  // Tuxpan is out of order, and would be between two rows of Jalisco if Tonalá counted.
  expect brief(table_of("Tonala, Tuxpan, Tonaya, Tonila, Zapopan"))
    == "14101, tie, 14102, 14103, 14120"
}

test "a heading separates neighbors" {
  expect brief(table_of("Delicias, Guachochi, Hidalgo del Parral, Juarez, NUEVO LEON, Monterrey"))
    .contains("08037, heading")
  expect brief(table_of("Madera, Juarez, Edo. de Chihuahua, Delicias"))
    == "08040, tie, heading, 08021"

  // So does a row that may be a heading, or the city.
  expect brief(table_of("Madera, Juarez, CHIH., Delicias")) == "08040, tie, heading or town, 08021"
}

test "a table that mixes its states has no runs to trust" {
  expect brief(
    table_of("Tepic, Madera, Xalisco, Ojinaga, Tepic, Madera, Delicias, Juarez, Madera, Delicias")
  ).contains("tie")
}

test "neighbors don't overrule a row's state or date" {
  expect outcomes("town\nMadera\nJuarez NL\nDelicias\n")[1] == "19031"
  zapata = "town,date\nPalenque,2011\nEmiliano Zapata,{each("2011", "ayer")}\nTapachula,2011\n"
  expect outcomes(zapata)[1].contains("date: 07121 Emiliano Zapata (Chiapas) was founded 2011")
}

test "if the neighbors' choice may be too young, its rivals stay on the shortlist" {
  expect tagged("town,date\nPalenque,2011\nEmiliano Zapata,2011\nTapachula,2011\n")
    .contains(",07121 Emiliano Zapata (Chiapas) | 17008 Emiliano Zapata (Morelos)\n")
}

test "the trail keeps only what a later row can ask for" {
  var trail = Trail()
  for count in 0..100 {
    key = "{count}"
    as_written = Spellings { first: key, last: key }
    trail.add_anchor(Anchor { state: :sonora, sort_key: key, as_written })
    trail.advance_to(trail.position())
  }

  expect trail.marks.size == reach
  expect trail.around(100).before.map(anchor => anchor.sort_key) == ["96", "97", "98", "99"]
}

test "an abbreviation that's in order as it's written stays tied, but a misspelling doesn't" {
  input = "municipio\nJALISCO\nGuadalajara\nTomatlán\nTona.\nTonalá\nTonaya\nTonela\nTuxpan\n"
  expect tagged_rows(input, prefix_list) == [
    "JALISCO,,heading: Jalisco,",
    "Guadalajara,14039,exact: Guadalajara (Jalisco); state heading,",
    "Tomatlán,14100,exact: Tomatlan (Jalisco); state heading,",
    "Tona.,,tie: 2 places fit equally well,14101 Tonala (Jalisco) | 14102 Tonaya (Jalisco)",
    "Tonalá,14101,exact: Tonala (Jalisco); state heading,",
    "Tonaya,14102,exact: Tonaya (Jalisco); state heading,",
    "Tonela,14103,misspelled: Tonila (Jalisco); state heading; alphabetical order,",
    "Tuxpan,14108,exact: Tuxpan (Jalisco); state heading,",
  ]
}

// The places of one state, and the ways in which a table may write each.
table Known   | spellings: Str {
  acatic      | "Acatic/Aca."
  acatlan     | "Acatlan/Aca./Acatl."
  ameca       | "Ameca/Ame."
  san_marcos  | "San Marcos/San Mar./S. Mar./Sn. Mar./S. Marcos/Sn. Marcos"
  san_martin  | "San Martin/San Mar./S. Mar./Sn. Mar./S. Martin/Sn. Martin"
  santa_clara | "Santa Clara/Sta. Clara/Sta. Cla."
  santa_cruz  | "Santa Cruz/Sta. Cruz"
  santa_maria | "Santa Maria/S. Mar./Sta. Mar."
  santa_marta | "Santa Marta/S. Mar./Sta. Mar./Sta. Marta"
  tomatlan    | "Tomatlan/Tom."
  tonala      | "Tonala/Tona./Ton."
  tonaya      | "Tonaya/Tona./Ton."
  tonila      | "Tonila/Ton."
  zapopan     | "Zapopan/Zapo."
}

fn Known.written(self, choice: u8) -> Text {
  all = @spellings.split('/').list()
  copy all[choice % all.size]
}

test "no abbreviation gets a wrong code in a table that's sorted as it's written" (
  drawn: [(Known, u8); 8],
) {
  listed = Known.all.map(one => Place { code: "{Int(one)}", name: one.written(0), state: :jalisco })
  rows = drawn.map(((one, choice)) => (one.written(choice), "{Int(one)}")).sorted()
  for at, outcome in outcomes("town\n{rows.map(row => row.0).join("\n")}\n", listed) {
    expect outcome == rows[at].1 or outcome.starts_with("tie")
  }
}

test "of a town's many rows, the nearest shows whether an abbreviation is in order as it's written" {
  listed = Known.all.map(one => Place { code: "{Int(one)}", name: one.written(0), state: :jalisco })
  (run, outcome) = each(
    ("Santa Cruz\nS. Cruz", "tie: 4 places fit equally well"),
    ("S. Cruz\nSanta Cruz", "{Int(Known.santa_maria)}"),
  )
  expect outcomes("town\nAmeca\n{run}\nS. Mar.\nSanta Maria\n", listed)[3] == outcome
}
