// Headings and totals that have other words beside the state's name.
import ./judge { Settings }
import ./samples { namesake_list, tagged_rows, tags }
import ./states { State }

test "a heading may have other words" {
  input = """
    municipio,casos
    JALISCO,
    Tonalá,1
    Municipios de Chiapas,
    Tonalá,2
    CHIHUAHUA (67 municipios),
    Juárez,3
    "Jalisco, México",
    Tonalá,4
    Chiapas 2020,
    Tonila,5
    "Morelos, México",
    Chihuahua (Chih.),
    Tonalá,6
    """
  expect tagged_rows(input) == [
    "JALISCO,,,heading: Jalisco,",
    "Tonalá,1,14101,exact: Tonala (Jalisco); state heading,",
    "Municipios de Chiapas,,,heading: Chiapas,",
    "Tonalá,2,07097,exact: Tonala (Chiapas); state heading,",
    "CHIHUAHUA (67 municipios),,,heading: Chihuahua,",
    "Juárez,3,08037,exact: Juarez (Chihuahua); state heading,",
    "\"Jalisco, México\",,,heading: Jalisco,",
    "Tonalá,4,14101,exact: Tonala (Jalisco); state heading,",
    "Chiapas 2020,,,heading: Chiapas,",
    "Tonila,5,07097,misspelled: Tonala (Chiapas); state heading,",
    "\"Morelos, México\",,15056,exact: Morelos (Estado de Mexico); stated state,",
    "Chihuahua (Chih.),,08019,exact: Chihuahua (Chihuahua); stated state,",
    "Tonalá,6,07097,exact: Tonala (Chiapas); state heading,",
  ]
}

test "a total with other words is marked, and never gets a code" {
  input = """
    municipio,casos
    Total Chihuahua,7
    JALISCO,
    Tonalá,3
    Total Chiapas,5
    Tonalá,5
    """
  expect tagged_rows(input) == [
    "Total Chihuahua,7,,heading or town: Chihuahua,08019 Chihuahua (Chihuahua)",
    "JALISCO,,,heading: Jalisco,",
    "Tonalá,3,14101,exact: Tonala (Jalisco); state heading,",
    "Total Chiapas,5,,heading or town: Chiapas,",
    "Tonalá,5,,tie: 2 places fit equally well,07097 Tonala (Chiapas) | 14101 Tonala (Jalisco)",
  ]
}

test "with --heading-totals, a total with other words is a heading" {
  input = """
    municipio,casos
    Total Jalisco,3
    Tonalá,3
    Total Chiapas,5
    Tonalá,5
    """
  expect tagged_rows(input, settings: Settings { headings_have_totals: true }) == [
    "Total Jalisco,3,,heading: Jalisco,",
    "Tonalá,3,14101,exact: Tonala (Jalisco); state heading,",
    "Total Chiapas,5,,heading: Chiapas,",
    "Tonalá,5,07097,exact: Tonala (Chiapas); state heading,",
  ]
}

test "a subtotal is read as a total is, and \"de\" or \"del\" may come before the state" {
  input = """
    municipio,casos
    JALISCO,
    Tonalá,1
    Municipios del Estado de Chiapas,
    Tonalá,2
    Total de Jalisco,
    Tonalá,3
    Subtotal Chiapas,9
    Tonalá,4
    """
  expect tagged_rows(input) == [
    "JALISCO,,,heading: Jalisco,",
    "Tonalá,1,14101,exact: Tonala (Jalisco); state heading,",
    "Municipios del Estado de Chiapas,,,heading: Chiapas,",
    "Tonalá,2,07097,exact: Tonala (Chiapas); state heading,",
    "Total de Jalisco,,,heading: Jalisco,",
    "Tonalá,3,14101,exact: Tonala (Jalisco); state heading,",
    "Subtotal Chiapas,9,,heading or town: Chiapas,",
    "Tonalá,4,,tie: 2 places fit equally well,07097 Tonala (Chiapas) | 14101 Tonala (Jalisco)",
  ]
}

test "\"de la\" may come before the state, and a subtotal may be two words" {
  input = """
    municipio,casos
    Total de Chihuahua,5
    Cuauhtémoc,5
    Total de la Ciudad de México,7
    Cuauhtémoc,7
    Sub-total Chiapas,2
    Tonalá,2
    Sub total de Jalisco,1
    Tonalá,1
    """
  listed = "{namesake_list}\n08017,Cuauhtémoc,Chihuahua,\n09015,Cuauhtémoc,Ciudad de México,\n"
  expect tagged_rows(input, listed, Settings { headings_have_totals: true }) == [
    "Total de Chihuahua,5,,heading: Chihuahua,",
    "Cuauhtémoc,5,08017,exact: Cuauhtemoc (Chihuahua); state heading,",
    "Total de la Ciudad de México,7,,heading: Ciudad de Mexico,",
    "Cuauhtémoc,7,09015,exact: Cuauhtemoc (Ciudad de Mexico); state heading,",
    "Sub-total Chiapas,2,,heading: Chiapas,",
    "Tonalá,2,07097,exact: Tonala (Chiapas); state heading,",
    "Sub total de Jalisco,1,,heading: Jalisco,",
    "Tonalá,1,14101,exact: Tonala (Jalisco); state heading,",
  ]
}

table Wording    | before: Str         | after: Str {
  total          | "Total "            | ""
  loud_total     | "TOTAL: "           | ""
  total_de       | "Total de "         | ""
  total_del      | "Total del "        | ""
  total_de_la    | "Total de la "      | ""
  subtotal       | "Subtotal "         | ""
  subtotal_de    | "SUBTOTAL DE "      | ""
  subtotal_del   | "Subtotal del "     | ""
  subtotal_de_la | "Subtotal de la "   | ""
  split          | "Sub-total "        | ""
  split_de       | "Sub total de "     | ""
  split_del      | "SUB-TOTAL DEL "    | ""
  split_de_la    | "Sub total de la "  | ""
  towns_de       | "Municipios de "    | ""
  towns_del      | "Municipios del "   | ""
  towns_de_la    | "Municipios de la " | ""
  year           | ""                  | " 2020"
  years          | ""                  | ", 1995–2000"
  count          | ""                  | " (124 municipios)"
  footnote       | ""                  | " (a)"
  number         | ""                  | " (99)"
  remark         | ""                  | " [ver nota, sin datos]"
  kind           | ""                  | " (estado)"
  country        | ""                  | ", México"
  several        | "Total "            | " (parte), MEXICO 2020"
}

// Coahuila has a Hidalgo, and Chihuahua a Chihuahua.
table Name        | text: Str           | state: State {
  chiapas         | "CHIAPAS"           | :chiapas
  chihuahua       | "Chihuahua"         | :chihuahua
  loud_chihuahua  | "CHIHUAHUA"         | :chihuahua
  short_chihuahua | "Chih."             | :chihuahua
  coahuila        | "COAHUILA"          | :coahuila
  hidalgo         | "Hidalgo"           | :hidalgo
  labeled         | "Estado de Jalisco" | :jalisco
  numbered        | "07 Chiapas"        | :chiapas
  misspelled      | "Chihuhua"          | :chihuahua
}

type Column = state | town | other
data Named { name: Name, column: Column, has_figure: Bool }
type Row = named(Named) | juarez | tonala

const list = "{namesake_list}\n05013,Hidalgo,Coahuila,\n18008,Xalisco,Nayarit,\n"

fn Column.line(self, text: Str, has_figure: Bool) -> Text {
  figure = if has_figure { "5" } else { "" }
  match self {
    :state => "\"{text}\",,,{figure}"
    :town => ",\"{text}\",,{figure}"
    :other => ",,\"{text}\",{figure}"
  }
}

fn Named.line(self, text: Str) -> Text { @column.line(text, @has_figure) }

fn Row.line(self) -> Text {
  match self {
    :named(named) => named.line(named.name.text)
    :juarez => ",Juárez,,1"
    :tonala => ",TONALA,,1"
  }
}

fn table_of(lines: [Text]) -> Text { "entidad,municipio,nota,casos\n{lines.join("\n")}" }

test "other words beside a state's name change no row's tag, unless the bare name would be a town" (
  above: List<Row>,
  named: Named,
  wording: Wording,
  below: [Row; 3],
  have_totals: Bool,
) {
  name = named.name
  [bare, worded] = [copy name.text, "{wording.before}{name.text}{wording.after}"].map(text => {
    lines = above.map(row => row.line()) + [named.line(text)] + below.map(row => row.line())
    tags(table_of(lines), list, have_totals)
  }) else return

  [code, reason, _] = bare[above.size] else panic("a row gets three cells")
  if reason.starts_with("heading") or reason == "no town" {
    expect worded == bare
  } else {
    marked = worded[above.size]
    expect marked[..2] == ["", "heading or town: {name.state.title}"] and marked[2].contains(code)
  }
}

test "every state is a heading in every wording and column" {
  for state in State.all {
    for wording in Wording.all {
      text = "{wording.before}{state.title}{wording.after}"
      lines = Column.all.flat_map(column => [",Estado de Snra.,,", column.line(text, false)])
      is_listed = state is :morelos and wording is :country
      expect tags(table_of(lines), list, have_totals: false)
          .count(cells => cells[1] == "heading: {state.title}")
        == if is_listed { 0 } else { 3 }
    }
  }
}

test "a total in the state column ends another state's heading there, as its bare name does" {
  lines: List<Text> = [
    "Chiapas,,,", "Total Chiapas,,,5", ",Tonila,,1", "Total Jalisco,,,5", ",Tonila,,1",
  ]
  expect tags(table_of(lines), list, have_totals: false).map(cells => cells[1])[1..] == [
    "no town",
    "misspelled: Tonala (Chiapas); state heading",
    "no town",
    "exact: Tonila (Jalisco)",
  ]
}

test "where a bare name is no heading, a field with other words is read whole" {
  input = table_of(["Chihuahua,Total Chihuahua,,7", "Chiapas 2020,Tonalá,,1"])
  expect tags(input, list, have_totals: false).map(cells => cells[1])
    == ["no match: not in Chihuahua; stated state", "no state: unreadable state"]
  expect tagged_rows("municipio\nTotal Chihuahua\n", settings: Settings { has_headings: false })
    == ["Total Chihuahua,,no match: not in Chihuahua; stated state,"]
}

test "a listed place is no heading, though it's like a state with other words" {
  listed = "{list}\n08032,Hidalgo del Parral,Chihuahua,\n"
  expect tagged_rows("municipio\nHidalgo (Parral)\nXalisco 2020\n", listed) == [
    "Hidalgo (Parral),08032,reworded: Hidalgo del Parral (Chihuahua),",
    "Xalisco 2020,,no match,18008 Xalisco (Nayarit)",
  ]
}

test "a footnote's letter is no misspelling of a town, though it sounds like one" {
  expect tagged_rows("municipio,casos\nCHIHUAHUA (a),5\n")
    == ["CHIHUAHUA (a),5,,heading or town: Chihuahua,08019 Chihuahua (Chihuahua)"]
}

test bare_name {
  "Total Baja California (Sur)"     => " Baja California (Sur)"
  "Chiapas (07) 2020"               => "Chiapas (07) "
  "CHIAPAS (124 municipios (2020))" => "CHIAPAS "
  "Baja California (Sur)"           => none
  "Chiapas (07)"                    => none
  "Hidalgo (Coa.)"                  => none
  "Hidalgo (Coah.)"                 => none
  "Hidalgo [centro, Coahuila] 2020" => none
  "Hidalgo (centro) Coah."          => none
  "Hidalgo México"                  => none
  "Hidalgo 5013"                    => none
  "Totalmente Chiapas"              => none
  "Municipios Chiapas"              => none
  "Total la CDMX"                   => none
  "Sub Chiapas"                     => none
  "Total del estado"                => none
  "Subtotal de 7"                   => none
  "Total 7"                         => none
  "Total"                           => none
  ""                                => none
}

test "no text makes the search for a name panic" (text: Text) { _ = bare_name(text) }
