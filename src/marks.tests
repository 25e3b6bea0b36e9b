// Town fields that end in the mark of a footnote.
import csv
import ./places
import ./samples { outcomes, prefix_list, questions_of, tagged, tagged_rows, tags }
import ./words

test "a note's mark is no initial" {
  input = """
    municipio,estado
    Guadalupe b/,Chihuahua
    Guadalupe c/,Chihuahua
    Guadalupe (c),Chihuahua
    Santiago p/,
    Santiago [P],
    León 1/,
    Santiago P.,
    """
  expect tagged_rows(input, prefix_list) == [
    "Guadalupe b/,Chihuahua,08028,exact: Guadalupe (Chihuahua); stated state,",
    "Guadalupe c/,Chihuahua,08028,exact: Guadalupe (Chihuahua); stated state,",
    "Guadalupe (c),Chihuahua,08028,exact: Guadalupe (Chihuahua); stated state,",
    "Santiago p/,,19049,exact: Santiago (Nuevo Leon),",
    "Santiago [P],,19049,exact: Santiago (Nuevo Leon),",
    "León 1/,,11020,exact: Leon (Guanajuato),",
    "Santiago P.,,10032,abbreviated: Santiago Papasquiaro (Durango),",
  ]
}

const list = """
  {prefix_list}
  09016,Miguel Hidalgo,CDMX,
  14073,Guerrero,Jalisco,
  18008,Xalisco,Nayarit,
  """

// A state's name before brackets has rules of its own, which worded.tests checks.
table Field  | text: Str          | is_state: Bool {
  santiago   | "Santiago"         | false
  guadalupe  | "GUADALUPE"        | false
  with_state | "Guadalupe, Chih." | false
  last_word  | "Tonalá Jalisco"   | false
  half_state | "Guadalupe (Chi.)" | false
  cut        | "Tona."            | false
  misspelled | "Tonela"           | false
  accented   | "Tomatla\u{301}n"  | false
  like_state | "Xalisco"          | false
  initial    | "M. Hidalgo"       | false
  unlisted   | "Rancho 12"        | false
  label      | "Estado"           | false
  garbled    | "Estado de Snra."  | false
  national   | "Nacional"         | false
  letter     | "B"                | false
  unknown    | "N/D"              | false
  heading    | "JALISCO"          | true
  short      | "Chih."            | true
  namesake   | "GUERRERO"         | true
  total      | "Total Zacatecas"  | true
}

table Mark | text: Str  | has_brackets: Bool {
  letter   | " p/"      | false
  capital  | " C/ "     | false
  accented | ", ñ/"     | false
  digit    | " 1/"      | false
  raised   | "\u{a0}²/" | false
  several  | " y/c/ 3/" | false
  round    | " (c)"     | true
  square   | "[P]"      | true
  mixed    | " (a) c/." | true
}

data Row { town: Field, mark: Mark?, has_state: Bool, has_figure: Bool }

fn Row.marked_town(self) -> Text {
  mark = @mark else return @town.text
  if mark.has_brackets and @town.is_state { @town.text } else { @town.text + mark.text }
}

fn table_of(rows: [Row], town_of: fn(Row) -> Text) -> Text {
  var input = "municipio,estado,casos\n"
  for row in rows {
    state = if row.has_state { "Chihuahua" } else { "" }
    input += "\"{town_of(row)}\",{state},{if row.has_figure { "1" } else { "" }}\n"
  }

  input
}

test "marks change no row's tag" (rows: List<Row>, have_totals: Bool) {
  expect tags(table_of(rows, row => row.marked_town()), list, have_totals)
    == tags(table_of(rows, row => copy row.town.text), list, have_totals)
}

test without {
  "León1/"           => "León"
  "Tuxtla Gtz.a/"    => "Tuxtla Gtz."
  "Santiago ( p ) "  => "Santiago "
  "Santiago a/b/"    => "Santiago "
  "a/"               => ""
  "Guadalupe/"       => "Guadalupe/"
  "Leo\u{301}n/"     => "Leo\u{301}n/"
  "Rancho 12/"       => "Rancho 12/"
  "Rancho (1)"       => "Rancho (1)"
  "Santiago (P.)"    => "Santiago (P.)"
  "Santiago (Pa)"    => "Santiago (Pa)"
  "Santiago p)"      => "Santiago p)"
  "Santiago p/ Dgo." => "Santiago p/ Dgo."
}

test "any text is the same with a mark as without" (text: Text, mark: Mark) {
  expect words.key(without("{text} x{mark.text}")) == words.key("{text} x")
  _ = through_brackets(text)
}

test "a question keeps its mark, and its answer only reaches rows that have it" {
  input = "town\nGuadalupe c/\nGuadalupe\n"
  expect csv.rows(questions_of(input, list), ',')[1..].map(row => row[0])
    == ["Guadalupe c/", "Guadalupe"]
  answer_file = "town,state,answer\nGuadalupe c/,,32017"
  output = tagged(input, places.load(list), answer_file: answer_file).utf8_lossy()
  expect output.contains("Guadalupe c/,32017,answered") and output.contains("Guadalupe,,tie")
}

test "brackets after a state's name stay, and may be the end of it" {
  listed = places.load("{list}\n02099,Loreto,BC,\n03009,Loreto,BCS,\n")
  input = "town,n\nGuerrero (a),1\nGuerrero a/,1\nLoreto B.C. (S) a/,1\nLoreto B.C. (a),1\n"
  expect outcomes(input, listed) == ["heading or town: Guerrero", "14073", "03009", "02099"]
}
