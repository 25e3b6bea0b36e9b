import ./samples { tie_list, questions_of, tagged, tagged_rows }

// Returns the code that the file gives to a question, "none", or "" if it has no answer.
fn code_for(file: [u8], town: Str, state: State? = none, list: Str = tie_list) -> Text {
  match load(file, places.load(list)).get(Question(town, state)) {
    some(:place(place)) => place.code
    some(:no_place) => "none"
    none => ""
  }
}

fn mistake_in(file: Str, list: Str = tie_list) -> Text {
  _ = load(file, places.load(list)) catch BadAnswers(problem) { return problem.message }
  ""
}

const header = "town,state,answer"

test "the three columns are read in any order, with any separator and line ending" {
  (separator, ending) = (each(",", ";", "\t", "|"), each("\n", "\r\n", "\r"))
  start = each("", "\u{feff}", "\u{feff}{ending}")
  lines = ["Answer/nota/ TOWN /state", "", "08037//\"Juárez\"", "none/5\" /Tonila/Chis./más"]
  file = "{start}{lines.join(ending).replace("/", separator)}"
  expect code_for(file, "JUAREZ") == "08037" and code_for(file, "Tonila", :chiapas) == "none"
  expect code_for(file, "Juarez", :chihuahua) == "" and code_for(file, "Tonila") == ""
}

test "another column's name may have a separator in it" {
  expect code_for("nota, fuente;town;state;answer\nuna, otra;Juarez;;8037\n", "Juarez") == "08037"
}

test "each cell may be in any encoding that a table's may" {
  file = concat(["{header}\nJu", [0xe1], "rez,,8037\nTonalÃ¡,M", [0xe9], "xico,none", [0xa0]])
  expect code_for(file, "Juarez") == "08037" and code_for(file, "Tonala", :mexico) == "none"
}

test "a state is written as in a table's state column" {
  state = each("Chiapas", " CHIS. ", "7", "07", "7.0", "07 Chiapas", "Estado de Chiapas", "Chiapaz")
  expect code_for("{header}\nTonila,{state},7065\n", "Tonila", :chiapas) == "07065"
  expect code_for("{header}\nTonila,{each(" ", "N/D")},7065\n", "Tonila") == "07065"
}

test "every state that a question is printed with reads back" {
  for state in State.all {
    expect code_for("{header}\nRancho,{state.title},none", "Rancho", state) == "none"
  }
}

const odd_codes = "code,name,state,founded\n{["007", "07", "0012", "5", "05", "000", "None", "0A-1"].map(code => "{code},Altar,Sonora,\n").join("")}"

fn read_as(answer: Str) -> Text {
  code_for("{header}\nRancho,,{answer}", "Rancho", list: odd_codes) catch BadAnswers(problem) {
    problem.message
  }
}

test read_as {
  "007"   => "007"
  "07"    => "07"
  "5"     => "5"
  "12"    => "0012"
  " 012 " => "0012"
  "12.0"  => "0012"
  "0"     => "000"
  "A-1"   => "0A-1"
  "None"  => "None"
  "NONE"  => "none"
  " "     => ""
  "7"     => "row 2: answer \"7\" could be 007 or 07"
  "00012" => "row 2: answer \"00012\" isn't a listed code or \"none\""
  "2"     => "row 2: answer \"2\" isn't a listed code or \"none\""
  ".0"    => "row 2: answer \".0\" isn't a listed code or \"none\""
  "N/D"   => "row 2: answer \"N/D\" isn't a listed code or \"none\""
}

test mistake_in {
  ""                                     => "there's no column \"town\""
  "town;answer\n"                        => "there's no column \"state\""
  "town,state,place_code\n"              => "there's no column \"answer\""
  "{header},ANSWER\n"                    => "there's more than one column \"answer\""
  "\n{header}\n\nTuxtla,Chi.,none"       => "row 4: state \"Chi.\" isn't a Mexican state"
  "{header}\nTuxtla,Texas,\nTuxtla,,none\nTuxtla,," => ""
  "{header}\nJuarez,,8037\nJuárez,,08037\nJuarez,7,7048" => ""
  "{header}\nJuarez,,8037\nJuárez,,7048" => "row 3: town \"Juárez\" has a different answer in row 2"
  "{header}\nTonila,Chiapas,07097\nTONILA.,Chis.,none" => "row 3: town \"TONILA.\" has a different answer in row 2"
}

test "no file makes the reader panic" (bytes: List<u8>) {
  _ = load(concat([each("", "{header}\n"), bytes]), places.load(tie_list)) catch BadAnswers(_) {
    return
  }
}

test "an answer settles a tie, replaces a misspelled code or names a place that wasn't shortlisted" {
  file = [
    "\u{feff}answer;town;nota;state",
    "8037;Juarez;;",
    "07065;Tonila;un rancho;Chis.",
    "14101;Tonila;;Jalisco",
    "2001;punta colonet;;",
    "NONE;Tepec;;Nayarit",
    ";Tonala;;",
    "08037;Juárez;;",
  ]
  input = """
    entidad,municipio,casos
    ,Juárez,1
    Chiapas,Juárez,2
    Chiapas,Tonila,3
    Jalisco,Tonila,4
    ,Punta Colonet,5
    Nayarit,Tepec,6
    ,JUAREZ,7
    ,Tonalá,8
    Jalisco,Juárez,9
    """
  expect tagged_rows(input, tie_list, answer_file: file.join("\r\n")) == [
    ",Juárez,1,08037,answered: Juarez (Chihuahua),",
    "Chiapas,Juárez,2,07048,exact: Juarez (Chiapas); stated state,",
    "Chiapas,Tonila,3,07065,answered: Palenque (Chiapas),",
    "Jalisco,Tonila,4,14103,exact: Tonila (Jalisco); stated state,",
    ",Punta Colonet,5,02001,answered: Ensenada (Baja California),",
    "Nayarit,Tepec,6,,answered: none,",
    ",JUAREZ,7,08037,answered: Juarez (Chihuahua),",
    ",Tonalá,8,,tie: 2 places fit equally well,07097 Tonala (Chiapas) | 14101 Tonala (Jalisco)",
    "Jalisco,Juárez,9,,no match: not in Jalisco; stated state,05015 Juarez (Coahuila) | 07048 Juarez (Chiapas) | 08037 Juarez (Chihuahua)",
  ]
}

test "a row's state, postal code and date outrank an answer, in that order" {
  file = "{header}\nCamalu,,02006\nCamalu,Baja California,02006\nTepic,Jalisco,18017\nTonala,,07097"
  input = """
    entidad,municipio,cp,fecha
    ,Camalú,,2020-02-27
    ,Camalú,,2020-02-26
    ,Camalú,,2020
    ,Camalú,,
    ,Camalú,44100,2019-05-01
    Jalisco,Tepic,,2021
    Baja California,Camalú,44100,2021
    ,JALISCO,,
    ,Chiapas,,2021
    ,Tonalá,,2021
    ,Camalú,,2019
    """
  place = "San Quintin (Baja California)"
  expect tagged_rows(input, tie_list, answer_file: file) == [
    ",Camalú,,2020-02-27,02006,answered: {place},",
    ",Camalú,,2020-02-26,,answer ruled out by date: 02006 {place},",
    ",Camalú,,2020,,answer ruled out by date: 02006 {place},",
    ",Camalú,,,02006,answered: {place},",
    ",Camalú,44100,2019-05-01,,answer ruled out by postal code: 02006 {place},",
    "Jalisco,Tepic,,2021,,answer ruled out by state: 18017 Tepic (Nayarit),18017 Tepic (Nayarit)",
    "Baja California,Camalú,44100,2021,02006,answered: {place},",
    ",JALISCO,,,,heading: Jalisco,",
    ",Chiapas,,2021,,heading or town: Chiapas,",
    ",Tonalá,,2021,07097,answered: Tonala (Chiapas),",
    ",Camalú,,2019,,answer ruled out by state: 02006 {place},",
  ]
}

test "a postal code that the list gives to the place doesn't rule it out" {
  list = "code,name,state,founded,postal_codes\n18017,Tepic,Nayarit,,46000\n"
  file = "{header}\nRancho,,18017"
  expect tagged_rows("town,cp\nRancho,46000\nRancho,46001", list, answer_file: file) == [
    "Rancho,46000,18017,answered: Tepic (Nayarit),",
    "Rancho,46001,,answer ruled out by postal code: 18017 Tepic (Nayarit),",
  ]
}

test "answers change nothing for neighboring rows" {
  file = "{header}\nZapotlanejo,,14039\nJuarez,,05015\nGuadalajra,,none\nTonala,,07097\n"
  input = "municipio,casos\nZapotlanejo,1\nJuárez,2\nGuadalajra,3\nTonalá,4\nTonila,5\n"
  expect tagged_rows(input, tie_list, answer_file: file) == [
    "Zapotlanejo,1,14039,answered: Guadalajara (Jalisco),",
    "Juárez,2,05015,answered: Juarez (Coahuila),",
    "Guadalajra,3,,answered: none,",
    "Tonalá,4,14101,exact: Tonala (Jalisco); neighboring rows,",
    "Tonila,5,14103,exact: Tonila (Jalisco),",
  ]
}

test "answered questions aren't asked again" {
  input = "municipio,casos\nJuárez,1\n\"Tepic, Jal.\",2\nTonalá,3\nPalenke,4\nJuárez,5\n"
  file = """
    town,state,rows,place_code,place_reason,place_shortlist,answer
    Juarez,,2,,tie: 3 places fit equally well,05015 Juarez (Coahuila) | 07048 Juarez (Chiapas) | 08037 Juarez (Chihuahua),08037
    Tonala,,1,,tie: 2 places fit equally well,07097 Tonala (Chiapas) | 14101 Tonala (Jalisco),
    Palenke,,1,07065,misspelled: Palenque (Chiapas),,07065
    """
  expect questions_of(input, answer_file: file).lines() == [
    "town,state,rows,place_code,place_reason,place_shortlist,answer",
    "\"Tepic, Jal.\",Jalisco,1,,no match: not in Jalisco; stated state,18017 Tepic (Nayarit),",
    "Tonala,,1,,tie: 2 places fit equally well,07097 Tonala (Chiapas) | 14101 Tonala (Jalisco),",
  ]
}

const example_table: Str = embed "../example/reports.csv"
const example_answers: Str = embed "../example/answers.csv"

test "the example's answers do what README.md shows" {
  output = tagged(example_table, answer_file: example_answers).utf8_lossy()
  expect output.lines().filter(line => line.contains(",answer")) == [
    "Juárez,,2021-03-05,4,08037,answered: Juarez (Chihuahua),",
    "\"Tonila, Chis.\",,2021-03-05,1,,answered: none,",
    "Matamoroz,,2021-03-05,5,05017,answered: Matamoros (Coahuila),",
    "Tepic,,2021-03-05,6,,answer ruled out by state: 18017 Tepic (Nayarit),18017 Tepic (Nayarit)",
  ]
}
