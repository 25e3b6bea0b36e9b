import ./samples { question_list }

// Returns the code that the file gives to a question, "none", or "" if it has no answer.
fn code_for(file: [u8], town: Str, state: State? = none, list: Str = question_list) -> Text {
  match load(file, places.load(list)).get(Question(town, state)) {
    some(:place(place)) => place.code
    some(:no_place) => "none"
    none => ""
  }
}

fn mistake_in(file: Str, list: Str = question_list) -> Text {
  _ = load(file, places.load(list)) catch BadAnswers(problem) { return problem.message }
  ""
}

const header = "town,state,answer"

test "the three columns are read in any order, with any separator and line ending" {
  (separator, ending) = (each(",", ";", "\t", "|"), each("\n", "\r\n", "\r"))
  start = each("", "\u{feff}", "\u{feff}{ending}")
  lines = ["Answer/nota/ TOWN /state", "", "08037//\"Juárez\"", "none/5\" /Tonila/Chis./más"]
  file = "{start}{lines.join(ending).replace("/", separator)}"
  expect code_for(file, "JUAREZ") == "08037" and code_for(file, "Tonila", :chiapas) == "none"
  expect code_for(file, "Juarez", :chihuahua) == "" and code_for(file, "Tonila") == ""
}

test "another column's name may have a separator in it" {
  expect code_for("nota, fuente;town;state;answer\nuna, otra;Juarez;;8037\n", "Juarez") == "08037"
}

test "each cell may be in any encoding that a table's may" {
  file = concat(["{header}\nJu", [0xe1], "rez,,8037\nTonalÃ¡,M", [0xe9], "xico,none", [0xa0]])
  expect code_for(file, "Juarez") == "08037" and code_for(file, "Tonala", :mexico) == "none"
}

test "a state is written as in a table's state column" {
  state = each("Chiapas", " CHIS. ", "7", "07", "7.0", "07 Chiapas", "Estado de Chiapas", "Chiapaz")
  expect code_for("{header}\nTonila,{state},7065\n", "Tonila", :chiapas) == "07065"
  expect code_for("{header}\nTonila,{each(" ", "N/D")},7065\n", "Tonila") == "07065"
}

test "every state that a question is printed with reads back" {
  for state in State.all {
    expect code_for("{header}\nRancho,{state.title},none", "Rancho", state) == "none"
  }
}

const odd_codes = "code,name,state,founded\n{["007", "07", "0012", "5", "05", "000", "None", "0A-1"].map(code => "{code},Altar,Sonora,\n").join("")}"

fn read_as(answer: Str) -> Text {
  code_for("{header}\nRancho,,{answer}", "Rancho", list: odd_codes) catch BadAnswers(problem) {
    problem.message
  }
}

test read_as {
  "007"   => "007"
  "07"    => "07"
  "5"     => "5"
  "12"    => "0012"
  " 012 " => "0012"
  "12.0"  => "0012"
  "0"     => "000"
  "A-1"   => "0A-1"
  "None"  => "None"
  "NONE"  => "none"
  " "     => ""
  "7"     => "row 2: answer \"7\" could be 007 or 07"
  "00012" => "row 2: answer \"00012\" isn't a listed code or \"none\""
  "2"     => "row 2: answer \"2\" isn't a listed code or \"none\""
  ".0"    => "row 2: answer \".0\" isn't a listed code or \"none\""
  "N/D"   => "row 2: answer \"N/D\" isn't a listed code or \"none\""
}

test mistake_in {
  ""                                     => "there's no column \"town\""
  "town;answer\n"                        => "there's no column \"state\""
  "town,state,place_code\n"              => "there's no column \"answer\""
  "{header},ANSWER\n"                    => "there's more than one column \"answer\""
  "\n{header}\n\nTuxtla,Chi.,none"       => "row 4: state \"Chi.\" isn't a Mexican state"
  "{header}\nTuxtla,Texas,\nTuxtla,,none\nTuxtla,," => ""
  "{header}\nJuarez,,8037\nJuárez,,08037\nJuarez,7,7048" => ""
  "{header}\nJuarez,,8037\nJuárez,,7048" => "row 3: town \"Juárez\" has a different answer in row 2"
  "{header}\nTonila,Chiapas,07097\nTONILA.,Chis.,none" => "row 3: town \"TONILA.\" has a different answer in row 2"
}

test "no file makes the reader panic" (bytes: List<u8>) {
  _ = load(
    concat([each("", "{header}\n"), bytes]),
    places.load(question_list),
  ) catch BadAnswers(_) {
    return
  }
}
