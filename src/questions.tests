import csv
import ./samples { full_list, questions_of }

// Returns each question's town, state and count.
fn asked_in(input: [u8]) -> List<Text> {
  csv.rows(questions_of(input), ',')[1..].map(row => row[..3].join("/"))
}

test "ties, towns with no match and misspelled ones are listed, the commonest first" {
  input = """
    entidad;municipio;casos
    ;Palenke;1
    Jal.;Tepic;2
    ; Juárez ;3
    ;JUAREZ.;4
    Chihuahua;Juárez;5
    ;Tonalá;6
    Texas;Juárez;7
    ;juarez;8
    ;JALISCO;
    ;tepic;9
    ;Guadalajara;10
    ;Juárez;11
    """
  namesakes = "05015 Juarez (Coahuila) | 07048 Juarez (Chiapas) | 08037 Juarez (Chihuahua)"
  expect questions_of(input).lines() == [
    "town,state,rows,place_code,place_reason,place_shortlist,answer",
    "Juarez,,3,,tie: 3 places fit equally well,{namesakes},",
    "Tepic,Jalisco,2,,no match: not in Jalisco; stated state,18017 Tepic (Nayarit),",
    "Palenke,,1,07065,misspelled: Palenque (Chiapas),,",
    "Tonala,,1,,tie: 2 places fit equally well,07097 Tonala (Chiapas) | 14101 Tonala (Jalisco),",
    "Juarez,Jalisco,1,,no match: not in Jalisco; state heading,{namesakes},",
  ]
}

test "a row asks nothing unless it's tied, has no match or is misspelled" {
  input = """
    town,state,date
    Tepic,,
    San Quintín,,2019
    San Quintín,,2020
    San Quintín,,ayer
    Rancho,Texas,
    "Rancho, Jal.",Sonora,
    Rancho,,2020,extra
    ,,2020

    Sonora,,2020
    Estado de Snra.,,
    Rancho,,2020
    """
  expect asked_in(input).is_empty()
}

test "a question has the row's own state, or else the only one that the headings allow" {
  input = """
    town,state,cp
    Rancho,,44100
    JALISCO,,
    Rancho,,1
    Rancho,7,1
    "Rancho, Méx.",,1
    Sonora,,1
    Rancho,,1
    """
  expect asked_in(input)
    == ["Rancho//2", "Rancho/Jalisco/1", "Rancho/Chiapas/1", "Rancho, Mex./Estado de Mexico/1"]
}

test "a tie that the neighbors settle only asks if it's misspelled" {
  expect asked_in("town\nGuadalajara\nTonalá\nTonela\nTonila\n") == ["Tonela//1"]
  expect asked_in("town\nEnsenada\nGuadalajara\nTonela\nTonela\n") == ["Tonela//2"]
}

test "case, accents, punctuation and the encoding don't make another question" {
  latin1 = concat(["Pe", [0xf1], "a", [0x96], "Alta"])
  input = concat(["town\n\u{a0}Peña–Alta\nPENA ALTA.\n\"peña\nalta\"\n", latin1, "\nPeñaalta\n"])
  expect asked_in(input) == ["Pena Alta//4", "Penaalta//1"]
  expect asked_in("town\nRancho 2.0\nRancho 2\n") == ["Rancho 2.0//1", "Rancho 2//1"]
}

test "a printed town is ASCII, and asks the question that it was printed for" (field: Text) {
  expect printed(field).is_ascii() and Question(printed(field), none) == Question(field, none)
}

test "only the first 10,000 questions are kept, with their full counts" {
  var tally = Tally(), out = List<u8>()
  for number in List.filled_by(10_002, at => Int(at)) + [10_000, 9_999, 9_999, 0] {
    tally.add(Question("R{number}", none), "R{number}", Tag.remark("no match"))
  }

  tally.write(edit out)
  text = out.utf8_lossy()
  lines = text.lines()
  expect tally.rows_left_out == 3 and lines.size == 10_001
  expect lines[1..4] == ["R9999,,3,,no match,,", "R0,,2,,no match,,", "R1,,1,,no match,,"]
  expect lines[10_000] == "R9998,,1,,no match,,"
}

test "a misspelled alias and a postal code from elsewhere ask, but an unreadable date doesn't" {
  input = """
    municipio,cp,fecha
    Kankun,,2021
    Tepic,45400,2021
    Neza,,2021
    San Kintín,,ayer
    TEPIC,29000,2021
    Tepic,63000,2021
    Palenke a/,,2021
    """
  expect questions_of(input, full_list).lines() == [
    "town,state,rows,place_code,place_reason,place_shortlist,answer",
    "Tepic,,2,,no match: the postal code is in Jalisco,18017 Tepic (Nayarit),",
    "Kankun,,1,23005,misspelled alias: Benito Juarez (Quintana Roo),,",
    "Palenke a/,,1,07065,misspelled: Palenque (Chiapas),,",
  ]
}
