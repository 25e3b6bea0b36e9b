import ./samples { full_list, outcomes, tagged, tagged_rows }

expect read("C.P. 44100") == 44_100
expect read("03100") == 3_100 and read("3100") == 3_100
expect read_range("29000 - 29099") == PostalRange { first: 29_000, last: 29_099 }
expect read_range("29099-29000") is none and read_range("29000-") is none

test "what isn't a postal code says nothing" {
  expect read(each("", "0", "00000", "99999", "123", "441000", "4410O")) is none
}

test "every state has postal codes" {
  state = each(State.all)
  expect any prefix in 1..100 { state_of_prefix(prefix) == state }
}

test "a postal code's state separates namesakes" {
  expect outcomes("town,cp\nJuarez,32000\nBenito Juarez,3100\nTuxpan,x\n")
    == ["08037", "09014", "tie: 3 places fit equally well"]
}

test "a place's own postal codes separate places in one state" {
  expect outcomes("town,cp\nTuxtla,29000\nTuxtla,30870\nTuxtla,30500\n")
    == ["07101", "07102", "tie: 2 places fit equally well"]
  expect tagged("town,cp\nTuxtla,29000\n").contains("Tuxtla Gutierrez (Chiapas); postal code")
}

test "a stated state outranks a postal code" {
  expect tagged("town,state,cp\nJuarez,NL,32000\n")
    .contains("19031,exact: Juarez (Nuevo Leon); stated state; postal code disagrees")
}

test "without a state, a postal code that fits no candidate leaves the row to a reporter" {
  expect tagged("town,cp\nTepic,83000\n")
    .contains("Tepic,83000,,no match: the postal code is in Sonora,18017 Tepic (Nayarit)")
}

// Each state's INEGI number and usual abbreviation, and a postal code in its capital.
const capitals = """
  01 Ags. 20000, 02 B.C. 21000, 03 B.C.S. 23000, 04 Camp. 24000, 05 Coah. 25000, 06 Col. 28000,
  07 Chis. 29000, 08 Chih. 31000, 09 CDMX 06000, 10 Dgo. 34000, 11 Gto. 36000, 12 Gro. 39000,
  13 Hgo. 42000, 14 Jal. 44100, 15 Méx. 50000, 16 Mich. 58000, 17 Mor. 62000, 18 Nay. 63000,
  19 N.L. 64000, 20 Oax. 68000, 21 Pue. 72000, 22 Qro. 76000, 23 Q.Roo 77000, 24 S.L.P. 78000,
  25 Sin. 80000, 26 Son. 83000, 27 Tab. 86000, 28 Tamps. 87000, 29 Tlax. 90000, 30 Ver. 91000,
  31 Yuc. 97000, 32 Zac. 98000
  """

test "a state's number, its abbreviation and its capital's postal code agree" {
  for capital in capitals.split(',') {
    [number, short, code] = capital.words().list() else panic("it has three words")
    state = states.read(number) else panic("it's a state")
    expect states.read(short) == state
    expect read(code) is some(postal_code) and state_of(postal_code) == state
  }
}

test "a reason says when an alias matched, and when a postal code helped or disagreed" {
  input = """
    municipio,estado,cp
    Neza,,
    Kankun,,
    Tuxtla,,29000
    Benito Juárez,,3100
    Tonalá,Jalisco,30500
    Tepic,,45400
    Tepic,,99999
    """
  expect tagged_rows(input, full_list) == [
    "Neza,,,15058,exact alias: Nezahualcoyotl (Estado de Mexico),",
    "Kankun,,,23005,misspelled alias: Benito Juarez (Quintana Roo),",
    "Tuxtla,,29000,07101,shortened: Tuxtla Gutierrez (Chiapas); postal code,",
    "Benito Juárez,,3100,09014,exact: Benito Juarez (Ciudad de Mexico); postal code,",
    "Tonalá,Jalisco,30500,14101,exact: Tonala (Jalisco); stated state; postal code disagrees,",
    "Tepic,,45400,,no match: the postal code is in Jalisco,18017 Tepic (Nayarit)",
    "Tepic,,99999,18017,exact: Tepic (Nayarit),",
  ]
}
