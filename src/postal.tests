import ./samples { outcomes, tagged }

expect read("C.P. 44100") == 44_100
expect read("03100") == 3_100 and read("3100") == 3_100
expect read_range("29000 - 29099") == PostalRange { first: 29_000, last: 29_099 }
expect read_range("29099-29000") is none and read_range("29000-") is none

test "what isn't a postal code says nothing" {
  expect read(each("", "0", "00000", "99999", "123", "441000", "4410O")) is none
}

test "every state has postal codes" {
  state = each(State.all)
  expect any prefix in 1..100 { state_of_prefix(prefix) == state }
}

test "a postal code's state separates namesakes" {
  expect outcomes("town,cp\nJuarez,32000\nBenito Juarez,3100\nTuxpan,x\n")
    == ["08037", "09014", "tie: 3 places fit equally well"]
}

test "a place's own postal codes separate places in one state" {
  expect outcomes("town,cp\nTuxtla,29000\nTuxtla,30870\nTuxtla,30500\n")
    == ["07101", "07102", "tie: 2 places fit equally well"]
  expect tagged("town,cp\nTuxtla,29000\n").contains("Tuxtla Gutierrez (Chiapas); postal code")
}

test "a stated state outranks a postal code" {
  expect tagged("town,state,cp\nJuarez,NL,32000\n")
    .contains("19031,exact: Juarez (Nuevo Leon); stated state; postal code disagrees")
}

test "without a state, a postal code that fits no candidate leaves the row to a reporter" {
  expect tagged("town,cp\nTepic,83000\n")
    .contains("Tepic,83000,,no match: the postal code is in Sonora,18017 Tepic (Nayarit)")
}
