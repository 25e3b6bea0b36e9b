import ./samples { full_list, outcomes, tagged, tagged_rows }

test "a state column separates namesakes, and outranks a closer spelling" {
  expect outcomes("town,state\nJuarez,Chih.\nJuarez,19\nTonila,Chiapas\nTonila,\nTepic,Sonora\n")
    == ["08037", "19031", "07097", "14103", "no match: not in Sonora; stated state"]
}

test "a state that can't be read isn't ignored" {
  expect outcomes("town,state\nTepic,Texas\nTepic,N/D\n") == ["no state: unreadable state", "18017"]
}

test "a date column rules out younger places" {
  found = outcomes(
    "town,fecha\nEmiliano Zapata,3/1/2005\nSan Quintin,s/f\nSan Quintin,ayer\nTepic,ayer\n"
  )
  expect found.map(text => text.cut(':').0) == ["17008", "02006", "unreadable date", "18017"]
}

test "short and long rows go through with the tag in its columns" {
  expect tagged("town,n\nTepic\nTepic,1,\nTepic, Nay.,1\n").utf8_lossy().lines()[1..] == [
    "Tepic,,18017,exact: Tepic (Nayarit),",
    "Tepic,1,18017,exact: Tepic (Nayarit),,",
    "Tepic, Nay.,,too many fields,,1",
  ]
}

test "a Latin-1 table stays in Latin-1" {
  row = concat(["Torre", [0xf3], "n"])
  expect tagged(concat(["town\n", row]))
    .ends_with(concat([row, ",05035,exact: Torreon (Coahuila),\n"]))
}

test "a whole number may end in .0" {
  expect outcomes("town,state,year,cp\nTuxtla,7.0,,29000.0\nEmiliano Zapata,,2005.0,\n")
    == ["07101", "17008"]
}

test "a date that's only a bound doesn't show that a place existed" {
  expect outcomes("town,fecha\nSan Quintin,{each("<2021", "antes de 2021")}\n")[0]
    .starts_with("unreadable date")
}

test "a row's date is compared with the founding day, however it's written" {
  input = """
    municipio,fecha
    San Quintín,27 de febrero de 2020
    San Quintín,2020-02-26T23:59
    San Quintín,05/03/21
    San Quintín,05/03/19
    San Quintín,01/15/2015
    San Quintín,s/f
    Tepic,ayer
    """
  expect tagged_rows(input, full_list) == [
    "San Quintín,27 de febrero de 2020,02006,exact: San Quintin (Baja California),",
    "San Quintín,2020-02-26T23:59,,too early: 02006 San Quintin (Baja California) was founded 2020-02-27,",
    "San Quintín,05/03/21,,vague date: 02006 San Quintin (Baja California) was founded 2020-02-27,02006 San Quintin (Baja California)",
    "San Quintín,05/03/19,,too early: 02006 San Quintin (Baja California) was founded 2020-02-27,",
    "San Quintín,01/15/2015,,unreadable date: 02006 San Quintin (Baja California) was founded 2020-02-27,02006 San Quintin (Baja California)",
    "San Quintín,s/f,02006,exact: San Quintin (Baja California),",
    "Tepic,ayer,18017,exact: Tepic (Nayarit),",
  ]
}
