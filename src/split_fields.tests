import ./samples { tagged, tagged_rows }
import ./states { State }

test "a state that an unquoted comma split from its town isn't lost when the last field is empty" {
  expect tagged("town,n,note\nTonila, Chis.,2,\n").utf8_lossy().lines()[1]
    == "Tonila, Chis.,2,,too many fields,,"
}

test "a town that's split from its state gets no code, whichever other fields are filled" (
  state: State,
  is_filled: [Bool; 3],
) {
  [id, number, note] = is_filled.map(has_text => if has_text { "1" } else { "" }) else return
  for name in [state.title] + state.other_names() {
    expect tagged("id,town,n,note\n{id},Tepic, {name},{number},{note}\n")
      .contains(",,too many fields,")
  }

  // A trailing comma does no harm, even if the state's own column is next to the town's.
  expect tagged("id,town,n,note\n{id},Tepic,{number},{note},\n").contains(",18017,")
  expect tagged("id,town,state,note\n{id},Tepic,Nay.,{note},\n").contains(",18017,")
}

test "a long row whose date may have been moved gets no code" {
  input = """
    municipio,casos,nota,fecha,obs
    San Quintín,1,200,,2019-05-01,
    San Quintín,7,,2021-05-01,,
    San Quintín,7,,,
    """
  expect tagged_rows(input) == [
    "San Quintín,1,200,,2019-05-01,,too many fields,,",
    "San Quintín,7,,2021-05-01,,02006,exact: San Quintin (Baja California),,",
    "San Quintín,7,,,,02006,exact: San Quintin (Baja California),",
  ]
}

test "a comma that moves an empty field into the state or the date column loses neither" {
  (column, value) = each(("fecha", "2019"), ("estado", "Sonora"))
  empty = each("", " ", "N/D")
  for (header, row) in [
    ("town,n,note,{column},last", "San Quintín,1,200,{empty},{value},"),
    ("n,note,{column},other,town,last", "1,200,{empty},{value},San Quintín,,"),
    ("town,n,a,b,{column},c,d", "San Quintín,1,200,300,{empty},,{value},,"),
  ] {
    expect tagged_rows("{header}\n{row}\n")[0].contains(",,too many fields,")
  }
}

test "a long row is still a heading, and a spare comma on the header lets the others through" {
  input = "CHIAPAS,,,\nTonalá,,1,\n"
  expect tagged_rows("town,fecha,n\n{input}")
    == ["CHIAPAS,,,,heading: Chiapas,,", "Tonalá,,1,,too many fields,,"]
  expect tagged_rows("town,fecha,n,\n{input}")[1].contains(",07097,")
}

test "half a state that's split from its town isn't lost either" {
  expect tagged_rows("town,n,note\nTonila, Chi.,2,\nTonila,Sí,2,\n")
    == ["Tonila, Chi.,2,,too many fields,,", "Tonila,Sí,2,14103,exact: Tonila (Jalisco),,"]
}
