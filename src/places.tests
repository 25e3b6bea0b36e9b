import ./samples { outcomes, sample_places }

fn refusal(rows: Str) -> Text {
  _ = load("code,name,state,founded\n{rows}") catch e { return e.message }
  "accepted"
}

test "reads names, aliases and founding dates" {
  place = sample_places().first_where(place => place.code == "15058") else panic("it's listed")
  expect place.name == "Nezahualcóyotl" and place.state == :mexico
  expect place.aliases == ["Neza", "Ciudad Neza"]
  expect place.founded?.label() == "1963-04-23"
}

test "reads a list as Excel saves it" {
  file = concat(["Name;Code;Notes;State;Founded\r\nTorre", [0xf3], "n;05035;x;Coah.;\r\n;;;;\r\n"])
  expect load(file) == [Place { code: "05035", name: "Torreón", state: :coahuila }]
  expect load("\u{feff}code,name,state,founded\n1,Naco,Son,\n").size == 1
}

test "a mistake refuses the list, and says where" {
  expect refusal("") == "there are no places"
  expect refusal("1,Naco,Arizona,") == "line 2: state \"Arizona\" isn't a Mexican state"
  expect refusal("1,?,Son,") == "line 2: name \"?\" is empty"
  expect refusal("{each("", "=1", "-1")},Naco,Son,").contains("has to be letters")
  expect refusal("1,Naco,Son,{each("1937?-38", "5/3/37")}").contains("isn't a date")
  expect refusal("1,Naco,Son,\n1,Altar,Son,").starts_with("line 3: code \"1\" is also on line 2")
  expect load("code,name,state,founded,postal_codes\n1,Naco,Son,,841\n") fails BadList { .. }
  expect refusal("1,Naco").contains("line 2")
  expect load("code,name,state,fundado\n") fails BadList {
    message: "there's no column \"founded\"",
  }
}

test "a row in Latin-1 doesn't garble the rows in UTF-8" {
  in_utf8 = "code,name,state,founded\n08025,Gómez Farías,Chihuahua,\n11020,León,Guanajuato,\n"
  file = concat([in_utf8, "14079,G", [0xf3], "mez Far", [0xed], "as,Jalisco,\n"])
  expect outcomes("municipio\nGómez Farías\nLeón\n", load(file))
    == ["tie: 2 places fit equally well", "11020"]
}

// In Latin-1, the accent and the sign after it in each of the last three would pass for UTF-8.
table Name | text: Str {
  plain    | "Naco"
  accents  | "Gómez Farías"
  adjacent | "Güémez"
  capitals | "ÁLVARO OBREGÓN"
  lines    | "Peñón\nBlanco"
  spaced   | "MULEGÉ\u{a0}"
  padded   | "Tonalá\u{a0}\u{a0}"
  quoted   | "El «CUENCAMÉ»"
}

data Row { name: Name, alias: Name, is_latin1: Bool }

fn latin1(text: Str) -> List<u8> { text.char_list().map(char => u8(Int(char))) }

test "a list is the same whichever of its rows are in Latin-1" (
  rows: [Row; 4],
  is_header_latin1: Bool,
) {
  ending = each("\n", "\r\n")
  header = "\"población\",code,name,state,founded,aliases{ending}"
  var file = concat([
    each("", "\u{feff}"),
    if is_header_latin1 { latin1(header) } else { copy header.bytes },
  ])
  var expected = List<Place>()
  for code, row in rows {
    (name, alias) = (row.name.text, row.alias.text)
    line = ",{code},\"{name}\",Nuevo León,,\"{alias}\"{ending}"
    file.extend(if row.is_latin1 { latin1(line) } else { copy line.bytes })
    expected.push(Place { code: "{code}", name, state: :nuevo_leon, aliases: [alias] })
  }

  expect load(file) == expected
}
