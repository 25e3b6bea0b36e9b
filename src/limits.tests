// The limits that README.md warns of. These codes may be wrong, but the owner has chosen to leave
// them, so a change to one has to change README.md too.
import ./places
import ./samples { brief, outcomes, prefix_list }

test "a title above the header is taken for the header" {
  expect brief("Casos por municipio,\nmunicipio,estado\nTonila,Chiapas\n") == "no match, 14103"
}

test "a header with a word for dates or states gets that role, whatever its column holds" {
  expect brief("municipio,Casos año 2015,edo_civil\nNeza,1354,\nJuárez,,5\n") == "too early, 05015"
}

test "a list's column alias is ignored" {
  listed = places.load("code,name,state,founded,alias\n23005,Benito Juárez,QR,,Cancún\n")
  expect outcomes("town\nCancún\n", listed) == ["no match"]
}

test "a state on a group's first row doesn't reach the rows below" {
  expect brief("state,town\nChiapas,Palenque\n,Tonila\n") == "07065, 14103"
}

test "a postal code outranks an exact name" {
  expect brief("town,state,cp\nTonila,Jalisco,45400\n") == "14101"
}

test "a negative number is read as a postal code or a state" {
  expect brief("town,state,cp\nBenito Juárez,,-9999\nBenito Juárez,-9,\n") == "09014, 09014"
}

test "México after a town is the state" {
  expect outcomes("town\n\"Guadalajara, México\"\n")
    == ["no match: not in Estado de Mexico; stated state"]
}

test "half a state is part of the name, unless it's behind a comma or in brackets" {
  expect brief("town,n\nTuxtla{each("", " -", " /", ";")} Chi.,1\n") == "07102"
}

test "a letter in brackets after a state's name is no mark" {
  expect brief("town,state\nHidalgo (p),Chih.\nHidalgo,Chih.\nHidalgo p/,Chih.\n")
    == "08032, no match, no match"
}

test "a mark before a state in the same field is an initial" {
  expect outcomes("town\n\"Guadalupe c/, Chih.\"\n", places.load(prefix_list)) == ["08029"]
}

test "a field that's cut off at \"del\" goes to the plain name" {
  listed = places.load("code,name,state,founded\n1,San Juan,Son,\n2,San Juan del Río,Qro,\n")
  expect outcomes("town\nSan Juan del\nSan Juan de los\nSan Juan de\n", listed) == ["1", "1", "1"]
}

test "Cd. México and Chihuahua (Chih.) end no heading" {
  expect brief("town,n\nQUINTANA ROO,\nCd. México,\nBenito Juárez,1\n")
    == "heading, no match, 23005"
  expect brief("town,n\nCOAHUILA,\nChihuahua (Chih.),\nJuárez,1\n") == "heading, 08019, 05015"
}

test "Hgo., or a Hidalgo that lacks its figure, becomes a heading" {
  expect brief("town,n\nCOAHUILA,\nHidalgo,\nHgo.,\n") == "heading, 05013, heading"
  expect brief("town,n\nTepic,3\nHidalgo,\nGuadalajara,3\n") == "18017, heading, no match"
}

test "NA beside a heading counts as a total" {
  expect brief("town,n\nCHIHUAHUA,NA\nTepic,1\n") == "08019, 18017"
}
