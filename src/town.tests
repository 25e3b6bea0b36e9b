import ./samples { full_list, outcomes, sample_places, tagged_rows }

fn stated(text: Str) -> State? {
  read(text, Index(sample_places())).state_after.stated_state()
}

test "a state may follow the town" {
  text = each(
    "Juárez, Chih.",
    "Juarez (Chihuhua)",
    "JUAREZ CHIH",
    "Cd. Juárez-Chihuahua",
    "Juárez, Chih., México",
  )
  expect outcomes("town\n\"{text}\"\n") == ["08037"]
}

expect stated("Benito Juárez, México, D.F.") == :mexico_city
expect stated("Neza Estado de México") == :mexico
expect stated("Loreto Baja California Sur") == :baja_california_sur
expect stated("Hidalgo, Coah.") == :coahuila

test "a name that ends like a state keeps its last word" {
  expect stated(each("Puerto Morelos", "Puerto Mor.", "Ecatepec de Morelos", "Ecatepec Morelos"))
    is none
  expect stated(each("Emiliano Zapata Morelos", "Ecatepec, Morelos")) == :morelos
}

test "a state after the town outranks a closer spelling elsewhere" {
  expect outcomes("town\nTonila Chis.\nTepic Sonora\n")
    == ["07097", "no match: not in Sonora; stated state"]
}

test "two stated states have to agree" {
  expect outcomes("town,state\nJuarez NL,Nuevo León\nJuarez NL,Coahuila\n")
    == ["19031", "no state: conflicting states"]
}

test "a state's name isn't a misspelled town" {
  expect outcomes("town,n\nJalisco,1\nJalisco Nay.,1\nOaxaca,1\n")
    == ["heading or town: Jalisco", "18008", "20067"]
}

test "a last word that may be a surname doesn't overrule a heading" {
  expect outcomes("town\nSONORA\nTula Hidalgo\nTula Hgo.\nTula (Hidalgo)\n")[1..]
    == ["no state: conflicting states", "13076", "13076"]
  expect outcomes("town\nTula Hidalgo\n") == ["13076"]
}

test "a misspelled name that ends like the row's state doesn't take the row out of that state" {
  expect outcomes("town\n{each("Ocotepec Morelos", "Ocotepec Mor.")}\n")
    == ["no match: not in Morelos; stated state"]
}

test "a misspelled name may end like a state if the state column or the heading has another" {
  expect outcomes("town,state\nAcatepec Morelos,Edomex\n") == ["15033"]
  expect outcomes("town\nEDOMEX\nAcatepec Morelos\n")[1] == "15033"
}

// No two of these sound alike, and the first three are within a typo or two of each other.
table Stem | text: Str {
  ecatepec | "Ecatepec"
  ocotepec | "Ocotepec"
  acatepec | "Acatepec"
  miguel   | "Miguel"
}

table Region | state: State | short: Str {
  morelos    | :morelos     | "Mor."
  hidalgo    | :hidalgo     | "Hgo."
  tlaxcala   | :tlaxcala    | "Tlax"
}

// A place that may be named after a state, whichever one it's in.
data Namesake { stem: Stem, named_after: Region?, has_de: Bool, region: Region }

fn Namesake.name(self) -> Text {
  honored = @named_after else return @stem.text
  "{@stem.text} {if @has_de { "de " } else { "" }}{honored.state.title}"
}

// Returns the row's place. `above` is the heading over it.
fn place_of(text: Str, above: Region?, drawn: [Namesake]) -> Namesake? {
  listed = List.filled_by(drawn.size, at => {
    Place { code: "{at}", name: drawn[at].name(), state: drawn[at].region.state }
  })

  heading = if above is some(region) { "Estado de {region.state.title}" } else { "" }
  outcome = outcomes("town\n{heading}\n{text}\n", listed).last() else panic("it has a row")
  drawn[try outcome.to_int()]
}

test "only a name that's spelled right, or a heading, takes a row out of the state that it ends in" (
  drawn: [Namesake; 4],
  stem: Stem,
  ending: Region,
  is_short: Bool,
  above: Region?,
) {
  text = "{stem.text} {if is_short { ending.short } else { ending.state.title }}"
  place = place_of(text, above, drawn) else return
  expect place.region == ending
    or place.region == above
    or (place.stem == stem and place.named_after == ending)
}

test "a shortened name keeps a last word that's a state's, as the whole name would" {
  name = "Dolores Hidalgo Cuna de la Independencia Nacional"
  listed = [Place { code: "11014", name, state: :guanajuato }]
  expect outcomes("town,state\nDolores Hidalgo,Gto.\nDolores Hgo.,\n", listed) == ["11014", "11014"]
}

test "a name that's cut off after a state's name, wherever that is in it, finds its place" (
  place: Namesake,
) {
  honored = place.named_after else return
  name = "{place.name()}{each("", " Cuna de la Independencia", " Viejo")}"
  listed = [Place { code: "1", name, state: place.region.state }]
  text = "{place.stem.text} {each(honored.state.title, honored.short)}"
  expect outcomes("town,state\n{text},\n{text},{place.region.short}\n", listed) == ["1", "1"]
}

test "a town that's called a pueblo isn't in Puebla" {
  listed = sample_places() + [Place { code: "21003", name: "Acatlán", state: :puebla }]
  expect outcomes("town\nEstado de Hidalgo\nAcatlán (pueblo)\n", listed)[1]
    == "no match: not in Hidalgo; state heading"
}

// INEGI's and the post office's kinds of settlement, and the usual remarks on one.
const kinds = """
  aldea ampliacion barrio cabecera campamento campo canton capital caserio centro ciudad colonia
  comunidad condominio congregacion delegacion ejido estacion finca fraccionamiento granja hacienda
  localidad municipio paraje poblado pueblo puerto rancheria rancho region rural sector urbano villa
  zona
  """

test "no word for a kind of place is taken for the state after a town" {
  index = Index(sample_places())
  for kind in kinds.words() {
    for text in ["Acatlán ({kind})", "Acatlán, {kind}", "Acatlán {kind}"] {
      expect read(text, index).state_after.stated_state() is none
    }

    // "Ciudad" begins a state's name.
    in_mexico = read("Acatlán, {kind}, Méx.", index)
    expect if kind == "ciudad" {
      in_mexico.state_after is :unreadable
    } else {
      in_mexico.state_after.stated_state() == :mexico
    }
  }
}

test "the start of a state's name after a town is a state that can't be read" {
  input = """
    municipio,casos
    "Tuxtla, Chi.",1
    Tuxtla (Ch.),2
    "Tuxtla, Chis.",3
    "Tuxtla, Gtz.",4
    Tuxtla Chi.,5
    """
  expect tagged_rows(input) == [
    "\"Tuxtla, Chi.\",1,,no state: unreadable state,07101 Tuxtla Gutierrez (Chiapas) | 07102 Tuxtla Chico (Chiapas)",
    "Tuxtla (Ch.),2,,no state: unreadable state,07101 Tuxtla Gutierrez (Chiapas) | 07102 Tuxtla Chico (Chiapas)",
    "\"Tuxtla, Chis.\",3,,tie: 2 places fit equally well,07101 Tuxtla Gutierrez (Chiapas) | 07102 Tuxtla Chico (Chiapas)",
    "\"Tuxtla, Gtz.\",4,07101,abbreviated: Tuxtla Gutierrez (Chiapas),",
    "Tuxtla Chi.,5,07102,abbreviated: Tuxtla Chico (Chiapas),",
  ]
}

test "any start of a state's name gives the same tag after a town as in the state column" {
  title = each(State.all).title
  for size in 2..title.size {
    start = title[..size]

    // In the state column, "Na" says that there's no data. And "Estado, México" is a whole name.
    if start == "Na" { continue }
    country = if start.trim() is "Estado" | "Estado de" | "Ciudad de" { "" } else { ", México" }

    var input = "town,state\nTonala,{start}.\n"
    for text in [
      "Tonala, {start}.",
      "Tonala ({start})",
      "Tonala [{start}]",
      "Tonala, {start}{country}",
    ] {
      input += "\"{text}\",\n"
    }

    // The list has a place that the town and those letters are short for.
    list = "code,name,state,founded\n1,Tonala {start}ote,Sonora,\n2,Tonala,{title},\n"
    given = outcomes(input, places.load(list))
    expect given.all(outcome => outcome == given[0])
  }
}

test "half a state isn't made up for by a heading or the state column" {
  expect outcomes("town,state\nCHIAPAS,\nTonalá (Ch.),\nTonalá (Ch.),Chiapas\nTonalá,\n")[1..]
    == ["no state: unreadable state", "no state: unreadable state", "07097"]
}

test "one letter, or the start of an abbreviation, is part of the name" {
  expect outcomes("town\nTuxtla ({each("G.", "Gt.")})\n") == ["07101"]
}

test "a last word is a state, a surname or part of the name, by the list and the heading" {
  input = """
    municipio,estado,casos
    Ecatepec Morelos,,1
    Tula Hidalgo,,2
    "Tonalá, Jal., México",,3
    Tepic Nay.,Sonora,4
    SONORA,,
    Tula Hidalgo,,5
    Tula Hgo.,,6
    """
  expect tagged_rows(input, full_list) == [
    "Ecatepec Morelos,,1,15033,reworded: Ecatepec de Morelos (Estado de Mexico),",
    "Tula Hidalgo,,2,13076,shortened: Tula de Allende (Hidalgo); stated state,",
    "\"Tonalá, Jal., México\",,3,14101,exact: Tonala (Jalisco); stated state,",
    "Tepic Nay.,Sonora,4,,no state: conflicting states,18017 Tepic (Nayarit)",
    "SONORA,,,,heading: Sonora,",
    "Tula Hidalgo,,5,,no state: conflicting states,13076 Tula de Allende (Hidalgo)",
    "Tula Hgo.,,6,13076,shortened: Tula de Allende (Hidalgo); stated state,",
  ]
}
