import ./samples { prefix_list, sample_places, tagged_rows }

fn found(text: Str) -> Text {
  Index(sample_places())
    .candidates(words.split(text))
    .map(candidate => "{candidate.place.code} {candidate.likeness.label()}")
    .join(", ")
}

fn suggested(text: Str) -> Text? {
  Index(sample_places()).lookalikes(words.split(text)).first()?.name
}

expect found("Tonalá") == "07097 exact, 14101 exact, 14102 misspelled, 14103 misspelled"
expect found("Cancun") == "23005 exact"
expect found("Springfield") == ""

test "a place is found once, by its closest name" {
  expect found("Neza") == "15058 exact"
  expect found("Ciudad Nesa") == "15058 misspelled"
}

test "labels and titles may come before a name" {
  expect found(each("Municipio de Tepic", "Mpio. Tepic")) == "18017 exact"
  expect found("Cd. Delicias") == "08021 reworded"
  expect found("Cd. Juárez").contains("07048 reworded, 08037 exact")
  expect found("Cd. Tlaquepaque") == ""
}

test "lookalikes cover what's too far off to match" {
  expect suggested("Tepc") == "Tepic"
  expect suggested("Tulancin") == "Tulancingo de Bravo"
  expect suggested("Saltillo Centro") == "Saltillo"
  expect suggested("Springfield") is none
}

test "the H. of \"Heroica\" is no misspelling, so it leaves no tie with a name that sounds the same" {
  listed = [
    Place { code: "27009", name: "Jalapa", state: :tabasco },
    Place { code: "30087", name: "Xalapa", state: :veracruz },
  ]
  expect samples.outcomes("town\nH. Xalapa\n", listed) == ["30087"]
}

test "no title makes a name that has none a misspelling, or ranks it below a shortened one" {
  index = Index(sample_places())
  title = each("H.", "Heroica", "Cd.", "Ciudad de", "H. Cd. de", "Mpio. de H.")
  for place in sample_places().filter(place => not place.name.starts_with("Heroica")) {
    own = index.candidates(words.split("{title} {place.name}"))
      .filter(candidate => candidate.place.code == place.code)
    expect own is [only] and only.likeness.label() is "exact" | "reworded"
  }
}

test "a name that's cut off after \"y\" or \"de\" is the one that goes on" {
  input = """
    municipio,estado
    Guadalupe y ,Chihuahua
    Guadalupe y,
    Guadalupe y,Zacatecas
    Atizapán de,México
    Atizapán,México
    Toluca de,México
    """
  expect tagged_rows(input, prefix_list) == [
    "Guadalupe y ,Chihuahua,08029,shortened: Guadalupe y Calvo (Chihuahua); stated state,",
    "Guadalupe y,,08029,shortened: Guadalupe y Calvo (Chihuahua),",
    "Guadalupe y,Zacatecas,32017,reworded: Guadalupe (Zacatecas); stated state,",
    "Atizapán de,México,15013,shortened: Atizapan de Zaragoza (Estado de Mexico); stated state,",
    "Atizapán,México,15012,exact: Atizapan (Estado de Mexico); stated state,",
    "Toluca de,México,15106,reworded: Toluca (Estado de Mexico); stated state,",
  ]
}

// Names that all begin alike. `link` is the word that comes next.
table Ending | text: Str       | link: Str {
  bare       | ""              | ""
  surname    | " Victoria"     | "victoria"
  calvo      | " y Calvo"      | "y"
  ramirez    | " de Ramírez"   | "de"
  reyes      | " de los Reyes" | "de"
  rio        | " del Río"      | "del"
}

data Listed { has_title: Bool, ending: Ending, is_allowed: Bool }

test "however its start is written, a field that's cut off is only a name that goes on from there" (
  drawn: [Listed; 4],
) {
  listed = List.filled_by(drawn.size, at => Place {
    code: "{at}",
    name: "{if drawn[at].has_title { "Heroica " } else { "" }}Guadalupe{drawn[at].ending.text}",
    state: if drawn[at].is_allowed { :sonora } else { :colima },
  })

  for link in ["y", "de"] {
    going_on = listed.filter(place => {
      place.state is :sonora
        and drawn[place.code.to_int() else panic("it's a position")].ending.link == link
    })

    for start in [
      "GUADALUPE", "Gpe.", "Guad.", "Guadalupi", "Mpio. de Guadalupe", "Cd. Guadalupe",
    ] {
      [cut, whole] =
        samples.outcomes("town,state\n{start} {link},Son\n{start},Son\n", listed) else return
      match going_on {
        [] => expect cut == whole
        [only] => expect cut == only.code
        else => expect cut == "tie: {going_on.size} places fit equally well"
      }
    }
  }
}
