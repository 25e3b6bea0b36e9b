import ./samples { sample_places }
import ./search { Index }
import ./contest { Contest, Facts }
import ./words

// Reads anchors such as "chih delicias, coah saltillo".
fn anchors(text: Str) -> List<Anchor> {
  text.split(',').filter(item => not item.is_blank()).map(item => {
    (state, name) = item.trim().cut(' ')
    key = name else ""
    Anchor {
      state: states.read(state) else panic("it's a state"),
      sort_key: key,
      as_written: Spellings { first: key, last: key },
    }
  })
}

fn choice(before: Str, town: Str, after: Str, is_grouped_by_state: Bool = true) -> Text {
  finalists = Contest(Index(sample_places()).candidates(words.split(town)), Facts {}).finalists
  around = Surroundings { before: anchors(before), after: anchors(after), is_grouped_by_state }
  (at, clue) = around.choose(finalists, SortKeys(words.split(town))) else return "tie"
  "{finalists[at].place.code} by {clue.label}"
}

test "a row between others of one state is in that state" {
  expect choice("chih ojinaga, chih madera", "Juarez", "chih delicias")
    == "08037 by neighboring rows"
  expect choice("chih ojinaga, chih madera", "Juarez", "") == "tie"
  expect choice("coah torreon, chih madera", "Juarez", "chih delicias") == "tie"
  expect choice("son naco", "Juarez", "son altar") == "tie"
  expect choice("chis tonala", "Tuxtla", "chis palenque") == "tie"
}

test "where one state ends and the next begins, the alphabet tells which has the row" {
  expect choice("chis palenque, chis tapachula", "Juarez", "chih madera, chih ojinaga")
    == "08037 by alphabetical order"
  expect choice("chis acala, chis jitotol", "Juarez", "chih ahumada, chih aldama")
    == "07048 by alphabetical order"
  expect choice("chis palenque, chis tapachula", "Juarez", "chih ahumada, chih aldama") == "tie"
  expect choice("chis tapachula, chis palenque", "Juarez", "chih madera, chih ojinaga") == "tie"
}

test "a sorted run carries on to the table's edge" {
  expect choice("", "Juarez", "coah monclova, coah saltillo, coah torreon")
    == "05015 by alphabetical order"
  expect choice("coah monclova, coah saltillo, coah torreon", "Juarez", "") == "tie"
}

test "the alphabet separates different names" {
  expect choice("jal tomatlan, jal tonaya", "Tonela", "jal zapopan")
    == "14103 by alphabetical order"
  expect choice("jal tomatlan, chis tuxtla chico a", "Tuxtla", "jal zapopan")
    == "07101 by alphabetical order"
}

test "a short name that's in order as written says nothing about the long one" {
  expect choice("chis palenque, chis tonala", "Tuxtla", "chis tuxtla chico a") == "tie"
}

test "a national list by name says nothing about a namesake's state" {
  expect choice("nay tepic, coah hidalgo", "Juarez", "chih madera") == "tie"
  expect choice("chih delicias, chih guachochi", "Juarez", "nl monterrey, nay tepic") == "tie"
  expect choice("chih delicias, chih guachochi", "Juarez", "chih madera, chih ojinaga", false)
    == "tie"
}

test "an abbreviation's position only favors a name if it's out of order as it's written" {
  expect choice("jal guadalajara, jal tomatlan", "Tona.", "jal tonala") == "tie"
  expect choice("jal tomatlan, jal tonaya", "Ton.", "jal tuxpan") == "tie"
  expect choice("jal tomatlan, jal tonala z", "Tona.", "jal tuxpan")
    == "14102 by alphabetical order"
}

test "an abbreviation that's in order as it's written may still get its neighbors' state" {
  expect choice("chis palenque, chis tapachula", "Tona.", "chis tuxtla chico")
    == "07097 by alphabetical order"

  // In a list by name, Chiapas has just one of the names that would sort there.
  expect choice("nay acaponeta, chis palenque, chis tapachula", "Ton.", "chis tonala")
    == "07097 by neighboring rows"
}
