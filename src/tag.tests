import ./samples { sample_places }
import ./search { Index }
import ./states { State }

fn cells(text: Str, facts: Facts = Facts {}, listed: List<Place> = sample_places()) -> List<Text> {
  found = town.read(text, Index(listed))
  basis: Basis = if facts.scope is :anywhere { :nothing } else { :stated }
  tag = Tag(Contest(found.candidates, facts), basis, found)
  tag.texts()
}

fn in_state(state: State) -> Facts { Facts { scope: :within([state]) } }

fn on(date: Str) -> Facts {
  Facts { date: :during(dates.read(date) else panic("it's a date")) }
}

test "a code comes with the place's name and the evidence" {
  expect cells("Torreon") == ["05035", "exact: Torreon (Coahuila)", ""]
  expect cells("Kankun") == ["23005", "misspelled alias: Benito Juarez (Quintana Roo)", ""]
  expect cells("Tuxpan", in_state(:nayarit))[1] == "exact: Tuxpan (Nayarit); stated state"
  expect cells("E. Zapata", on("2000"))[1]
    == "abbreviated: Emiliano Zapata (Morelos); founding date"
}

test "a row without a code says why, and what it might be" {
  expect cells("Tonala")
    == ["", "tie: 2 places fit equally well", "07097 Tonala (Chiapas) | 14101 Tonala (Jalisco)"]
  expect cells("Tepc") == ["", "no match", "18017 Tepic (Nayarit)"]
  expect cells("Springfield") == ["", "no match", ""]
  expect cells("Tepic", in_state(:sonora))
    == ["", "no match: not in Sonora; stated state", "18017 Tepic (Nayarit)"]
}

test "a place that didn't exist yet is named in the reason, and not on the shortlist" {
  founding = "02006 San Quintin (Baja California) was founded 2020-02-27"
  expect cells("San Quintín", on("2019")) == ["", "too early: {founding}", ""]
  expect cells("San Quintín", on("2020"))
    == ["", "vague date: {founding}", "02006 San Quintin (Baja California)"]
}

test "a long shortlist is cut, and says so" {
  namesakes = List.filled_by(12, at => Place { code: "{at}", name: "Zaragoza", state: :puebla })
  expect cells("Zaragoza", listed: namesakes)[2].ends_with("| 9 Zaragoza (Puebla) | and 2 more")
}
