fn likeness(written: Str, listed: Str) -> Likeness? {
  compare(Name(words.split(written)), Name(words.split(listed)))
}

fn verdict(written: Str, listed: Str) -> Text { likeness(written, listed)?.label() else "no" }

test "case, accents, spaces and the usual abbreviations make no difference" {
  expect verdict("PENON BLANCO", "Peñón Blanco") == "exact"
  expect verdict("Aguas Calientes", "Aguascalientes") == "exact"
  expect verdict("Sta. Ma. del Oro", "Santa María del Oro") == "exact"
  expect verdict("General Escobedo", "Gral. Escobedo") == "exact"
  expect verdict("Carmen", "El Carmen") == "reworded"
}

test "an abbreviation matches a name if it says enough to be recognized" {
  expect verdict("B. Juárez", "Benito Juárez") == "abbreviated"
  expect verdict("Tuxtla Gtz", "Tuxtla Gutiérrez") == "abbreviated"
  expect verdict("Mty", "Monterrey") == "abbreviated"
  expect verdict("Dolores Hgo.", "Dolores Hidalgo") == "abbreviated"
  expect verdict("Tlaq.", "San Pedro Tlaquepaque") == "abbreviated"
  expect verdict("SAN CRISTOBAL DE LAS CAS", "San Cristóbal de las Casas") == "abbreviated"
  expect verdict("Tula", "Tulancingo de Bravo") == "no"
  expect verdict("Tula.", "Tuxtla") == "no"
  expect verdict("B. J.", "Benito Juárez") == "no"
}

test "a shortened name needs a word that identifies the place" {
  expect verdict("Acapulco", "Acapulco de Juárez") == "shortened"
  expect verdict("Tlaxiaco", "Heroica Ciudad de Tlaxiaco") == "shortened"
  expect verdict("Juárez", "Acapulco de Juárez") == "no"
  expect verdict(each("San", "de", ""), "San Juan de los Lagos") == "no"
  expect verdict("Chico Tuxtla", "Tuxtla Chico") == "no"
}

test "only a last \"y\" or \"de\" that the listed name has there shows that it's cut off" {
  expect likeness("San Juan de", "San Juan de los Lagos")?.is_cut_off == true
  expect likeness(each("San Juan y", "San Juan de los", "San Juan"), "San Juan de los Lagos")
    == Likeness { is_shortened: true }
  expect likeness("San Juan de", each("San Juan del Río", "San Juan Bautista de Tuxtepec"))
    == Likeness { is_shortened: true }
  expect verdict("Valle de", "Valle de Bravo") == "shortened"
  expect verdict(each("Ciudad de", "de"), "Heroica Ciudad de Tlaxiaco") == "no"
  expect verdict("Juárez de", "Acapulco de Juárez de Álvarez") == "no"
}

test "a misspelling counts its typos, and sounds that are alike are free" {
  expect likeness("Sakatekas", "Zacatecas") == Likeness { typos: 0 }
  expect likeness("Jalapa", "Xalapa") == Likeness { typos: 0 }
  expect likeness("Tecete", "Tecate") == Likeness { typos: 1 }
  expect likeness("Tijauna", "Tijuana") == Likeness { typos: 1 }
  expect likeness("Ju?rez", "Juárez") == Likeness { typos: 1 }
  expect likeness("Guadlajra", "Guadalajara") == Likeness { typos: 2 }
  expect likeness("Ecatepc", "Ecatepec de Morelos") == Likeness { is_shortened: true, typos: 1 }
  expect verdict("Nava", "Naco") == "no" and verdict("Tala", "Tula") == "no"
  expect verdict("San Marcos", "San Carlos") == "no"
}

test "closer spellings rank first" {
  distances = ["El Rosario", "Rosario", "El Ros.", "El Rozario", "El Rosaro"].map(
    written => likeness(written, "El Rosario")?.distance() else panic("they all match")
  )
  expect every at in 0..4 { distances[at] < distances[at + 1] }
}

// Each group is closer than the next, and those in one are equally close. The letters stand for cut
// off, abbreviated, shortened and reworded, and a digit is the number of typos.
const ranking = """
  -, cs csr, r, cas casr, a s, ar sr, as, asr,
  cs0 csr0, 0, r0, cas0 casr0, a0 s0, ar0 sr0, as0, asr0,
  cs1 csr1, 1, asr1, cs2, 2, asr2, cs3
  """

fn coded(code: Str) -> Likeness {
  Likeness {
    is_cut_off: code.has('c'),
    is_abbreviated: code.has('a'),
    is_shortened: code.has('s'),
    is_reworded: code.has('r'),
    typos: code.last_bytes(1).to_int(),
  }
}

test "every mix of differences has its place in the ranking" {
  groups = ranking.split(',').map(group => group.words().map(code => coded(code).distance()))
  for at, group in groups {
    expect group.all(distance => distance == group[0])
    expect at == 0 or groups[at - 1][0] < group[0]
  }
}

test "any name matches itself exactly, and any two can be compared" (one: Text, other: Text) {
  expect verdict(one, one) == "exact"
  _ = verdict(one, other)
}

// These change each other's sounds, even across a space.
table Piece | text: Str {
  c         | "c"
  h         | "h"
  e         | "e"
  l         | "l"
  qu        | "qu"
  ga        | "ga"
  xi        | "xi"
  san       | "san"
  de        | " de "
  dot       | ". "
  space     | " "
}

fn name_of(pieces: [Piece]) -> Name { Name(words.split(pieces.map(piece => piece.text).join(""))) }

test "the shortcut loses no match" (
  start: [Piece; 3],
  one: Piece?,
  other: Piece?,
  end: [Piece; 3],
) {
  written = name_of(start[..] + [one else :space] + end[..])
  listed = name_of(start[..] + [other else :space] + end[..])
  expect compare(written, listed) == compare_in_full(written, listed)
}
