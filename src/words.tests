expect key("  PEÑÓN   Blanco, (Dgo.)") == "penon blanco dgo"
expect key("Jua\u{301}rez\u{a0}2") == "juarez 2"
expect split("Gral.Bravo") == [Word { text: "gral", has_dot: true }, Word { text: "bravo" }]
expect says_nothing(" - ") and says_nothing("N/D") and not says_nothing("Naco")
expect to_ascii("Peñón\n Ángel") == "Penon Angel"

test "reads the encodings that tables come in" {
  expect decode("Juárez") == "Juárez"
  expect decode(concat(["Ju", [0xe1], "rez"])) == "Juárez"
  expect decode("JuÃ¡rez") == "Juárez"
  expect decode("SÃO") == "SÃO"
}

test "a file may mix UTF-8 and Latin-1, even in one line" {
  expect decode_mixed(concat(["León|Le", [0xf3], "n|LeÃ³n|SÃO|Wɨxarika|Тепик"]))
    == "León|León|León|SÃO|Wɨxarika|Тепик"
  expect decode_mixed(concat(["JOS", [0xc9, 0x94]])) == "JOSÉ\u{94}"
  expect decode_mixed("LeÃ³n,TepicÂ\u{a0}") == "León,Tepic\u{a0}"
}

// The textbook table of distances between all prefixes.
fn slow_distance(from: [u8], to: [u8]) -> Int {
  var table = List.filled_by(from.size + 1, i => List.filled_by(to.size + 1, j => Int(i + j)))
  for i in 1..=from.size {
    for j in 1..=to.size {
      change = table[i - 1][j - 1] + if from[i - 1] == to[j - 1] { 0 } else { 1 }
      var best = min(change, min(table[i - 1][j], table[i][j - 1]) + 1)
      if i > 1 and j > 1 and from[i - 1] == to[j - 2] and from[i - 2] == to[j - 1] {
        best = min(best, table[i - 2][j - 2] + 1)
      }

      table[i][j] = best
    }
  }

  table[from.size][to.size]
}

type Letter = u8 where 'a' <= it <= 'c'

test "the edit distance is the textbook's" (from: List<Letter>, to: List<Letter>) {
  (left, right) = (from.map(letter => u8(letter)), to.map(letter => u8(letter)))
  expected = slow_distance(left, right)
  for limit in 0..=4 {
    expect edit_distance(left, right, limit) == if expected <= limit { expected } else { none }
  }
}
