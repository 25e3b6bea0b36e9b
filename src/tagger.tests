import ./samples { sample_places }

fn line(text: Str) -> Record {
  Record { cells: [copy text.bytes], separator: ',', ending: :lf }
}

// The claims take this limit from the code, and README.md gives its value.
test "a tied row with no neighbors waits for 10,000 more rows" {
  var out = List<u8>()
  var tagger = Tagger.start(Index(sample_places()), line("town"), Settings {}, edit out)
  out.clear()
  tagger.add(line("Juarez"), edit out)
  for _ in 1..10_000 { tagger.add(line(""), edit out) }
  expect out.is_empty()
  tagger.add(line(""), edit out)
  expect out.starts_with("Juarez,,tie") and out.count(byte => byte == '\n') == 10_001
}
