// Official tables, which have totals and section letters among their towns.
import ./places
import ./samples

const list_file = """
  code,name,state,founded
  02006,San Quintín,Baja California,2020-02-27
  05013,Hidalgo,Coahuila,
  05030,Saltillo,Coahuila,
  07027,Chiapa de Corzo,Chiapas,
  07048,Juárez,Chiapas,
  07065,Palenque,Chiapas,
  07097,Tonalá,Chiapas,
  08019,Chihuahua,Chihuahua,
  08037,Juárez,Chihuahua,
  09005,Gustavo A. Madero,CDMX,
  14101,Tonalá,Jalisco,
  18017,Tepic,Nayarit,
  20067,Oaxaca de Juárez,Oaxaca,
  20482,Santiago Pinotepa Nacional,Oaxaca,
  23001,Cozumel,Quintana Roo,
  31060,Quintana Roo,Yucatán,
  """

// Returns the output's lines, without the header.
fn rows(input: Str) -> List<Text> {
  output = samples.tagged(input, places.load(list_file)).utf8_lossy()
  output.lines()[1..].map(line => copy line)
}

test "a state's total isn't a misspelling of one of its towns" {
  expect rows("entidad,municipio,casos\nChiapas,Chiapas,120\nChiapas,Chiapa,3\nOaxaca,Oaxaca,2\n")
    == [
      "Chiapas,Chiapas,120,,no match: not in Chiapas; stated state,07027 Chiapa de Corzo (Chiapas)",
      "Chiapas,Chiapa,3,07027,shortened: Chiapa de Corzo (Chiapas); stated state,",
      "Oaxaca,Oaxaca,2,20067,shortened: Oaxaca de Juarez (Oaxaca); stated state,",
    ]
  expect rows("municipio,casos\nCHIAPAS,120\n")[0].starts_with("CHIAPAS,120,,")
}

test "the national total and a section's letter are no towns" {
  expect rows("municipio,casos\nNacional,900\nA,\nPinotepa Nacional,5\n") == [
    "Nacional,900,,no town,",
    "A,,,no town,",
    "Pinotepa Nacional,5,20482,shortened: Santiago Pinotepa Nacional (Oaxaca),",
  ]
  expect rows("entidad,municipio,casos\nOaxaca,nacional,5\nCDMX,a,1\n")
    == ["Oaxaca,nacional,5,,no town,", "CDMX,a,1,,no town,"]
}
