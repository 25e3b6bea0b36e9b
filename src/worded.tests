// Headings and totals that have other words beside the state's name.
import ./judge { Settings }
import ./samples { tagged_rows }

test "a heading may have other words" {
  input = """
    municipio,casos
    JALISCO,
    Tonalá,1
    Municipios de Chiapas,
    Tonalá,2
    CHIHUAHUA (67 municipios),
    Juárez,3
    "Jalisco, México",
    Tonalá,4
    Chiapas 2020,
    Tonila,5
    "Morelos, México",
    Chihuahua (Chih.),
    Tonalá,6
    """
  expect tagged_rows(input) == [
    "JALISCO,,,heading: Jalisco,",
    "Tonalá,1,14101,exact: Tonala (Jalisco); state heading,",
    "Municipios de Chiapas,,,heading: Chiapas,",
    "Tonalá,2,07097,exact: Tonala (Chiapas); state heading,",
    "CHIHUAHUA (67 municipios),,,heading: Chihuahua,",
    "Juárez,3,08037,exact: Juarez (Chihuahua); state heading,",
    "\"Jalisco, México\",,,heading: Jalisco,",
    "Tonalá,4,14101,exact: Tonala (Jalisco); state heading,",
    "Chiapas 2020,,,heading: Chiapas,",
    "Tonila,5,07097,misspelled: Tonala (Chiapas); state heading,",
    "\"Morelos, México\",,15056,exact: Morelos (Estado de Mexico); stated state,",
    "Chihuahua (Chih.),,08019,exact: Chihuahua (Chihuahua); stated state,",
    "Tonalá,6,07097,exact: Tonala (Chiapas); state heading,",
  ]
}

test "a total with other words is marked, and never gets a code" {
  input = """
    municipio,casos
    Total Chihuahua,7
    JALISCO,
    Tonalá,3
    Total Chiapas,5
    Tonalá,5
    """
  expect tagged_rows(input) == [
    "Total Chihuahua,7,,heading or town: Chihuahua,08019 Chihuahua (Chihuahua)",
    "JALISCO,,,heading: Jalisco,",
    "Tonalá,3,14101,exact: Tonala (Jalisco); state heading,",
    "Total Chiapas,5,,heading or town: Chiapas,",
    "Tonalá,5,,tie: 2 places fit equally well,07097 Tonala (Chiapas) | 14101 Tonala (Jalisco)",
  ]
}

test "with the option, a total with other words is a heading" {
  input = """
    municipio,casos
    Total Jalisco,3
    Tonalá,3
    Total Chiapas,5
    Tonalá,5
    """
  expect tagged_rows(input, settings: Settings { headings_have_totals: true }) == [
    "Total Jalisco,3,,heading: Jalisco,",
    "Tonalá,3,14101,exact: Tonala (Jalisco); state heading,",
    "Total Chiapas,5,,heading: Chiapas,",
    "Tonalá,5,07097,exact: Tonala (Chiapas); state heading,",
  ]
}
