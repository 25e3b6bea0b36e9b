import ./samples { tagged_rows }

fn found(header: Str, chosen: List<(Role, Text)> = []) -> Text {
  columns = Columns(header.split(',').map(name => copy name), Map.of_pairs(chosen)) catch e {
    return e.message
  }

  Role.all.filter_map(role => columns.position(role).map(at => "{role.name}={at}")).join(" ")
}

test "columns are found by the words in their headers" {
  expect found("Entidad federativa,NOM_MUN,Año,total") == "town=1 state=0 date=2"
  expect found("fecha_hechos,Municipio y estado") == "town=1 date=0"
  expect found("town,{each("C.P.", "Código postal")}") == "town=0 postal=1"
  expect found("nombre") == "town=0"
}

test "an option names a column, or turns one off" {
  expect found("Dónde,municipio", [(:town, "donde")]) == "town=0"
  expect found("town,estado civil", [(:state, "")]) == "town=0"
  expect found("town,lugar_edo", [(:state, "lugar_edo")]) == "town=0 state=1"
}

test "a header that leaves a doubt is refused" {
  expect found("town,fecha,year")
    == "the date could be in \"fecha\" or \"year\"; choose with --date"
  expect found("a,b") == "can't tell which column has the towns; name it with --town"
  expect found("town", [(:date, "when")]) == "--date: the table has no column \"when\""
  expect found("town,place_code") == "the table already has a column \"place_code\""
}

test "a header may be a plural, or have its words run together" {
  input = """
    Estados,NomMun,FechaHechos,Años,Localidades
    Chiapas,Tonila,2019,34,1
    Baja California,San Quintín,2019-05-01,20,2
    Baja California,San Quintín,2021-05-01,20,2
    """
  expect tagged_rows(input) == [
    "Chiapas,Tonila,2019,34,1,07097,misspelled: Tonala (Chiapas); stated state,",
    "Baja California,San Quintín,2019-05-01,20,2,,too early: 02006 San Quintin (Baja California) was founded 2020-02-27,",
    "Baja California,San Quintín,2021-05-01,20,2,02006,exact: San Quintin (Baja California); stated state,",
  ]
}

test "a state and a date count under such headers" {
  expect tagged_rows("Estados,Municipio,FechaHechos\nChiapas,Tonila,2019\n")
    == ["Chiapas,Tonila,2019,07097,misspelled: Tonala (Chiapas); stated state,"]
}
