import ./samples { tagged_rows }

fn found(header: Str, chosen: List<(Role, Text)> = []) -> Text {
  columns = Columns(header.split(',').map(name => copy name), Map.of_pairs(chosen)) catch e {
    return e.message
  }

  Role.all.filter_map(role => columns.position(role).map(at => "{role.name}={at}")).join(" ")
}

test "columns are found by the words in their headers" {
  expect found("Entidad federativa,NOM_MUN,Año,total") == "town=1 state=0 date=2"
  expect found("fecha_hechos,Municipio y estado") == "town=1 date=0"
  expect found("town,{each("C.P.", "Código postal")}") == "town=0 postal=1"
  expect found("nombre") == "town=0"
}

test "an option names a column, or turns one off" {
  expect found("Dónde,municipio", [(:town, "donde")]) == "town=0"
  expect found("town,estado civil", [(:state, "")]) == "town=0"
  expect found("town,lugar_edo", [(:state, "lugar_edo")]) == "town=0 state=1"
}

test "a header that leaves a doubt is refused" {
  expect found("town,fecha,year")
    == "the date could be in \"fecha\" or \"year\"; choose with --date"
  expect found("a,b") == "can't tell which column has the towns; name it with --town"
  expect found("town", [(:date, "when")]) == "--date: the table has no column \"when\""
  expect found("town,place_code") == "the table already has a column \"place_code\""
}

test "a header may be a plural, or have its words run together" {
  input = """
    Estados,NomMun,FechaHechos,Años,Localidades
    Chiapas,Tonila,2019,34,1
    Baja California,San Quintín,2019-05-01,20,2
    Baja California,San Quintín,2021-05-01,20,2
    """
  expect tagged_rows(input) == [
    "Chiapas,Tonila,2019,34,1,07097,misspelled: Tonala (Chiapas); stated state,",
    "Baja California,San Quintín,2019-05-01,20,2,,too early: 02006 San Quintin (Baja California) was founded 2020-02-27,",
    "Baja California,San Quintín,2021-05-01,20,2,02006,exact: San Quintin (Baja California); stated state,",
  ]
}

test "a state and a date count under such headers" {
  expect tagged_rows("Estados,Municipio,FechaHechos\nChiapas,Tonila,2019\n")
    == ["Chiapas,Tonila,2019,07097,misspelled: Tonala (Chiapas); stated state,"]
}

table Noun     | role: Role | singular: Str  | plural: Str {
  municipio    | :town      | "Municipio"    | "Municipios"
  mun          | :town      | "Mun"          | "Muns"
  mpio         | :town      | "Mpio"         | "Mpios"
  alcaldia     | :town      | "Alcaldía"     | "Alcaldías"
  localidad    | :town      | "Localidad"    | "Localidades"
  lugar        | :town      | "Lugar"        | "Lugares"
  ciudad       | :town      | "Ciudad"       | "Ciudades"
  municipality | :town      | "Municipality" | "Municipalities"
  town         | :town      | "Town"         | "Towns"
  place        | :town      | "Place"        | "Places"
  city         | :town      | "City"         | "Cities"
  estado       | :state     | "Estado"       | "Estados"
  edo          | :state     | "Edo"          | "Edos"
  entidad      | :state     | "Entidad"      | "Entidades"
  ent          | :state     | "Ent"          | "Ents"
  state        | :state     | "State"        | "States"
  fecha        | :date      | "Fecha"        | "Fechas"
  date         | :date      | "Date"         | "Dates"
  ano          | :date      | "Año"          | "Años"
  anio         | :date      | "Anio"         | "Anios"
  year         | :date      | "Year"         | "Years"
  postal       | :postal    | "Postal"       | "Postales"
  cp           | :postal    | "Cp"           | "Cps"
  zip          | :postal    | "Zip"          | "Zips"
  postcode     | :postal    | "Postcode"     | "Postcodes"
}

table Frame   | before: Str      | after: Str {
  alone       | ""               | ""
  spaced      | "nombre de "     | " 2020"
  underscored | "NOM_"           | "_hechos"
  camel       | "nom"            | "Hechos"
  accented    | "Ocurrió"        | "Última"
  decomposed  | "Ocurrio\u{301}" | "U\u{301}ltima"
}

data Heading { noun: Noun, is_plural: Bool, frame: Frame }

fn Heading.text(self) -> Text {
  "{@frame.before}{if @is_plural { @noun.plural } else { @noun.singular }}{@frame.after}"
}

// Checks that each role goes to its one singular, or else its one plural, and that two are refused.
fn check_header(header: [Heading]) {
  given = found("{header.map(one => one.text()).join(",")},casos")
  var expected = List<Text>()
  for role in Role.all {
    suited = header.filter(one => {
      one.noun.role == role and not (one.is_plural and one.noun is :ano | :anio | :year)
    })

    best = suited.filter(one => not one.is_plural or suited.all(other => other.is_plural))
    if best.size > 1 {
      expect given.contains(" could be in ")
      return
    }

    if best.first() is some(one) and header.find(one) is some(at) {
      expected.push("{role.name}={at}")
    }
  }

  if expected.any(text => text.starts_with("town")) {
    expect given == expected.join(" ")
  } else {
    expect given.starts_with("can't tell")
  }
}

test "every word for a role counts, in either number and however it's joined to others" {
  towns = Heading { noun: :town, is_plural: true, frame: :alone }
  for noun in Noun.all {
    for frame in Frame.all {
      for is_plural in [false, true] { check_header([towns, Heading { noun, is_plural, frame }]) }
    }
  }
}

test "a singular outranks a plural, and two of a kind are refused" (header: [Heading; 4]) {
  check_header(header)
}

test "a plural takes no column from another role, unless it has the only towns" {
  expect found("town,Fecha de los estados") == "town=0 date=1"
  expect found("Municipios del estado,casos") == "town=0"
}

test "a word with a capital inside it still counts" {
  expect found("town,{each("PostCode", "domicilioC.P.")}") == "town=0 postal=1"
}
