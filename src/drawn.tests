// A list of places and a table, both drawn from so few names, states and dates that they collide.
import csv
import ./dates
import ./judge { Settings }
import ./places
import ./samples

// A place's own postal codes run from `zone` and 000 to `zone` and 099.
pub table Region | title: Str | short: Str | zone: Str {
  coahuila       | "Coahuila" | "Coah."    | "25"
  hidalgo        | "Hidalgo"  | "Hgo."     | "42"
  sonora         | "Sonora"   | "SON"      | "83"
}

// A name or an alias on the list.
pub table Listed | text: Str {
  tonala         | "Tonala"
  tonila         | "Tonila"
  hidalgo        | "Hidalgo"
  la_tonala      | "La Tonala"
  tonala_chico   | "Tonala Chico"
  miguel_hidalgo | "Miguel Hidalgo"
  tonala_de_leon | "Tonala de Leon"
}

// A date, with the first and the last day that it may stand for.
pub table Founding | text: Str    | first: Int | last: Int {
  always           | ""           | 0          | 0
  day              | "2000-06-15" | 2000_06_15 | 2000_06_15
  year             | "2000"       | 2000_01_01 | 2000_12_31
  recent           | "2010-02"    | 2010_02_01 | 2010_02_28
}

// A date that can't be read may be any day, but it may have a latest year.
pub table When | text: Str       | first: Int | last: Int  | latest_year: Int? {
  day_before   | "14/06/2000"    | 2000_06_14 | 2000_06_14 | none
  undated      | ""              | 9999_12_31 | 9999_12_31 | none
  that_day     | "2000-06-15"    | 2000_06_15 | 2000_06_15 | none
  that_year    | "2000.0"        | 2000_01_01 | 2000_12_31 | none
  later        | "enero de 2001" | 2001_01_01 | 2001_01_31 | none
  short_year   | "1/1/05"        | 1905_01_01 | 2005_01_01 | none
  far_ahead    | "9999"          | 9999_01_01 | 9999_12_31 | none
  garbled      | "31/31/31"      | 0          | 9999_12_31 | none
  month_first  | "06/14/2000"    | 0          | 9999_12_31 | 2000
  span         | "1999-2009"     | 0          | 9999_12_31 | 2009
  upper_bound  | "<2000"         | 0          | 9999_12_31 | 1999
  lower_bound  | ">1999"         | 0          | 9999_12_31 | none
}

// What --as-of may say.
pub table TableDate | text: Str    | first: Int | last: Int {
  year              | "2000"       | 2000_01_01 | 2000_12_31
  recent            | "2024"       | 2024_01_01 | 2024_12_31
  day_before        | "14/06/2000" | 2000_06_14 | 2000_06_14
  that_day          | "2000-06-15" | 2000_06_15 | 2000_06_15
  month             | "2001-01"    | 2001_01_01 | 2001_01_31
  early             | "1999"       | 1999_01_01 | 1999_12_31
}

pub data Place {
  name: Listed,
  aliases: [Listed?; 2],
  region: Region,
  founded: Founding,
  has_postal_codes: Bool,
}

// What a town field may hold. `names` is the state that it may stand for.
pub table Written  | text: Str                | names: Region? {
  tonala           | "TONALÁ"                 | none
  hidalgo          | "Hidalgo"                | :hidalgo
  tonela           | "Tonela"                 | none
  coahuila         | "COAHUILA"               | :coahuila
  tonila           | "Tonila"                 | none
  sonora           | "Sonora"                 | :sonora
  hidalgo_capitals | "HIDALGO"                | :hidalgo
  unlisted         | "Los \"Pinos\""          | none
  total_hidalgo    | "Total Hidalgo"          | :hidalgo
  sonora_noted     | "SONORA (72 municipios)" | :sonora
  initial          | "M. Hidalgo"             | :hidalgo
  garbled_heading  | "Edo. de Snra."          | none
  divider          | "Nacional"               | none
  cut_off          | "Tonala de"              | none
  noted            | "Tonila"                 | none
}

// Returns the field without the other words beside a state's name.
pub table bare(written: Written) -> Written {
  :total_hidalgo => :hidalgo
  :sonora_noted  => :sonora
  else           => written
}

pub type Stated = region(Region) | garbled
pub data Postal { region: Region, is_listed: Bool }
pub data Extras { date: When, postal: Postal? }

// A heading is just a row with little in it.
pub data Row {
  town: Written?,
  state: Stated?,
  extras: Extras?,
  after_town: Stated?,
  is_state_left_out: Bool,
}

pub table Mode | option: Str {
  totals       | "--heading-totals"
  plain        | ""
  no_headings  | "--no-headings"
}

// A place's code is its position.
pub data Drawn { places: [Place; 6], rows: List<Row>, mode: Mode, as_of: TableDate? }

pub fn Drawn.list_file(self) -> Text {
  var file = "code,name,state,founded,aliases,postal_codes\n"
  for code, place in @places {
    aliases = place.aliases.filter_map(alias => alias?.text).join("|")
    zone = place.region.zone
    postal_codes = if place.has_postal_codes { "{zone}000-{zone}099" } else { "" }
    file += "{code},{place.name.text},{place.region.title},{place.founded.text},"
    file += "{aliases},{postal_codes}\n"
  }

  file
}

pub fn Drawn.table_file(self) -> Text {
  var file = "municipio,entidad,fecha,cp,casos\n"
  for row in @rows { csv.add_exact_row(edit file, row.cells(), ',') }
  file
}

fn Drawn.settings(self) -> Settings {
  Settings {
    has_headings: @mode is not :no_headings,
    headings_have_totals: @mode is :totals,
    as_of: dates.read(@as_of?.text else ""),
  }
}

pub fn Drawn.options(self) -> Text {
  if @as_of is some(date) { "{@mode.option} --as-of {date.text}" } else { @mode.option }
}

pub fn Drawn.tagged(self, answer_file: Str = samples.no_answers) -> Text {
  samples.tagged(@table_file(), places.load(@list_file()), @settings(), answer_file).utf8_lossy()
}

pub fn Drawn.questions(self, answer_file: Str = samples.no_answers) -> Text {
  samples.questions_of(@table_file(), @list_file(), @settings(), answer_file)
}

// Many rows leave their state out, so that the headings matter.
pub fn Row.in_state_column(self) -> Stated? {
  if @is_state_left_out and @town is not none { none } else { @state }
}

pub fn Row.state_after_town(self) -> Stated? {
  if @is_state_left_out or @town is none | some(:divider) { none } else { @after_town }
}

pub fn Row.date(self) -> When { @extras?.date else :undated }

pub fn Row.postal(self) -> Postal? { (try @extras).postal }

pub fn Row.cells(self) -> List<Text> {
  var town = copy @town?.text else ""
  if @state_after_town() is some(:region(region)) { town += ", {region.short}" }
  if @state_after_town() is some(:garbled) { town += ", Chi." }
  if @town is some(:noted) { town += " c/" }
  state = match @in_state_column() {
    some(:region(region)) => region.title
    some(:garbled) => "Texas"
    none => ""
  }

  postal = @postal().map(code => "{code.region.zone}{if code.is_listed { "050" } else { "500" }}")
  [town, state, @date().text, postal else "", if @extras is none { "" } else { "1,234\n" }]
}
