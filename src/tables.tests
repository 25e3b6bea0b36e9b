// Checks rules 1 to 5 of NOTES.md on whole drawn tables, with no options. model.tests adds the
// options and the answers. The expected codes come from the tables below, and the output is read
// with the csv library, so none of the program's code judges itself.
import csv
import sim
import ./places { Place }
import ./samples { tagged }

const list_file = """
  code,name,state,founded
  son1,Tonala,Sonora,
  son2,Juarez,Sonora,2000-06-15
  son3,Altar,Sonora,
  son4,Naco,Sonora,
  nay1,Tonila,Nayarit,
  nay2,Juarez,Nayarit,
  nay3,Ruiz,Nayarit,2000
  nay4,Zaragoza,Nayarit,
  nay5,Zaragoza,Nayarit,
  """

// The last day on which each young place may have been founded.
table founding_day(code: Str) -> Int {
  "son2" => 2000_06_15
  "nay3" => 2000_12_31
  else   => 0
}

table Name | text: Str       | only_code: Str {
  altar    | "ALTAR"         | "son3"
  juarez   | "Juárez"        | ""
  naco     | "Nako"          | "son4"
  ruiz     | "Ruíz"          | ""
  tonala   | "Tonalá"        | ""
  tonela   | "Tonela"        | ""
  zaragoza | "Zaragoza"      | ""
  unknown  | "Los \"Pinos\"" | ""
}

table Region | text: Str | prefix: Str | postal_code: Str {
  sonora     | "Sonora"  | "son"       | "83000"
  nayarit    | "NAY."    | "nay"       | "63000"
}

table When  | text: Str       | first_day: Int {
  undated   | ""              | 9999_12_31
  before    | "14/06/2000"    | 2000_06_14
  that_day  | "2000-06-15"    | 2000_06_15
  that_year | "2000"          | 2000_01_01
  later     | "enero de 2001" | 2001_01_01
  garbled   | "31/31/31"      | 0
}

data Entry { name: Name, state: Region?, is_state_after_town: Bool, postal: Region?, date: When }
type Line = heading(Region) | entry(Entry)

fn cells_of(line: Line, number: Int) -> List<Text> {
  match line {
    :heading(region) => [region.text, "", "", "", ""]
    :entry(entry) => {
      state = entry.state?.text else ""
      place: List<Text> = if entry.is_state_after_town {
        ["{entry.name.text}, {state}", ""]
      } else {
        [entry.name.text, state]
      }

      place + [copy (entry.postal?.postal_code else ""), copy entry.date.text, "row\n{number}"]
    }
  }
}

test "any table keeps its fields and gets reasons, and no code breaks a state, a date or a tie" (
  lines: List<Line>,
) {
  var input = "town,state,cp,date,note\n"
  for number, line in lines { csv.add_exact_row(edit input, cells_of(line, number), ',') }
  rows = csv.rows(tagged(input, places.load(list_file)).utf8_lossy(), ',')
  expect rows.size == lines.size + 1

  var heading: Region? = none
  for number, line in lines {
    row = rows[number + 1]
    expect row[..5] == cells_of(line, number)
    [code, reason, shortlist] = row[5..] else panic("a row gets three cells")
    expect not reason.is_empty()
    expect code.is_empty() or shortlist.is_empty()

    match line {
      :heading(region) => {
        expect code.is_empty()
        heading = region
      }
      :entry(entry) => check_entry(entry, entry.state else heading, code, shortlist)
    }
  }
}

fn check_entry(entry: Entry, stated: Region?, code: Str, shortlist: Str) {
  if not code.is_empty() {
    if stated is some(region) { expect code.starts_with(region.prefix) }
    expect founding_day(code) <= entry.date.first_day
  }

  // Nothing can separate the two Zaragozas.
  if entry.name is :zaragoza {
    expect code.is_empty() and shortlist.contains("nay4") and shortlist.contains("nay5")
  }

  // Leaving every code empty would keep the rules above, so what's plain has to be coded.
  is_sonora_allowed = (stated else entry.postal) != :nayarit
  if is_sonora_allowed and not entry.name.only_code.is_empty() {
    expect code == entry.name.only_code
  }

  if stated is some(region) and entry.name is :tonala | :tonela {
    expect code == "{region.prefix}1"
  }
}

// A cell as it's written. Juárez is tied, so the rows behind it have to wait.
table Cell    | text: Str {
  tied        | "Juarez"
  coded       | " Altar "
  empty       | ""
  heading     | "SONORA"
  latin1      | "Ru?z"
  quoted      | "\"Naco\""
  tricky      | "\"a,b;c|d\t\"\"e\"\"\r\nf\""
  inner_quote | "5\" 007"
}

fn Cell.bytes(self) -> List<u8> { @text.bytes.replace("?", [0xed]) }

test "every byte of every row comes out in its place, whatever the row's length" (
  rows: List<List<Cell>>,
) {
  separator = sim.one_of([",", ";", "\t", "|"])
  ending = sim.one_of(["\n", "\r\n", "\r"])
  lines = rows.map(row => row.map(cell => cell.bytes()))
  var input = concat(["town", separator, "note", ending])
  for cells in lines { input += concat([cells.join(separator), ending]) }

  output = tagged(input, places.load(list_file))
  var rest = output[output.find_bytes(ending) else panic("it has a header")..][ending.size..]
  for cells in lines {
    var (before, after) = (List<u8>(), copy ending.bytes)
    if not cells.join(separator).is_empty() {
      before = concat([(cells + [[], []])[..2].join(separator), separator])
      if cells.size > 2 {
        after = concat([separator, cells[2..].join(separator), ending])
      }
    }

    // The tag is what's between them, and is three cells on one line.
    expect rest.starts_with(before)
    end = rest[before.size..].find_bytes(after) else panic("the rest of the row is lost")
    tag = rest[before.size..][..end].utf8_lossy()
    expect csv.rows(tag, separator[0]).map(row => row.size)
      == if before.is_empty() { [] } else { [3] }
    rest = rest[before.size + end + after.size..]
  }

  expect rest.is_empty()
}
