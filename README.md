# placetag

placetag is a command for data journalists who get tables of Mexican towns that are abbreviated,
misspelled or stripped of their accents. It looks each row's town up in your list of municipalities, and
adds a code and a reason to the row. It tells places of the same name apart by states, headings, postal
codes, founding dates and the rows nearby. A row that it can't settle gets a shortlist for a reporter.

## A first example
The table example/small.csv has five rows:

    municipio,estado,año
    Torreon,,2021
    Juárez,Chih.,2021
    Sapopan,,2021
    Tonalá,,2021
    San Quintín,,2019

From the project's top folder, build the program, and tag that table with the sample list of places:

    stet release -o out/placetag
    out/placetag --places example/places.csv example/small.csv

It prints the table with three more columns. To save that, add `> tagged.csv` to the command.

    municipio,estado,año,place_code,place_reason,place_shortlist
    Torreon,,2021,05035,exact: Torreon (Coahuila),
    Juárez,Chih.,2021,08037,exact: Juarez (Chihuahua); stated state,
    Sapopan,,2021,14120,misspelled: Zapopan (Jalisco),
    Tonalá,,2021,,tie: 2 places fit equally well,07097 Tonala (Chiapas) | 14101 Tonala (Jalisco)
    San Quintín,,2019,,too early: 02006 San Quintin (Baja California) was founded 2020-02-27,

The first three rows get their codes. Tonalá gets none because two states have one, and San Quintín gets
none because it wasn't yet a municipality in 2019. A last line, on standard error, counts the rows and
says which columns were used. Read it, since a column that was missed restricts nothing.

    placetag: 3 coded, 2 unsettled, 0 headings; town from "municipio", state from "estado", date from "año", no postal column

A code's reason begins with `exact`, `reworded`, `abbreviated`, `shortened`, `misspelled` or `answered`.
The `misspelled` ones are worth a look, since a village that isn't listed may be one letter from a place
that is. Read [the limits](#limits) before you publish.

The program exits with 0 even if rows are unsettled. It exits with 1 for a mistake in the list, the answers
or the table's header, and with 2 for a wrong option or a file that it can't read.

## The list
The list of places is a CSV file with a row for each municipality, which you name with `--places` or `-p`.
Each row may be in UTF-8 or Latin-1.

    code,name,state,founded,aliases,postal_codes
    15058,Nezahualcóyotl,Estado de México,1963-04-23,Neza|Ciudad Neza,
    07101,Tuxtla Gutiérrez,Chiapas,,,29000-29099

`founded` is a year, a month or a day, and if it's empty, the place is older than any row. The columns
`aliases` and `postal_codes` are optional, and have a bar between their items. You can add a municipality's
towns as its aliases. example/places.csv is only a sample, so don't publish from it.

## The table
The table is CSV with a header in its first row, and comes from a file or from standard input. Commas,
semicolons, tabs or bars separate its fields, and it's in UTF-8, Latin-1 or Windows-1252.

A row with more fields than the header gets `too many fields` and no code if its extra fields aren't
empty, or if it leaves the state or the date column empty, since a comma as in `1,200` may have moved them.

### Columns
The program finds columns by these words in their headers. Only the column of towns is needed.

| Column | Words | Option |
|-|-|-|
| Towns | municipio, mun, mpio, alcaldía, localidad, lugar, ciudad, municipality, town, place, city | `--town` |
| States | estado, edo, entidad, ent, state | `--state` |
| Dates | fecha, año, anio, date, year | `--date` |
| Postal codes | postal, cp, zip, postcode | `--postal` |

Punctuation starts a new word, and so does a capital after a small letter, as in `FechaHechos`. A plural
counts if no singular does, except the words for years, since `Años` may be ages. A table in which two
columns could have the same role is refused until you choose one with its option.

### Fields
A state is written as its name, an abbreviation or INEGI's number. In a date such as 05/03/2020, the day
comes first.

A state may also follow the town, as in `Juárez, Chih.`. Behind a comma or in brackets, the mere start
of a state's name, as in `Tuxtla, Chi.`, is a state that can't be read, and the row gets no code.

A town field may end in a note's mark, which is one letter or digit before a slash, or one letter in
brackets. `Santiago p/` and `Santiago (p)` are read as `Santiago`, while `Santiago P.` is an abbreviation.
A mark changes no code, with two exceptions: a letter in brackets that follows a state's name or ends it,
and a mark before a state in the same field. [The limits](#limits) show both.

### Headings
A heading is a row with a state and nothing else. The towns below it are looked for in that state, unless
they state their own. example/reports.csv is a table with headings. These forms of a heading or a total
are known:
- It may be a state's name, which may be abbreviated, numbered or one letter off, or follow a label such
  as `Estado de` or `Entidad:`.
- That name may follow `Total`, `Subtotal`, `Sub-total` or `Sub total`, with or without `de`, `del` or
  `de la`, or follow `Municipios` with one of those three. It may come before a year, a note in brackets or
  `, México`. Such a row never gets a code: where the bare name would be a town, it's marked
  `heading or town`. But a field is no heading if it has a state in its brackets, as `Hidalgo (Coah.)`
  does, or matches a listed place with no typo, as `Morelos, México` may.
- A label before a name that can't be read, as in `Estado de Snra.`, is an `unreadable heading`. In the
  town column, that's so even with a total beside it. The towns below it need a state of their own.

A name that's both a state's and a town's is told apart by the table's capitals. Only the letters A to Z
count, outside a note's mark, and a heading whose state is abbreviated shows nothing. If the capitals don't
settle it, the row is marked `heading or town`, and the rows below it may be in that state too.

In the town column, one letter before Guerrero, Hidalgo or Morelos, written out and spelled right, never
makes a heading. `M. HIDALGO` is a town if it's short for one that the headings allow, and is otherwise
marked `heading or town`.

## How a row is decided
1. Only places in the row's stated state count, or else those in the heading's.
2. Those that fit the postal code best are kept, and of those, the closest spellings. `Guadalupe y` is
   closer to Guadalupe y Calvo than to Guadalupe, and the same goes for a last `de`.
3. Any that were founded after the row's date are dropped, and no worse spelling takes their place.
4. If several are left, the rows nearby may choose one: by the table's alphabetical order, or because
   those on both sides are in one state. Otherwise the code is empty. An abbreviation that's in order
   just as it's written, as `Tona.` is above `Tonalá`, may get its state that way, but not its name.
5. If the row now asks a question that you've answered, the answer replaces its code, reason and shortlist.

NOTES.md has the finer rules.

## Options
### Choosing the columns and the separator
`--town`, `--state`, `--date` and `--postal` each take the header of the column to use, as in
`--date Periodo`. An empty one, as in `--state ""`, says that the table has no such column.

The first separator in the header is taken for the table's. If that's wrong, as it is in
`Casos (hombres, mujeres);municipio`, name the right one with `--separator`, which takes `comma`,
`semicolon`, `tab` or `bar`. The tagged table has the same one. The option doesn't apply to the list or
the answers.

### Headings with totals, or no headings
Official tables often put each state's total on its heading. Say so with `--heading-totals`:

    out/placetag --places example/places.csv --heading-totals example/totals.csv

| municipio | casos | place_code | place_reason |
|-|-|-|-|
| NACIONAL | 1354 | | no town |
| CHIAPAS | 120 | | heading: Chiapas |
| Tonalá | 120 | 07097 | exact: Tonala (Chiapas); state heading |
| CHIHUAHUA | 1234 | | heading: Chihuahua |
| Chihuahua | 700 | 08019 | exact: Chihuahua (Chihuahua); state heading |
| Juárez | 534 | 08037 | exact: Juarez (Chihuahua); state heading |

Without the option, a total in the town column is taken for a town if it has the name of one that the
headings above allow, and is otherwise marked `heading or town`. A state's total in the state column only
gets `no town`.

With `--no-headings`, no row is taken for a heading or marked as one. It can't be used with
`--heading-totals`.

### Saying when a table is from
If a table's year is only in its title, or its dates are like `15-ene-15` or `42019`, give its date with
`--as-of`. That's a year, a month or a day, written as a founding date in the list may be. Anything else,
such as a two-digit year, ends the run before any output. It goes with every other option.

    out/placetag --places example/places.csv --as-of 2015 example/2015.csv

| municipio | fecha | place_code | place_reason |
|-|-|-|-|
| San Quintín | | | too early: 02006 San Quintin (Baja California) was founded 2020-02-27 |
| Ensenada | 15-ene-15 | 02001 | exact: Ensenada (Baja California) |
| Neza | 42019 | 15058 | exact alias: Nezahualcoyotl (Estado de Mexico) |
| Puerto Morelos | s/f | | vague date: 23011 Puerto Morelos (Quintana Roo) was founded 2015 |

Every row counts as being from that date, for its code, ties, shortlist and answer. If its own date
falls wholly inside, as 2020-05-01 does in 2020, that more exact one is used.

A row still never gets a municipality that was plainly founded after its own date. If that can't be
read, the latest year in it counts, which is a number from 1800 to 2099. So with `--as-of 2024`, a San
Quintín that's dated `2015`, `01/15/2015`, `2015-2016` or `<2020` gets `too early`.

### Answering each doubt once
A row asks a question if its reason begins with `tie`, `no match` or `misspelled`. Rows ask the same one
if they have the same state and the same town field, whatever its case, accents and punctuation. A mark's
letter counts as part of that field. The state is the row's own, or else the only one that its headings
allow, or else none.

**1. List the questions.** They come in place of the table, once it ends, with the commonest first.

    out/placetag --places example/places.csv --questions example/reports.csv > questions.csv

**2. Fill in `answer`** with a listed code or `none`, or leave it empty. The three place cells are those
of the first row that asks. These are some of the rows and columns of example/answers.csv:

| town | state | rows | place_code | place_reason | answer |
|-|-|-|-|-|-|
| Juarez | | 1 | | tie: 4 places fit equally well | 08037 |
| Tonila, Chis. | Chiapas | 1 | 07097 | misspelled: Tonala (Chiapas); stated state | none |
| Tepic | Jalisco | 1 | | no match: not in Jalisco; state heading | 18017 |

**3. Tag the table with the answers.** Those three rows then come out as below.

    out/placetag --places example/places.csv --answers example/answers.csv example/reports.csv

| municipio | place_code | place_reason | place_shortlist |
|-|-|-|-|
| Juárez | 08037 | answered: Juarez (Chihuahua) | |
| Tonila, Chis. | | answered: none | |
| Tepic | | answer ruled out by state: 18017 Tepic (Nayarit) | 18017 Tepic (Nayarit) |

A row's own facts outrank an answer. It's `ruled out` by the row's `state` or headings, by its `postal
code` if it has neither, or by a `date` that doesn't show that the place existed. Answers change nothing
for neighboring rows.

**4. For the next table, give both options.** Only the questions that have no answer are listed. Save
them under another name, and add them to the answers.

Only the `town`, `state` and `answer` columns are read, in any order, with any separator or encoding that
a table may have. States are written as in a state column. A code may have lost its leading zeros, if
just one listed code fits. A missing column, an unknown code, an answer whose state can't be read or two
different answers to one question ends the run before any output.

## Limits
Many of these can give a row a wrong code with no warning.

**Headers and rows**
- A title above the header may be taken for the header, if it has a word for towns. The real state and
  date columns are then ignored, so delete the title first.
- A column `Casos año 2015` may be taken for dates, and `edo_civil` for states. Headers such as
  `FECHAHECHOS` and `Periodo` aren't known, so their states and dates restrict nothing. Check the last line
  on standard error, and choose the columns with their options.
- A list's column `alias` is ignored, since its header has to be `aliases`.
- A state that's only on its group's first row, as merged cells are saved, doesn't reach the rows below.
- A field in quotes may have up to 10,000 lines. A quote that isn't closed by then is taken as text, and
  the lines below it as rows. But one that's closed by chance within them, as by `12",`, makes those rows
  one field.
- A stray comma that moves some other value into the state or the date column may go unnoticed.
- If every row ends in a spare comma, add one to the header too, or the rows with no state or no date
  will get no code.

**Towns, states and postal codes**
- A postal code outranks an exact name. `Tonila` in Jalisco with the postal code 45400 gets Tonalá's code.
- A minus sign is ignored, so `-9999` is read as a postal code, and `-9` as a state. Both are Mexico City's.
- "México" after a town is the state, so `Guadalajara, México` is looked for in the Estado de México.
- An unknown abbreviation of a state is taken for part of the town's name, and so is the end of
  `Tuxtla Chi.` or `Tuxtla - Chi.`.
- A letter in brackets after a state's name isn't a mark. In Chihuahua, `Hidalgo (p)` gets Hidalgo del
  Parral's code, though `Hidalgo` and `Hidalgo p/` get none.
- A mark before a state in the same field is read as an initial, so `Guadalupe c/, Chih.` gets Guadalupe y
  Calvo's code.
- Only a last `y` or `de` shows that a name was cut off, so `San Juan del` and `San Juan de los` go to a
  plain San Juan. So does `San Juan de`, if the only longer name is San Juan del Río.

**Headings**
- Outside the state column, only the known forms end the heading above them, so the towns below any other
  form may get that earlier state's codes. `Cd. México`, `Chihuahua (Chih.)`, `Suma Chiapas`,
  `Total en Chiapas` and `Municipios de Chps.` end no heading. Look for such rows among those with no code,
  and among those with the code of a state's namesake, since `Chihuahua (Chih.)` gets the city's.
- A town may become a heading if it's written `Hgo.`, or if it's a `Hidalgo` that lacks its figure. If the
  table has no headings, `--no-headings` prevents that.
- Without `--heading-totals`, a state's total may get a town's code, as `CHIHUAHUA,1234` may get the city's.
  `NA` beside a heading counts as a total.
- A row in another style can mislead. Below `TAMAULIPAS`, one `Güémez` among capitals makes a heading of
  the town `HIDALGO`.

**Dates**
- With `--as-of`, a row's own date stops no place if it has `>` or `≥`, or if it can't be read and has no
  year of four digits, as with `42019` or `ene-15`.
- A row's own date stops a younger place even if it's wrong or misread, as `24-01-15` is for a day in 2015
  or 1915. Add `--date ""` to set such dates aside.

**Questions and answers**
- Only ties, `no match` rows and `misspelled` rows can be answered, though other codes can be wrong too.
- All rows with one question share its answer. If some of the "Juárez" rows with no state are in Chihuahua
  and others in Chiapas, leave it empty, or give the rows their states.
- Only the first 10,000 questions are kept, with their full counts, and standard error says how many rows
  were left out. Answered questions take none of the 10,000, so another round shows the rest.
- An answer that no row asks for is ignored without a word. So import `town` as text, or a spreadsheet
  may rewrite `007` or `1-2`, or run a town that begins with `=` as a formula.

**Speed**
- A made-up table of 250,000 messy rows and 2,477 places takes about 5 seconds. But a list with tens of
  thousands of aliases is slow, and so is a table with more than 20,000 different towns that keep recurring.

## What's proved and what's tested
A rule is *proved* if Stet's prover has shown that it holds for any list and any row. A rule is *only
tested* if it has just been tried on examples, some of them drawn at random. `stet prove` checks the
proofs, and `stet test --scripts` runs the tests.

In short, it's proved that each row comes out once, in order and with its fields, and that its code never
goes against the state or the date that was read for it. It's only tested that fields are read rightly and
that the right places are found.

The proofs start at a row that has been split into cells, and end at the bytes that are handed over to
be printed. They say nothing of a run that crashes. All the rules below share three gaps:
- Reading a field as a town, a state, a date, a postal code or an answer is only tested.
- Telling a heading from a town is only tested. Below, a heading is a row that was taken for one. If that's
  mistaken, the rows under it may get another state's codes.
- Finding the best candidates is only tested. It's proved that places from the wrong state are kept out,
  but not that those from the right state are let in, even for an answer.

Some words have one meaning here:
- A row's *tag* is its code, its reason and its shortlist.
- A row's *date* is the one that it counts as being from. That's the date of `--as-of` if it's given,
  unless the row's own falls wholly inside it. With neither date, no place is too young.
- A place is *too young* if it was founded after every day that the row's date may stand for.
- A row's own date *stops* a place that was founded after every day of it, even under `--as-of`. With
  that option, one that can't be read stops a place that was founded after the latest year in it, if it
  has one and is no lower bound. Finding that year is only tested.
- A place is *surely old enough* if it existed on every day of the row's date, and isn't stopped.

### What's proved about rows
- Each row is written once, in the order that it came, with the cells that it had and with its own tag.
  Nothing else is added, apart from empty cells that fill up a short row.
- A row waits for 10,000 more at most, and none is left at the end.
- Only a fixed number of neighbors and of searches are remembered, and a remembered search equals a new
  one.
- Every tag has a reason.

### What's proved about codes
These rules hold before any answer is applied.
- A row's candidates are judged by its own town, state, date and postal code, by `--as-of`, and by the
  headings above it. Its neighbors can only break a tie.
- A code is that of a listed place that was found for the row's town, by its name or an alias.
- A code is never from another state than the one in the row's state column or after its town. If the
  row states none, it's never from outside the states that the headings above allow. A row whose state
  can't be read has no code.
- A row's own state outranks a heading, unless it's a last word that may be a surname.
- A row with more fields than the header has no code if it leaves a state or a date column empty.
- A code's municipality is surely old enough. So with `--as-of`, it wasn't founded after the last day
  of that date.
- The best candidates all stay in the running unless they're too young. If just one does, and it's
  surely old enough, the row gets its code. That leaves out headings, possible ones, and rows with
  more fields than the header.
- If several stay, the row only gets a code if its neighbors point to one of them. A tie always stands
  if the row has no neighbors. Neighbors never choose between two places in one state that matched by
  the same name in the same way.

### What's proved about shortlists
These rules hold before any answer is applied, and before a shortlist is cut to ten and put into words.
- A town without a code has every candidate that stayed in the running on its shortlist, unless there
  was just one, and the row's own date stopped it.
- No shortlist has a place that's too young.

### What's proved about headings
- A row that's taken for a heading, or marked `heading or town`, has no code. The rows below it may be
  in the state that it names, up to the next heading.
- A heading allows no other state, and one that can't be read allows none. Under a heading, a marked
  row adds only its own state. Other rows change nothing, except that a heading in the state column can
  end when that column names another state.
- While headings are on, a town field that's read as a state's name is taken for a heading or marked,
  with two exceptions. It may be taken for a town if its row states a state, or if it's a bare name that
  matches a place that the headings allow.
- A town field that's read as an initial and a surname, such as `M. Hidalgo`, is never a heading.
- A state's name that's spelled right is never taken for a misspelled place, unless it has other words
  or a letter in brackets beside it.

### What's proved about questions and answers
Which question a row asks, if any, is only tested.
- A row's tag only changes if its question has an answer. That answer changes nothing for other rows'
  neighbors or headings.
- While questions are counted, a row whose question has no answer is counted once, under that question.
  If the question is new and 10,000 are already kept, the row is counted as left out. No other row counts.
- An answered row gets the answer's code and no shortlist, unless its state, headings or postal code
  rule the place out, or the place isn't surely old enough. Then it gets no code, and keeps its
  shortlist. For `none` it gets neither.
- No answer breaks the rules above on a code's state and age, or gives a code to a heading or a possible
  one.

### What's only tested
- The tests cover reading the options, the date in `--as-of` and the list, finding the columns, splitting
  the table with its limit of 10,000 lines for a quote, writing its header, and the loop that passes its
  rows on and prints them.
- They cover reading fields, states, dates and postal codes, recognizing each form of heading and rows
  with no town, what a table's capitals show, and telling a total from a town of the same name.
- They check that a note's mark changes no tag, apart from its two exceptions, and that a list is the same
  whichever of its rows are in Latin-1.
- They check whether a town's last word is its state, half a state or part of its name, and which other
  rows with more fields than the header are skipped.
- They cover finding and ranking candidates, which of them a postal code rules out, which rows are
  neighbors, whether they point to a candidate, and to which.
- They cover which question a row asks, reading the answers and finding their codes in the list, which
  answers a postal code rules out, which fact is named against one, the questions' cells and order, and
  the summary.
- They check the words of a reason or a shortlist, the quotes around them, and which lookalikes are offered.
- test/memory.py checks that 450,000 rows of several kinds need no more memory than 50,000 do, even below
  a quote that's never closed, and with `--questions` or `--answers`.

Drawn lists and tables are compared with a plain model of the rules, with aliases, dates, postal codes,
each option for headings, `--as-of`, and drawn answers to the questions that were printed. Others are
drawn with and without marks, in mixed encodings and styles, with names that are cut off, and sorted as
they're written.
