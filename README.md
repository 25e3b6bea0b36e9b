# placetag

Adds municipality codes to messy Mexican records as they stream. It copes with abbreviations,
misspellings and lost accents, and separates places of the same name by stated states, state
headings, postal codes, founding dates and the rows nearby. What it can't settle goes through with a
shortlist for a reporter.

    stet release -o out/placetag
    out/placetag --places example/places.csv example/reports.csv > tagged.csv

Each row keeps its fields and gets three more. These are some of the example's rows:

| municipio | place_code | place_reason | place_shortlist |
|-|-|-|-|
| Juárez | | tie: 4 places fit equally well | 05015 Juarez (Coahuila) \| 07048 Juarez (Chiapas) \| … |
| Tuxtla | 07101 | shortened: Tuxtla Gutierrez (Chiapas); postal code | |
| Tonila, Chis. | 07097 | misspelled: Tonala (Chiapas); stated state | |
| San Quintín | | too early: 02006 San Quintin (Baja California) was founded 2020-02-27 | |
| JALISCO | | heading: Jalisco | |
| Tonela | 14103 | misspelled: Tonila (Jalisco); state heading; alphabetical order | |
| Tepic | | no match: not in Jalisco; state heading | 18017 Tepic (Nayarit) |

A code's reason begins with `answered`, `exact`, `reworded`, `abbreviated`, `shortened` or `misspelled`.
The last kind is worth a look, since a village that isn't listed may be one letter from a place that is.

It exits with 0 even if rows are unsettled, with 1 for a mistake in the list, the answers or the table's
header, and with 2 for a wrong option or a file that it can't read.

## Saying when a table is from
If a table's year is only in its title, or its dates are like `15-ene-15` or `42019`, give its date with
`--as-of`. That's a year, a month or a day, written as a founding date in the list may be. Anything else,
such as a two-digit year, ends the run before any output. It goes with every other option.

    out/placetag --places example/places.csv --as-of 2015 example/2015.csv

| municipio | fecha | place_code | place_reason |
|-|-|-|-|
| San Quintín | | | too early: 02006 San Quintin (Baja California) was founded 2020-02-27 |
| Ensenada | 15-ene-15 | 02001 | exact: Ensenada (Baja California) |
| Neza | 42019 | 15058 | exact alias: Nezahualcoyotl (Estado de Mexico) |
| Puerto Morelos | s/f | | vague date: 23011 Puerto Morelos (Quintana Roo) was founded 2015 |

Every row counts as being from that date, for its code, ties, shortlist and answer. If its own date
falls wholly inside, as 2020-05-01 does in 2020, that more exact one is used.

A row still never gets a municipality that was plainly founded after its own date. If that can't be
read, the latest year in it counts, which is a number from 1800 to 2099. So with `--as-of 2024`, a San
Quintín that's dated `2015`, `01/15/2015`, `2015-2016` or `<2020` gets `too early`.

**A date with `>` or `≥` stops nothing, nor does one that can't be read and has no such year,** such as
`42019` or `ene-15`. If the table's own dates are wrong or misread, as `24-01-15` is for a day in 2015 or
1915, add `--date ""` to set them aside.

## Answering each doubt once
A row asks a question if its reason begins with `tie`, `no match` or `misspelled`. Rows ask the same one
if they have the same town field, whatever its case, accents and punctuation, and the same state. That's
the row's own, or else the only one that its headings allow, or else none.

**1. List the questions.** They come in place of the table, once it ends, with the commonest first.

    out/placetag --places example/places.csv --questions example/reports.csv > questions.csv

**2. Fill in `answer`** with a listed code or `none`, or leave it empty. The three place cells are those
of the first row that asks. These are some of the rows and columns of example/answers.csv:

| town | state | rows | place_code | place_reason | answer |
|-|-|-|-|-|-|
| Juarez | | 1 | | tie: 4 places fit equally well | 08037 |
| Tonila, Chis. | Chiapas | 1 | 07097 | misspelled: Tonala (Chiapas); stated state | none |
| Tepic | Jalisco | 1 | | no match: not in Jalisco; state heading | 18017 |

**3. Tag the table with the answers.**

    out/placetag --places example/places.csv --answers example/answers.csv example/reports.csv

| municipio | place_code | place_reason | place_shortlist |
|-|-|-|-|
| Juárez | 08037 | answered: Juarez (Chihuahua) | |
| Tonila, Chis. | | answered: none | |
| Tepic | | answer ruled out by state: 18017 Tepic (Nayarit) | 18017 Tepic (Nayarit) |

A row's own facts outrank an answer. It's `ruled out` by the row's `state` or headings, by its `postal
code` if it has neither, or by a `date` that doesn't show that the place existed. Answers change nothing
for neighboring rows.

**4. For the next table, give both options.** Only the questions that have no answer are listed. Save
them under another name, and add them to the answers.

Only the `town`, `state` and `answer` columns are read, in any order, with any separator or encoding that
a table may have. States are written as in a state column. A code may have lost its leading zeros, if
just one listed code fits. A missing column, an unknown code, an answer whose state can't be read or two
different answers to one question ends the run before any output.

The limits:
- **All rows with one question share its answer.** If some of the "Juárez" rows with no state are in
  Chihuahua and others in Chiapas, leave it empty, or give the rows their states.
- **Only the first 10,000 questions are kept,** with their full counts, and standard error says how many
  rows were left out. Answered questions take none of the 10,000, so another round shows the rest.
- An answer that no row asks for is ignored without a word. So import `town` as text, or a spreadsheet
  may rewrite `007` or `1-2`, or run a town that begins with `=` as a formula.

## The table
It's CSV, from a file or standard input, with a header in its first row. Commas, semicolons, tabs or bars
separate its fields, and it's in UTF-8, Latin-1 or Windows-1252.

A field in quotes may have up to 10,000 lines. A quote that isn't closed by then is taken as text, and
the lines below it as rows. But one that's closed by chance within them, as by `12",`, makes those rows
one field.

A row with more fields than the header gets `too many fields` and no code if its extra fields aren't
empty, or if it leaves the state or the date column empty, since a comma as in `1,200` may have moved
them. A comma that moves some other value into those columns may go unnoticed. **If every row ends in a
spare comma, add one to the header too,** or the rows with no state or no date will get no code.

### Columns
Columns are found by these words in their headers, and only the towns are needed:

| Option | Words |
|-|-|
| `--town` | municipio, mun, mpio, alcaldía, localidad, lugar, ciudad, municipality, town, place, city |
| `--state` | estado, edo, entidad, ent, state |
| `--date` | fecha, año, anio, date, year |
| `--postal` | postal, cp, zip, postcode |

Punctuation starts a new word, and so does a capital after a small letter, as in `FechaHechos`. A
plural counts if no singular does, except the words for years, since `Años` may be ages. Two columns
for one role are refused.

Other headers, such as `FECHAHECHOS` or `Periodo`, aren't known, and their states and dates restrict
nothing. **A last line on standard error says which columns were used.** To choose, pass the option
with a header, or with `""` for none.

In a date such as 05/03/2020, the day comes first.

A state may also follow the town, as in `Juárez, Chih.`. Behind a comma or in brackets, the mere start
of a state's name, as in `Tuxtla, Chi.`, is a state that can't be read, and the row gets no code. Other
unknown abbreviations are taken for part of the town's name, and so is the end of `Tuxtla Chi.`.

A town field may end in a note's mark, which is one letter or digit before a slash, or one letter in
brackets. `Santiago p/` and `Santiago (p)` are read as `Santiago`, though their question keeps the
letter. `Santiago P.` is an abbreviation, and brackets after a state's name are read as below.

### Headings
A heading is a row with a state and nothing else. `--no-headings` turns off all of this section.

Official tables often put each state's total on its heading. Say so with `--heading-totals`, which
can't be used with `--no-headings`:

    out/placetag --places example/places.csv --heading-totals example/totals.csv

| municipio | casos | place_code | place_reason |
|-|-|-|-|
| NACIONAL | 1354 | | no town |
| CHIAPAS | 120 | | heading: Chiapas |
| Tonalá | 120 | 07097 | exact: Tonala (Chiapas); state heading |
| CHIHUAHUA | 1234 | | heading: Chihuahua |
| Chihuahua | 700 | 08019 | exact: Chihuahua (Chihuahua); state heading |
| Juárez | 534 | 08037 | exact: Juarez (Chihuahua); state heading |

**Without the option, a total under a name that is also a town's is taken for that town,** if the
headings above allow it, so `CHIHUAHUA,1234` may get the city's code. Other totals in the town column
are marked `heading or town`, and the rows below them may be in that state too. A state's total in the
state column only gets `no town`.

These are the known forms of a heading or a total:
- A state's name, which may be abbreviated, numbered or one letter off, or follow a label such as
  `Estado de` or `Entidad:`.
- That name after `Total`, `Subtotal`, `Sub-total` or `Sub total`, with or without `de`, `del` or
  `de la`, after `Municipios` with one of those three, or before a year, a note in brackets or
  `, México`. Such a row never gets a code: where the bare name would be a town, it's marked
  `heading or town`. But a field is no heading if it has a state in its brackets, as `Hidalgo (Coah.)`
  does, or matches a listed place with no typo, as `Morelos, México` may.
- A label and a name that can't be read, as in `Estado de Snra.`. That's an `unreadable heading`, in the
  town column even with a total beside it, and the towns below need a state of their own.

A name that's both a state's and a town's is told apart by the table's capitals, or else marked. Only
the letters A to Z count, outside a note's mark. A heading whose state is abbreviated shows nothing, and
nor does a row under a heading that matches no allowed place. **A row in another style can still
mislead:** below `TAMAULIPAS`, one `Güémez` among capitals makes a heading of the town `HIDALGO`.

In the town column, one letter before Guerrero, Hidalgo or Morelos, written out and spelled right, never
makes a heading. `M. HIDALGO` is a town if it's short for one that the headings allow, and is otherwise
marked `heading or town`.

**Outside the state column, no other form ends the heading above it,** so the towns below may get that
earlier state's codes. `Suma Chiapas`, `Total en Chiapas` and `Municipios de Chps.` are
some. Look for them among the rows that got no code.

## The list
    code,name,state,founded,aliases,postal_codes
    15058,Nezahualcóyotl,Estado de México,1963-04-23,Neza|Ciudad Neza,
    07101,Tuxtla Gutiérrez,Chiapas,,,29000-29099

It's CSV, with a row for each municipality, and each row may be in UTF-8 or Latin-1. `founded` is a
year, a month or a day, and if it's empty, the place is older than any row. `aliases` and `postal_codes`
are optional, with a bar between items. Add a municipality's towns as its aliases. example/places.csv is
only a sample, not a source to publish from.

## How a row is decided
1. Only places in the row's stated state count, or else those in the heading's.
2. Those that fit the postal code best are kept, and of those, the closest spellings. `Guadalupe y` is
   closer to Guadalupe y Calvo than to Guadalupe, and the same goes for a last `de`.
3. Any that were founded after the row's date are dropped. `--as-of` may give that date.
4. If several are left, the rows nearby may choose one: by the table's alphabetical order, or because
   those on both sides are in one state. Otherwise the code is empty. An abbreviation that's in order
   just as it's written, as `Tona.` is above `Tonalá`, may get its state that way, but not its name.
5. If the row now asks a question that has an answer, that replaces its tag.

NOTES.md has the finer rules.

## What's proved and what's tested
The proofs start at a row that has been split into cells, and end at the bytes that are handed over to
be printed. They hold for any list and any row, but say nothing of a run that crashes. All the rules
below share three gaps, which are only tested:
- **Reading a field** as a town, a state, a date, a postal code or an answer.
- **Telling a heading from a town.** Below, a heading is a row that was taken for one. If that's
  mistaken, the rows under it may get another state's codes.
- **Finding the best candidates.** It's proved that places from the wrong state are kept out. That those
  from the right state are let in is only tested, for an answer too.

Some words have one meaning here:
- A row's *date* is the one that it counts as being from. That's the date of `--as-of` if it's given,
  unless the row's own falls wholly inside it. With neither date, no place is too young.
- A place is *too young* if it was founded after every day that the row's date may stand for.
- A row's own date *stops* a place that was founded after every day of it, even under `--as-of`. With
  that option, one that can't be read stops a place that was founded after the latest year in it, if it
  has one and is no lower bound. Finding that year is only tested.
- A place is *surely old enough* if it existed on every day of the row's date, and isn't stopped.

**Rows**
- Each row is written once, in the order that it came, with the cells that it had and with its own tag.
  Nothing else is added, apart from empty cells that fill up a short row.
- A row waits for 10,000 more at most, and none is left at the end.
- Only a fixed number of neighbors and of searches are remembered, and a remembered search equals a new
  one.
- Every tag has a reason.

**Codes,** before any answer
- A row's candidates are judged by its own town, state, date and postal code, by `--as-of`, and by the
  headings above it. Its neighbors can only break a tie.
- A code is that of a listed place that was found for the row's town, by its name or an alias.
- A code is never from another state than the one in the row's state column or after its town. If the
  row states none, it's never from outside the states that the headings above allow. A row whose state
  can't be read has no code.
- A row's own state outranks a heading, unless it's a last word that may be a surname.
- A row with more fields than the header has no code if it leaves a state or a date column empty.
- A code's municipality is surely old enough. So with `--as-of`, it wasn't founded after the last day
  of that date.
- The best candidates all stay in the running unless they're too young. If just one does, and it's
  surely old enough, the row gets its code. That leaves out headings, possible ones, and rows with
  more fields than the header.
- If several stay, the row only gets a code if its neighbors point to one of them. A tie always stands
  if the row has no neighbors. Neighbors never choose between two places in one state that matched by
  the same name in the same way.

**Shortlists,** before any answer, and before they're cut to ten and put into words
- A town without a code has every candidate that stayed in the running on its shortlist, unless there
  was just one, and the row's own date stopped it.
- No shortlist has a place that's too young.

**Headings**
- A row that's taken for a heading, or marked `heading or town`, has no code. The rows below it may be
  in the state that it names, up to the next heading.
- A heading allows no other state, and one that can't be read allows none. Under a heading, a marked
  row adds only its own state. Other rows change nothing, except that a heading in the state column can
  end when that column names another state.
- While headings are on, a town field that's read as a state's name is taken for a heading or marked,
  with two exceptions. It may be taken for a town if its row states a state, or if it's a bare name that
  matches a place that the headings allow.
- A town field that's read as an initial and a surname, such as `M. Hidalgo`, is never a heading.
- A state's name that's spelled right is never taken for a misspelled place, unless it has other words
  or a letter in brackets beside it.

**Questions and answers.** Which question a row asks, if any, is only tested.
- A row's tag only changes if its question has an answer. That answer changes nothing for other rows'
  neighbors or headings.
- While questions are counted, a row whose question has no answer is counted once, under that question.
  If the question is new and 10,000 are already kept, the row is counted as left out. No other row counts.
- An answered row gets the answer's code and no shortlist, unless its state, headings or postal code
  rule the place out, or the place isn't surely old enough. Then it gets no code, and keeps its
  shortlist. For `none` it gets neither.
- No answer breaks the rules above on a code's state and age, or gives a code to a heading or a possible
  one.

**Only tested**
- Reading the options, with the date in `--as-of`, and the list, finding the columns, splitting the
  table with its limit of 10,000 lines for a quote, writing its header, and the loop that passes its
  rows on and prints them.
- Reading fields, states, dates and postal codes, recognizing each form of heading and rows with no
  town, what a table's capitals show, and telling a total from a town of the same name.
- That a note's mark changes no tag, and that a list is the same whichever of its rows are in Latin-1.
- Whether a town's last word is its state, half a state or part of its name, and which other rows with
  more fields than the header are skipped.
- Finding and ranking candidates, which of them a postal code rules out, which rows are neighbors,
  whether they point to a candidate, and to which.
- Reading the answers and finding their codes in the list, which answers a postal code rules out, which
  fact is named against one, the questions' cells and order, and the summary.
- The words of a reason or a shortlist, quotes around them, and which lookalikes are offered.
- Memory in bytes. test/memory.py checks that 450,000 rows of several kinds need no more than 50,000
  do, even below a quote that's never closed, and with `--questions` or `--answers`.

Drawn lists and tables are compared with a plain model of the rules, with aliases, dates, postal codes,
each option for headings, `--as-of`, and drawn answers to the questions that were printed. Others are
drawn with and without marks, in mixed encodings and styles, with names that are cut off, and sorted as
they're written. A made-up table of 250,000 messy rows and 2,477 places takes about 5 seconds.
