# Reviews

## 2027-01-07, at 079880f

**Tried, with nothing wrong:** 2,500 drawn tables with each separator, each option for headings,
`--as-of`, and drawn answers to their printed questions. The fields were kept, the questions' counts
equaled the rows that the answers changed, and no code was founded after `--as-of`. 3,000 tables of
stray quotes and bad bytes gave no crash. By hand: odd values of `--as-of`, lists with mistakes, a slow
pipe, a full disk, and the program piped into itself.

Also tried: headings in many styles, placeholders for missing values, large lists, and the gaps that
README.md and NOTES.md name. Those gave what follows.

### Bugs
The first two use this list, and the other short examples use example/places.csv.

    code,name,state,founded
    15056,Morelos,México,
    15104,Tlalnepantla de Baz,México,
    15106,Toluca,México,
    17023,Tlalnepantla,Morelos,
    13076,Tula de Allende,Hidalgo,
    28013,Güémez,Tamaulipas,
    28014,Guerrero,Tamaulipas,
    28016,Hidalgo,Tamaulipas,
    28039,Tula,Tamaulipas,

**1. After a heading such as `EDOMEX`, the next heading gets a town's code, and the rows below it get
the wrong state's.**

    municipio,casos
    Hidalgo,
    Tula,3
    EDOMEX,
    Toluca,5
    Morelos,
    Tlalnepantla,7

- Right: `Morelos` is a heading, or is marked `heading or town`, and Tlalnepantla is 17023. `Morelos` is
  written just as the heading `Hidalgo` is, and has no figure, so the table's capitals don't show that
  it's a town. NOTES.md's rules 2 and 7 apply. With `Edomex`, it's marked and Tlalnepantla is 17023.
- Got: `Morelos` is 15056, `exact`, and Tlalnepantla is 15104 in the Estado de México, by `state
  heading`. No row is unsettled, so nothing warns the reporter. It's the same with totals on the
  headings and `--heading-totals`.

**2. In a table in capitals, one small letter in the row above turns a town into a heading, and the rows
below get the wrong state's codes.**

    municipio
    TAMAULIPAS
    GüéMEZ
    GUERRERO
    HIDALGO
    TULA

- Right: TULA is 28039 in Tamaulipas (rule 2), and GUERRERO and HIDALGO are towns there, or are marked.
  This table writes its towns and its headings alike. With `GÜÉMEZ`, the two are marked and TULA is
  28039. `GüéMEZ` is what a tool that only capitalizes ASCII writes.
- Got: `heading: Guerrero`, `heading: Hidalgo`, and 13076 in Hidalgo for TULA, with no row unsettled. A
  footnote's mark, as in `GÜÉMEZ a/`, does the same, and so does a row that says `Continúa`. So does a
  table with figures, under `--heading-totals`.

**3. A table of localities takes minutes, or over an hour.** README.md says to add a municipality's towns
as its aliases, and knows the header `localidad`. These use test/large.py's 2,477 places, with made-up
names of localities. That script's own 247,700 rows took 7 s here.

| Aliases in the list | Table | Took |
|-|-|-|
| 49,540 (20 a place) | each alias once, with its state | 366 s, and 358 MB |
| 188,252 (76 a place) | the first 1,000 of those rows | 31 s, so about 95 minutes for all |
| none | 19,000 names, repeated for 12 months | 5 s |
| none | 21,000 names, repeated for 12 months | 49 s |

- Right: seconds. Every row of the first two is spelled exactly as listed, and the last table is only a
  tenth longer than the one before it.

**4. A negative number that stands for a missing value is read as a postal code or a state.**

    municipio,estado,cp
    Benito Juárez,,-9999
    Cozumel,,-9999
    Benito Juárez,-9,

- Right: `-9999` is no postal code, and NOTES.md says that one that can't be read is ignored. So the first
  row is a tie (rule 4), and Cozumel is 23001. `-9` is no state, so the last row has no code.
- Got: both rows of Benito Juárez are 09014, by `postal code` and by `stated state`. Cozumel gets `no
  match: the postal code is in Ciudad de Mexico`.

### For the owner to decide
These look deliberate, or are named as limits, but each could hurt a user.
- **Common abbreviations aren't known headings:** `Cd. México`, `Cd. de Méx.`, `B.C. Sur` and `Baja
  Calif. Sur`. The heading above goes on. Below `Quintana Roo` and then `Cd. México`, Benito Juárez gets
  23005, which is Cancún's. README.md says that a heading "may be abbreviated", and not how.
- **`NA` beside a heading counts as a total,** though NOTES.md says that such words count as empty. R
  writes every empty figure that way. Without `--heading-totals`, an opening `CHIHUAHUA,NA` gets the
  city's code, and a Tepic below it gets Nayarit's.
- **A missing figure can make a heading in a table that has none.** In `Tepic,3`, `Hidalgo,`, `Tula,1`,
  `Guadalajara,3`, all the rows below Hidalgo are held to that state. `--no-headings` avoids it.
- **A column of counts is taken for dates if its header is like `Casos año 2015`.** Neza with 1354 cases
  is `too early`, even with `--as-of 2015`. Without that option, an Emiliano Zapata with 1950 cases gets
  17008 by `founding date`, in place of a tie. Only the last line on standard error shows why.
- **With `--as-of 2024`, an own date stops a code only if it can be read.** A San Quintín dated `2015` gets
  none, but one dated `01/15/2015`, `ene-15`, `42019`, `2015-2016` or `<2019` gets 02006. And `24-01-15`,
  or a placeholder such as `1900-01-01`, gets `too early`. This bears on the open question in NOTES.md.
- **A postal code outranks an exact name.** `Tonila` with Jalisco and 45400 gets Tonalá's code, and with
  no state and 29000, that of Tonalá in Chiapas. Both say `misspelled`.
- **A state behind a dash or a space may be taken for part of the name.** `Ecatepec - Morelos` and
  `Ecatepec Mor.` get 15033 in the Estado de México, and `Tuxtla - Chi.` gets Tuxtla Chico.
- **A stray quote that's closed by chance hides the rows between,** as README.md says. They aren't tagged
  or counted, and nothing warns of it.
- **The header's first separator is taken for the table's.** Under `Casos (hombres, mujeres);municipio`,
  every row gets `no town`, and the exit code is 0. README.md doesn't mention `--separator`.

## 2027-01-07, second review, at 8f95192

This one looked where the first didn't: at spelling, neighbors, the list and the readers of fields. The
program hasn't changed in between. Most trials used a list of 441 real names from 16 states.

**Tried, with nothing wrong:**
- Every name with each of those states after it, written out or abbreviated, with a comma or without.
  None got another state's code.
- Names with lost or garbled accents, and 18,306 slips of one character. Two slips got a wrong code as
  `shortened`, and both spelled a word of that other name.
- 1,440 drawn tables of full names with no states, in six orders. Neighbors broke about 16,500 ties, one
  of them wrongly.
- 400 tables with quotes and line breaks in their fields, fed a few bytes at a time, with each separator
  and in UTF-8 or Windows-1252. Every field was kept.
- Times of day and huge numbers in dates, and pipes in place of all three files.
- 16,000 columns, a cell of 100 MB, a million empty rows behind a tie, and 200,000 ties of 150 places.
  None took 3 s.

### Bugs
**1. A footnote's letter is read as an initial, and the row gets another municipality's code.**

    code,name,state,founded
    08028,Guadalupe,Chihuahua,
    08029,Guadalupe y Calvo,Chihuahua,
    10032,Santiago Papasquiaro,Durango,
    19049,Santiago,Nuevo León,

with this table:

    municipio,estado
    Guadalupe b/,Chihuahua
    Guadalupe c/,Chihuahua
    Santiago p/,

- Right: 08028 for both rows of Guadalupe and 19049 for Santiago, or else no code. Official tables mark
  their notes `a/`, `b/` and `c/`, and preliminary figures `p/`. Each name is written just as it's listed,
  and a note's letter can't change which place it is.
- Got: 08028 for `b/`, but 08029 for `c/`, and 10032 in Durango for Santiago. `Guadalupe (c)` and
  `Santiago (p)` do the same. The reason is `abbreviated`, so `--questions` shows neither row, and an
  answer of 08028 for `Guadalupe c/` is ignored.

**2. In a table that's sorted as it's written, an abbreviation gets the code of the town in the next
row.** This uses example/places.csv.

    municipio
    JALISCO
    Guadalajara
    Tomatlán
    Tona.
    Tonalá
    Tonila

- Right: a tie of Tonalá and Tonaya (rule 4), as it is with no neighbors. A spreadsheet sorts `Tona.`
  before both names, whichever it stands for, so its position doesn't tell them apart.
- Got: 14101, by `alphabetical order`, so Tonalá is counted twice, and the row asks no question. `Monte.`
  above `Montemorelos` gets Montemorelos in the same way, where Monterrey is meant.
- I drew 200 tables with one row for each place, cut many of their names short, and sorted them by that
  text. Of the 85 ties that neighbors broke, 69 were wrong. Sorted by state first, 144 of 5,857 were,
  though some of those had other causes.

**3. One Latin-1 letter in a UTF-8 list garbles all of its other accented names, with no warning.** Excel
on Windows can save such a file when a reporter adds a row. Here only the last line is in Latin-1:

    printf 'code,name,state,founded\n08025,Gómez Farías,Chihuahua,\n11020,León,Guanajuato,\n' > list.csv
    printf '14079,G\xf3mez Far\xedas,Jalisco,\n' >> list.csv
    printf 'municipio\nGómez Farías\nLeón\n' | tmp/main --places list.csv

- Right: a tie for Gómez Farías (rule 4) and 11020 for León, as with the list all in UTF-8. Or else the
  list is refused, as it is for other mistakes.
- Got: 14079, `exact`, for Gómez Farías, and `no match` for León, with `LeA3n` on its shortlist. The exit
  code is 0. With one such line added to the 441 names, 14 exact rows got `no match`, and 65 `misspelled`.

### For the owner to decide
These look deliberate, or are named as limits, but each could hurt a user.
- **A wrong code can only be answered if it's `misspelled`.** In a table of Nuevo León's towns with no
  state column, the everyday names `Escobedo`, `San Pedro` and `San Nicolás` get codes in Coahuila and
  Tamaulipas, as `exact`. They ask no question, and an answer for them is ignored. No option says which
  state a table is from, so the reporter has to notice it, and add a heading.
- **Text that names no listed place can get a code that asks nothing.** `(cont.)` gets La Magdalena
  Contreras, `Nac.` Nacajuca, `CSL` Cosalá, and `Obregón` Álvaro Obregón. `Kilómetro 3` is `abbreviated`
  for an alias `Kilómetro 30`. README.md only says that `misspelled` codes are worth a look.
- **A state that's only on its group's first row doesn't reach the rows below.** Pivot tables and merged
  cells are saved that way. Below `Chiapas,Palenque`, the row `,Tonila` gets Jalisco's code.
- **A title above the header is taken for the header** if it has a word for towns. Under `Homicidios por
  municipio,,`, the real state and year columns are ignored. `Tonila,Chiapas,2015` gets Jalisco's code,
  and `San Quintín,BC,2015` gets 02006. Only the last line on standard error shows why.
- **A town that has a state's name becomes a heading if it's abbreviated or has a number of two digits.**
  Below `TAMAULIPAS`, `Hidalgo` is the town. But `Hgo.` and `16. Hidalgo` are headings, in spite of their
  small letters, and a Tula below them gets 13076 in Hidalgo.
- **A heading with its own abbreviation in brackets is no heading.** Below `COAHUILA`, `Chihuahua (Chih.)`
  gets the city's code, and a Juárez below it gets Coahuila's. `Ciudad de México (CDMX)` doesn't end the
  heading above it either.
- **INEGI's `edo_civil` is taken for the state column** if there's no other. Its numbers are read as
  states, so a Juárez with 5 gets Coahuila's code, by `stated state`.
- **Two slips are passed over without a word.** A list whose header says `alias` loses all of its aliases,
  so `Parral` gets El Parral in Chiapas. And an answer that's typed after one comma too many, as `,08037`
  at the end of a printed question, counts as empty.
