# Reviews

## 2027-01-07, at 079880f

**Tried, with nothing wrong:** 2,500 drawn tables with each separator, each option for headings,
`--as-of`, and drawn answers to their printed questions. The fields were kept, the questions' counts
equaled the rows that the answers changed, and no code was founded after `--as-of`. 3,000 tables of
stray quotes and bad bytes gave no crash. By hand: odd values of `--as-of`, lists with mistakes, a slow
pipe, a full disk, and the program piped into itself.

Also tried: headings in many styles, placeholders for missing values, large lists, and the gaps that
README.md and NOTES.md name. Those gave what follows.

### Bugs
The first two use this list, and the other short examples use example/places.csv.

    code,name,state,founded
    15056,Morelos,México,
    15104,Tlalnepantla de Baz,México,
    15106,Toluca,México,
    17023,Tlalnepantla,Morelos,
    13076,Tula de Allende,Hidalgo,
    28013,Güémez,Tamaulipas,
    28014,Guerrero,Tamaulipas,
    28016,Hidalgo,Tamaulipas,
    28039,Tula,Tamaulipas,

**1. After a heading such as `EDOMEX`, the next heading gets a town's code, and the rows below it get
the wrong state's.**

    municipio,casos
    Hidalgo,
    Tula,3
    EDOMEX,
    Toluca,5
    Morelos,
    Tlalnepantla,7

- Right: `Morelos` is a heading, or is marked `heading or town`, and Tlalnepantla is 17023. `Morelos` is
  written just as the heading `Hidalgo` is, and has no figure, so the table's capitals don't show that
  it's a town. NOTES.md's rules 2 and 7 apply. With `Edomex`, it's marked and Tlalnepantla is 17023.
- Got: `Morelos` is 15056, `exact`, and Tlalnepantla is 15104 in the Estado de México, by `state
  heading`. No row is unsettled, so nothing warns the reporter. It's the same with totals on the
  headings and `--heading-totals`.

**2. In a table in capitals, one small letter in the row above turns a town into a heading, and the rows
below get the wrong state's codes.**

    municipio
    TAMAULIPAS
    GüéMEZ
    GUERRERO
    HIDALGO
    TULA

- Right: TULA is 28039 in Tamaulipas (rule 2), and GUERRERO and HIDALGO are towns there, or are marked.
  This table writes its towns and its headings alike. With `GÜÉMEZ`, the two are marked and TULA is
  28039. `GüéMEZ` is what a tool that only capitalizes ASCII writes.
- Got: `heading: Guerrero`, `heading: Hidalgo`, and 13076 in Hidalgo for TULA, with no row unsettled. A
  footnote's mark, as in `GÜÉMEZ a/`, does the same, and so does a row that says `Continúa`. So does a
  table with figures, under `--heading-totals`.

**3. A table of localities takes minutes, or over an hour.** README.md says to add a municipality's towns
as its aliases, and knows the header `localidad`. These use test/large.py's 2,477 places, with made-up
names of localities. That script's own 247,700 rows took 7 s here.

| Aliases in the list | Table | Took |
|-|-|-|
| 49,540 (20 a place) | each alias once, with its state | 366 s, and 358 MB |
| 188,252 (76 a place) | the first 1,000 of those rows | 31 s, so about 95 minutes for all |
| none | 19,000 names, repeated for 12 months | 5 s |
| none | 21,000 names, repeated for 12 months | 49 s |

- Right: seconds. Every row of the first two is spelled exactly as listed, and the last table is only a
  tenth longer than the one before it.

**4. A negative number that stands for a missing value is read as a postal code or a state.**

    municipio,estado,cp
    Benito Juárez,,-9999
    Cozumel,,-9999
    Benito Juárez,-9,

- Right: `-9999` is no postal code, and NOTES.md says that one that can't be read is ignored. So the first
  row is a tie (rule 4), and Cozumel is 23001. `-9` is no state, so the last row has no code.
- Got: both rows of Benito Juárez are 09014, by `postal code` and by `stated state`. Cozumel gets `no
  match: the postal code is in Ciudad de Mexico`.

### For the owner to decide
These look deliberate, or are named as limits, but each could hurt a user.
- **Common abbreviations aren't known headings:** `Cd. México`, `Cd. de Méx.`, `B.C. Sur` and `Baja
  Calif. Sur`. The heading above goes on. Below `Quintana Roo` and then `Cd. México`, Benito Juárez gets
  23005, which is Cancún's. README.md says that a heading "may be abbreviated", and not how.
- **`NA` beside a heading counts as a total,** though NOTES.md says that such words count as empty. R
  writes every empty figure that way. Without `--heading-totals`, an opening `CHIHUAHUA,NA` gets the
  city's code, and a Tepic below it gets Nayarit's.
- **A missing figure can make a heading in a table that has none.** In `Tepic,3`, `Hidalgo,`, `Tula,1`,
  `Guadalajara,3`, all the rows below Hidalgo are held to that state. `--no-headings` avoids it.
- **A column of counts is taken for dates if its header is like `Casos año 2015`.** Neza with 1354 cases
  is `too early`, even with `--as-of 2015`. Without that option, an Emiliano Zapata with 1950 cases gets
  17008 by `founding date`, in place of a tie. Only the last line on standard error shows why.
- **With `--as-of 2024`, an own date stops a code only if it can be read.** A San Quintín dated `2015` gets
  none, but one dated `01/15/2015`, `ene-15`, `42019`, `2015-2016` or `<2019` gets 02006. And `24-01-15`,
  or a placeholder such as `1900-01-01`, gets `too early`. This bears on the open question in NOTES.md.
- **A postal code outranks an exact name.** `Tonila` with Jalisco and 45400 gets Tonalá's code, and with
  no state and 29000, that of Tonalá in Chiapas. Both say `misspelled`.
- **A state behind a dash or a space may be taken for part of the name.** `Ecatepec - Morelos` and
  `Ecatepec Mor.` get 15033 in the Estado de México, and `Tuxtla - Chi.` gets Tuxtla Chico.
- **A stray quote that's closed by chance hides the rows between,** as README.md says. They aren't tagged
  or counted, and nothing warns of it.
- **The header's first separator is taken for the table's.** Under `Casos (hombres, mujeres);municipio`,
  every row gets `no town`, and the exit code is 0. README.md doesn't mention `--separator`.
