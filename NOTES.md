# Notes

## What must always hold
1. Every row comes out once, in its place, with its fields as I gave them and just the three of its tag
   added, whatever options I give, unless I ask for the questions in place of the table.
2. A row that states its state, or stands under a state heading, never gets a code from another
   state, however well that one is spelled, and whatever I answer.
3. No row gets a municipality that was founded after the row's own date, or after the one that I give
   with `--as-of`, whatever I answer. With that option, a date that can't be read counts by the latest
   year in it, unless it's a lower bound.
4. When two places are equally good, the code is empty and the shortlist has them, unless I've answered
   that row's question.
5. Every code comes with its reason, and every town without a code says why not.
6. Rows come out while the table is still arriving, with or without answers, and questions come out when
   it ends. Either way, a long table needs no more memory than a short one, even below a stray quote.
7. A heading, or a row marked as a possible one, never gets a code. An earlier heading never shuts its
   state out for the rows below it, up to the next heading.
8. An answer reaches exactly the rows that were counted under its question. Every other row comes out as
   it would without answers.
9. Answers aside, a note's mark never changes a town's code, with two exceptions. One is a letter in
   brackets that follows a state's name or ends it, as in "Hidalgo (p)" and "La Paz, B.C. (S)". The other
   is a mark before a state in the same field, as in "Guadalupe c/, Chih.".
10. A list gives the same tags whichever of its rows are in Latin-1.

## Other rules
These are the rules that neither SPEC.md nor README.md gives.

**Fields and columns**
- The added cells have no accents, so they suit the table's encoding, whichever it is.
- Blank lines go through untagged, and a long row's extra fields move behind the tag.
- A long row also gets `too many fields` if a state is in the field after its town, and that isn't the state column. Half a state counts there if it has a space before it or a dot after it. A long row may still be a heading, and `--as-of` doesn't make up for its empty date.
- A quote's own line counts among its 10,000. The rows below it are held until the next quote, that limit or the table's end shows whether it's properly closed. If it isn't, its field is written in quotes.
- In the town, the state and the date column, "N/D", "s/f", "No especificado" and the like count as empty.
- A town field that's just "Nacional" or one letter gets `no town`, whatever its case, accents and punctuation. A heading goes on past it, and it says nothing about how the table writes its towns.
- A town field may end in several marks, and punctuation may follow them. A mark's digit may be raised, or have no space before it, as in "León1/". "(P.)" and "(1)" are no marks, but "(p)" is one after "M. Hidalgo" or "Tonalá, Jalisco". A field that's only a mark counts as empty.
- A header with a plural for one role and a singular for another takes the singular's, unless it has the only towns, as "Municipios del estado" may.
- A table that already has a `place_code` is refused.

**The list**
- Each run of bytes that aren't ASCII is read as UTF-8 if it can be, unless in Latin-1 it's only Spanish letters and signs. So encodings may be mixed within a row too.
- A list with a repeated code, or with a state, date or postal code that can't be read, is refused. So is one with a bound for a date, such as "<1900".

**A row's own state**
- A heading goes on past a row that states another state. But under another state's heading, a bare last word "Hidalgo", "Guerrero" or "Morelos" may be a surname, so the row gets no code.
- A listed name may have a state's in it, as Miguel Hidalgo does. If the town only fits it with a typo, as "Ocotepec Morelos" fits Ecatepec de Morelos, the last word is its state, unless the state column or the heading has another.
- A row gets no code if its state column contradicts its town field.
- Half a state is two letters or more that only begin a state's name, and not an abbreviation, as "Gt." does. It counts even before ", México", under a heading or beside a state column.
- "México" is the country if it follows a town and another state, each set off by punctuation. "Pueblo" after a town isn't Puebla.

**The forms of a heading**
- A heading may have any number of up to two digits or a Roman one before its state, or INEGI's after it.
- A state's name may have an opening and up to four endings, as in "Subtotal de Chiapas (parte) 2020". A year is from 1800 to 2099, and brackets are round or square. "Sub-total" and "Sub total" are "Subtotal" as a total's label too.
- Brackets have a state in them if that's all there is in them, or between their commas, so "Chiapas (sin datos)" is a heading. Half a state counts, but "(estado)" and "(ciudad)" are notes. "Chiapas (07)" and "Baja California (Sur)" are bare names.
- A field with other words that matches a listed place is no state's heading in any column. So a listed "Morelos, México" is an unreadable heading in the state column, and no heading in a column of notes.
- "Morelos, México" only matches a place in the Estado de México, so "Chihuahua, México" is no town. Nor is a field with other words that only sounds like a place, as "Chihuahua (a)" does.
- The letter before "Guerrero", "Hidalgo" or "Morelos" in the town column is an initial even if it's a Roman number. Such a field isn't a town for being a misspelling of one, and isn't marked if its row states a state.

**Telling a heading from a town**
- A state's name with other words is judged by the capitals of the name alone.
- The capitals of headings are those of the latest one whose state is written out, if only with a typo or after "Edo.". One that's abbreviated in part, as "N. León" is, shows nothing. Nor does a number, or a heading that can't be read.
- The capitals of towns are those of the latest one that has a letter from A to Z. Under a heading, it has to match a place in its own state, or else in one that the headings allow. A misspelled or too young one will do.
- Before any heading, a state's name that's also a town's is a heading if it opens the table in capitals, or if it's the first town to lack the table's other fields. Otherwise it's marked, and restricts nothing.
- With `--heading-totals`, a row with a state's name in its town or its state field, and nothing in the other, is judged as if the name were alone in it. So is one with a heading that can't be read, apart from a label such as "Total" and a repeat of the header. If it's a town, its date and postal code count.
- Without that option, a town field with a label such as "Estado de" is no unreadable heading if the state column is filled or the row repeats the header. Beside other fields, it's a town if it fits a place in its own state or one that the headings allow, as "Edo. Neri" may fit Eduardo Neri.
- Without it too, a heading in the town column goes on past "Chiapas,N/D" in the state and the town column, or "Chiapas,,120". They're records with no town.
- A heading in the state column ends when that column names another state, even beside a section's letter, as in "Jalisco,A", or in a total such as "Total Jalisco,,5". Text there that isn't a state, in a row with no town, is a heading that can't be read, unless it's a label such as "Total" or "Nacional" with other fields beside it.

**Spelling**
- Exact names rank first, then those that go on from the field's last "y" or "de", then those that differ by an article or "Ciudad", then abbreviated or shortened ones, and then misspelled ones. An alias ranks like a name.
- A name that goes on from a last "y" or "de" also ranks ahead of the name without that word if the field is abbreviated or misspelled, as "Guad. y" is, and the reason then says so. "Valle de" is short for the names that begin just that way, though "Valle" is for none.
- A name of 5 letters may have one typo, of 9 two and of 16 three. Letters that sound alike, such as b and v, are free.
- What follows "de" in a name doesn't identify it: "Juárez" isn't Acapulco de Juárez.
- A town field that's just a state's name may be short for a place in that state, as "Oaxaca" is for Oaxaca de Juárez, but for none elsewhere.

**Dates and postal codes**
- A place exists from its founding day. A date too vague to settle that, as "2020" is for a founding in February 2020, gets no code.
- A two-digit year may be 19xx or 20xx, and a date that can't be read, or is only a bound such as "<2021", may be any day.
- A date with a two-digit year never falls wholly inside that of `--as-of`, apart from "29/2/00", which can only be in 2000. The list and the option take that one too.
- An own date that `--as-of` sets aside breaks no tie, and takes no tied place off a shortlist.
- In a date that can't be read, a year has no other digit next to it, and isn't in the fraction of a spreadsheet's day, such as 45306.1875. Only a "<" right before a year alone takes one off, so "≤2020", "<=2020" and "<2020-06" count as 2020. Only ">" and "≥" make a lower bound, so "desde 2015" counts as 2015.
- Without a state, a postal code rules out other states' places. With one, a postal code from elsewhere is noted and ignored. One that can't be read is ignored.

**Neighbors and shortlists**
- Neighbors are the four nearest towns on each side that were coded without neighbors' help, and not across a heading. They show an order with two steps up the alphabet and none down.
- An abbreviation is in order as it's written if it sorts between the nearest neighbors as they're written, apart from case, accents, punctuation, marks and a state after the town. Then it's tied with any of its places that could stand there: all of them in a table by name, and those of the neighbors' states in one by state.
- Neighbors' states don't count in a table that keeps returning to states that it has left.
- If the neighbors choose a place that may be too young, or that the row's own date stops, the row gets no code, and that place comes first among the tied ones on its shortlist.
- With no tied places, a shortlist has up to three lookalikes and the best matches in other states.

**Questions and answers**
- A question's town is the whole field, with any state in it. Punctuation counts as a space, so "Sta.Ana" and "Sta Ana" are one question, and "StaAna" is another.
- In a printed town, a line break or a sign that isn't ASCII, such as a long dash, becomes a space.
- A question counts as answered even for the rows that rule its answer out, so `--questions` doesn't show those again.
- The questions have no byte-order mark, and their lines end in LF, whatever the table has. The summary counts the table's rows, and not the questions.
- The headers of the answers may be in any case, and one of the three that's there twice is refused.
- An answer's state of "N/D" is empty. An answer of "N/D" isn't, and is refused as an unknown code.
- A code may end in ".0". One that's listed just as it's written is that place, even if another has the same digits after zeros.
- Every answer that isn't empty is checked, even if no row asks for it. The same answer may be given twice.
- A postal code that the list gives to a place never rules that place out as an answer.
