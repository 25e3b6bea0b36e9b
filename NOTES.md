# Notes

## Open questions
- The spec gives no format for the list or the tables. Both are taken to be CSV with a header.
- A row dated just "2020" may be from before or after a founding in February 2020. It gets no code,
  since a wrong code is worse than an empty one. Should a table of whole years get the code?
- When a stated state has no such town, the row gets no code, and places in other states go on its
  shortlist. Should an exact name elsewhere ever overrule a state that looks mistaken?

## What must always hold
1. Every row comes out once, in its place, with its fields as I gave them.
2. A row that states its state, or stands under a state heading, never gets a code from another
   state, however well that one is spelled.
3. No row gets a municipality that was founded after the row's date.
4. When two places are equally good, the code is empty and the shortlist has them.
5. Every code comes with its reason, and every town without a code says why not.
6. Rows come out while the table is still arriving, and a long table needs no more memory than a
   short one.
