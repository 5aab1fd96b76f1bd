# Notes

## What must always hold
1. Each selected seam is in the sequence exactly once, and no other seam is.
2. A retract sits between two consecutive seams exactly when their wrist configurations differ, and
   nowhere else.
3. Consecutive seams follow the saved sort order, and seams with equal keys go by seam id.
4. A retract never leaves the torch down among the parts: it's at or above the safe height of every
   fixture in the sequence, and so above every seam. A selection's `retract_height_mm` can only
   raise its own sequences' retracts. It never changes which seams they weld, their order or where
   their retracts sit, and it changes no fixture and nobody else's sequences.
5. A saved sequence keeps its steps, its sheet and its `changes`, even if its filter would be
   refused today. Its sheet has those steps in order, as they were made. Without `as_made`, that
   sheet is only sent if it's also what the sequence's own filter, sort and `retract_height_mm` give
   at that moment.
6. No two seams of a fixture have the same label.
7. A load happens whole or not at all. A dry run changes nothing, and nor does a request that's
   refused for a parameter that its route doesn't take, or for its body, its CAD sheet or its
   filter. No sequence mixes two revisions of a fixture, even when programmers act at once.
8. After a load, the fixture's seams are exactly the CAD sheet's rows, other fixtures are untouched,
   and loading it again changes nothing. A load never succeeds if the sheet's columns give another
   fixture, or another safe height than the fixture is left with.
9. Nobody sees or changes another programmer's selections or sequences, or can tell how many they
   have.
10. One programmer's slow requests never take all of the database's connections.
11. Once a token has been ended, no request starts its work with it, even one that had already
    arrived. Work that had started may finish.

## Other rules

### Fixtures and seams
- Any programmer may change any fixture or seam, and the last write wins.
- Positions are in the cell's frame, with z up, and within 1,000,000 mm of its origin. Angles are
  from -360 to 360 degrees. A number with more than three decimal places is refused, not rounded,
  except in a CAD sheet's cells. So a load's `safe_height_mm` parameter isn't rounded.
- A seam's length is the straight line between its ends, rounded to 0.001 mm, and filters and sorts
  use that rounded value. It may be 0, as for a tack.
- A seam's fixture has to be in the library. A fixture can't be renamed, or deleted while it has
  seams (409). A write that would leave a seam at or above its fixture's safe height gets 409.
- A name has 1 to 100 printable characters, begins with a letter or a digit, and doesn't end with a
  space. Names are compared by their bytes, even if they look alike, and may have invisible marks
  such as U+FE0F.
- In a path, a slash in a fixture's name is written `%2F`. A fixture's name with `.` or `..` as a
  whole part, between slashes, backslashes or semicolons, is refused, by a load too.
- A seam that's moved to another fixture takes its label along, and gets 409 if that's taken there.
  A `label` of `null` gets 400.

### CAD sheets
- The spaces around a column's name may be any whitespace, such as tabs or no-break spaces. An
  ignored column may be repeated.
- A cell of only spaces isn't empty, and only an empty line is blank, so a row of bare commas has a
  problem in each column that it needs.
- Bytes that aren't UTF-8 count as broken CSV. A load doesn't look at the request's content type.
- A repeated `fixture` or `safe_height_mm` column is a problem of the header's, where missing
  columns come after repeated ones.
- A sheet of more than 10,000 rows has a problem at its 10,001st, and isn't checked further.

### Selections
- Ties go by rising seam id even if the sort is descending, unless the sort itself has `-id`.
- Text sorts by its bytes, so `F12` is before `F2`, and `Z` before `a`. `=` and `in` tell upper case
  from lower, so `process = "mig"` leaves out a `MIG` seam. `contains`, `starts_with` and `like`
  ignore case in ASCII letters.
- A selection is refused when it's saved if it's blank, malformed, names an unknown field, or has
  about 500 comparisons and sort keys. An `in` counts as one for ids or text, but each length,
  position or angle in it counts. A `sort` of `null` gets 400.
- A PUT of a selection that was saved with a mistyped wrist is refused until it mends the filter.
- A new selection or sequence gets a random id of up to 15 digits. Selections are listed oldest
  first.

### Sequences
- A selection that picks nothing gives a sequence with no steps. One of more than 10,000 seams gets
  422, and is never cut short.
- Deleting a selection, a seam or a fixture leaves the sequences that were made from it.
- A weld counts as changed if any value that it shows has changed, including its label. A seam that
  was removed and loaded again has a new id, so sequences that welded it stay outdated.
- A sequence's sheet has the same file name with `as_made` as without. It's plain CSV for a program,
  so a spreadsheet that splits rows at semicolons could run part of a name such as `a;=1+1;` as a
  formula.

### Accounts and requests
- A token that's issued for account 1 doesn't end `ADMIN_TOKEN`. Accounts can't be listed or
  removed.
- An admin can't read a programmer's work as themselves. Issuing a token in order to read it ends
  the programmer's own.
- A request's body can have 64 KiB, apart from a load's. There's no limit on what one programmer
  stores, and nothing expires.
- A write's unknown parameter is refused after a 401 or a 403, and before its body or the row in its
  path is looked at. If there are several, the `error` names the first. A load's parameter that's
  sent twice gets 400.
- Each copy of the server runs four of an account's requests at a time. The rest wait their turn,
  and get 429 `busy` after 20 s. A load holds its turn while its sheet arrives, so at most three of
  the four are loads.
- A filter may run for the request's 30 s, so four programmers who each run four slow ones at once
  can hold up the rest. Large loads slow each other, even on different fixtures.
- A retry gets 409 `already_done` if the first reply was over 1 MiB. The work was done, so a
  sequence is in the list.
