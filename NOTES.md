# Notes

## What must always hold
1. Each selected seam is in the sequence exactly once, and no other seam is.
2. A retract sits between two consecutive seams exactly when their wrist configurations differ, and
   nowhere else.
3. Consecutive seams follow the saved sort order, and seams with equal keys go by seam id.
4. A retract never leaves the torch down among the parts: it's at or above the safe height of every
   fixture in the sequence, and so above every seam, whatever height its selection asks for.
5. The sheet has the sequence's steps, in order, as they were when the sequence was made.
6. Nobody sees or changes another programmer's selections or sequences, or can tell how many
   they have.
7. One programmer's slow requests never take all of the database's connections.
8. Once a token has been ended, no request starts its work with it, even one that had already
   arrived. Work that had started may finish.
9. No two seams of a fixture have the same label.
10. After a load, the fixture's seams are exactly the CAD sheet's rows, and other fixtures are
    untouched. Loading it again changes nothing, and nor does a dry run.
11. A load happens whole or not at all. No sequence mixes two revisions, even when programmers act
    at once.
12. Without `as_made`, a downloaded sheet is what its own filter, sort and `retract_height_mm` give
    at that moment.
13. A `retract_height_mm` never changes which seams a sequence welds, their order, or where its
    retracts sit.
14. Setting a `retract_height_mm` changes no fixture, and nobody else's sequences.
15. A write that carries a parameter that its route doesn't take changes nothing, and nor does a
    request that's refused for its body, its sheet or its filter.
16. A load never succeeds if its sheet's columns give another fixture, or another safe height than
    the fixture is left with.
17. Saved sequences keep their steps, sheets and `changes`, even if their filter would be refused
    today.

## Other rules
- Ties go by rising seam id even if the sort is descending, unless the sort itself has `-id`.
- Text sorts by its bytes, so `F12` is before `F2`, and `Z` before `a`. `=` and `in` tell upper case
  from lower, while `contains`, `starts_with` and `like` ignore it in ASCII letters.
- A selection is refused when it's saved if it's blank, malformed, names an unknown field, or has
  about 500 comparisons and sort keys. An `in` counts as one for ids or text, but each length,
  position or angle in it counts.
- A PUT of a selection that was saved with a mistyped wrist is refused until it mends the filter.
- A selection that picks nothing gives a sequence with no steps.
- A selection's `retract_height_mm` isn't compared with any fixture when it's saved, since its seams
  and their fixtures can change. Raising a fixture above it outdates a sequence that welds that
  fixture only if the sequence's retracts would then be higher.
- A selection of more than 10,000 seams gets 422, and is never cut short. A request's body can have
  64 KiB, apart from a load's.
- A write's unknown parameter is refused after a 401 or a 403, and before its body or the row in its
  path is looked at. If there are several, the `error` names the first.
- Each copy of the server runs four of an account's requests at a time. The rest wait their turn,
  and get 429 `busy` after 20 s. A load holds its turn while its sheet arrives, so at most three of
  the four are loads.
- Positions are in the cell's frame, with z up, and within 1,000,000 mm of its origin. Angles are
  from -360 to 360 degrees. A number with more than three decimal places is refused, not rounded,
  except in a CAD sheet's cells. So a load's `safe_height_mm` parameter isn't rounded.
- A seam's length is the straight line between its ends, rounded to 0.001 mm, and filters and sorts
  use that rounded value. It may be 0, as for a tack.
- A seam's fixture has to be in the library. A fixture can't be renamed, or deleted while it has
  seams (409). A write that would leave a seam at or above its fixture's safe height gets 409.
- A name has 1 to 100 printable characters, begins with a letter or a digit, and doesn't end with a
  space. In a path, a slash in a fixture's name is written `%2F`. A fixture's name with `.` or `..`
  as a whole part, between slashes, backslashes or semicolons, is refused, by a load too.
- Any programmer may change any fixture or seam, and the last write wins.
- Deleting a selection, a seam or a fixture leaves the sequences that were made from it.
- A new selection or sequence gets a random id of up to 15 digits. Selections are listed oldest
  first.
- A seam that's moved to another fixture takes its label along, and gets 409 if that's taken there.
  A `label` of `null` gets 400.
- The spaces around a column's name may be any whitespace, such as tabs or no-break spaces. An
  ignored column may be repeated.
- A cell of only spaces isn't empty, and only an empty line is blank. A load doesn't look at the
  request's content type.
- Bytes that aren't UTF-8 count as broken CSV. A repeated `fixture` or `safe_height_mm` column is a
  problem of the header's, where missing columns come after repeated ones. A sheet of more than
  10,000 rows has a problem at its 10,001st, and isn't checked further.
- A weld counts as changed if any value that it shows has changed, including its label. A seam that
  was removed and loaded again has a new id, so sequences that welded it stay outdated.

### Settled by the owner
- The programmer enters a seam's wrist configuration with its angles, and nothing checks that the
  two agree.
- Each fixture has a safe height, which the programmer enters. A sequence retracts to the highest
  among the fixtures that it welds, unless its selection has a higher `retract_height_mm`. It knows
  nothing else of other things in the cell.
- A `retract_height_mm` is a least height. One below a fixture's safe height is accepted, and never
  lowers a retract. The sequence still shows the one that was asked for.
- A sequence doesn't follow later changes to the library. Once it's outdated its sheet is refused,
  and the programmer asks for a new one. With `as_made`, it has the same file name as a current one.
- A load can't tell that a file was cut short, or that quotes swallowed a row.
- Large loads slow each other, even on different fixtures.
- Case in a filter's text is as above, so `process = "mig"` leaves out a `MIG` seam.
- A `sort` of `null` gets 400.
- The sheet is plain CSV for a program. A spreadsheet that splits rows at semicolons could run part
  of a name such as `a;=1+1;` as a formula.
- Names are compared by their bytes, even if they look alike, and may have invisible marks such as
  U+FE0F.
- There's no limit on what one programmer stores, and nothing expires.
- A filter may run for the request's 30 s. Four programmers who each run four slow ones at once can
  hold up the rest.
- Account 1 can be issued a token beside `ADMIN_TOKEN`, and neither ends the other. Accounts can't
  be listed or removed.
- An admin can't read a programmer's work as themselves, but can issue a token for any account and
  use it. That ends the programmer's own token.
- A retry gets 409 `already_done` if the first reply was over 1 MiB. The work was done, so a
  sequence is in the list.
