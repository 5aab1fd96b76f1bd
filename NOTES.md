# Notes

## Open questions
- **Who works out a seam's wrist configuration?** The spec says that the torch angles demand one,
  but that depends on the robot and the torch mount, and it gives neither. So the programmer enters
  it with the angles, as `flip` or `no_flip`, and nothing checks that the two agree. So two seams
  with the same angles can differ in it, and a wrong entry leaves out a retract.
- **What is the safe height?** The spec doesn't say. Here each fixture has one, which the programmer
  enters, since only they know where its clamps are. A sequence retracts to the highest safe height
  among the fixtures that it welds. It knows nothing of other things in the cell.
- **Should a sequence follow later changes to the library?** Here it doesn't, so that the sheet is
  always the sequence that was reviewed. After a change, the programmer asks for a new one. Nothing
  warns that an old sheet retracts below a safe height that has since been raised.
- **What does the offline programming software read?** The spec names no product, so the sheet is
  plain CSV with a row for each step. It isn't meant for a spreadsheet: one that splits rows at
  semicolons could run part of a name such as `a;=1+1;` as a formula.
- **Should names that look alike be the same name?** Here they're compared by their bytes, and may
  have invisible marks such as U+FE0F. So `process = "mig"` misses a seam whose process was pasted
  with one, and `ä` differs from `a` with a combining mark. They could be normalized or refused.
- **How much may one programmer store?** Here there's no limit, and nothing expires. Each empty POST
  can save another sequence of up to 11 MB, before compression. A quota would need a number.
- **How long may a filter run?** Here it has the request's 30 s. Four programmers who each run four
  slow ones at once can still hold up the rest. A shorter limit could refuse a real selection.
- **Should the first admin have only `ADMIN_TOKEN`?** Here account 1 can be issued a token too, and
  neither ends the other. Accounts can't be listed or removed, so only the database shows which
  admins someone has added.
- **May an admin read a programmer's work?** Not as themselves, but they can issue a token for any
  account and use it. That ends the programmer's own token.

## What must always hold
1. Each selected seam is in the sequence exactly once, and no other seam is.
2. A retract sits between two consecutive seams exactly when their wrist configurations differ, and
   nowhere else.
3. Consecutive seams follow the saved sort order, and seams with equal keys go by seam id.
4. A retract never leaves the torch down among the parts: it's at or above the safe height of every
   fixture in the sequence, and so above every seam.
5. The sheet has the sequence's steps, in order, as they were when the sequence was made.
6. Nobody sees or changes another programmer's selections or sequences, or can tell how many
   they have.
7. One programmer's slow requests never take all of the database's connections.
8. Once a token has been ended, no request starts its work with it, even one that had already
   arrived. Work that had started may finish.

## Other rules
- Ties go by rising seam id even if the sort is descending, unless the sort itself has `-id`.
- Text sorts by its bytes, so `F12` is before `F2`, and `Z` before `a`. `=` and `in` tell upper case
  from lower, while `contains`, `starts_with` and `like` ignore it in ASCII letters.
- A selection is refused when it's saved if it's blank, malformed, names an unknown field, or has
  about 500 comparisons and sort keys. An `in` counts as one for ids or text, but each length,
  position or angle in it counts. Its values aren't checked, so `wrist = "flop"` picks nothing.
- A selection that picks nothing gives a sequence with no steps.
- A selection of more than 10,000 seams gets 422, and is never cut short. A request's body can have
  64 KiB.
- Each copy of the server runs four of an account's requests at a time. The rest wait their turn,
  and get 429 `busy` after 20 s.
- A retry of a request for a sequence gets 409 `already_done` if the first reply was over 1 MiB. The
  sequence is in the list.
- Positions are in the cell's frame, with z up, and within 1,000,000 mm of its origin. Angles are
  from -360 to 360 degrees. A number with more than three decimal places is refused, not rounded.
- A seam's length is the straight line between its ends, rounded to 0.001 mm, and filters and sorts
  use that rounded value. It may be 0, as for a tack.
- A seam's fixture has to be in the library. A fixture can't be renamed, or deleted while it has
  seams (409). A write that would leave a seam at or above its fixture's safe height gets 409.
- A name has 1 to 100 printable characters, begins with a letter or a digit, and doesn't end with a
  space. In a path, a slash in a fixture's name is written `%2F`, and a name with `.` or `..`
  as a whole part after a slash is refused.
- Any programmer may change any fixture or seam, and the last write wins.
- Deleting a selection, a seam or a fixture leaves the sequences that were made from it.
- A new selection or sequence gets a random id of up to 15 digits. Selections are listed oldest
  first.
