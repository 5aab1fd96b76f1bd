# Notes

## Open questions
- **Who works out a seam's wrist configuration?** The spec says that the torch angles demand one,
  but that depends on the robot and the torch mount, and it gives neither. So the programmer enters
  it with the angles, as `flip` or `no_flip`, and nothing checks that the two agree.
- **What is the safe height?** The spec doesn't say. Here each fixture has one, which the programmer
  enters, since only they know where its clamps are. A sequence retracts to the highest safe height
  among the fixtures that it welds. It knows nothing of other things in the cell.
- **Should a sequence follow later changes to the library?** Here it doesn't, so that the sheet is
  always the sequence that was reviewed. After a change, the programmer asks for a new one.
- **What does the offline programming software read?** The spec names no product, so the sheet is
  plain CSV with a row for each step.

## What must always hold
1. Each selected seam is in the sequence exactly once, and no other seam is.
2. A retract sits between two consecutive seams exactly when their wrist configurations differ, and
   nowhere else.
3. Consecutive seams follow the saved sort order, and seams with equal keys go by seam id.
4. A retract never leaves the torch down among the parts: it's at or above the safe height of every
   fixture in the sequence, and so above every seam.
5. The sheet has the sequence's steps, in order, as they were when the sequence was made.
6. Nobody sees or changes another programmer's selections or sequences.

## Other rules
- Ties go by rising seam id even if the sort is descending, unless the sort itself has `-id`.
