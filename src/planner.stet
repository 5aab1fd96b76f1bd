// Turns seams that are already in order into the robot's steps. It uses no database.
import json { Json }
import sql { Row }
import ./seam { Seam }
import ./values { Coordinate, Wrist }

// A seam that a selection picked, with its fixture's safe height.
pub data Selected is Row { seam: Seam, safe_height_mm: Coordinate }
  where seam.start_z_mm < safe_height_mm and seam.end_z_mm < safe_height_mm

// The torch rises to this height, and the wrist turns to this configuration there.
pub data Retract { safe_height_mm: Coordinate, wrist: Wrist }

pub type Step = weld(Seam) | retract(Retract)
pub Step is Json { tag = :member("action") }

pub fn Step.seam(self) -> Seam? {
  match self {
    :weld(seam) => seam
    :retract(_) => none
  }
}

// Whether the step at this position is a retract between two welds whose wrist configurations
// differ, and turns the wrist for the second.
spec fn is_needed_retract(steps: [Step], at: Int) -> Bool {
  0 < at < steps.size - 1
    and steps[at - 1] is :weld(before)
    and steps[at] is :retract(retract)
    and steps[at + 1] is :weld(after)
    and before.wrist != after.wrist
    and retract.wrist == after.wrist
}

pub fn plan(selected: [Selected], retract_height_mm: Coordinate?) -> List<Step> {
  // The welds are the selected seams, each once and in the order given.
  claim result.filter_map(step => step.seam()) == selected.map(each => each.seam)

  // The wrist never has to flip between two welds that have no retract between them.
  claim every at in 1..result.size {
    if result[at - 1] is :weld(before) and result[at] is :weld(after) {
      before.wrist == after.wrist
    }
  }

  // There are no other retracts.
  claim every at, step in result {
    if step is :retract(_) { is_needed_retract(result, at) }
  }

  // A retract goes to the height that was asked for, if there is one and it's safe for every
  // fixture. Otherwise it goes to the highest of their safe heights.
  claim every step in result {
    if step is :retract(retract) {
      if retract_height_mm is some(asked) and selected.all(each => each.safe_height_mm <= asked) {
        retract.safe_height_mm == asked
      } else {
        selected.any(each => each.safe_height_mm == retract.safe_height_mm)
      }
    }
  }

  // Whatever was asked for, no retract is below the safe height of any of the fixtures.
  claim every step in result {
    if step is :retract(retract) {
      selected.all(each => each.safe_height_mm <= retract.safe_height_mm)
    }
  }

  // The torch never swings round at or below any seam that it welds.
  claim every step in result {
    if step is :retract(retract) {
      selected.all(each => max(each.seam.start_z_mm, each.seam.end_z_mm) < retract.safe_height_mm)
    }
  }

  // The way from one fixture to the next may pass over any of the others.
  tallest = selected.max_by(each => each.safe_height_mm) else return []

  // A selection can raise the retracts, but can't bring them down among the parts (NOTES.md).
  height = match retract_height_mm {
    some(asked) => max(asked, tallest.safe_height_mm)
    none => tallest.safe_height_mm
  }

  var steps = List<Step>()
  for at, each in selected {
    if at > 0 and selected[at - 1].seam.wrist != each.seam.wrist {
      steps.push(:retract(Retract { safe_height_mm: height, wrist: each.seam.wrist }))
    }

    steps.push(:weld(each.seam))
  }

  steps
}
