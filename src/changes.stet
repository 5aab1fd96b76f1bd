// How a saved sequence differs from what a new run of it gives now. It uses no database.
import json { Json }
import ./planner { Step }
import ./seam { Seam }

// The lists have seam ids, in rising order. They're all empty if only the order or the height of
// the retracts differs.
pub data Changes is Json { current: Bool, added: List<Int>, changed: List<Int>, removed: List<Int> }

spec fn welds(steps: [Step], id: Int) -> Bool {
  any step in steps { step is :weld(seam) and seam.id.value == id }
}

fn welds_by_id(steps: [Step]) -> Map<Int, Seam> {
  claim every id: Int { result.has(id) == welds(steps, id) }
  claim every id, seam in result { seam.id.value == id and steps.has(:weld(seam)) }

  var found = Map<Int, Seam>()
  for step in steps {
    if step is :weld(seam) { found[seam.id.value] = seam }
  }

  found
}

pub fn between(made: [Step], fresh: [Step]) -> Changes {
  claim result.current == (made == fresh)
  claim every id: Int {
    result.added.has(id) == (welds(fresh, id) and not welds(made, id))
  }

  claim every id: Int {
    result.removed.has(id) == (welds(made, id) and not welds(fresh, id))
  }

  claim every id in result.changed { welds(made, id) and welds(fresh, id) }

  // A seam that's in none of the lists is welded just as it was.
  claim every id: Int {
    if welds(made, id) and not result.changed.has(id) and not result.removed.has(id) {
      any step in made {
        step is :weld(seam) and seam.id.value == id and fresh.has(step)
      }
    }
  }

  claim result.added.is_sorted() and result.changed.is_sorted() and result.removed.is_sorted()

  (before, after) = (welds_by_id(made), welds_by_id(fresh))
  Changes {
    current: made == fresh,
    added: after.keys().filter(id => not before.has(id)).sorted(),
    changed: after.keys().filter(id => before.has(id) and before.get(id) != after.get(id)).sorted(),
    removed: before.keys().filter(id => not after.has(id)).sorted(),
  }
}
