// How a saved sequence differs from what its filter and sort give now. It uses no database.
import json { Json }
import ./planner { Step }
import ./seam { Seam }

// The lists have seam ids, in rising order. They're all empty if only the order or the height of
// the retracts differs.
pub data Changes is Json { current: Bool, added: List<Int>, changed: List<Int>, removed: List<Int> }

fn welds_by_id(steps: [Step]) -> Map<Int, Seam> {
  Map.of(steps.filter_map(step => step.seam()), seam => (seam.id.value, seam))
}

pub fn between(made: [Step], fresh: [Step]) -> Changes {
  (before, after) = (welds_by_id(made), welds_by_id(fresh))
  Changes {
    current: made == fresh,
    added: after.keys().filter(id => not before.has(id)).sorted(),
    changed: after.keys().filter(id => before.has(id) and before.get(id) != after.get(id)).sorted(),
    removed: before.keys().filter(id => not after.has(id)).sorted(),
  }
}
