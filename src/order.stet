// What a saved sort order means. The database does the sorting, and its answer is checked here, so
// that a fault in the query or in a collation can't reach a sequence.
import error
import filters
import ./planner { Selected }

pub type Field =
  | id
  | fixture
  | process
  | start_x_mm
  | start_y_mm
  | start_z_mm
  | end_x_mm
  | end_y_mm
  | end_z_mm
  | travel_angle_deg
  | work_angle_deg
  | wrist
  | length_mm
  | label
  | safe_height_mm

pub data Key { field: Field, is_descending: Bool }

// Reads a sort order that `search.query` has accepted. A field's later keys could never break a
// tie, so they're left out, and hundreds of them don't slow the check.
pub fn keys_of(sort: Str) -> List<Key> {
  var keys = List<Key>()
  for written in filters.parse_sort(sort) {
    field = Field.from_name(written.path.join(".")) else panic("each column of a search is a Field")
    if keys.any(key => key.field == field) { continue }
    keys.push(Key { field, is_descending: written.descending })
  }

  keys
}

// Whether `a` has less of this field than `b`. Text goes by its bytes.
fn Field.is_less(self, a: Selected, b: Selected) -> Bool {
  match self {
    :id => a.seam.id.value < b.seam.id.value
    :fixture => a.seam.fixture < b.seam.fixture
    :process => a.seam.process < b.seam.process
    :start_x_mm => a.seam.start_x_mm < b.seam.start_x_mm
    :start_y_mm => a.seam.start_y_mm < b.seam.start_y_mm
    :start_z_mm => a.seam.start_z_mm < b.seam.start_z_mm
    :end_x_mm => a.seam.end_x_mm < b.seam.end_x_mm
    :end_y_mm => a.seam.end_y_mm < b.seam.end_y_mm
    :end_z_mm => a.seam.end_z_mm < b.seam.end_z_mm
    :travel_angle_deg => a.seam.travel_angle_deg < b.seam.travel_angle_deg
    :work_angle_deg => a.seam.work_angle_deg < b.seam.work_angle_deg
    :wrist => a.seam.wrist.name < b.seam.wrist.name
    :length_mm => a.seam.length_mm < b.seam.length_mm
    :label => a.seam.label < b.seam.label
    :safe_height_mm => a.safe_height_mm < b.safe_height_mm
  }
}

spec fn is_tied(keys: [Key], a: Selected, b: Selected) -> Bool {
  every key in keys { not key.field.is_less(a, b) and not key.field.is_less(b, a) }
}

// The first key on which two seams differ puts `a` first, or there's none and `a` has the lower id.
spec fn belongs_before(keys: [Key], a: Selected, b: Selected) -> Bool {
  (is_tied(keys, a, b) and a.seam.id.value < b.seam.id.value) or any at, key in keys {
    is_tied(keys[..at], a, b)
      and if key.is_descending { key.field.is_less(b, a) } else { key.field.is_less(a, b) }
  }
}

pub spec fn is_in_order(keys: [Key], seams: [Selected]) -> Bool {
  every at in 1..seams.size { belongs_before(keys, seams[at - 1], seams[at]) }
}

pub spec fn has_each_once(seams: [Selected]) -> Bool {
  every later in 0..seams.size {
    every earlier in 0..later { seams[earlier].seam.id != seams[later].seam.id }
  }
}

fn goes_before(keys: [Key], a: Selected, b: Selected) -> Bool {
  claim result == belongs_before(keys, a, b)

  for key in keys {
    if key.field.is_less(a, b) { return not key.is_descending }
    if key.field.is_less(b, a) { return key.is_descending }
  }

  a.seam.id.value < b.seam.id.value
}

// Fails with 500 unless the seams are in this order, with none repeated.
pub fn verify(keys: [Key], seams: [Selected]) {
  claim succeeds == (is_in_order(keys, seams) and has_each_once(seams))

  var ids = Set<Int>()
  for at, each in seams {
    invariant every id in ids {
      any earlier in 0..at { seams[earlier].seam.id.value == id }
    }

    if ids.has(each.seam.id.value) { fail error.other("the database returned a seam twice") }
    ids.add(each.seam.id.value)
    if at > 0 and not goes_before(keys, seams[at - 1], each) {
      fail error.other("the database returned seams out of order")
    }
  }
}
