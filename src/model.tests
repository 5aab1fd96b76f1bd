// A slow and obvious sequencer, written from SPEC.md's words, to compare the server's answers with.
// It calls none of the server's code. It also makes up the seams and the selections to try, from
// few values, so that ties are common.
import random { Rng }
import ./helpers { Draft }
import ./values { Angle, Coordinate, Wrist }

// The names sort one way by their bytes, and another way in a dictionary.
pub const fixtures: List<(Text, Int)> = [("F12", 500), ("F2", 900), ("a1", 200), ("Ä", 700)]

pub data Stored { id: Int, draft: Draft }

fn pick<T: Copy>(edit rng: Rng, choices: [T]) -> T { choices[rng.below(choices.size)] }

// Each seam lies along the x axis from 0, so its length is where it ends.
pub fn any_draft(edit rng: Rng) -> Draft {
  Draft {
    fixture: pick(edit rng, fixtures).0,
    process: pick<Text>(edit rng, ["mig", "MIG", "tig"]),
    end_x_mm: pick<Coordinate>(edit rng, [0, 9, 39.999, 40, 100]),
    work_angle_deg: pick<Angle>(edit rng, [-45, -5, 45]),
    wrist: pick(edit rng, Wrist.all),
  }
}

table Condition | text: Str {
  anything      | "true"
  on_f12        | `fixture = "F12"`
  off_f2        | `fixture != "F2"`
  is_mig        | `process = "mig"`
  is_long       | "length_mm >= 40"
  leans_or_tig  | `(work_angle_deg < 0 or process in ("tig"))`
}

fn Condition.holds(self, seam: Draft) -> Bool {
  match self {
    :anything => true
    :on_f12 => seam.fixture == "F12"
    :off_f2 => seam.fixture != "F2"
    :is_mig => seam.process == "mig"
    :is_long => seam.end_x_mm >= 40
    :leans_or_tig => seam.work_angle_deg < 0 or seam.process == "tig"
  }
}

type Field = id | fixture | process | wrist | length_mm | work_angle_deg

fn Field.is_less(self, a: Stored, b: Stored) -> Bool {
  match self {
    :id => a.id < b.id
    :fixture => a.draft.fixture < b.draft.fixture
    :process => a.draft.process < b.draft.process
    :wrist => a.draft.wrist.name < b.draft.wrist.name
    :length_mm => a.draft.end_x_mm < b.draft.end_x_mm
    :work_angle_deg => a.draft.work_angle_deg < b.draft.work_angle_deg
  }
}

data SortKey { field: Field, is_descending: Bool }
pub type Request { conditions: List<Condition>, keys: List<SortKey> }

pub fn any_request(edit rng: Rng) -> Request {
  var request = Request { conditions: [], keys: [] }
  for _ in 0..=rng.below(2) { request.conditions.push(pick(edit rng, Condition.all)) }
  for _ in 0..rng.below(4) {
    request.keys.push(SortKey {
      field: pick(edit rng, Field.all),
      is_descending: rng.below(2) == 0,
    })
  }

  request
}

pub fn Request.filter(self) -> Text { @conditions.map(condition => condition.text).join(" and ") }

pub fn Request.sort(self) -> Text {
  @keys.map(key => "{if key.is_descending { "-" } else { "" }}{key.field.name}").join(",")
}

fn Request.goes_before(self, a: Stored, b: Stored) -> Bool {
  for key in @keys {
    if key.field.is_less(a, b) { return not key.is_descending }
    if key.field.is_less(b, a) { return key.is_descending }
  }

  a.id < b.id
}

// The sequence, in the form that `helpers.outline` gives it.
pub fn Request.outline(self, library: [Stored]) -> Text {
  var seams = library.filter(seam => @conditions.all(condition => condition.holds(seam.draft)))
  seams.sort_with((a, b) => @goes_before(a, b))

  var height = 0
  for (name, safe_height) in fixtures {
    if seams.any(seam => seam.draft.fixture == name) { height = max(height, safe_height) }
  }

  var words = List<Text>()
  for at, seam in seams {
    words.push("{seam.id}")
    if seams.get(at + 1) is some(next) and next.draft.wrist != seam.draft.wrist {
      words.push("{next.draft.wrist.name}@{height}.000")
    }
  }

  words.join(" ")
}
