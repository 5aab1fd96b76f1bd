// A slow and obvious sequencer, written from the words of SPEC.md and NOTES.md, to compare the
// server's answers with. It calls none of the server's code. It also makes up the seams and the
// selections to try, from few values, so that ties are common.
import json
import random { Rng }
import ./helpers { Draft, cad_header, changes_json }
import ./values { Angle, Coordinate, Millimeters, Wrist }

// The names sort one way by their bytes, and another way in a dictionary. Some have characters that
// mean something in SQL's `like`, or in CSV.
pub const fixtures: List<(Text, Int)> = [
  ("F12", 500),
  ("F2", 900),
  ("f_2", 500),
  ("a1", 200),
  ("Ä", 700),
  (`ä "5%", a\b`, 1000),
]

// ## Seams

pub data Stored { id: Int, draft: Draft }

pub fn Stored.label(self) -> Text { @draft.label else "" }

fn pick<T: Copy>(edit rng: Rng, choices: [T]) -> T { choices[rng.below(choices.size)] }

// How far a seam runs along each axis. The last four are within 0.001 mm of 40 mm, and three of
// them round to it.
const runs: List<[Millimeters; 3]> = [
  [0, 0, 0],
  [-9, 0, 0],
  [1, 1, -1],
  [0, 39.999, 0],
  [0, -60, 80],
  [40, 0, 0],
  [39.999, 0, 0.25],
  [0.2, -40, 0],
  [0.2, 0.001, 40],
]

const labels: List<Text> = ["", "", "W10", "W2", "w2", "Ä1", `7 "a", b`]

// Its label is one that no seam in the library has on that fixture.
pub fn any_draft(edit rng: Rng, library: [Stored]) -> Draft {
  fixture = pick(edit rng, fixtures).0
  taken = library.filter(seam => seam.draft.fixture == fixture).map(seam => seam.label())
  x = pick<Coordinate>(edit rng, [-100, 0, 9, 10.5])
  y = pick<Coordinate>(edit rng, [-0.001, 20, 100])
  z = pick<Coordinate>(edit rng, [-30, 5, 119.999])
  run = pick(edit rng, runs)
  Draft {
    fixture,
    process: pick<Text>(edit rng, ["mig", "MIG", "tig", "mig/mag"]),
    start_x_mm: x,
    start_y_mm: y,
    start_z_mm: z,
    end_x_mm: x + run[0],
    end_y_mm: y + run[1],
    end_z_mm: z + run[2],
    travel_angle_deg: pick<Angle>(edit rng, [-360, -0.5, 7.125, 10]),
    work_angle_deg: pick<Angle>(edit rng, [-45, -5, 45]),
    wrist: pick(edit rng, Wrist.all),
    label: pick(edit rng, labels.filter(label => label == "" or not taken.has(label))),
  }
}

// Pythagoras in whole thousandths of a millimeter, rounded to the nearest.
fn length(seam: Draft) -> Millimeters {
  sides = [
    seam.end_x_mm - seam.start_x_mm,
    seam.end_y_mm - seam.start_y_mm,
    seam.end_z_mm - seam.start_z_mm,
  ]

  square = sides.sum(side => side.units * side.units)
  Millimeters.units(((4 * square).isqrt() + 1) / 2)
}

fn safe_height(seam: Draft) -> Millimeters {
  (_, height) = fixtures.first_where(((name, _)) => name == seam.fixture) else panic("no fixture")
  Millimeters.units(height * 1000)
}

// ## Fields

pub type Field =
  | id
  | fixture
  | process
  | start_x_mm
  | start_y_mm
  | start_z_mm
  | end_x_mm
  | end_y_mm
  | end_z_mm
  | travel_angle_deg
  | work_angle_deg
  | wrist
  | length_mm
  | label
  | safe_height_mm

type Value = whole(Int) | thousandths(Int) | text(Text)

fn Field.of(self, stored: Stored) -> Value {
  seam = stored.draft
  match self {
    :id => :whole(stored.id)
    :fixture => :text(seam.fixture)
    :process => :text(seam.process)
    :start_x_mm => :thousandths(seam.start_x_mm.units)
    :start_y_mm => :thousandths(seam.start_y_mm.units)
    :start_z_mm => :thousandths(seam.start_z_mm.units)
    :end_x_mm => :thousandths(seam.end_x_mm.units)
    :end_y_mm => :thousandths(seam.end_y_mm.units)
    :end_z_mm => :thousandths(seam.end_z_mm.units)
    :travel_angle_deg => :thousandths(seam.travel_angle_deg.units)
    :work_angle_deg => :thousandths(seam.work_angle_deg.units)
    :wrist => :text(seam.wrist.name)
    :length_mm => :thousandths(length(seam).units)
    :label => :text(stored.label())
    :safe_height_mm => :thousandths(safe_height(seam).units)
  }
}

fn is_less(a: Value, b: Value) -> Bool {
  match (a, b) {
    (:whole(x), :whole(y)) | (:thousandths(x), :thousandths(y)) => x < y
    (:text(x), :text(y)) => x.bytes < y.bytes
    else => panic("a field has one kind of value")
  }
}

fn Value.plain(self) -> Text {
  match self {
    :whole(n) => "{n}"
    :thousandths(n) =>
      "{if n < 0 { "-" } else { "" }}{n.abs() / 1000}.{(n.abs() % 1000).zero_pad(3)}"
    :text(text) => text
  }
}

// As it's written in a filter, or in JSON.
fn Value.literal(self) -> Text {
  if self is :text(text) { "\"{text.replace(`\`, `\\`).replace(`"`, `\"`)}\"" } else { @plain() }
}

// ## Filters

table Relation | symbol: Str {
  equal        | "="
  unequal      | "!="
  less         | "<"
  at_most      | "<="
  greater      | ">"
  at_least     | ">="
}

fn Relation.holds(self, a: Value, b: Value) -> Bool {
  match self {
    :equal => a == b
    :unequal => a != b
    :less => is_less(a, b)
    :at_most => not is_less(b, a)
    :greater => is_less(b, a)
    :at_least => not is_less(a, b)
  }
}

type Search = contains | starts_with | like

fn Search.finds(self, text: Str, pattern: Str) -> Bool {
  (haystack, needle) = (text.lower_ascii(), pattern.lower_ascii())
  match self {
    :contains => haystack.contains(needle)
    :starts_with => haystack.starts_with(needle)
    :like => is_like(haystack.char_list(), needle.char_list())
  }
}

fn is_like(text: [Char], pattern: [Char]) -> Bool {
  first = pattern.first() else return text.is_empty()
  if first == '%' {
    return is_like(text, pattern[1..]) or (not text.is_empty() and is_like(text[1..], pattern))
  }

  not text.is_empty() and (first == '_' or first == text[0]) and is_like(text[1..], pattern[1..])
}

const patterns: List<Text> = [
  "",
  "f",
  "F_2",
  "Mig",
  "IG",
  "%",
  "_",
  "_ig",
  "%2",
  "m%G",
  "ä",
  "Ä",
  `\`,
  `%\b`,
  "FLIP",
]

type Condition =
  | anything
  | compare(Field, Relation, Value)
  | mirrored(Value, Relation, Field)
  | one_of(Field, List<Value>)
  | search(Field, Search, Text)
  | opposite(Condition)
  | both(Condition, Condition)
  | either(Condition, Condition)

fn Condition.holds(self, seam: Stored) -> Bool {
  match self {
    :anything => true
    :compare(field, relation, value) => relation.holds(field.of(seam), value)
    :mirrored(value, relation, field) => relation.holds(value, field.of(seam))
    :one_of(field, values) => values.has(field.of(seam))
    :search(field, search, pattern) => search.finds(field.of(seam).plain(), pattern)
    :opposite(inner) => not inner.holds(seam)
    :both(a, b) => a.holds(seam) and b.holds(seam)
    :either(a, b) => a.holds(seam) or b.holds(seam)
  }
}

fn Condition.text(self) -> Text {
  match self {
    :anything => "true"
    :compare(field, relation, value) => "{field.name} {relation.symbol} {value.literal()}"
    :mirrored(value, relation, field) => "{value.literal()} {relation.symbol} {field.name}"
    :one_of(field, values) => "{field.name} in ({values.map(value => value.literal()).join(", ")})"
    :search(field, search, pattern) => "{field.name} {search.name} {Value.text(pattern).literal()}"
    :opposite(inner) => "not ({inner.text()})"
    :both(a, b) => "{a.text()} and {b.text()}"
    :either(a, b) => "({a.text()} or {b.text()})"
  }
}

// Its values are those of the library's seams, so that some seam is just on each boundary.
fn any_condition(edit rng: Rng, library: [Stored], depth: Int) -> Condition {
  field = pick(edit rng, Field.all)
  values = library.map(seam => field.of(seam))
  match rng.below(if depth == 0 { 5 } else { 10 }) {
    0 => :anything
    1 | 2 => :compare(field, pick(edit rng, Relation.all), pick(edit rng, values))
    3 => :one_of(field, [pick(edit rng, values), pick(edit rng, values)])
    4 => :search(
      pick<Field>(edit rng, [:fixture, :process, :wrist, :label]),
      pick(edit rng, Search.all),
      pick(edit rng, patterns),
    )
    5 | 6 => :opposite(any_condition(edit rng, library, depth - 1))
    7 => :both(
      any_condition(edit rng, library, depth - 1),
      any_condition(edit rng, library, depth - 1),
    )
    else => :either(
      any_condition(edit rng, library, depth - 1),
      any_condition(edit rng, library, depth - 1),
    )
  }
}

const wrists: List<Value> = [:text("flip"), :text("no_flip")]

fn Condition.mistypes_a_wrist(self) -> Bool {
  match self {
    :compare(field, relation, value) | :mirrored(value, relation, field) =>
      field == :wrist and relation is :equal | :unequal and not wrists.has(value)
    :one_of(field, values) => field == :wrist and values.any(value => not wrists.has(value))
    :anything | :search(_, _, _) => false
    :opposite(inner) => inner.mistypes_a_wrist()
    :both(a, b) | :either(a, b) => a.mistypes_a_wrist() or b.mistypes_a_wrist()
  }
}

// About half of its texts are wrists, and the rest are nearly. Some are compared with another
// field.
fn any_wrist_condition(edit rng: Rng, depth: Int) -> Condition {
  field = pick<Field>(edit rng, [:wrist, :wrist, :wrist, :process])
  relation = pick(edit rng, Relation.all[..] + [Relation.equal, :unequal])
  values = wrists + wrists + ["Flip", "no-flip", "flip ", ""].map(text => Value.text(text))
  value = pick(edit rng, values)
  match rng.below(if depth == 0 { 4 } else { 10 }) {
    0 => :compare(field, relation, value)
    1 => :mirrored(value, relation, field)
    2 => :one_of(field, [value, pick(edit rng, values)])
    3 => :search(field, pick(edit rng, Search.all), value.plain())
    4 | 5 => :opposite(any_wrist_condition(edit rng, depth - 1))
    6 | 7 =>
      :both(any_wrist_condition(edit rng, depth - 1), any_wrist_condition(edit rng, depth - 1))
    else =>
      :either(any_wrist_condition(edit rng, depth - 1), any_wrist_condition(edit rng, depth - 1))
  }
}

// ## Selections

data SortKey { field: Field, is_descending: Bool }

pub type Request {
  condition: Condition = :anything,
  keys: List<SortKey> = [],
  retract_height: Millimeters? = none,
}

// These are below, at, just beside and above the fixtures' safe heights.
const retract_heights: List<Millimeters> = [
  -1, 0, 499.999, 500, 900.001, 999.999, 1000, 1000.001, 2500.5,
]

pub fn every_seam() -> Request { Request {} }

pub fn any_request(edit rng: Rng, library: [Stored]) -> Request {
  var request = Request { condition: any_condition(edit rng, library, depth: 2) }
  for _ in 0..rng.below(4) {
    request.keys.push(SortKey {
      field: pick(edit rng, Field.all),
      is_descending: rng.below(2) == 0,
    })
  }

  if rng.below(2) == 0 { request.retract_height = pick(edit rng, retract_heights) }
  request
}

pub fn any_request_about_wrists(edit rng: Rng) -> Request {
  Request { condition: any_wrist_condition(edit rng, depth: 3) }
}

// Sorts by the field each way, and compares it in each way with its middle value.
pub fn requests_about(field: Field, library: [Stored]) -> List<Request> {
  var values = library.map(seam => field.of(seam))
  values.sort_with((a, b) => is_less(a, b))
  middle = values[values.size / 2]

  [false, true].map(is_descending => Request { keys: [SortKey { field, is_descending }] })
    + Relation.all.map(relation => Request { condition: :compare(field, relation, middle) })
    + [Request { condition: :one_of(field, [values[0], middle]) }]
}

pub fn Request.filter(self) -> Text { @condition.text() }

pub fn Request.mistypes_a_wrist(self) -> Bool { @condition.mistypes_a_wrist() }

pub fn Request.sort(self) -> Text {
  @keys.map(key => "{if key.is_descending { "-" } else { "" }}{key.field.name}").join(",")
}

// It's empty if the request has none.
pub fn Request.height(self) -> Text {
  height = @retract_height else return ""
  Value.thousandths(height.units).plain()
}

fn Request.goes_before(self, a: Stored, b: Stored) -> Bool {
  for key in @keys {
    if is_less(key.field.of(a), key.field.of(b)) { return not key.is_descending }
    if is_less(key.field.of(b), key.field.of(a)) { return key.is_descending }
  }

  a.id < b.id
}

// ## Sequences

// A step's action, and its other values by name.
data Step { action: Text, values: List<(Text, Value)> }

fn weld(seam: Stored) -> Step {
  fields = Field.all.filter(field => field != :safe_height_mm)
  Step { action: "weld", values: fields.map(field => (copy field.name, field.of(seam))) }
}

fn retract(height: Millimeters, wrist: Wrist) -> Step {
  Step {
    action: "retract",
    values: [("safe_height_mm", :thousandths(height.units)), ("wrist", :text(wrist.name))],
  }
}

fn Request.steps(self, library: [Stored]) -> List<Step> {
  var seams = library.filter(seam => @condition.holds(seam))
  seams.sort_with((a, b) => @goes_before(a, b))
  var height = seams.map(seam => safe_height(seam.draft)).max() else return []
  if @retract_height is some(own) and seams.all(seam => safe_height(seam.draft) <= own) {
    height = own
  }

  var steps = List<Step>()
  for at, seam in seams {
    steps.push(weld(seam))
    if seams.get(at + 1) is some(next) and next.draft.wrist != seam.draft.wrist {
      steps.push(retract(height, next.draft.wrist))
    }
  }

  steps
}

pub fn Request.steps_json(self, library: [Stored]) -> Text {
  objects = @steps(library).map(step => {
    members = step.values.map(((name, value)) => "\"{name}\":{value.literal()}")
    "\{\"action\":\"{step.action}\",{members.join(",")}}"
  })

  "[{objects.join(",")}]"
}

// These two are about a sequence that was made from one library, once that has become another.
pub fn Request.is_current(self, earlier: [Stored], library: [Stored]) -> Bool {
  @steps(earlier) == @steps(library)
}

pub fn Request.changes_json(self, earlier: [Stored], library: [Stored]) -> Text {
  made = earlier.filter(seam => @condition.holds(seam)).sorted_by(seam => seam.id)
  fresh = library.filter(seam => @condition.holds(seam)).sorted_by(seam => seam.id)
  changes_json(
    @is_current(earlier, library),
    added: fresh.filter(seam => made.all(other => other.id != seam.id)).map(seam => seam.id),
    changed: fresh
      .filter(seam => made.any(other => other.id == seam.id and weld(other) != weld(seam)))
      .map(seam => seam.id),
    removed: made.filter(seam => fresh.all(other => other.id != seam.id)).map(seam => seam.id),
  )
}

// ## Sheets

pub const sheet_header: Str = "step,action,wrist,safe_height_mm,seam_id,fixture,process,start_x_mm,start_y_mm,start_z_mm,end_x_mm,end_y_mm,end_z_mm,travel_angle_deg,work_angle_deg,length_mm,label"

fn Step.cell(self, column: Str) -> Text {
  wanted = if column == "seam_id" { "id" } else { column }
  (_, value) = @values.first_where(((name, _)) => name == wanted) else return ""
  text = value.plain()
  if text.has(',') or text.has('"') { "\"{text.replace(`"`, `""`)}\"" } else { text }
}

pub fn Request.sheet(self, library: [Stored]) -> Text {
  columns = sheet_header.split(',').list()
  var sheet = "{sheet_header}\r\n"
  for index, step in @steps(library) {
    cells = columns[2..].map(column => step.cell(column))
    sheet.add("{index + 1},{step.action},{cells.join(",")}\r\n")
  }

  sheet
}

// ## Loads

// A revision of a fixture. Some of its rows are seams that it has, as they are or slightly altered.
pub fn any_revision(edit rng: Rng, fixture: Str, library: [Stored]) -> List<Draft> {
  var rows = List<Draft>()
  for label in labels.filter(label => label != "") {
    if rng.below(3) == 0 and not rows.is_empty() { continue }
    var row = Draft { ..any_draft(edit rng, library), fixture, label }
    if library.first_where(seam => is_for(row, seam)) is some(seam) and rng.below(4) > 0 {
      row = seam.draft
      match rng.below(16) {
        0 => row.process += "x"
        1 => row.wrist = if row.wrist == :flip { :no_flip } else { :flip }
        2 => row.start_x_mm += 0.001
        3 => row.start_y_mm += 0.001
        4 => row.start_z_mm += 0.001
        5 => row.end_x_mm += 0.001
        6 => row.end_y_mm += 0.001
        7 => row.end_z_mm += 0.001
        8 => row.travel_angle_deg += 0.001
        9 => row.work_angle_deg += 0.001
        else => {}
      }
    }

    rows.push(row)
  }

  rng.shuffle(edit rows)
  rows
}

pub fn is_for(row: Draft, seam: Stored) -> Bool {
  row.fixture == seam.draft.fixture and row.label == seam.label()
}

// Its columns are in any order, and in either case. Some of its rows give the fixture's safe
// height.
pub fn cad_sheet(edit rng: Rng, rows: [Draft]) -> Text {
  var columns = "fixture,safe_height_mm,{cad_header}".split(',').map(name => copy name)
  rng.shuffle(edit columns)
  var lines = List<Text>()
  for draft in rows {
    var row = weld(Stored { id: 0, draft })
    if rng.below(2) == 0 {
      row.values.push(("safe_height_mm", :thousandths(safe_height(draft).units)))
    }

    lines.push(columns.map(name => row.cell(name)).join(","))
  }

  names = columns.map(name => pick(edit rng, [copy name, " {name.upper_ascii()} "]))
  "{names.join(",")}\n{lines.join("\n")}"
}

// The cells that aren't below their fixture's safe height, such as "2:end_z_mm".
pub fn too_high(rows: [Draft]) -> List<Text> {
  var cells = List<Text>()
  for at, row in rows {
    if row.start_z_mm >= safe_height(row) { cells.push("{at + 2}:start_z_mm") }
    if row.end_z_mm >= safe_height(row) { cells.push("{at + 2}:end_z_mm") }
  }

  cells
}

pub fn load_report(rows: [Draft], library: [Stored]) -> Text {
  var added = List<Text>(), changed = List<Text>(), removed = List<Text>(), unchanged = 0
  for row in rows {
    match library.first_where(seam => is_for(row, seam)) {
      none => added.push(row.label else "")
      some(seam) => if seam.draft == row { unchanged += 1 } else { changed.push(seam.label()) }
    }
  }

  for seam in library {
    if seam.draft.fixture == rows[0].fixture and not rows.any(row => is_for(row, seam)) {
      removed.push(seam.label())
    }
  }

  json.object()
    .put("added", added.sorted())
    .put("changed", changed.sorted())
    .put("removed", removed.sorted())
    .put("unchanged", unchanged)
    .finish()
}
