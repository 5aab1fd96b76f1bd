// Reads a fixture's seams from the CSV that CAD writes. It uses no database.
import csv
import json { Json }
import sql { Row }
import system { no_limit }
import unicode
import ./cad_number
import ./values { Angle, Coordinate, Degrees, Label, Millimeters, Name, Wrist }

const max_rows = 10_000
const max_problems = 100

// A row of the sheet. It's a seam without its id and its length, which come from the database.
pub data Entry is Row {
  fixture: Name,
  label: Label,
  process: Name,
  wrist: Wrist,
  start_x_mm: Coordinate,
  start_y_mm: Coordinate,
  start_z_mm: Coordinate,
  end_x_mm: Coordinate,
  end_y_mm: Coordinate,
  end_z_mm: Coordinate,
  travel_angle_deg: Angle,
  work_angle_deg: Angle,
}

// The line is where the row begins. The column is "" if no one column is at fault.
pub data Problem is Json { line: Int, column: Text, error: Text }

// The first problems, by line and then from left to right.
pub data BadSheet { problems: List<Problem> }

fn problem(line: Int, column: Str, why: Str) -> Problem { Problem { line, column, error: why } }

// ## The header

// The columns that are read.
type Column =
  | fixture
  | safe_height_mm
  | label
  | process
  | wrist
  | start_x_mm
  | start_y_mm
  | start_z_mm
  | end_x_mm
  | end_y_mm
  | end_z_mm
  | travel_angle_deg
  | work_angle_deg

// These are only compared with the load's own, so a sheet needn't have them.
const optional_columns: List<Column> = [:fixture, :safe_height_mm]

// There's a position for each of Column.all, which is none if the sheet doesn't have that column.
data Header { line: Int, width: Size, positions: List<Size?> }

fn usual_name(written: Str) -> Text { unicode.trim(written).lower_ascii() }

// A sequence's sheet has every column that a load needs, but only the seams that it welds.
fn is_of_a_sequence(names: [Text]) -> Bool {
  ["step", "action"].all(mark => names.any(name => usual_name(name) == mark))
}

fn read_header(line: Int, names: [Text]) -> Header {
  if is_of_a_sequence(names) {
    fail BadSheet { problems: [problem(line, "", "this is a sequence's sheet, not a CAD sheet")] }
  }

  var positions = Map<Column, Size>(), repeated = List<Column>()
  for at, name in names {
    column = Column.from_name(usual_name(name)) else continue
    if positions.has(column) { repeated.push_unique(column) } else { positions[column] = at }
  }

  missing =
    Column.all.filter(column => not optional_columns.has(column) and not positions.has(column))
  problems = repeated.map(column => problem(line, column.name, "is in the header more than once"))
    + missing.map(column => problem(line, column.name, "is missing from the header"))
  if not problems.is_empty() { fail BadSheet { problems } }
  Header { line, width: names.size, positions: Column.all.map(column => positions.get(column)) }
}

// ## Cells

data BadCell { why: Text }

fn name_in(cell: Str) -> Name { Name.of(cell) else fail BadCell { why: values.name_rule } }

fn wrist_in(cell: Str) -> Wrist {
  Wrist.from_name(cell) else fail BadCell { why: values.wrist_rule }
}

fn number_in<D: Decimal>(cell: Str) -> D {
  cad_number.read<D>(cell) else fail BadCell { why: "isn't a number, or is far too large" }
}

fn angle_in(cell: Str) -> Angle {
  Angle.of(number_in<Degrees>(cell)) else fail BadCell { why: values.angle_rule }
}

fn coordinate_in(cell: Str) -> Coordinate {
  Coordinate.of(number_in<Millimeters>(cell)) else fail BadCell { why: values.coordinate_rule }
}

fn z_in(cell: Str, safe_height_mm: Coordinate) -> Coordinate {
  z = coordinate_in(cell)
  if z >= safe_height_mm {
    fail BadCell { why: "must be below the fixture's safe height" }
  }

  z
}

fn check_fixture(cell: Str, fixture: Name) {
  if cell != fixture {
    fail BadCell { why: "isn't the fixture that's being loaded" }
  }
}

fn check_safe_height(cell: Str, safe_height_mm: Coordinate) {
  if not cell.is_empty() and number_in<Millimeters>(cell) != safe_height_mm {
    fail BadCell { why: "isn't the fixture's safe height, which a sheet can't set" }
  }
}

// Adds it to the labels that have been seen.
fn new_label_in(cell: Str, edit labels: Set<Text>) -> Label {
  label = name_in(cell)
  if labels.has(cell) { fail BadCell { why: "is on an earlier row too" } }
  labels.add(cell)
  label
}

// ## A row

// A row with as many cells as the header. It keeps each bad cell's position with its problem.
type Cells { header: read Header, line: Int, texts: [Text], bad: List<(Size, Problem)> = [] }

// Returns none if the cell is bad, or if the sheet doesn't have this column.
fn Cells.read<T>(edit self, column: Column, value_in: fn(Str) -> T fails BadCell) -> T? {
  at = try @header.positions[Int(column)]
  some(value_in(@texts[at])) catch e {
    @bad.push((at, problem(@line, column.name, e.why)))
    none
  }
}

// Returns none if any cell is bad. It reads them all first, so that each bad one is reported.
fn Cells.read_entry(
  edit self,
  fixture: Name,
  safe_height_mm: Coordinate,
  edit labels: Set<Text>,
) -> Entry? {
  _ = @read(:fixture, cell => check_fixture(cell, fixture))
  _ = @read(:safe_height_mm, cell => check_safe_height(cell, safe_height_mm))
  label = @read(:label, cell => new_label_in(cell, edit labels))
  process = @read(:process, name_in)
  wrist = @read(:wrist, wrist_in)
  start_x = @read(:start_x_mm, coordinate_in)
  start_y = @read(:start_y_mm, coordinate_in)
  start_z = @read(:start_z_mm, cell => z_in(cell, safe_height_mm))
  end_x = @read(:end_x_mm, coordinate_in)
  end_y = @read(:end_y_mm, coordinate_in)
  end_z = @read(:end_z_mm, cell => z_in(cell, safe_height_mm))
  travel_angle = @read(:travel_angle_deg, angle_in)
  work_angle = @read(:work_angle_deg, angle_in)
  if not @bad.is_empty() { return none }

  Entry {
    fixture,
    label: try label,
    process: try process,
    wrist: try wrist,
    start_x_mm: try start_x,
    start_y_mm: try start_y,
    start_z_mm: try start_z,
    end_x_mm: try end_x,
    end_y_mm: try end_y,
    end_z_mm: try end_z,
    travel_angle_deg: try travel_angle,
    work_angle_deg: try work_angle,
  }
}

fn Cells.problems_from_the_left(self) -> List<Problem> {
  // The header has every column that an entry needs, so no row is dropped without a problem.
  require not @bad.is_empty()

  @bad.sorted_by(((at, _)) => at).map(((_, found)) => found)
}

// ## The sheet

type Reader {
  fixture: Name,
  safe_height_mm: Coordinate,
  header: Header? = none,
  row_count: Int = 0,  // below the header, whether good or bad
  labels: Set<Text> = Set(),
  entries: List<Entry> = [],
  problems: List<Problem> = [],
}

fn Reader.refusal(self) -> BadSheet { BadSheet { problems: @problems.first_items(max_problems) } }

// The refusal for a problem after which nothing more is checked.
fn Reader.stop_at(edit self, line: Int, why: Str) -> BadSheet {
  @problems.push(problem(line, "", why))
  @refusal()
}

// The first row is the header. Fails with BadSheet once there's no point in reading on.
fn Reader.add_row(edit self, line: Int, texts: [Text]) {
  header = @header else {
    @header = read_header(line, texts)
    return
  }

  @row_count += 1
  if @row_count > max_rows {
    fail @stop_at(line, "a sheet can have at most {max_rows} rows")
  }

  if texts.size == header.width {
    var cells = Cells { header, line, texts }
    match cells.read_entry(@fixture, @safe_height_mm, edit @labels) {
      some(entry) => @entries.push(entry)
      none => @problems.append(cells.problems_from_the_left())
    }
  } else {
    @problems.push(problem(line, "", "has {texts.size} cells, and the header has {header.width}"))
  }

  if @problems.size >= max_problems { fail @refusal() }
}

// Returns an entry for each row, in order, or fails with BadSheet.
pub fn read(bytes: [u8], fixture: Name, safe_height_mm: Coordinate) -> List<Entry> {
  var reader = Reader { fixture, safe_height_mm }, rows = csv.line_reader(',')
  rows.max_row_bytes = no_limit
  for line in bytes.split('\n') {
    match rows.add_line(line.strip_suffix("\r") else line) {
      :row => reader.add_row(rows.line, rows.row)
      :need_input => {}
      :invalid(kind) => fail reader.stop_at(rows.line, "{kind.message()}")
    }
  }

  if rows.end() is :invalid(kind) { fail reader.stop_at(rows.line, "{kind.message()}") }
  if reader.row_count == 0 {
    fail reader.stop_at(reader.header?.line else 1, "the sheet has no rows")
  }

  if not reader.problems.is_empty() { fail reader.refusal() }
  reader.entries
}
