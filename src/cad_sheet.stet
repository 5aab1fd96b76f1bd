// Reads a fixture's seams from the CSV that CAD writes. It uses no database.
import csv
import json { Json }
import sql { Row }
import system { no_limit }
import unicode
import ./cad_number
import ./values { Angle, Coordinate, Degrees, Label, Millimeters, Name, Wrist }

const max_rows = 10_000
const max_problems = 100

// A row of the sheet. It's a seam without its id and its length, which come from the database.
pub data Entry is Row {
  fixture: Name,
  label: Label,
  process: Name,
  wrist: Wrist,
  start_x_mm: Coordinate,
  start_y_mm: Coordinate,
  start_z_mm: Coordinate,
  end_x_mm: Coordinate,
  end_y_mm: Coordinate,
  end_z_mm: Coordinate,
  travel_angle_deg: Angle,
  work_angle_deg: Angle,
}

// The line is where the row begins. The column is "" if no one column is at fault.
pub data Problem is Json { line: Int, column: Text, error: Text }

// The first problems, by line and then from left to right.
pub data BadSheet { problems: List<Problem> }

fn problem(line: Int, column: Str, why: Str) -> Problem { Problem { line, column, error: why } }

// ## The header

// The columns that are read.
type Column =
  | fixture
  | safe_height_mm
  | label
  | process
  | wrist
  | start_x_mm
  | start_y_mm
  | start_z_mm
  | end_x_mm
  | end_y_mm
  | end_z_mm
  | travel_angle_deg
  | work_angle_deg

// These are only compared with the load's own, so a sheet needn't have them.
const optional_columns: List<Column> = [:fixture, :safe_height_mm]

// The positions are from left to right.
data Header { line: Int, width: Size, positions: Map<Column, Size> }

fn usual_name(written: Str) -> Text { unicode.trim(written).lower_ascii() }

// A sequence's sheet has every column that a load needs, but only the seams that it welds.
fn is_of_a_sequence(names: [Text]) -> Bool {
  ["step", "action"].all(mark => names.any(name => usual_name(name) == mark))
}

fn read_header(line: Int, names: [Text]) -> Header {
  if is_of_a_sequence(names) {
    fail BadSheet { problems: [problem(line, "", "this is a sequence's sheet, not a CAD sheet")] }
  }

  var positions = Map<Column, Size>(), repeated = List<Column>()
  for at, name in names {
    column = Column.from_name(usual_name(name)) else continue
    if positions.has(column) { repeated.push_unique(column) } else { positions[column] = at }
  }

  missing =
    Column.all.filter(column => not optional_columns.has(column) and not positions.has(column))
  problems = repeated.map(column => problem(line, column.name, "is in the header more than once"))
    + missing.map(column => problem(line, column.name, "is missing from the header"))
  if not problems.is_empty() { fail BadSheet { problems } }
  Header { line, width: names.size, positions }
}

// ## Cells

data BadCell { why: Text }

fn name_in(cell: Str) -> Name { Name.of(cell) else fail BadCell { why: values.name_rule } }

fn wrist_in(cell: Str) -> Wrist {
  Wrist.from_name(cell) else fail BadCell { why: values.wrist_rule }
}

fn number_in<D: Decimal>(cell: Str) -> D {
  cad_number.read<D>(cell) else fail BadCell { why: "isn't a number, or is far too large" }
}

fn angle_in(cell: Str) -> Angle {
  Angle.of(number_in<Degrees>(cell)) else fail BadCell { why: values.angle_rule }
}

fn coordinate_in(cell: Str) -> Coordinate {
  Coordinate.of(number_in<Millimeters>(cell)) else fail BadCell { why: values.coordinate_rule }
}

fn height_in(cell: Str, safe_height_mm: Coordinate) -> Coordinate {
  height = coordinate_in(cell)
  if height >= safe_height_mm {
    fail BadCell { why: "must be below the fixture's safe height" }
  }

  height
}

// ## Rows

type Reader {
  fixture: Name,
  safe_height_mm: Coordinate,
  labels: Set<Text> = Set(),
  entries: List<Entry> = [],
  problems: List<Problem> = [],
}

fn Reader.read_cell(edit self, edit entry: Entry, column: Column, cell: Str) {
  match column {
    :fixture => if cell != @fixture {
      fail BadCell { why: "isn't the fixture that's being loaded" }
    }
    :safe_height_mm => if not cell.is_empty() and number_in<Millimeters>(cell) != @safe_height_mm {
      fail BadCell { why: "isn't the fixture's safe height, which a sheet can't set" }
    }
    :label => {
      entry.label = name_in(cell)
      if @labels.has(cell) { fail BadCell { why: "is on an earlier row too" } }
      @labels.add(cell)
    }
    :process => entry.process = name_in(cell)
    :wrist => entry.wrist = wrist_in(cell)
    :start_x_mm => entry.start_x_mm = coordinate_in(cell)
    :start_y_mm => entry.start_y_mm = coordinate_in(cell)
    :start_z_mm => entry.start_z_mm = height_in(cell, @safe_height_mm)
    :end_x_mm => entry.end_x_mm = coordinate_in(cell)
    :end_y_mm => entry.end_y_mm = coordinate_in(cell)
    :end_z_mm => entry.end_z_mm = height_in(cell, @safe_height_mm)
    :travel_angle_deg => entry.travel_angle_deg = angle_in(cell)
    :work_angle_deg => entry.work_angle_deg = angle_in(cell)
  }
}

fn Reader.read_row(edit self, header: Header, line: Int, cells: [Text]) {
  if cells.size != header.width {
    why = "has {cells.size} cells, and the header has {header.width}"
    return @problems.push(problem(line, "", why))
  }

  // The header has a column for each of these stand-ins, so only a bad sheet leaves any of them.
  var entry = Entry {
    fixture: @fixture,
    label: "",
    process: "unread",
    wrist: :no_flip,
    start_x_mm: 0,
    start_y_mm: 0,
    start_z_mm: 0,
    end_x_mm: 0,
    end_y_mm: 0,
    end_z_mm: 0,
    travel_angle_deg: 0,
    work_angle_deg: 0,
  }

  for column, at in header.positions {
    @read_cell(edit entry, column, cells[at]) catch e {
      @problems.push(problem(line, column.name, e.why))
    }
  }

  @entries.push(entry)
}

// Calls `f` with each row's line and cells, until it returns false. If the CSV is broken before
// then, this stops there and returns the problem.
fn each_row(bytes: [u8], f: fn(Int, [Text]) -> Bool fails BadSheet) -> Problem? {
  var rows = csv.line_reader(',')
  rows.max_row_bytes = no_limit
  for line in bytes.split('\n') {
    match rows.add_line(line.strip_suffix("\r") else line) {
      :row => if not f(rows.line, rows.row) { return none }
      :need_input => {}
      :invalid(kind) => return problem(rows.line, "", "{kind.message()}")
    }
  }

  :invalid(kind) = rows.end() else return none
  problem(rows.line, "", "{kind.message()}")
}

// Returns an entry for each row, in order, or fails with BadSheet.
pub fn read(bytes: [u8], fixture: Name, safe_height_mm: Coordinate) -> List<Entry> {
  var reader = Reader { fixture, safe_height_mm }, header: Header? = none, row_count = 0
  broken = each_row(bytes, (line, cells) => {
    columns = header else {
      header = read_header(line, cells)
      return true
    }

    row_count += 1
    if row_count > max_rows {
      reader.problems.push(problem(line, "", "a sheet can have at most {max_rows} rows"))
      return false
    }

    reader.read_row(columns, line, cells)
    reader.problems.size < max_problems
  })

  if broken is some(last) {
    reader.problems.push(last)
  } else if row_count == 0 {
    reader.problems.push(problem(header?.line else 1, "", "the sheet has no rows"))
  }

  if not reader.problems.is_empty() {
    fail BadSheet { problems: reader.problems.first_items(max_problems) }
  }

  reader.entries
}
