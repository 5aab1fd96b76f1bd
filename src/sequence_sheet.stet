// The sheet that a programmer downloads: a sequence as CSV, with a row for each step. A cell that a
// step has no use for is empty.
import csv
import system { no_limit }
import ./planner { Step }

type Column =
  | step
  | action
  | wrist
  | safe_height_mm
  | seam_id
  | fixture
  | process
  | start_x_mm
  | start_y_mm
  | start_z_mm
  | end_x_mm
  | end_y_mm
  | end_z_mm
  | travel_angle_deg
  | work_angle_deg
  | length_mm
  | label

// What the sheet has to say in this column, for the step with this number.
spec fn is_right_cell(cell: [u8], column: Column, number: Int, step: Step) -> Bool {
  match step {
    :retract(retract) => match column {
      :step => parsed_int(cell) == number
      :action => cell == "retract"
      :wrist => cell == retract.wrist.name
      :safe_height_mm => spells(cell, retract.safe_height_mm)
      else => cell == ""
    }
    :weld(seam) => match column {
      :step => parsed_int(cell) == number
      :action => cell == "weld"
      :wrist => cell == seam.wrist.name
      :safe_height_mm => cell == ""
      :seam_id => parsed_int(cell) == seam.id.value
      :fixture => cell == seam.fixture
      :process => cell == seam.process
      :start_x_mm => spells(cell, seam.start_x_mm)
      :start_y_mm => spells(cell, seam.start_y_mm)
      :start_z_mm => spells(cell, seam.start_z_mm)
      :end_x_mm => spells(cell, seam.end_x_mm)
      :end_y_mm => spells(cell, seam.end_y_mm)
      :end_z_mm => spells(cell, seam.end_z_mm)
      :travel_angle_deg => spells(cell, seam.travel_angle_deg)
      :work_angle_deg => spells(cell, seam.work_angle_deg)
      :length_mm => spells(cell, seam.length_mm)
      :label => cell == seam.label
    }
  }
}

// The cell is exactly this number, with all of its decimal places.
spec fn spells<D: Decimal>(cell: [u8], number: D) -> Bool {
  cell == fixed_point_text(number.units, 3)
}

spec fn is_header(row: [List<u8>]) -> Bool {
  row.size == Column.all.size and every at, column in Column.all { row[at] == column.name }
}

spec fn is_row_for(row: [List<u8>], number: Int, step: Step) -> Bool {
  row.size == Column.all.size
    and every at, column in Column.all { is_right_cell(row[at], column, number, step) }
}

fn cell(column: Column, number: Int, step: Step) -> Text {
  claim is_right_cell(result, column, number, step)

  match step {
    :retract(retract) => match column {
      :step => "{number}"
      :action => "retract"
      :wrist => retract.wrist.name
      :safe_height_mm => retract.safe_height_mm.text()
      else => ""
    }
    :weld(seam) => match column {
      :step => "{number}"
      :action => "weld"
      :wrist => seam.wrist.name
      :safe_height_mm => ""
      :seam_id => "{seam.id.value}"
      :fixture => seam.fixture
      :process => seam.process
      :start_x_mm => seam.start_x_mm.text()
      :start_y_mm => seam.start_y_mm.text()
      :start_z_mm => seam.start_z_mm.text()
      :end_x_mm => seam.end_x_mm.text()
      :end_y_mm => seam.end_y_mm.text()
      :end_z_mm => seam.end_z_mm.text()
      :travel_angle_deg => seam.travel_angle_deg.text()
      :work_angle_deg => seam.work_angle_deg.text()
      :length_mm => seam.length_mm.text()
      :label => seam.label
    }
  }
}

// It's written for a program, which would take a spreadsheet's ' marks as part of a name.
fn write(rows: [List<Text>]) -> csv.Writer {
  proved require csv.has_valid_row_sizes(rows)
  claim csv.is_written_table(result.pending_text(), rows, ',', false)

  var sheet = csv.Writer.for_programs(',')
  for at, row in rows {
    // What's been written so far reads back as the rows so far.
    invariant csv.is_written_table(sheet.pending_text(), rows[..at], ',', false)

    spec before = sheet.pending_text()
    sheet.write_row(row)
    proof csv.written_table_grows(sheet.pending_text(), before, rows, at, sheet)
  }

  sheet
}

pub fn of(steps: [Step]) -> csv.Writer {
  // Whatever the names hold, a CSV reader finds the header, a row for each step, and no more.
  spec found = csv.table_of(result.pending_text(), ',')
  claim csv.is_table(result.pending_text(), ',', no_limit)
  claim found.size == steps.size + 1
    and is_header(found[0])
    and every at, step in steps { is_row_for(found[at + 1], at + 1, step) }

  var rows: List<List<Text>> = [Column.all.map(column => copy column.name)]
  for at, step in steps {
    rows.push(Column.all.map(column => cell(column, at + 1, step)))
  }

  sheet = write(rows)
  proof csv.written_table_reads_back(sheet.pending_text(), rows, ',', false)
  sheet
}
