// A sequence as CSV, with a row for each step. A cell that a step has no use for is empty.
import csv
import ./planner { Step }
import ./values { Angle, Coordinate, Millimeters, Wrist }

type Action = weld | retract

data Line is csv.Csv {
  step: Int,
  action: Action,
  wrist: Wrist,
  safe_height_mm: Coordinate? = none,
  seam_id: Int? = none,
  fixture: Text? = none,
  process: Text? = none,
  start_x_mm: Coordinate? = none,
  start_y_mm: Coordinate? = none,
  start_z_mm: Coordinate? = none,
  end_x_mm: Coordinate? = none,
  end_y_mm: Coordinate? = none,
  end_z_mm: Coordinate? = none,
  travel_angle_deg: Angle? = none,
  work_angle_deg: Angle? = none,
  length_mm: Millimeters? = none,
}

fn line(number: Int, step: Step) -> Line {
  match step {
    :retract(retract) => Line {
      step: number,
      action: :retract,
      wrist: retract.wrist,
      safe_height_mm: retract.safe_height_mm,
    }
    :weld(seam) => Line {
      step: number,
      action: :weld,
      wrist: seam.wrist,
      seam_id: seam.id.value,
      fixture: seam.fixture,
      process: seam.process,
      start_x_mm: seam.start_x_mm,
      start_y_mm: seam.start_y_mm,
      start_z_mm: seam.start_z_mm,
      end_x_mm: seam.end_x_mm,
      end_y_mm: seam.end_y_mm,
      end_z_mm: seam.end_z_mm,
      travel_angle_deg: seam.travel_angle_deg,
      work_angle_deg: seam.work_angle_deg,
      length_mm: seam.length_mm,
    }
  }
}

// It's written for a program, which would take a spreadsheet's ' marks as part of a name.
pub fn of(steps: [Step]) -> csv.Writer {
  var sheet = csv.Writer.for_programs(',')
  sheet.write_header<Line>()
  for index, step in steps {
    sheet.write_record(line(index + 1, step)) catch _ { panic("each field of a Line fits a cell") }
  }

  sheet
}
