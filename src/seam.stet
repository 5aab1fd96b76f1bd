// One weld on a fixture. Its fields have the same names in JSON, in a selection and in a sheet.
import json { Json }
import sql { Row }
import server/row_ids { Id }
import ./access { Seams }
import ./values { Angle, Coordinate, Label, Millimeters, Name, Wrist }

pub data Seam is Json, Row {
  id: Id<Seams>,
  fixture: Name,
  process: Name,
  start_x_mm: Coordinate,
  start_y_mm: Coordinate,
  start_z_mm: Coordinate,
  end_x_mm: Coordinate,
  end_y_mm: Coordinate,
  end_z_mm: Coordinate,
  travel_angle_deg: Angle,
  work_angle_deg: Angle,
  wrist: Wrist,
  length_mm: Millimeters,
  label: Label = "",  // The steps of older sequences were saved without one.
}
