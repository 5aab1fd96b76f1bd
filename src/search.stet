// Turns a selection's filter and sort order into a query on the library.
import error
import filters { Filter }
import sql
import server/db_query { column }
import ./access { Programmer }
import ./planner { Selected }
import ./values { Wrist }

// Its rows can be read as a Selected or as a Seam. Fails with 400 if the filter or the sort order
// is invalid.
pub fn query(caller: Programmer, filter: Str, sort: Str) -> db_query.Query {
  condition = filters.parse(filter) catch e { fail error.with_field(e, "filter") }
  var order = filters.parse_sort(sort) catch e { fail error.with_field(e, "sort") }

  // Left to itself, db_query breaks the ties of a descending sort by falling id.
  order.push(filters.Sort { path: ["id"] })
  db_query.build("seams", condition, order, _ => library(caller))
}

// Like `query`, for a filter that a programmer has just sent. It also refuses a mistyped wrist,
// which a saved filter may have and still has to run with.
pub fn query_checking_wrists(caller: Programmer, filter: Str, sort: Str) -> db_query.Query {
  built = query(caller, filter, sort)
  if mistypes_a_wrist(filters.parse(filter)) {
    fail error.with_field(error.bad_request("a wrist must be flip or no_flip"), "filter")
  }

  built
}

// The parser reads `a != b` as `not a = b`, and limits how deep a filter is nested.
fn mistypes_a_wrist(filter: Filter) -> Bool {
  match filter {
    :all_of(parts) | :any_of(parts) | :none_of(parts) => parts.any(part => mistypes_a_wrist(part))
    :compare(:field(field), :equal, :value(value))
      | :compare(:value(value), :equal, :field(field)) => is_mistyped_wrist(field, value)
    :one_of(:field(field), values) => values.any(value => is_mistyped_wrist(field, value))
    :compare(_, _, _) | :one_of(_, _) | :is_null(_) | :exists(_, _) => false
  }
}

fn is_mistyped_wrist(field: filters.Name, value: filters.Value) -> Bool {
  field.text == "wrist" and value is :text(text) and Wrist.from_name(text) is none
}

fn library(caller: Programmer) -> db_query.Table {
  rows: sql.Rows<Selected> = """
    select seam.*, fixture.safe_height_mm
    from {access.seams(caller)} join {access.fixtures(caller)} on fixture.name = seam.fixture
    """

  db_query.table(
    rows,
    fields: [
      column("id", :int),
      column("fixture", :text),
      column("process", :text),
      column("start_x_mm", :decimal),
      column("start_y_mm", :decimal),
      column("start_z_mm", :decimal),
      column("end_x_mm", :decimal),
      column("end_y_mm", :decimal),
      column("end_z_mm", :decimal),
      column("travel_angle_deg", :decimal),
      column("work_angle_deg", :decimal),
      column("wrist", :text),
      column("length_mm", :decimal),
      column("label", :text),
      column("safe_height_mm", :decimal),
    ],
    rule: filters.everything(),
  )
}
