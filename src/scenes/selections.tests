// Saving selections. filters.tests has what they pick.
import keys
import server/scenarios
import ../helpers { expect_field, post_selection, selection_body, selection_path }
import ./setup { server_keys, with_programmer, with_sheet_a_left_alone }

with scenarios, Keys, keys.KeyChecks = server_keys()

test "a selection is saved as it was written, replaced and deleted" {
  with_programmer(ann => {
    added = post_selection(ann, "length_mm  >=  40", "-length_mm")
    expect added.status() == 201
    (id, path) = (added.int_at("id"), selection_path(added))
    fields = `"name":"Left side","filter":"length_mm  >=  40","sort":"-length_mm"`
    rest = `"retract_height_mm":null`
    expect added.body == "\{\"id\":{id},{fields},{rest}}"
    expect ann.get("/selections").json_at("items.0") == added.body

    expect ann.put(path, `{"name":"All","filter":"true"}`).status() == 200
    expect ann.get(path).body
      == "\{\"id\":{id}," + `"name":"All","filter":"true","sort":"",` + "{rest}}"
    expect ann.delete(path).status() == 204 and ann.get(path).status() == 404
  })
}

test "an invalid selection isn't saved" {
  with_programmer(ann => {
    saved = post_selection(ann, "true")
    for (filter, sort) in [
      ("", ""),
      ("colour = 1", ""),
      ("fixture > 1", ""),
      ("fixture = \"\u{0}\"", ""),
      ("true", "colour"),
      ("id = 1 or ".repeat(500) + "id = 1", ""),
      ("length_mm in ({List.filled_by(501, n => "{n}").join(",")})", ""),
      ("true", "id,".repeat(500) + "id"),
    ] {
      expect post_selection(ann, filter, sort).status() == 400
      expect ann.put(selection_path(saved), selection_body(filter, sort)).status() == 400
    }

    expect post_selection(ann, "true" + " ".repeat(65_536)).status() == 413
    expect ann.get("/selections").json_at("items") == "[{saved.body}]"
  })
}

test "a sort of null is refused" {
  with_programmer(ann => {
    expect_field(ann.post("/selections", `{"name":"All","filter":"true","sort":null}`), "sort")
  })
}

test "a DELETE ignores its body, even one that asks for a dry run" {
  with_sheet_a_left_alone(ann => {
    path = selection_path(post_selection(ann, `fixture = "F12"`, "label"))
    expect ann.call("DELETE", path, `{"dry_run": true}`).status() == 204
    expect ann.get(path).status() == 404
  })
}
