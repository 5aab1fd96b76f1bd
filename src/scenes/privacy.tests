// Nobody sees or changes another programmer's selections or sequences.
import keys
import server/access_test
import server/scenarios { anonymous }
import server/two_worlds
import ../helpers {
  Draft, add_programmer, admin, get_changes, get_sheet, load, make_sequence, post_seam,
  post_selection, post_sequence, put_fixture, selection_body, selection_path, sequence_path,
  sheet_a,
}
import ./every_route { set_up_programmer }
import ./setup { server_keys, with_programmer, with_server }

with scenarios, Keys, keys.KeyChecks = server_keys()

test "a selection is only its owner's" {
  with_programmer(ann => {
    saved = post_selection(ann, "true")
    for other in [add_programmer("bo"), admin()] {
      expect other.get("/selections").int_at("items.size") == 0
      expect other.get(selection_path(saved)).status() == 404
      expect other.put(selection_path(saved), selection_body("false")).status() == 404
      expect other.delete(selection_path(saved)).status() == 404
    }

    expect ann.get(selection_path(saved)).body == saved.body
  })
}

test "each route keeps programmers' selections and sequences apart" {
  set_time_limit(5m)
  access_test.run(with_server, set_up_programmer, [
    :shared("/fixtures/*"),
    :shared("/seams/*"),
    :shared("/imports"),
    :shared_reply("GET /sequences/:id/changes"),  // It lists seams that anyone may have changed.
  ])
}

test "no reply to anyone else depends on a programmer's selections and sequences" {
  set_time_limit(5m)
  two_worlds.run(with_server, worlds => {
    (ann, bo) = (add_programmer("ann"), add_programmer("bo"))
    for fixture in ["F12", "spare"] { _ = put_fixture(ann, fixture) }
    _ = post_seam(ann)
    spare_seam = post_seam(ann, Draft { fixture: "spare", wrist: :flip }).int_at("id")
    _ = make_sequence(bo, "true")

    outsiders = [bo, admin(), anonymous()]
    selection = worlds.secretly(owner: ann, outsiders, () => {
      post_selection(ann.with_header("idempotency-key", "k"), `fixture = "spare"`, height: "650.5")
    })

    sequence = worlds.secretly(owner: ann, outsiders, () => post_sequence(ann, selection))
    for outsider in outsiders {
      // The same name and the same key as hers.
      _ = post_selection(outsider.with_header("idempotency-key", "k"), `fixture = "spare"`)
      _ = post_sequence(outsider, selection)
      _ = outsider.put(selection_path(selection), selection_body("true"))
      _ = outsider.get("{sequence_path(sequence)}/sheet.csv")
      _ = get_sheet(outsider, sequence, "?as_made=true")
      _ = get_changes(outsider, sequence)
      _ = outsider.delete(selection_path(selection))
      _ = outsider.delete(sequence_path(sequence))
    }

    // What her sequence welds can be replaced or deleted, as if she had none.
    for outsider in outsiders { _ = load(outsider, "spare&dry_run=true", sheet_a) }
    _ = (bo.delete("/seams/{spare_seam}"), bo.delete("/fixtures/spare"))
    for outsider in outsiders { _ = outsider.delete("/fixtures/F12") }

    _ = make_sequence(bo, "true")
    worlds.also_get(["/selections?limit=1", "/sequences?limit=1"])
  })
}
