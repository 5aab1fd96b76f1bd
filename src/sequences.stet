// The routes for a programmer's sequences.
import error
import json { Json }
import server/db { Page, Tx }
import server/http { Created }
import server/owned
import server/row
import server/sheets
import server/verbs { Verbs }
import ./access { Credential, Programmer }
import ./changes { Changes }
import ./outdated
import ./planner { Step }
import ./runs { TooManySeams }
import ./selections { Selection }
import ./sequence { Sequence, Steps, Summary }
import ./sequence_sheet

pub fn add_routes(edit router: http.Router<Credential>) {
  router.read("GET /sequences", list_sequences)
  router.change("DELETE /sequences/:id", delete_sequence)

  router.with(http.Options { cpu: 2s }, group => {
    group.change("POST /selections/:id/sequences", add_sequence)
    group.read("GET /sequences/:id", show_sequence)
    group.query("GET /sequences/:id/changes", show_changes)
    group.query("GET /sequences/:id/sheet.csv", download_sheet)
  })
}

fn list_sequences(caller: Programmer, paging: owned.Wanted<100>) -> Page<Summary> {
  db.page<Summary>(access.own_sequences(caller), "created_at desc, id desc", paging.page())
}

fn show_sequence(caller: Programmer, id: Int) -> Sequence {
  error.found(db.find<Sequence>(access.own_sequences(caller), id))
}

fn show_changes(caller: Programmer, edit tx: Tx, id: Int) -> Changes {
  sequence = error.found(tx.find<Sequence>(access.own_sequences(caller), id))
  outdated.changes_to(caller, edit tx, sequence) catch TooManySeams(e) { fail e.refusal() }
}

data DownloadParameters is http.Query { as_made: Bool = false }

// This is one snapshot, so the sequence is compared with the library as it was at one moment.
fn download_sheet(
  caller: Programmer,
  edit tx: Tx,
  id: Int,
  asked: DownloadParameters,
) -> http.Response {
  // A sheet has the saved steps. Unless it's asked for as made, they're also the plan for the
  // sequence's own retract height, and the seams that its own filter and sort have just picked.
  claim before sequence_sheet.of(steps) {
    any Tx.find<Sequence>(_, _, _) returned found {
      found is some(saved)
        and steps == saved.steps.value.value
        and (asked.as_made or any runs.select_seams(_, _, filter, sort) returned selected {
          filter == saved.summary.value.filter
            and sort == saved.summary.value.sort
            and any planner.plan(given, height) returned planned {
              given == selected
                and height == saved.summary.value.retract_height_mm
                and planned == steps
            }
        })
    }
  }

  sequence = error.found(tx.find<Sequence>(access.own_sequences(caller), id))
  if not asked.as_made and not outdated.is_current(caller, edit tx, sequence) {
    fail error.conflict(
      "the library has changed, so make a new sequence, or ask for this one with as_made=true",
      code: "out_of_date",
    )
  }

  sheets.download("sequence-{id}.csv", sequence_sheet.of(sequence.saved_steps()))
}

// A sequence takes all of its settings from its selection, so one in the request would be lost.
data NoSettings is Json {}

// This is one transaction, so it sees the selection, the seams and the fixtures at one moment.
fn add_sequence(
  caller: Programmer,
  edit tx: Tx,
  id: Int,
  body: http.Body,
  body_as_json: http.Later<NoSettings>,
) -> Created<Sequence> {
  // The selection is used as it was saved.
  claim before save(_, _, selection, _) {
    any Tx.find<Selection>(_, _, _) returned found { found == selection }
  }

  // Both of these are the request's body. Reading it as JSON would refuse an empty one, so its
  // bytes are looked at first.
  if not body.bytes.is_empty() { _ = body_as_json.read() }

  selection = error.found(tx.find<Selection>(access.own_selections(caller), id))
  steps = runs.steps_for(
    caller,
    edit tx,
    selection.filter,
    selection.sort,
    selection.retract_height_mm,
  ) catch TooManySeams(e) {
    fail e.refusal()
  }

  Created(save(caller, edit tx, selection, steps))
}

// The rule in main.stet says what this may be given, so keep it to the one statement.
fn save(caller: Programmer, edit tx: Tx, selection: Selection, take steps: List<Step>) -> Sequence {
  row.required(tx.execute_one<Sequence>("""
    insert into {access.own_sequences_to_write(caller)} (name, filter, sort, retract_height_mm, steps)
    values (
      {selection.name}, {selection.filter}, {selection.sort}, {selection.retract_height_mm},
      {json.AsText(Steps(steps))})
    returning *
    """))
}

fn delete_sequence(caller: Programmer, edit tx: Tx, id: Int) {
  tx.must_change("delete from {access.own_sequences_to_write(caller)} where id = {id}")
}
