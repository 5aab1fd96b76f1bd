// The routes for a programmer's sequences.
import error
import json { Json }
import server/db { Page, Tx }
import server/db_query
import server/http { Created }
import server/owned
import server/row
import server/sheets
import server/verbs { Verbs }
import ./access { Credential, Programmer }
import ./changes { Changes }
import ./order
import ./planner { Selected, Step }
import ./search
import ./selections { Selection }
import ./sequence { Sequence, Steps, Summary }
import ./sequence_sheet

// A sequence is held in memory whole, so it needs a limit. Real ones have far fewer seams.
const max_seams = 10_000

pub fn add_routes(edit router: http.Router<Credential>) {
  router.read("GET /sequences", list_sequences)
  router.change("DELETE /sequences/:id", delete_sequence)

  router.with(http.Options { cpu: 2s }, group => {
    group.change("POST /selections/:id/sequences", add_sequence)
    group.read("GET /sequences/:id", show_sequence)
    group.query("GET /sequences/:id/changes", show_changes)
    group.query("GET /sequences/:id/sheet.csv", download_sheet)
  })
}

fn list_sequences(caller: Programmer, paging: owned.Wanted<100>) -> Page<Summary> {
  db.page<Summary>(access.own_sequences(caller), "created_at desc, id desc", paging.page())
}

fn show_sequence(caller: Programmer, id: Int) -> Sequence {
  error.found(db.find<Sequence>(access.own_sequences(caller), id))
}

fn show_changes(caller: Programmer, edit tx: Tx, id: Int) -> Changes {
  sequence = error.found(tx.find<Sequence>(access.own_sequences(caller), id))
  summary = sequence.summary.value
  selected = select_seams(caller, edit tx, summary.filter, summary.sort)
  changes.between(sequence.saved_steps(), planner.plan(selected, summary.retract_height_mm))
}

data DownloadParameters is http.Query { as_made: Bool = false }

// This is one snapshot, so the sequence is compared with the library as it was at one moment.
fn download_sheet(
  caller: Programmer,
  edit tx: Tx,
  id: Int,
  asked: DownloadParameters,
) -> http.Response {
  // A sheet has the saved steps. Unless it's asked for as made, they're also the plan for the
  // sequence's own retract height, and the seams that its own filter and sort have just picked.
  claim before sequence_sheet.of(steps) {
    any Tx.find<Sequence>(_, _, _) returned found {
      found is some(saved)
        and steps == saved.steps.value.value
        and (asked.as_made or any select_seams(_, _, filter, sort) returned selected {
          filter == saved.summary.value.filter
            and sort == saved.summary.value.sort
            and any planner.plan(given, height) returned planned {
              given == selected
                and height == saved.summary.value.retract_height_mm
                and planned == steps
            }
        })
    }
  }

  sequence = error.found(tx.find<Sequence>(access.own_sequences(caller), id))
  if not asked.as_made and not is_current(caller, edit tx, sequence) {
    fail error.conflict(
      "the library has changed, so make a new sequence, or ask for this one with as_made=true",
      code: "out_of_date",
    )
  }

  sheets.download("sequence-{id}.csv", sequence_sheet.of(sequence.saved_steps()))
}

fn is_current(caller: Programmer, edit tx: Tx, sequence: Sequence) -> Bool {
  summary = sequence.summary.value
  selected = select_seams(caller, edit tx, summary.filter, summary.sort) catch e {
    if e.client_code() == "too_many_seams" { return false }
    fail e
  }

  planner.plan(selected, summary.retract_height_mm) == sequence.saved_steps()
}

// A sequence takes all of its settings from its selection, so one in the request would be lost.
data NoSettings is Json {}

// This is one transaction, so it sees the selection, the seams and the fixtures at one moment.
fn add_sequence(
  caller: Programmer,
  edit tx: Tx,
  id: Int,
  body: http.Body,
  settings: http.Later<NoSettings>,
) -> Created<Sequence> {
  // The selection is used as it was saved.
  claim before save(_, _, selection, _) {
    any Tx.find<Selection>(_, _, _) returned found { found == selection }
  }

  if not body.bytes.is_empty() { _ = settings.read() }

  selection = error.found(tx.find<Selection>(access.own_selections(caller), id))
  selected = select_seams(caller, edit tx, selection.filter, selection.sort)
  steps = planner.plan(selected, selection.retract_height_mm)
  Created(save(caller, edit tx, selection, steps))
}

// The rule in main.stet says what this may be given, so keep it to the one statement.
fn save(caller: Programmer, edit tx: Tx, selection: Selection, take steps: List<Step>) -> Sequence {
  row.required(tx.execute_one<Sequence>("""
    insert into {access.own_sequences_to_write(caller)} (name, filter, sort, retract_height_mm, steps)
    values (
      {selection.name}, {selection.filter}, {selection.sort}, {selection.retract_height_mm},
      {json.AsText(Steps(steps))})
    returning *
    """))
}

// Returns all of the filter's seams, in the sort's order. It fails rather than leave any out.
fn select_seams(caller: Programmer, edit tx: Tx, filter: Str, sort: Str) -> List<Selected> {
  // These are all of the rows that their own query returned, and no others.
  claim if succeeds {
    any search.query(_, given_filter, given_sort) returned query {
      given_filter == filter
        and given_sort == sort
        and any db_query.Query.select<Selected>(asked) returned statement {
          identical(asked, query)
            and any Tx.all<Selected>(_, sent) returned rows {
              identical(sent, statement) and rows == result
            }
        }
    }
  }

  claim if succeeds {
    order.has_each_once(result) and any order.keys_of(given_sort) returned keys {
      given_sort == sort and order.is_in_order(keys, result)
    }
  }

  query = search.query(caller, filter, sort)
  count = row.required(tx.one<Int>(query.select_count()))
  if count > max_seams {
    fail error.new(
      422,
      "the selection has {count} seams, and a sequence can have at most {max_seams}",
      code: "too_many_seams",
    )
  }

  selected = tx.all<Selected>(query.select<Selected>())
  order.verify(order.keys_of(sort), selected)
  selected
}

fn delete_sequence(caller: Programmer, edit tx: Tx, id: Int) {
  tx.must_change("delete from {access.own_sequences_to_write(caller)} where id = {id}")
}
