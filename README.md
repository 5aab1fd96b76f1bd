# Seam Library Sequencer

An HTTP service for welding robot programmers. It keeps a library of each fixture's seams in
Postgres. A programmer saves a selection of seams with a sort order, and asks for a sequence: those
seams in order, with a retract to a safe height wherever the wrist has to flip. The sequence can be
downloaded as a CSV sheet, for as long as it's current. A fixture's seams can be entered one by one,
or loaded from its CAD sheet.

## Running it

It needs Postgres 14 or later. This builds it, and serves it on a development database:

    export ADMIN_TOKEN=$(openssl rand -hex 16)
    stet build
    kit/bin/with-database tmp/main &

For production, build with `stet release`, and set `DATABASE_URL` and `ADMIN_TOKEN` (16 bytes or
more). It creates its own tables. It listens on 127.0.0.1:8080 unless `HOST` or `PORT` is set, and
`HOSTS` lists the names that it answers to. It keeps 16 connections to the database, of which one
account can use four, so don't set `SQL_POOL` much lower.

`ADMIN_TOKEN` signs in account 1, and only changing the setting ends it. If it leaks, also ask for a
new token for account 1, since one that was issued for that account outlasts the setting.

## An example

    api() { route=$1; shift; curl -s "127.0.0.1:8080$route" -H "Authorization: Bearer $TOKEN" "$@"; echo; }

    # The admin adds a programmer, who gets account 2, and hands out their token.
    TOKEN=$ADMIN_TOKEN
    api /accounts --json '{"name": "Ann"}'
    TOKEN=$(api /accounts/2/token -X POST | cut -d '"' -f 4)

    api /fixtures/F12 -X PUT --json '{"safe_height_mm": 300}'
    api /seams --json '{"fixture": "F12", "process": "mig", "wrist": "no_flip",
      "start_x_mm": 0, "start_y_mm": 0, "start_z_mm": 20, "end_x_mm": 50, "end_y_mm": 0, "end_z_mm": 20,
      "travel_angle_deg": 10, "work_angle_deg": 45}'
    api /seams --json '{"fixture": "F12", "process": "mig", "wrist": "flip",
      "start_x_mm": 0, "start_y_mm": 80, "start_z_mm": 20, "end_x_mm": 120, "end_y_mm": 80, "end_z_mm": 20,
      "travel_angle_deg": 10, "work_angle_deg": -45}'

    id_of() { cut -d , -f 1 | cut -d : -f 2; }
    selection=$(api /selections --json '{"name": "Long MIG seams", "sort": "-length_mm",
      "filter": "fixture = \"F12\" and process = \"mig\" and length_mm >= 40"}' | id_of)
    sequence=$(api /selections/$selection/sequences -X POST | id_of)
    api /sequences/$sequence/sheet.csv

The sheet has a row for each step. A retract's row says how high the torch rises, and which
configuration the wrist turns to there.

    step,action,wrist,safe_height_mm,seam_id,fixture,process,start_x_mm,start_y_mm,start_z_mm,end_x_mm,end_y_mm,end_z_mm,travel_angle_deg,work_angle_deg,length_mm,label
    1,weld,flip,,2,F12,mig,0.000,80.000,20.000,120.000,80.000,20.000,10.000,-45.000,120.000,
    2,retract,no_flip,300.000,,,,,,,,,,,,,
    3,weld,no_flip,,1,F12,mig,0.000,0.000,20.000,50.000,0.000,20.000,10.000,45.000,50.000,

## Routes

All programmers share the fixtures and seams. Selections and sequences are their owner's alone.

| Route | What it does |
|-|-|
| `POST /accounts` | Adds an account, from a `name` and an optional `role` (`programmer` or `admin`). For admins |
| `POST /accounts/:id/token` | Returns a new token for the account, and ends the last one that it returned. For admins |
| `GET /fixtures` | Lists the fixtures |
| `PUT`, `GET`, `DELETE /fixtures/:name` | Saves, shows or deletes a fixture, which has a `safe_height_mm` |
| `POST /seams` | Adds a seam, from all of the fields in the example and an optional `label` |
| `GET /seams?filter=…&sort=…` | Lists the seams. Use it to try a selection |
| `GET`, `PUT`, `DELETE /seams/:id` | Shows, replaces or deletes a seam |
| `POST /imports?fixture=…` | Makes a fixture's seams those of a CAD sheet |
| `POST`, `GET /selections` | Saves a selection, from a `name`, a `filter`, and an optional `sort` and `retract_height_mm`, or lists them |
| `GET`, `PUT`, `DELETE /selections/:id` | Shows, replaces or deletes a selection |
| `POST /selections/:id/sequences` | Makes a sequence from the library as it is now, and keeps it. It takes no body, or `{}` |
| `GET /sequences` | Lists the sequences, newest first, without their steps |
| `GET`, `DELETE /sequences/:id` | Shows or deletes a sequence |
| `GET /sequences/:id/changes` | Says whether a sequence is current, and which seams differ |
| `GET /sequences/:id/sheet.csv` | Downloads a sequence, unless it's outdated |
| `GET /healthz` | Says whether the server is up. It needs no token |

A list has up to 100 `items`. If it has a `next`, pass that as `?after=` for more. A refusal has an
`error` that says why. To retry a write safely, send the same `Idempotency-Key` header each time.

A POST, PUT or DELETE gets 400 if it has a query parameter that its route doesn't take, and the
`error` names it. Case matters in these names. Only a load takes any, so nothing else has a dry run.
A GET ignores a parameter that it doesn't take.

A DELETE and a request for a token ignore a body. **A DELETE with the body `{"dry_run": true}`
really deletes.**

## Labels and CAD sheets

A seam's `label` is its weld number on the drawing. It follows the rules for names, and no two seams
of a fixture share one (409). A seam without one shows `""`. A PUT that omits it keeps it, and `""`
clears it.

    api '/imports?fixture=F12&safe_height_mm=300' -H 'Content-Type: text/csv' --data-binary @- <<END
    label,process,wrist,start_x_mm,start_y_mm,start_z_mm,end_x_mm,end_y_mm,end_z_mm,travel_angle_deg,work_angle_deg
    W20,mig,flip,0,80,20,120,80,20,10,-45
    W10,mig,no_flip,0,0,20,50,0,20,10,45
    END

A load happens whole or not at all. Each row needs a label, and updates the seam that has it or adds
one. New seams get rising ids in row order. **The fixture's other seams are removed,** labelled or
not. The reply has labels in byte order, and a count:

    {"added":["W10","W20"],"changed":[],"removed":["",""],"unchanged":0}

A load can't tell that a file was cut short, or that quotes swallowed a row, as ditto marks in a
column of notes can. It removes the seams of the lost rows, and may save a number that was cut. **So
do a dry run first, and read its `changed` and `removed`.**

- The sheet is comma-separated UTF-8, of up to 4 MiB (else 413) and 10,000 rows (else 422). It may
  have a byte-order mark, CRLF and blank lines.
- It needs the columns above, in any order. If it has a `fixture` column, every row has to name this
  fixture. If it has a `safe_height_mm` column, each cell has to be empty, or the height that the
  fixture will have after the load. That column never sets the height.
- Other columns are ignored. That includes `retract_height_mm`, which raises no retract.
- A column's name may have any ASCII case, and spaces around it, so `Fixture` beside `fixture` is a
  repeated column. Problems give the lower-case name. Cells are read as they're written.
- A header with both `step` and `action` is a sequence's sheet, which is refused with just that
  problem. Either column alone is ignored.
- Its numbers may have exponents, and are rounded to 0.001, halves away from zero, before any check.
- The parameter `safe_height_mm` changes the height in the same step, or creates the fixture.
  Without it, an unknown fixture gets 404.
- `dry_run=true` gives the same reply or refusal, and changes nothing.
- A bad sheet gets 422 `bad_sheet`, with its first 100 `problems`, by line and then left to right.
  Each has the `line` where its row begins, a `column` and an `error`. The column is `""` for broken
  CSV, a sequence's sheet, a wrong number of cells or a wrong number of rows. Checking stops at a
  bad header or broken CSV.

## A selection's retract height

A sequence retracts to the highest safe height among the fixtures that it welds. If a job needs more
room, as for a longer torch, give its selection a `retract_height_mm`:

    api /selections --json '{"name": "Long torch", "filter": "fixture = \"F12\"", "retract_height_mm": 450.5}'

Its sequences then retract to that height, which their steps and sheets show as `safe_height_mm`.
**It's a least height, and can't lower a retract.** If a fixture in the sequence has a higher safe
height, the retracts go to the highest of those instead.

- It's written like a fixture's height. Omitting it or sending `null` means none, in a PUT too.
- It can't go in the request for a sequence, where any body but an empty JSON object gets 400.
- A sequence keeps the `retract_height_mm` that its selection had, and shows it beside its filter
  and sort. Both show `null` if there's none.
- Filters and sorts can't name it. There, `safe_height_mm` is the fixture's.

## Outdated sequences

A sequence is current exactly when its own filter, sort and `retract_height_mm` would give the same
steps now. The sheet of one that isn't gets 409 `out_of_date`, unless it's asked for with
`?as_made=true`.

Its `changes` has `current`, and the ids of the seams that a new run would have `added`, `changed`
or `removed`, in rising order. If only the order or the retracts' height differs, `current` is false
and the lists are empty. If the filter now picks over 10,000 seams, the sequence is outdated and
`changes` gets 422.

## Filters and sort orders

Both can name any field of a seam: those in the example, its `id`, its `label`, its `length_mm`, and
its fixture's `safe_height_mm`.

A filter has comparisons (`=`, `!=`, `<`, `<=`, `>`, `>=`, `in (…)`, `contains`, `starts_with` and
`like`), joined by `and`, `or`, `not` and parentheses. Text goes in quotes, as in `wrist = "flip"`.
The filter `true` selects every seam.

Saving a selection or listing seams gets 400 if the filter compares `wrist`, by `=`, `!=` or `in`,
with a text other than `flip` or `no_flip`. A selection or a sequence that already has such a filter
still works. Other fields' values aren't checked, so `process = "mgi"` just picks nothing.

A sort order is a list of fields such as `wrist,-length_mm`, where a minus sign means descending.

## What's proved and what's tested

The proofs stop at the database, since none of them sees what a SQL statement does. Finding the
seams that a filter matches is only tested, and so is storing data and finding it again.

**Proved** of a sequence's steps, given its seams and its retract height (src/planner.stet):
- It welds exactly those seams, unchanged and in the order given.
- There's one retract between two consecutive seams if their `wrist` differs, and it turns the wrist
  for the second. There are no other retracts. Nothing checks a seam's `wrist` against its angles.
- Each retract goes to the highest safe height among those seams' fixtures, or to the retract height
  if that's higher.
- So each retract is above both ends of every seam in the sequence. Nothing checks that it clears
  anything else in the cell, such as a fixture that the sequence doesn't weld.

**Proved** of the rest:
- The steps that are sent to be saved follow the rules above, for the selection's retract height and
  exactly the seams that its query returned. Only the code that saves or deletes a sequence can
  write one, and steps read back from their JSON unchanged (src/main.stet, src/sequences.stet).
- A sheet is valid CSV, with the header and one row for each step, in order. Each name and number is
  exactly the step's, under its own column (src/sequence_sheet.stet).
- Without `as_made`, a sheet is only sent if running the sequence's own filter, sort and retract
  height again in that request gave the same steps (src/sequences.stet, src/main.stet). That a
  current sheet is never refused is only tested.
- In `changes`, `current` is true exactly when the saved steps equal a new run's. `added` and
  `removed` are exactly the seams that only one of the two welds. `changed` has every seam that both
  weld and that differs (src/changes.stet). That it has no unchanged seam, and that the new run uses
  the sequence's own filter, sort and retract height, is only tested.
- A load plans to write each new or changed row of its CAD sheet, and nothing but rows. It plans to
  remove exactly the fixture's seams whose label is on no row. If the seams already match the rows,
  it plans nothing (src/revision.stet). Carrying out that plan is only tested.
- A load writes nothing if it has `dry_run=true`, or if it found a problem in the sheet
  (src/imports.stet).
- A load saves its fixture with the name and the safe height that its sheet was checked against
  (src/imports.stet). That the check finds each row that gives another is only tested.
- Every route asks only for the signed-in account's selections and sequences, and no code has a way
  to everyone's (src/main.stet). That no reply gives something away is only tested. An admin can
  still issue a token for any account, and use it to see or change that account's work.

**Checked at run time:**
- Before a sequence is saved, its seams are checked to follow the saved sort order with ties by id,
  with none repeated. If they don't, the request gets 500 (src/order.stet). It's proved that the
  check is always made, and that it accepts every right order and no wrong one. That proof assumes
  that the sort's text is read correctly and each field compared correctly, which is only tested.
- The database refuses any write that would leave a seam at or above its fixture's safe height, and
  that's checked again for each seam that goes to the planner.
- The database refuses any update of a saved sequence, and a second seam with the same fixture and
  label.
- A stored token is looked up again just before a handler runs, and for a write in the same
  transaction. If it has been ended since the request arrived, the request is refused.

**Only tested:**
- That the query returns every seam that the filter matches and no other, with its rounded length
  and its fixture's safe height. Sequences and sheets are compared with a plain model's, value for
  value, on every field and on generated seams, filters, sorts and retract heights.
- That a new filter is refused exactly when it mistypes a wrist, and that a saved one still runs.
  Both are compared with the model, on generated filters.
- That a selection's retract height is saved and shown as it was sent, that a sequence keeps it and
  `changes` uses it, and that setting it changes no fixture and nobody else's sequences.
- Storing a sequence, finding it again and sending it or its sheet, up to the largest that's allowed.
- Reading a CAD sheet, rounding its numbers and finding its problems. The largest sheet's numbers
  are compared with Python's `decimal`, and generated sequences' own sheets are all refused.
- That carrying out a load's plan leaves exactly the sheet's rows, with other fixtures untouched.
  The reply, the library afterwards and each sequence's `changes` are compared with the model's.
- That a load is whole or not done, and no sequence mixes two revisions. That rests on Postgres's
  serializable transactions, and is tried with crashes, lost replies and loads that overlap.
- That a token signs in the right account, and that the database returns only that account's rows.
  Every route is tried as another programmer. One scene is also played with and without a
  programmer's selection and sequence, and everyone else has to get the same replies, byte for byte.
  How long a reply takes isn't compared.
- That a write with a parameter that its route doesn't take, such as a misspelt `dry_run`, is
  refused and changes nothing. Every route is tried.
- That a request for a sequence is refused unless it has no body, or an empty JSON object.
- Retries, and programmers who act at the same time.
- That others are still served while one programmer keeps any route busy.

NOTES.md has the rules that must always hold, and the smaller ones.
