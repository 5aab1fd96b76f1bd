# Seam Library Sequencer

This is an HTTP service for welding robot programmers. It keeps a library of each fixture's seams in
Postgres, and puts the seams of a job in the order that the robot will weld them.

A programmer loads a fixture's seams from its CAD sheet, saves a selection of them with a sort
order, and asks for a sequence. The sequence has those seams in order, with a retract to a safe
height wherever the wrist has to flip. It can be downloaded as a CSV sheet for the cell's offline
programming software, for as long as the library would still give the same steps.

## From a CAD sheet to a sequence

You need Stet, Postgres 14 or later, and curl 7.82 or later. Run this in bash, from the top of the
project. It starts the server on a development database, and replaces the seams of any fixture that
is named `Demo` there.

    # Build the server, start it, and wait until it's up.
    export ADMIN_TOKEN=$(openssl rand -hex 16)
    stet build
    kit/bin/with-database tmp/main > main.log 2>&1 &
    curl -s -o /dev/null --retry 60 --retry-delay 1 --retry-connrefused 127.0.0.1:8080/healthz

    api() { route=$1; shift; curl -s "127.0.0.1:8080$route" -H "Authorization: Bearer $TOKEN" "$@"; echo; }
    id_of() { cut -d , -f 1 | tr -dc 0-9; }

    # The admin adds a programmer, and hands out the new account's token.
    TOKEN=$ADMIN_TOKEN
    account=$(api /accounts --json '{"name": "Ann"}' | id_of)
    TOKEN=$(api /accounts/$account/token -X POST | cut -d '"' -f 4)

    # The programmer loads a CAD sheet, which creates the fixture.
    api '/imports?fixture=Demo&safe_height_mm=300' -H 'Content-Type: text/csv' --data-binary \
    'label,process,wrist,start_x_mm,start_y_mm,start_z_mm,end_x_mm,end_y_mm,end_z_mm,travel_angle_deg,work_angle_deg
    W10,mig,no_flip,0,0,20,50,0,20,10,45
    W20,mig,flip,0,80,20,120,80,20,10,-45
    W30,tig,no_flip,0,160,20,30,200,20,10,45'

    # They save a selection, make a sequence from it, and download that.
    selection=$(api /selections --json '{"name": "Long MIG seams", "sort": "-length_mm",
      "filter": "fixture = \"Demo\" and process = \"mig\" and length_mm >= 40"}' | id_of)
    sequence=$(api /selections/$selection/sequences -X POST | id_of)
    api /sequences/$sequence/sheet.csv

    # Stop the server.
    kill $!

After the build's report, it prints what the load did, and then the sequence's sheet, which has a
row for each step. A retract's row says how high the torch rises, and which configuration the wrist
turns to there. The seams' ids will differ if the library has had other seams.

    {"added":["W10","W20","W30"],"changed":[],"removed":[],"unchanged":0}
    step,action,wrist,safe_height_mm,seam_id,fixture,process,start_x_mm,start_y_mm,start_z_mm,end_x_mm,end_y_mm,end_z_mm,travel_angle_deg,work_angle_deg,length_mm,label
    1,weld,flip,,2,Demo,mig,0.000,80.000,20.000,120.000,80.000,20.000,10.000,-45.000,120.000,W20
    2,retract,no_flip,300.000,,,,,,,,,,,,,
    3,weld,no_flip,,1,Demo,mig,0.000,0.000,20.000,50.000,0.000,20.000,10.000,45.000,50.000,W10

## Running it in production

Build it with `stet release`, and set `DATABASE_URL` and `ADMIN_TOKEN`, which needs 16 bytes or
more. The server creates its own tables. It listens on 127.0.0.1:8080 unless `HOST` or `PORT` is
set, and `HOSTS` lists the names that it answers to. It keeps 16 connections to the database, of
which one account can use four, so don't set `SQL_POOL` much lower.

`ADMIN_TOKEN` signs in account 1, and only changing the setting ends it. If it leaks, also ask for a
new token for account 1, since one that was issued for that account outlasts the setting.

## Routes

All programmers share the fixtures and seams. Selections and sequences are their owner's alone.

| Route | What it does |
|-|-|
| `POST /accounts` | Adds an account, from a `name` and an optional `role` (`programmer` or `admin`). For admins |
| `POST /accounts/:id/token` | Returns a new token for the account, and ends the last one that it returned. For admins |
| `GET /fixtures` | Lists the fixtures |
| `PUT`, `GET`, `DELETE /fixtures/:name` | Saves, shows or deletes a fixture, which has a `safe_height_mm` |
| `POST /seams` | Adds one seam, from its `fixture` and a field for each column of the example's CAD sheet. Its `label` is optional |
| `GET /seams?filter=…&sort=…` | Lists the seams. Use it to try a selection |
| `GET`, `PUT`, `DELETE /seams/:id` | Shows, replaces or deletes a seam |
| `POST /imports?fixture=…` | Makes a fixture's seams those of a CAD sheet |
| `POST`, `GET /selections` | Saves a selection, from a `name`, a `filter`, and an optional `sort` and `retract_height_mm`, or lists them |
| `GET`, `PUT`, `DELETE /selections/:id` | Shows, replaces or deletes a selection |
| `POST /selections/:id/sequences` | Makes a sequence from the library as it is now, and keeps it. It takes no body, or `{}` |
| `GET /sequences` | Lists the sequences, newest first, without their steps |
| `GET`, `DELETE /sequences/:id` | Shows or deletes a sequence |
| `GET /sequences/:id/changes` | Says whether a sequence is current, and which seams differ |
| `GET /sequences/:id/sheet.csv` | Downloads a sequence, unless it's outdated |
| `GET /healthz` | Says whether the server is up. It needs no token |

A list has up to 100 `items`. If it has a `next`, pass that as `?after=` for more. A refusal has an
`error` that says why. To retry a write safely, send the same `Idempotency-Key` header each time.

A POST, PUT or DELETE gets 400 if it has a query parameter that its route doesn't take, and the
`error` names it. Case matters in these names. Only a load takes any, so nothing else has a dry run.
A GET ignores a parameter that it doesn't take.

A DELETE and a request for a token ignore a body. **A DELETE with the body `{"dry_run": true}`
really deletes.**

## Labels and CAD sheets

A seam's `label` is its weld number on the drawing. It follows the rules for names, and no two seams
of a fixture share one (409). A seam without one shows `""`. A PUT that omits it keeps it, and `""`
clears it.

A load happens whole or not at all. Each row needs a label, and updates the seam that has it or adds
one. New seams get rising ids in row order. **The fixture's other seams are removed,** labelled or
not. The reply lists the labels that were `added`, `changed` and `removed`, in byte order, with `""`
for a seam that had none. It also counts the seams that are `unchanged`.

A load can't tell that a file was cut short, or that quotes swallowed a row, as ditto marks in a
column of notes can. It removes the seams of the lost rows, and may save a number that was cut. **So
do a dry run first, and read its `changed` and `removed`.**

- A CAD sheet is comma-separated UTF-8, of up to 4 MiB (else 413) and 10,000 rows (else 422). It may
  have a byte-order mark, CRLF and blank lines.
- It needs the example's columns, in any order. If it has a `fixture` column, every row has to name
  this fixture. If it has a `safe_height_mm` column, each cell has to be empty, or the height that
  the fixture will have after the load. That column never sets the height.
- Other columns are ignored. That includes `retract_height_mm`, which raises no retract.
- A column's name may have any ASCII case, and spaces around it, so `Fixture` beside `fixture` is a
  repeated column. Problems give the lower-case name. Cells are read as they're written.
- A header with both `step` and `action` is a sequence's sheet, which is refused with just that
  problem. Either column alone is ignored.
- Its numbers may have exponents, and are rounded to 0.001, halves away from zero, before any check.
- The parameter `safe_height_mm` changes the height in the same step, or creates the fixture.
  Without it, an unknown fixture gets 404.
- `dry_run=true` gives the same reply or refusal, and changes nothing.
- A bad sheet gets 422 `bad_sheet`, with its first 100 `problems`, by line and then left to right.
  Each has the `line` where its row begins, a `column` and an `error`. The column is `""` for broken
  CSV, a sequence's sheet, a wrong number of cells or a wrong number of rows. Checking stops at a
  bad header or broken CSV.

## A selection's retract height

A sequence retracts to the highest safe height among the fixtures that it welds. If a job needs more
room, as for a longer torch, give its selection a field such as `"retract_height_mm": 450.5`.

Its sequences then retract to that height, which their steps and sheets show as `safe_height_mm`.
**It's a least height, and can't lower a retract.** If a fixture in the sequence has a higher safe
height, the retracts go to the highest of those instead.

- It's written like a fixture's height. Omitting it or sending `null` means none, in a PUT too.
- It isn't compared with any fixture when it's saved, since the selection's seams can change.
- It can't go in the request for a sequence, where any body but an empty JSON object gets 400.
- A sequence keeps the `retract_height_mm` that its selection had, and shows it beside its filter
  and sort, even if its retracts go higher. Both show `null` if there's none.
- Filters and sorts can't name it. There, `safe_height_mm` is the fixture's.

## Outdated sequences

A sequence is current exactly when its own filter, sort and `retract_height_mm` would give the same
steps now. The sheet of one that isn't gets 409 `out_of_date`, unless it's asked for with
`?as_made=true`.

Its `changes` has `current`, and the ids of the seams that a new run would have `added`, `changed`
or `removed`, in rising order. If only the order or the retracts' height differs, `current` is false
and the lists are empty. If the filter now picks over 10,000 seams, the sequence is outdated and
`changes` gets 422.

## Filters and sort orders

Both can name any column of the example's CAD sheet. They can also name a seam's `fixture`, its
`id`, its `length_mm`, and its fixture's `safe_height_mm`.

A filter has comparisons (`=`, `!=`, `<`, `<=`, `>`, `>=`, `in (…)`, `contains`, `starts_with` and
`like`), joined by `and`, `or`, `not` and parentheses. Text goes in quotes, as in `wrist = "flip"`.
The filter `true` selects every seam.

Saving a selection or listing seams gets 400 if the filter compares `wrist`, by `=`, `!=` or `in`,
with a text other than `flip` or `no_flip`. A selection or a sequence that already has such a filter
still works. Other fields' values aren't checked, so `process = "mgi"` just picks nothing.

A sort order is a list of fields such as `wrist,-length_mm`, where a minus sign means descending.

## What's proved and what's tested

Each rule below is marked in one of three ways.
- **Proved** means that `stet prove` shows it for every input. No proof sees what a SQL statement
  does, so the proofs stop at the database.
- **Checked** means that it's checked on every call, and the request fails if it doesn't hold.
- **Tested** means that it's only tested. Many of these tests compare the server with a slow, plain
  model, on generated seams, filters, sorts, retract heights and loads.

### Making a sequence

| How | Rule | Where |
|-|-|-|
| Tested | The query returns every seam that the filter matches and no other, with its rounded length and its fixture's safe height. | src/scenes/filters.tests |
| Tested | A new filter is refused exactly when it mistypes a wrist, and a saved one still runs. | src/scenes/filters.tests |
| Checked | The query's seams follow the saved sort order, with ties by id and none repeated. Otherwise the request gets 500. | src/order.stet |
| Proved | That check is always made, and accepts every right order and no wrong one, given the sort's keys and how each field compares. | src/runs.stet, src/order.stet |
| Tested | A sort's text is read as the right keys, and each field compares correctly. | src/scenes/filters.tests |
| Proved | The steps weld exactly the seams that the query returned, unchanged and in its order. | src/planner.stet, src/runs.stet |
| Proved | There's one retract between two consecutive seams if their `wrist` differs, and it turns the wrist for the second. There are no other retracts. | src/planner.stet |
| Proved | Each retract goes to the highest safe height that the query returned, or to the selection's retract height if that's higher. | src/planner.stet |
| Checked | Each seam is below its fixture's safe height. The database refuses a write that would break this, and each seam is checked again on its way to the planner. | src/database.stet, src/planner.stet |
| Proved | So each retract is above both ends of every seam in the sequence. | src/planner.stet |
| Proved | The steps that are sent to be saved are those steps, for the selection's own filter, sort and retract height. | src/main.stet, src/sequences.stet |
| Tested | A retract height is saved and shown as it was sent, and a sequence keeps it. Setting one changes no fixture, and nobody else's sequences. | src/scenes/retract_heights.tests |
| Tested | A request for a sequence is refused unless it has no body, or an empty JSON object. | src/scenes/sequences.tests |

Nothing checks a seam's `wrist` against its angles. Nor does anything check that a retract clears
the rest of the cell, such as a fixture that the sequence doesn't weld.

### Keeping and downloading a sequence

| How | Rule | Where |
|-|-|-|
| Proved | Only the code that saves or deletes a sequence can write one. | src/main.stet |
| Checked | The database refuses any update of a saved sequence. | src/database.stet |
| Proved | Steps read back from their JSON unchanged. | src/sequence.stet |
| Tested | A sequence is stored, found again and sent, as is its sheet, up to the largest that's allowed. | src/scenes/sequences.tests, test/largest.py |
| Proved | A sequence's sheet is valid CSV, with the header and one row for each saved step, in order. Each name and number is exactly the step's, under its own column. | src/sequence_sheet.stet, src/sequences.stet |
| Proved | Without `as_made`, a sheet is only made if the sequence's own filter, sort and retract height gave the same steps again in that request. | src/sequences.stet, src/main.stet |
| Tested | A current sequence's sheet is never refused. | src/scenes/outdated.tests |
| Tested | `changes` compares the saved steps with a new run of the sequence's own filter, sort and retract height. | src/scenes/outdated.tests |
| Proved | In that comparison, `current` is true exactly when the steps are equal. `added` and `removed` are exactly the seams that only one side welds, and `changed` has every seam that both weld and that differs. | src/changes.stet |
| Tested | `changed` has no unchanged seam. | src/scenes/outdated.tests |
| Tested | Seams, selections and sequences that an earlier version saved still work. | src/scenes/upgrades.tests |

### Loading a CAD sheet

| How | Rule | Where |
|-|-|-|
| Tested | A CAD sheet is read correctly, and its problems are found, including each row that gives another fixture or safe height. A sequence's own sheet is refused. | src/cad_sheet.tests, src/scenes/loads.tests |
| Tested | Its numbers are rounded as Python's `decimal` rounds them, up to the largest sheet. | test/largest_load.py |
| Proved | A load writes nothing if it has `dry_run=true`, or if its CAD sheet was refused. | src/imports.stet |
| Proved | The name and the safe height that a load sends to be saved are those that its CAD sheet was checked against. | src/imports.stet |
| Proved | Given the fixture's seams, a load plans to write each new or changed row, and nothing but rows. It plans to remove exactly the seams whose label is on no row. If the seams already match the rows, it plans nothing. | src/revision.stet |
| Tested | Carrying out that plan leaves exactly the sheet's rows, with other fixtures untouched, and the reply says what was done. | src/scenes/loads.tests |
| Checked | The database refuses a second seam with the same fixture and label. | src/database.stet |
| Tested | A load is whole or not done, and no sequence mixes two revisions. This rests on Postgres's serializable transactions, and is tried with crashes, lost replies and loads that overlap. | src/scenes/loads.tests |

### Accounts and requests

| How | Rule | Where |
|-|-|-|
| Tested | A token signs in the right account. | src/scenes/accounts.tests |
| Checked | A stored token is looked up again just before a handler runs, and for a write in the same transaction. If it has been ended since the request arrived, the request is refused. | src/access.stet |
| Proved | Every route asks only for the signed-in account's selections and sequences, and no code has a way to ask for everyone's. | src/main.stet |
| Tested | The database returns only that account's rows, and no reply gives anything away. Every route is tried as another programmer. Others also have to get the same bytes with and without a programmer's work, though how long a reply takes isn't compared. | src/scenes/privacy.tests |
| Tested | On every route, a write with a parameter that the route doesn't take is refused, and changes nothing. | src/scenes/parameters.tests |
| Tested | A retry does its work once, and programmers who act at the same time break no rule. | src/scenes/ |
| Tested | Others are still served while one programmer keeps any route busy. | src/scenes/turns.tests |

An admin can still issue a token for any account, and use it to see or change that account's work.

NOTES.md has the rules that must always hold, and the smaller ones that this page leaves out.
