// The routes for a programmer's saved selections. A selection is kept as the text that they wrote,
// and picks its seams afresh for each sequence.
import error
import json { Json }
import sql { Row }
import server/db { Page, Tx }
import server/http { Created }
import server/owned
import server/row
import server/row_ids { Id }
import server/verbs { Verbs }
import ./access { Credential, Programmer, Selections }
import ./search
import ./values { Coordinate, Name }

pub fn add_routes(edit router: http.Router<Credential>) {
  router.read("GET /selections", list_selections)
  router.read("GET /selections/:id", show_selection)
  router.change("POST /selections", add_selection)
  router.change("PUT /selections/:id", replace_selection)
  router.change("DELETE /selections/:id", delete_selection)
}

pub data Selection is Row {
  id: Id<Selections>,
  name: Name,
  filter: Text,
  sort: Text,
  retract_height_mm: Coordinate?,
  created_at: Moment = Moment.epoch(),
}

// The time only orders the list. Selections from before it was kept all have the same one.
pub Selection is Json {
  skip created_at
  writes_null = true
}

pub Selection is row_ids.Searchable { skip created_at }

fn list_selections(caller: Programmer, paging: owned.Wanted<100>) -> Page<Selection> {
  db.page<Selection>(access.own_selections(caller), "created_at, id", paging.page())
}

fn show_selection(caller: Programmer, id: Int) -> Selection {
  error.found(db.find<Selection>(access.own_selections(caller), id))
}

data SelectionInput is Json {
  name: Name,
  filter: Text,
  sort: Text = "",
  retract_height_mm: Coordinate?,
}

// Refuses a bad filter or sort order, while its author is there to mend it.
fn SelectionInput.validate(self, caller: Programmer) {
  _ = search.query_checking_wrists(caller, @filter, @sort)
}

fn add_selection(caller: Programmer, edit tx: Tx, new: SelectionInput) -> Created<Selection> {
  new.validate(caller)
  Created(row.required(tx.execute_one<Selection>("""
    insert into {access.own_selections(caller)} (name, filter, sort, retract_height_mm)
    values ({new.name}, {new.filter}, {new.sort}, {new.retract_height_mm})
    returning *
    """)))
}

fn replace_selection(caller: Programmer, edit tx: Tx, id: Int, new: SelectionInput) -> Selection {
  new.validate(caller)
  error.found(tx.execute_one<Selection>("""
    update {access.own_selections(caller)}
    set name = {new.name}, "filter" = {new.filter}, sort = {new.sort},
      retract_height_mm = {new.retract_height_mm}
    where id = {id}
    returning *
    """))
}

fn delete_selection(caller: Programmer, edit tx: Tx, id: Int) {
  tx.must_change("delete from {access.own_selections(caller)} where id = {id}")
}
