// Runs a selection on the library as it is now, for a new sequence or to judge a saved one.
import error
import server/db { Tx }
import server/db_query
import server/row
import ./access { Programmer }
import ./order
import ./planner { Selected, Step }
import ./search
import ./values { Coordinate }

// A sequence is held in memory whole, so it needs a limit. Real ones have far fewer seams.
const max_seams = 10_000

pub data TooManySeams { count: Int }

pub fn TooManySeams.refusal(self) -> error.Error {
  error.new(
    422,
    "the selection has {@count} seams, and a sequence can have at most {max_seams}",
    code: "too_many_seams",
  )
}

pub fn steps_for(
  caller: Programmer,
  edit tx: Tx,
  filter: Str,
  sort: Str,
  retract_height_mm: Coordinate?,
) -> List<Step> {
  planner.plan(select_seams(caller, edit tx, filter, sort), retract_height_mm)
}

// Returns all of the filter's seams, in the sort's order. It fails rather than leave any out.
fn select_seams(caller: Programmer, edit tx: Tx, filter: Str, sort: Str) -> List<Selected> {
  // These are all of the rows that their own query returned, and no others.
  claim if succeeds {
    any search.query(_, given_filter, given_sort) returned query {
      given_filter == filter
        and given_sort == sort
        and any db_query.Query.select<Selected>(asked) returned statement {
          identical(asked, query)
            and any Tx.all<Selected>(_, sent) returned rows {
              identical(sent, statement) and rows == result
            }
        }
    }
  }

  claim if succeeds {
    order.has_each_once(result) and any order.keys_of(given_sort) returned keys {
      given_sort == sort and order.is_in_order(keys, result)
    }
  }

  query = search.query(caller, filter, sort)
  count = row.required(tx.one<Int>(query.select_count()))
  if count > max_seams { fail TooManySeams { count } }

  selected = tx.all<Selected>(query.select<Selected>())
  order.verify(order.keys_of(sort), selected)
  selected
}
