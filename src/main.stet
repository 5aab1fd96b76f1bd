// The Seam Library Sequencer: an HTTP API on Postgres. Any number of copies can share the database.
// database.stet has the tables, and access.stet says who may reach which rows. NOTES.md lists what
// must always hold.

import cores
import keys
import settings
import system
import server/config
import server/db { Db }
import server/http
import server/owned
import server/tables
import ./access { Credential, Role }
import ./accounts
import ./admission { Admission }
import ./database
import ./fixtures
import ./imports
import ./planner
import ./runs
import ./seams
import ./search
import ./selections
import ./sequences
import ./sequence_sheet

// Whichever route saves a sequence, its steps are the planner's, for its selection's retract height
// and the seams that the selection picked in that same transaction.
claim before sequences.save(_, _, selection, steps) inside db.change {
  any runs.select_seams(_, _, filter, sort) returned selected {
    filter == selection.filter
      and sort == selection.sort
      and any planner.plan(given, height) returned planned {
        given == selected and height == selection.retract_height_mm and planned == steps
      }
  }
}

// Nothing else can write a sequence, whether by this function or by a new one like it.
claim never uses access.own_sequences_to_write except [sequences.save, sequences.delete_sequence]

claim never uses tables.OfMember.writable except [
  access.own_selections,
  access.own_sequences_to_write,
]

// No other route makes a sequence's sheet, so none skips the check that the sequence is current.
claim never uses sequence_sheet.of except [sequences.download_sheet]

// Only a sequence's filter, which was saved earlier, runs without the check of its wrists.
claim never uses search.query except [search.query_checking_wrists, runs.select_seams]

// Every route that reaches selections or sequences asks for the rows of its own caller.
claim before tables.OfMember.writable(member, _) inside http.run_route {
  any http.SignedIn.owner(_) returned owner { identical(owner, member) }
}

claim before tables.OfMember.readable(member, _) inside http.run_route, access.check_token {
  any http.SignedIn.owner(_) returned owner { identical(owner, member) }
}

// These are the other ways to reach a table's rows, apart from the opt-outs that package.stet rules
// out. None is used for selections or sequences, so an admin can't reach those either.
claim never uses tables.Shared.rows except [access.fixtures, access.seams]
claim never uses owned.Whole.for_staff except [access.accounts]
claim never uses owned.Whole.find_by_token except [access.sign_in]
claim never uses owned.Whole.due_when
claim never uses tables.OfMember.as_parents
claim never uses tables.OfMember.readable_of_members

fn add_routes(edit router: http.Router<Credential>) {
  accounts.add_routes(edit router)
  fixtures.add_routes(edit router)
  seams.add_routes(edit router)
  imports.add_routes(edit router)
  selections.add_routes(edit router)
  sequences.add_routes(edit router)
  router.health("/healthz", () => true)
}

// The writes that take query parameters or a larger body.
const special_writes: List<admission.SpecialWrite> = [imports.special_write]

// HOSTS lists the names that the server answers to, and DATABASE_URL names the database.
fn main() {
  system.private_file_modes()  // so that this machine's other users can't read what it saves
  host = settings.host("HOST") else "127.0.0.1"
  port = settings.port("PORT") else 8080
  admin_token = Keys.get("ADMIN_TOKEN") else fail config.invalid("ADMIN_TOKEN", "it isn't set")
  if not keys.has_min_size(admin_token, 16) {
    fail config.invalid("ADMIN_TOKEN", "it's under 16 bytes, so it could be guessed")
  }

  http_config = http.Config { max_body: 65_536, staff_role: Int(Role.admin) }

  // Check the settings first, since a migration can't be undone.
  http_config.validate(host)

  // Transactions behave as if they ran one at a time, across all copies of the server. So what a
  // handler has checked is still true when it commits.
  var opened = db.open_from_settings(db.all_serializable())
  opened.migrate<database.Migrations>()

  // Up to four cores serve requests. They share what's created above, and the database's
  // connections. Each has its own copy of anything that's created inside this call
  // (`stet doc SERVICE.cores`).
  cores.each(config.core_count(port), _ => {
    with Db = opened {
      http.serve(
        host,
        port,
        http_config,
        request => access.sign_in(request, admin_token),
        http.json_errors,
        add_routes,
        order: Admission { max_body: http_config.max_body, special_writes },
      )
    }
  })
}
