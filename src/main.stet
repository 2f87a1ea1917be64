// A museum's register of machines, their parts, the swaps between them and their loans. Any number
// of copies can share the database. database.stet has the tables and their rules, and access.stet
// says who may do what. NOTES.md lists what must always hold.

import cores
import keys
import settings
import system
import server/config
import server/db { Db }
import server/http
import ./access { Bearer, Role }
import ./accounts
import ./approvals
import ./corrections
import ./database
import ./history
import ./loans
import ./moving
import ./originals
import ./recalls
import ./swaps
import ./parts
import ./machines

// Only three statements write to the part table. One adds a loose part, one corrects a home, and
// the third saves moves, which no route can do without having them judged.
claim never uses access.parts_for except [moving.add_loose, corrections.save, moving.save_places]
claim never uses moving.save_places except [moving.make_moves]

// A part only moves when a swap is approved, or to its first place when it's registered.
claim never uses moving.make_moves except [approvals.approve, parts.add_part]

// A swap is only marked approved by the route that goes on to make its moves.
claim never uses swaps.mark_approved except [approvals.approve]

// A swap is only filed as it was proposed, or as a recall's plan.
claim never uses swaps.file except [swaps.propose, recalls.file_recall]

// Only a loan or a recall needs its machine to be whole. No other swap is held to that.
claim never uses originals.check_none_missing except [loans.lend, recalls.check_outcome]

// A correction is only saved by the route that judges it.
claim never uses corrections.save except [corrections.correct_home]

fn add_routes(edit router: http.Router<Bearer>) {
  accounts.add_routes(edit router)
  machines.add_routes(edit router)
  parts.add_routes(edit router)
  corrections.add_routes(edit router)
  swaps.add_routes(edit router)
  approvals.add_routes(edit router)
  history.add_routes(edit router)
  originals.add_routes(edit router)
  recalls.add_routes(edit router)
  loans.add_routes(edit router)
  router.health("/healthz", () => true)
}

// HOSTS lists the names that the server answers to, and DATABASE_URL names the database.
pub fn main() {
  system.private_file_modes()  // so that this machine's other users can't read what it saves
  host = settings.host("HOST") else "127.0.0.1"
  port = settings.port("PORT") else 8080
  admin_token = Keys.get("ADMIN_TOKEN") else fail config.invalid("ADMIN_TOKEN", "it isn't set")
  if not keys.has_min_size(admin_token, 16) {
    fail config.invalid("ADMIN_TOKEN", "it's under 16 bytes, so it could be guessed")
  }

  http_config = http.Config { max_body: 65_536, staff_role: Int(Role.curator) }

  // Check the settings first, since a migration can't be undone.
  http_config.validate(host)

  // Transactions behave as if they ran one at a time, across all copies of the server. So what a
  // handler has checked is still true when it commits.
  var opened = db.open_from_settings(db.all_serializable())
  opened.migrate<database.Migrations>()

  // Up to four cores serve requests. They share what's created above, and the database's
  // connections. Each has its own copy of anything that's created inside this call.
  cores.each(config.core_count(port), _ => {
    with Db = opened {
      http.serve(
        host,
        port,
        http_config,
        request => access.sign_in(request, admin_token),
        http.json_errors,
        add_routes,
      )
    }
  })
}
