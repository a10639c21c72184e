// A laptop repair shop's estimates, approvals and invoices. Any number of copies can share the
// database. NOTES.md lists the rules that must always hold.

import cores
import keys
import settings
import system
import server/config
import server/db { Db, Tx }
import server/http
import ./access { Role }
import ./accounts
import ./database
import ./consent
import ./counter
import ./bench
import ./job
import ./store

// Only one route decides, and only once it has locked the job for the job's own customer.
claim before job.Job.decide(_, _, _, _) inside consent.decide {
  any store.lock(_, user, _) returned found {
    not user.is_staff and found.intake.customer_id == user.id
  }
}

// No job or account changes unless its caller's token is held in the same transaction.
claim before store.change(_, _, _, _) inside db.change { access.hold_token returned _ }
claim before store.correct(_, _, _, _, _, _) inside db.change { access.hold_token returned _ }
claim before db.Tx.execute(_, _) inside db.change { access.hold_token returned _ }
claim before db.Tx.execute_one(_, _) inside db.change { access.hold_token returned _ }
claim before db.Tx.must_change(_, _) inside db.change { access.hold_token returned _ }

fn add_routes(edit router: http.Router<access.Login>) {
  accounts.add_routes(edit router)
  counter.add_routes(edit router)
  bench.add_routes(edit router)
  consent.add_routes(edit router)
  router.health("/healthz", () => true)
}

// HOSTS lists the names that the server answers to, and DATABASE_URL names the database.
fn main() {
  system.private_file_modes()  // so that this machine's other users can't read what it saves
  host = settings.host("HOST") else "127.0.0.1"
  port = settings.port("PORT") else 8080
  admin_token = Keys.get("ADMIN_TOKEN") else fail config.invalid("ADMIN_TOKEN", "it isn't set")
  if not keys.has_min_size(admin_token, 16) {
    fail config.invalid("ADMIN_TOKEN", "it's under 16 bytes, so it could be guessed")
  }

  http_config = http.Config { max_body: 65_536, staff_role: Int(Role.technician) }

  // Check the settings first, since a migration can't be undone.
  http_config.validate(host)

  // Each change to a job begins by locking its row, so changes to one job take turns.
  var opened = db.open_from_settings(db.all_read_committed())
  opened.migrate<database.Migrations>()

  // Up to four cores serve requests. They share what's created above, and the database's
  // connections. Each has its own copy of anything that's created inside this call
  // (`stet doc SERVICE.cores`).
  cores.each(config.core_count(port), _ => {
    with Db = opened {
      http.serve(
        host,
        port,
        http_config,
        request => access.sign_in(request, admin_token),
        http.json_errors,
        add_routes,
      )
    }
  })
}
