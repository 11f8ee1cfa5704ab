// Hose From Fire to Fire follows pumps and hose between wildfires, and shares their costs among the
// fires that used them. Any number of copies can share the database.
//
// NOTES.md lists the rules that must always hold, and README.md says what checks each of them.

import cores
import keys
import settings
import system
import server/config
import server/db { Db, Tx }
import server/http
import ./access { Role, User }
import ./accounts
import ./adjustments
import ./amendments
import ./catalog
import ./database
import ./fires
import ./grading
import ./meter { Meter }
import ./movements
import ./needs
import ./piles
import ./proposals
import ./pumps
import ./statements
import ./values
import ./whereabouts
import ./withdrawals

// Whichever route moves gear or saves a meter, it has first checked that the day has come.
claim before movements.save_movement(_, _, _, _, on) inside db.change {
  values.check_has_come(on) returned _
}

claim before pumps.save_meter(_, _, pump, next) inside db.change {
  next.read_on == pump.meter.read_on
    or values.check_has_come(next.read_on) returned _
    or any Meter.with_only(_, _) returned rest { next.read_on == rest.read_on }
}

// A withdrawal goes back to the day of a reading that was kept, and that was checked too.
claim before pumps.save_reading(_, _, _, reading, _) inside db.change {
  values.check_has_come(reading.on) returned _
}

// The same goes for a reading's time, which also has to be on the reading's day.
claim before Meter.with_reading(_, reading) inside db.change {
  if reading.at is some(moment) { values.check_time(moment, reading.on) returned _ }
}

claim before Meter.of(_, reading, _) inside db.change {
  values.check_has_come(reading.on) returned _ and reading.at is none
}

fn add_routes(edit router: http.Router<User>) {
  accounts.add_routes(edit router)
  fires.add_routes(edit router)
  catalog.add_routes(edit router)
  pumps.add_routes(edit router)
  whereabouts.add_routes(edit router)
  movements.add_routes(edit router)
  amendments.add_routes(edit router)
  piles.add_routes(edit router)
  grading.add_routes(edit router)
  statements.add_routes(edit router)
  adjustments.add_routes(edit router)
  needs.add_routes(edit router)
  proposals.add_routes(edit router)
  withdrawals.add_routes(edit router)
  router.health("/healthz", () => true)
}

// HOSTS lists the names that the server answers to, and DATABASE_URL names the database.
pub fn main() {
  system.private_file_modes()  // so that this machine's other users can't read what it saves
  host = settings.host("HOST") else "127.0.0.1"
  port = settings.port("PORT") else 8080
  admin_token = Keys.get("ADMIN_TOKEN") else fail config.invalid("ADMIN_TOKEN", "it isn't set")
  if not keys.has_min_size(admin_token, 16) {
    fail config.invalid("ADMIN_TOKEN", "it's under 16 bytes, so it could be guessed")
  }

  http_config = http.Config { max_body: 65_536, staff_role: Int(Role.admin) }

  // Check the settings first, since a migration can't be undone.
  http_config.validate(host)

  // Transactions behave as if they ran one at a time, across all copies of the server. So what a
  // handler has checked is still true when it commits.
  var opened = db.open_from_settings(db.all_serializable())

  // New rows share their indexes' last pages, so even unrelated writes conflict often. Keep trying
  // for as long as the request has.
  opened.max_attempts = 10_000

  // A large amendment would lose to every small write, so it has to be able to run alone. This is
  // as long as those will wait.
  opened.max_write_pause = 15s
  opened.migrate<database.Migrations>()

  // Up to four cores serve requests. They share what's created above, and the database's
  // connections. Each has its own copy of anything that's created inside this call
  // (`stet doc SERVICE.cores`).
  cores.each(config.core_count(port), _ => {
    with Db = opened {
      http.serve(
        host,
        port,
        http_config,
        request => access.sign_in(request, admin_token),
        http.json_errors,
        add_routes,
      )
    }
  })
}
