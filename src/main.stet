// The booking service of a hotel chain, which divides a large family among the free rooms. Any
// number of copies can share the database. NOTES.md has the rules that must always hold, and
// README.md says what keeps each of them.

import cores
import keys
import settings
import system
import server/config
import server/db { Db, Tx }
import server/http
import ./access { Login, Role }
import ./accounts
import ./bookings
import ./database
import ./doors
import ./holds
import ./hotels
import ./promises
import ./rooms
import ./searches

// No other route saves a booking, so each one has been through the checks that `book` and
// `remove_guest` are proved to make.
claim never uses access.Agent.bookings except [
  bookings.save,
  bookings.cancel,
  bookings.find_and_lock,
  bookings.save_smaller,
]

claim never uses bookings.save except [bookings.book]
claim never uses bookings.hold_rooms except [bookings.book]
claim never uses bookings.save_smaller except [bookings.remove_guest]

// A booking is locked before any of its holds, unless it's new. Two changes that took those locks
// in different orders would deadlock, and Postgres takes a second to notice.
claim before access.Agent.holds(_) inside db.change {
  bookings.find_and_lock returned _ or bookings.save returned _
}

// The rows that a booking relies on are only handed out between finding the bookings and checking
// them.
claim before access.Manager.hotel_to_change(_, _) inside promises.make { true }
claim before access.Manager.rooms_to_change(_, _) inside promises.make { true }
claim before access.Manager.doors_to_change(_, _) inside promises.make { true }
claim never uses promises.make except [promises.keep]

fn add_routes(edit router: http.Router<Login>) {
  hotels.add_routes(edit router)
  accounts.add_routes(edit router)
  rooms.add_routes(edit router)
  doors.add_routes(edit router)
  holds.add_routes(edit router)

  // The largest party, with the longest names and the most requests, takes about 1.5 MB.
  router.with(http.Options { max_body: 2_000_000 }, group => {
    searches.add_routes(edit group)
    bookings.add_routes(edit group)
  })

  router.health("/healthz", () => true)
}

// HOSTS lists the names that the server answers to, and DATABASE_URL names the database.
pub fn main() {
  system.private_file_modes()  // so that this machine's other users can't read what it saves
  host = settings.host("HOST") else "127.0.0.1"
  port = settings.port("PORT") else 8080
  admin_token = Keys.get("ADMIN_TOKEN") else fail config.invalid("ADMIN_TOKEN", "it isn't set")
  if not keys.has_min_size(admin_token, 16) {
    fail config.invalid("ADMIN_TOKEN", "it's under 16 bytes, so it could be guessed")
  }

  http_config = http.Config { max_body: 65_536, staff_role: Int(Role.admin) }

  // Check the settings first, since a migration can't be undone.
  http_config.validate(host)

  // Transactions behave as if they ran one at a time, across all copies of the server. So what a
  // handler has checked is still true when it commits.
  var opened = db.open_from_settings(db.all_serializable())
  opened.migrate<database.Migrations>()

  // Up to four cores serve requests. They share what's created above, and the database's
  // connections. Each has its own copy of anything that's created inside this call
  // (`stet doc SERVICE.cores`).
  cores.each(config.core_count(port), _ => {
    with Db = opened {
      http.serve(
        host,
        port,
        http_config,
        request => access.sign_in(request, admin_token),
        http.json_errors,
        add_routes,
      )
    }
  })
}
