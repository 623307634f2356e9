// Divides support workers' shifts among the people who share them, and claims each portion against
// that person's service agreement. Any number of copies can share the database. NOTES.md lists the
// rules that must always hold.

import cores
import error
import keys
import settings
import system
import server/config
import server/db { Db, Tx }
import server/http
import ./access { Role }
import ./accounts
import ./calendar
import ./database
import ./forecasts
import ./claims
import ./corrections
import ./shares
import ./timesheets
import ./outings
import ./agreements
import ./activities
import ./participants

fn add_routes(edit router: http.Router<Text>) {
  accounts.add_routes(edit router)
  participants.add_routes(edit router)
  activities.add_routes(edit router)
  agreements.add_routes(edit router)
  outings.add_routes(edit router)
  timesheets.add_routes(edit router)
  shares.add_routes(edit router)
  claims.add_routes(edit router)
  corrections.add_routes(edit router)
  forecasts.add_routes(edit router)
  router.health("/healthz", () => true)
}

fn errors(request: http.Request, failure: error.Error) -> http.Response {
  if failure.cause is :duplicate(constraint) and constraint.ends_with("_in_one_place") {
    return http.json_errors(request, timesheets.overlap())
  }

  http.json_errors(request, failure)
}

// HOSTS lists the names that the server answers to, and DATABASE_URL names the database.
pub fn main() {
  system.private_file_modes()  // so that this machine's other users can't read what it saves
  host = settings.host("HOST") else "127.0.0.1"
  port = settings.port("PORT") else 8080
  admin_token = Keys.get("ADMIN_TOKEN") else fail config.invalid("ADMIN_TOKEN", "it isn't set")
  if not keys.has_min_size(admin_token, 16) {
    fail config.invalid("ADMIN_TOKEN", "it's under 16 bytes, so it could be guessed")
  }

  time_zone = calendar.zone_from_settings()

  // Most changes recalculate an outing, and an amendment may recalculate years of them.
  http_config = http.Config { max_body: 65_536, cpu: 5s, staff_role: Int(Role.coordinator) }

  // Check the settings first, since a migration can't be undone.
  http_config.validate(host)

  // Transactions behave as if they ran one at a time, across all copies of the server. So what a
  // handler has checked is still true when it commits.
  var opened = db.open_from_settings(db.all_serializable())

  // The usual ten tries can all be used up while an amendment rewrites years of shares.
  opened.max_attempts = 30
  opened.migrate<database.Migrations>()

  cores.each(config.core_count(port), _ => {
    with Db = opened, settings.Given = settings.give(time_zone) {
      http.serve(
        host,
        port,
        http_config,
        request => access.sign_in(request, admin_token),
        errors,
        add_routes,
      )
    }
  })
}
