// Flat Table Untangler: finds the repeated facts in a flat table, and splits it into linked
// collections while the flat endpoints keep working. NOTES.md lists the rules that must always
// hold, and README.md says what checks each of them.

import cores
import settings
import system
import server/auth
import server/config
import server/http
import server/members
import server/saved_state
import ./access { JoinCode }
import ./quota
import ./routes/accounts
import ./routes/collections
import ./routes/records
import ./routes/review
import ./routes/rows
import ./routes/settling
import ./routes/staff
import ./routes/tables
import ./state { database }

fn add_routes(edit router: http.Router<Text>) {
  accounts.add_routes(edit router)
  tables.add_routes(edit router)
  rows.add_routes(edit router)
  staff.add_routes(edit router)
  review.add_routes(edit router)
  settling.add_routes(edit router)
  collections.add_routes(edit router)
  records.add_routes(edit router)
  router.health("/healthz", () => true)
}

fn sign_in(request: http.SignInRequest) -> auth.SignIn<Text> {
  members.identify_caller(request, database.members())
}

// HOSTS lists the names that the server answers to, and DATA is the folder for its data.
fn main() {
  system.private_file_modes()  // so that this machine's other users can't read what it saves
  host = settings.host("HOST") else "127.0.0.1"
  port = settings.port("PORT") else 8080
  join_code = JoinCode.from_settings()

  http_config = http.Config {
    max_body: 1 << 20,
    logged_params: ["id"],  // The log shows each write's :id, so it mustn't be a secret.
  }

  store_options = saved_state.Options { max_change_bytes: quota.max_change_bytes }

  // Check the settings first, since opening the data may upgrade it, and that can't be undone.
  http_config.validate(host)
  with settings.Given = settings.give(join_code), saved_state.Store = database.open(store_options) {
    cores.each(config.core_count(port), _ => {
      http.serve(
        host,
        port,
        http_config,
        sign_in,
        http.coded_errors,
        add_routes,
        store: database.upkeep(),
      )
    })
  }
}
