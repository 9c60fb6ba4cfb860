// Searched and Not Found adds up heir researchers' archive searches into coverage by village, year
// and surname spelling. NOTES.md lists the rules that must always hold, and README.md says what
// checks each of them.

import cores
import settings
import system
import server/auth
import server/config
import server/http
import server/members
import server/saved_state
import ./access
import ./accounts
import ./book_routes
import ./question_routes
import ./report_routes
import ./search_routes
import ./state { database }
import ./village_routes

fn add_routes(edit router: http.Router<Text>) {
  // **Only for staff.** Every route needs a token, but for logging in and the health check.
  claim before http.Router.adds(_, route, _) {
    route.entry is :credential | :staff
      or route.text == "POST /login"
      or route.text == "GET /healthz"
  }

  accounts.add_routes(edit router)
  village_routes.add_routes(edit router)
  book_routes.add_routes(edit router)
  search_routes.add_routes(edit router)
  question_routes.add_routes(edit router)
  report_routes.add_routes(edit router)
  router.health("/healthz", () => true)
}

fn sign_in(request: http.SignInRequest) -> auth.SignIn<Text> {
  members.identify_caller(request, database.members())
}

fn main() {
  system.private_file_modes()  // so that this machine's other users can't read what it saves
  host = settings.host("HOST") else "127.0.0.1"
  port = settings.port("PORT") else 8080
  departed_admin = settings.text("DISABLE_ADMIN")
  http_config = http.Config {
    max_body: 262_144,
    logged_params: ["id"],
    staff_role: access.admin_rank,
  }

  // Check the settings first, since opening the data may upgrade it, and that can't be undone.
  http_config.validate(host)
  with saved_state.Store = database.open() {
    // This comes first, so that a start that's refused adds nobody.
    if departed_admin is some(name) { accounts.disable_admin(name) }
    members.add_admin_from_env("ADMIN_NAME", "ADMIN_PASSWORD", database, role: access.admin_rank)
    cores.each(config.core_count(port), _ => {
      http.serve(
        host,
        port,
        http_config,
        sign_in,
        http.coded_errors,
        add_routes,
        store: database.upkeep(),
      )
    })
  }
}
