// A service that guides people through replacing lost documents. NOTES.md lists the rules that
// must always hold.

import cores
import settings
import system
import zone
import server/auth
import server/config
import server/http
import server/members
import server/private_rows
import server/saved_state
import ./access
import ./accounts
import ./agencies
import ./applications
import ./calendars
import ./case_view
import ./casefile { Case }
import ./cases
import ./caseworkers
import ./documents
import ./privacy
import ./procedures
import ./recording
import ./state { admin_role, database }

// A saved case can only be read through these, and each has a claim about whose case it opens.
claim never uses private_rows.read_as except [
  access.viewer_for,
  access.writer_for,
  access.follower_for,
]

// Another's case is only read by these two, which privacy.stet covers.
claim never uses access.follower_for except [caseworkers.followed_case, caseworkers.followed_plan]

// A write's reply is stored for a day, in case it's repeated. So only reads show a whole case.
claim never uses case_view.of_case except [cases.show, caseworkers.followed_case]

// No other change to a case brings back an original or forgets a refusal, as the claims on Case
// say. These four are each made only by the route that a resident calls for it.
claim never uses Case.mark_returned except [cases.mark_returned]
claim never uses Case.remove_holding except [cases.remove_paper]
claim never uses Case.refuse except [applications.refuse]
claim never uses Case.remove_application except [applications.remove]

// This is the one that claims to go by the catalog's terms.
claim never uses Case.apply except [recording.record]

fn add_routes(edit router: http.Router<Text>) {
  accounts.add_routes(edit router)
  agencies.add_routes(edit router)
  calendars.add_routes(edit router)
  documents.add_routes(edit router)
  procedures.add_routes(edit router)
  cases.add_routes(edit router)
  applications.add_routes(edit router)
  caseworkers.add_routes(edit router)
  router.health("/healthz", () => true)
}

fn sign_in(request: http.SignInRequest) -> auth.SignIn<Text> {
  members.identify_caller(request, database.members())
}

fn main() {
  system.private_file_modes()  // so that this machine's other users can't read what it saves
  host = settings.host("HOST") else "127.0.0.1"
  port = settings.port("PORT") else 8080
  local_zone = zone.local(system.time_zone())

  http_config = http.Config { max_body: 65_536, staff_role: admin_role }

  // Check the settings first, since opening the data may upgrade it, and that can't be undone.
  http_config.validate(host)
  with saved_state.Store = database.open(), settings.Given = settings.give(local_zone) {
    members.add_admin_from_env("ADMIN_NAME", "ADMIN_PASSWORD", database, admin_role)
    cores.each(config.core_count(port), _ => {
      http.serve(
        host,
        port,
        http_config,
        sign_in,
        http.coded_errors,
        add_routes,
        store: database.upkeep(),
      )
    })
  }
}
