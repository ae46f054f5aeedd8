// Books ships along a continuous quay. NOTES.md has the rules that must always hold.

import cores
import settings
import system
import server/auth
import server/config
import server/http
import server/members
import server/saved_state
import ./access
import ./accounts
import ./bookings
import ./delays
import ./quay_routes
import ./rescheduling
import ./state { database }

// Only canceling removes a booking. `take_option` claims that it puts back those that it takes
// out.
claim never uses state.State.remove_booking except [bookings.cancel, rescheduling.take_option]

// Only booking, correcting and rescheduling save one, and only its own route makes one firm. So
// changing a role or a password changes no booking.
claim never uses state.State.put_booking except [
  bookings.book,
  bookings.set_moves,
  rescheduling.take_option,
]

claim never uses state.State.set_firm except [bookings.set_firm]

// No request makes an admin.
claim before members.set_role(_, _, role, _, _) { role < access.admin_role }

// Only one route changes a role, and it claims that only an admin makes a planner.
claim never uses members.set_role except [accounts.set_role]

fn add_routes(edit router: http.Router<Text>) {
  accounts.add_routes(edit router)
  bookings.add_routes(edit router)
  delays.add_routes(edit router)
  quay_routes.add_routes(edit router)
  router.health("/healthz", () => true)
}

fn sign_in(request: http.SignInRequest) -> auth.SignIn<Text> {
  members.identify_caller(request, database.members())
}

fn main() {
  system.private_file_modes()  // so that this machine's other users can't read what it saves
  host = settings.host("HOST") else "127.0.0.1"
  port = settings.port("PORT") else 8080
  http_config = http.Config {
    max_body: 65_536,
    logged_params: ["id"],
    staff_role: access.planner_role,
  }

  // Check the settings first, since opening the data may upgrade it, and that can't be undone.
  http_config.validate(host)
  with saved_state.Store = database.open() {
    members.add_admin_from_env("PLANNER_NAME", "PLANNER_PASSWORD", database, access.planner_role)
    members.add_admin_from_env("ADMIN_NAME", "ADMIN_PASSWORD", database, access.admin_role)
    cores.each(config.core_count(port), _ => {
      http.serve(
        host,
        port,
        http_config,
        sign_in,
        http.coded_errors,
        add_routes,
        store: database.upkeep(),
      )
    })
  }
}
