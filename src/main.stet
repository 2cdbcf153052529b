// Stealing the Wind: a game of neighboring wind farms. NOTES.md lists what must always hold, and
// README.md says what checks each of those rules.

import cores
import net
import settings
import system
import server/auth
import server/config
import server/http
import server/members
import server/private_rows
import server/saved_state
import server/saved_state_disk
import ./access
import ./accounts
import ./appraisals
import ./calendar { Calendar }
import ./climate
import ./deals
import ./invitations { Admission }
import ./map
import ./plateau
import ./plots
import ./reports
import ./state { database }
import ./trials
import ./turbines

// A saved report can only be read for its owner, or by the rule that compares it with their
// balance.
claim never uses private_rows.read_as except [access.read_report, state.State.rules]

// Every report that's saved comes from playing a day.
claim never uses private_rows.Private.new except [calendar.report_day]

// The only sign-up is the one that asks for an invitation.
claim never uses members.sign_up_and_log_in except [accounts.join]
claim never uses members.sign_up
claim never uses members.sign_up_by_name
claim never uses members.sign_up_as_guest
claim never uses members.sign_up_with_identity
claim never uses members.add_account

// The only way to delete an account is the one that checks the password.
claim never uses members.delete_account except [accounts.leave]
claim never uses members.remove_account except [accounts.leave]

fn add_routes(edit router: http.Router<Text>) {
  add_game_routes(edit router)
  appraisals.add_routes(edit router)
  climate.add_routes(edit router)
}

// Add a new route here, so that main.tests checks that it gives away nobody's deals. That test
// sends each value that it has seen to each input, and a plan or the climate has too many for it.
fn add_game_routes(edit router: http.Router<Text>) {
  accounts.add_routes(edit router)
  calendar.add_daily_job(edit router)
  deals.add_routes(edit router)
  map.add_routes(edit router)
  plateau.add_routes(edit router)
  plots.add_routes(edit router)
  reports.add_routes(edit router)
  trials.add_routes(edit router)
  turbines.add_routes(edit router)
  router.health("/healthz", () => true)
}

fn sign_in(request: http.SignInRequest) -> auth.SignIn<Text> {
  members.identify_caller(request, database.members())
}

const http_config = http.Config {
  max_body: 65_536,
  logged_params: ["id", "number", "plot"],  // The log shows these, so they mustn't be secrets.
}

// HOSTS lists the names that the server answers to, DATA is the folder for its data, DAY_LENGTH is
// how often a day is played, and INVITATIONS lists the codes that let players join.
fn main() {
  system.private_file_modes()  // so that this machine's other users can't read what it saves
  host = settings.host("HOST") else "127.0.0.1"
  port = settings.port("PORT") else 8080
  days = Calendar.from_settings()
  admission = Admission.from_settings()

  // Check the settings first, since opening the data may upgrade it, and that can't be undone.
  http_config.validate(host)
  with saved_state.Store = saved_state_disk.open(database),
      settings.Given = settings.give(days),
      settings.Given = settings.give(admission) {
    // Up to four cores serve requests. They share what's provided above, and each has its own
    // copy of anything that's created inside this call.
    cores.each(config.core_count(port), _ => serve(host, port, add_routes))
  }
}

fn serve(host: Host, port: net.Port, routes: fn(edit http.Router<Text>)) {
  http.serve(host, port, http_config, sign_in, http.coded_errors, routes, store: database.upkeep())
}
