// A queue for a wedding's staff, whose jobs move as the day's moments slip. NOTES.md lists the
// rules that must always hold, and README.md says what makes sure of each.

import cores
import settings
import system
import server/auth
import server/config
import server/http
import server/members
import server/private_rows
import server/saved_state
import ./access
import ./accounts
import ./cancelling
import ./changing
import ./events
import ./planning
import ./records
import ./state { database }
import ./timing
import ./work

// A saved event can only be opened by `access.event`, whose claims say for whom, and by the rules.
claim never uses private_rows.read_as except [access.event, state.State.rules]

// So a repeated request can't show an event to someone who has left its crew. Of the exceptions,
// `create` only tells its caller the id of the title that they sent, and the rest show no event.
claim never uses saved_state.Database.write except [
  access.write,
  accounts.add_routes,
  events.create,
  events.delete,
  events.remove_staff,
]

// So no route can start a job that isn't on offer, or discard one that isn't spoiled.
claim never uses records.Records.start except [work.take_job]
claim never uses records.Records.discard_spoiled except [work.take_job]

// So a job's attempts are only set aside as it leaves the plan.
claim never uses records.Records.cancel except [cancelling.cancel_job]

fn add_routes(edit router: http.Router<Text>) {
  accounts.add_routes(edit router)
  events.add_routes(edit router)
  planning.add_routes(edit router)

  router.with(http.Options { cpu: changing.cpu_limit }, group => {
    timing.add_routes(edit group)
    cancelling.add_routes(edit group)
    work.add_routes(edit group)
  })

  router.health("/healthz", () => true)
}

fn sign_in(request: http.SignInRequest) -> auth.SignIn<Text> {
  members.identify_caller(request, database.members())
}

// HOSTS lists the names that the server answers to, and DATA is the folder for its data.
fn main() {
  system.private_file_modes()  // so that this machine's other users can't read what it saves
  host = settings.host("HOST") else "127.0.0.1"
  port = settings.port("PORT") else 8080

  http_config = http.Config {
    max_body: 65_536,
    max_kept_response: 8 << 20,  // The longest conflicts and `hinges_on` come to about 5 MB.
    logged_params: ["id"],       // The log shows each write's :id, so it mustn't be a secret.
  }

  // Check the settings first, since opening the data may upgrade it, and that can't be undone.
  http_config.validate(host)
  with saved_state.Store = database.open() {
    // Up to four cores serve requests. They share what's provided above, and each has its own
    // copy of anything that's created inside this call.
    cores.each(config.core_count(port), _ => {
      http.serve(
        host,
        port,
        http_config,
        sign_in,
        http.coded_errors,
        add_routes,
        store: database.upkeep(),
      )
    })
  }
}
