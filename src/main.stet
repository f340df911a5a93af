// Signs Backed by Signers: a sign language dictionary that's built from consented observations.
// NOTES.md lists what must always hold, and state_rules.stet enforces it on each change.

import cores
import settings
import system
import server/auth
import server/config
import server/http
import server/members
import server/saved_state
import ./accounts
import ./consent
import ./editions
import ./glosses
import ./memory
import ./merging
import ./recording
import ./review
import ./roles { Role }
import ./signers
import ./state { database }

// Apart from adding the admin that the settings name, there's one way to set a role.
claim never uses members.set_role except [accounts.assign_role]

fn add_routes(edit router: http.Router<Text>) {
  accounts.add_routes(edit router)
  consent.add_routes(edit router)
  signers.add_routes(edit router)
  recording.add_routes(edit router)
  review.add_routes(edit router)
  merging.add_routes(edit router)
  glosses.add_routes(edit router)
  editions.add_routes(edit router)
  router.health("/healthz", () => true)
}

fn sign_in(request: http.SignInRequest) -> auth.SignIn<Text> {
  members.identify_caller(request, database.members())
}

// HOSTS lists the names that the server answers to, and DATA is the folder for its data.
pub fn main() {
  system.private_file_modes()  // so that this machine's other users can't read what it saves
  host = settings.host("HOST") else "127.0.0.1"
  port = settings.port("PORT") else 8080

  http_config = http.Config {
    max_body: 65_536,
    max_body_memory: memory.max_body_memory(),
    staff_role: Role.admin.rank,

    // A list may go over every observation. At this limit it would get 500, so `storage.read` gives
    // up first, with 503.
    cpu: 30s,
  }

  // Check the settings first, since opening the data may upgrade it, and that can't be undone.
  http_config.validate(host)
  options = saved_state.Options { members: members.Options { max_members: memory.max_accounts() } }
  with saved_state.Store = database.open(options) {
    members.add_admin_from_env("ADMIN_NAME", "ADMIN_PASSWORD", database, role: Role.admin.rank)

    // Up to four cores serve requests.
    cores.each(config.core_count(port), _ => {
      http.serve(
        host,
        port,
        http_config,
        sign_in,
        http.coded_errors,
        add_routes,
        store: database.upkeep(),
      )
    })
  }
}
