// A service that reconciles each lot's wafer maps with its traveler and its final test counts.
// NOTES.md lists the rules that must always hold.

import cores
import settings
import system
import server/attachments
import server/auth
import server/config
import server/http
import server/members
import server/private_rows
import server/saved_state
import server/saved_state_disk
import ./access
import ./accounts
import ./bulk
import ./dies
import ./keys
import ./privacy
import ./state { database }
import ./summaries
import ./teams
import ./turns
import ./uploads
import ./worker

// A team's rows can only be read for someone whom access.stet has let in, for the job that
// reconciles them, or by the rules that check a change.
claim never uses private_rows.read_as except [
  access.admit,
  access.admit_change,
  access.admit_uploader,
  access.admit_job,
  state.State.rules,
]

// Every change that stores a lot's files or dies waits for its turn, so that one team's large lots
// can't keep the store from another team.
claim before bulk.put_all(_, _, _, _, _) inside turns.in_turn { true }

// Each of these claims that it takes its turn under the name of the team whose lot it stores. Under
// any other name, it would wait behind another team's backlog, or give its own team more places.
claim never uses turns.in_turn except [uploads.store_in_turn, worker.work]

fn add_routes(edit router: http.Router<Text>) {
  accounts.add_routes(edit router)
  teams.add_routes(edit router)
  keys.add_routes(edit router)
  uploads.add_routes(edit router)
  summaries.add_routes(edit router)
  dies.add_routes(edit router)
  router.health("/healthz", () => true)
}

fn sign_in(request: http.SignInRequest) -> auth.SignIn<Text> {
  members.identify_caller(request, database.members())
}

fn main() { serve(runs_jobs: true) }

// HOSTS lists the names that the server answers to, and DATA is the folder for its data.
pub fn serve(runs_jobs: Bool, file_limits: attachments.Options = uploads.file_limits) {
  system.private_file_modes()  // so that this machine's other users can't read what it saves
  host = settings.host("HOST") else "127.0.0.1"
  port = settings.port("PORT") else 8080
  http_config = http.Config { max_body: 65_536, logged_params: ["team", "name", "id"] }

  // Check the settings first, since opening the data may upgrade it, and that can't be undone.
  http_config.validate(host)
  with saved_state.Store =
      saved_state_disk.open(database, saved_state.Options { files: file_limits }) {
    cores.each(config.core_count(port), _ => {
      http.serve(host, port, http_config, sign_in, http.coded_errors, router => {
        add_routes(edit router)
        if runs_jobs { worker.add_workers(edit router) }
      }, store: database.upkeep())
    })
  }
}
