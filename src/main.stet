// A service that checks a land survey's measurements and its written description against each
// other before the licensed surveyor seals it. NOTES.md lists what must always hold.

import cores
import error
import json
import settings
import system
import server/auth
import server/config
import server/http
import server/members
import server/saved_state
import ./accounts
import ./people
import ./records
import ./state { admin_role, database }
import ./surveys
import ./tolerance

fn add_routes(edit router: http.Router<Text>) {
  accounts.add_routes(edit router)
  people.add_routes(edit router)
  records.add_routes(edit router)
  surveys.add_routes(edit router)
  tolerance.add_routes(edit router)
  router.health("/healthz", () => true)
}

fn sign_in(request: http.SignInRequest) -> auth.SignIn<Text> {
  members.identify_caller(request, database.members())
}

// An error's own message is logged, so what it quotes from a request is only added here.
fn errors(request: http.Request, failure: error.Error) -> http.Response {
  some((sentence, [("quote", quote)])) =
    failure.sentence() else return http.coded_errors(request, failure)

  message = failure.public_message() + ". " + sentence.replace(`{quote}`, quote)
  body = json.object().put("error", failure.client_code()).put("message", message)
  http.json(failure.status, body.finish())
}

// Staff can only disable those of a lower role, so each new admin outranks the earlier ones.
fn next_admin_role() -> Int {
  highest = database.members().list().items.map(member => member.role).max()
  highest.map(role => role + 1) else admin_role
}

fn main() {
  system.private_file_modes()
  host = settings.host("HOST") else "127.0.0.1"
  port = settings.port("PORT") else 8080
  http_config = http.Config { max_body: 65_536, logged_params: ["id"], staff_role: admin_role }

  // Check the settings first, since opening the data may upgrade it, and that can't be undone.
  http_config.validate(host)
  with saved_state.Store = database.open() {
    members.add_admin_from_env("ADMIN_NAME", "ADMIN_PASSWORD", database, next_admin_role())
    cores.each(config.core_count(port), _ => {
      http.serve(host, port, http_config, sign_in, errors, add_routes, store: database.upkeep())
    })
  }
}
