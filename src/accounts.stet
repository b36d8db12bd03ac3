// Choosing a password, and logging in and out. Nobody joins without an invitation.
import json { Json }
import server/account { Password }
import server/http { Anyone, NoLimit, Request, Response, SignedIn }
import server/members
import server/password_reset
import server/verbs { Verbs }
import ./state { database }

pub fn add_routes(edit router: http.Router<Text>) {
  router.write("POST /logout", log_out)

  // These hash a password, so they get a longer time limit.
  router.with(members.slow, group => {
    group.write("POST /join", join)
    group.write("POST /login", log_in)
    group.write("POST /password", change_password)
  })
}

data Joining is Json { code: Text, password: Password }

// The library limits the guesses at this route and the next.
fn join(_: Anyone<NoLimit>, request: Request, joining: Joining) -> Response {
  password_reset.finish(
    request,
    joining.code,
    joining.password,
    database,
    (_, _) => http.empty(204),
  )
}

fn log_in(_: Anyone<NoLimit>, request: Request) -> Response {
  members.log_in_by_name(request, database)
}

fn log_out(caller: SignedIn<Text>, request: Request) -> Response {
  members.log_out(request, caller, database)
}

data PasswordChange is Json { password: Password, new_password: Password }

fn change_password(caller: SignedIn<Text>, request: Request, change: PasswordChange) -> Response {
  members.new_password(
    request,
    caller,
    change.password,
    change.new_password,
    database,
    (_, member) => { member.to_response() },
  )
}
