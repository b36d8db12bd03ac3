// The routes by which the admin invites people, gives them duties and shuts them out.
import error
import json { Json }
import server/auth
import server/http { Request, Response, SignedIn, Staff }
import server/members { Member }
import server/password_reset
import server/verbs { Verbs }
import ./legibility { is_legible }
import ./person { Duty, Person }
import ./state { database, State }

pub fn add_routes(edit router: http.Router<Text>) {
  router.read("GET /people", list)
  router.write("POST /people", invite)

  // allow(mass-assignment): the admin sets all of a person's duties and their license.
  router.write("PUT /people/:id/duties", set_duties)
  router.write("DELETE /people/:id", disable)
}

data PersonView is Json {
  id: Text,
  name: Text,
  duties: List<Duty>,
  license: Text?,
  is_invited: Bool,
  is_disabled: Bool,
}

fn view(state: State, member: Member) -> PersonView {
  person = state.people.get(member.id) else Person { duties: [] }
  PersonView {
    id: member.id,
    name: member.name,
    duties: person.duties,
    license: person.license,
    is_invited: member.invited,
    is_disabled: member.disabled,
  }
}

data People is Json { people: List<PersonView> }

fn list(_: SignedIn<Text>, request: Request) -> People {
  everyone = database.members().list().items
  database.read(request, state => People { people: everyone.map(member => view(state, member)) })
}

data Invitation is Json { name: Text }

// The reply has a code, with which the person chooses a password that the admin never sees.
fn invite(admin: Staff<Text>, request: Request, invitation: Invitation) -> Response {
  database.write(request, admin, (state, tx) => {
    code = auth.new_token()
    permission = members.as_staff(admin)
    member = password_reset.invite_by_hand(edit tx, invitation.name, code, permission, database)
    state.inviters.put(member.id, tx.user_id)
    tx.mark_response_secret()
    http.json_of(201, view(state, member)).with_token("code", code)
  })
}

fn set_duties(admin: Staff<Text>, request: Request, id: Str, person: Person) -> Response {
  if person.license is some(license) and not is_legible(license) {
    fail error.bad_request("the license must be visible, with no control characters")
  }

  database.write(request, admin, (state, tx) => {
    member = error.found(tx.members.get(id))
    state.people.put(id, person)
    http.json_of(200, view(state, member))
  })
}

// The account stays, so that nobody else can take a name that's on the firm's records.
fn disable(admin: Staff<Text>, request: Request, id: Str) -> Response {
  database.write(request, admin, (state, tx) => {
    permission = members.as_staff(admin)
    members.disable(edit tx, id, permission, database)

    // They may have kept a code that they were to hand out. Signing its person out ends it.
    for (invitee, inviter) in state.inviters.all().to_list() {
      if inviter == id and tx.members.get(invitee) is some(member) and member.invited {
        members.end_sessions(edit tx, invitee, permission, database)
      }
    }

    http.empty(204)
  })
}
