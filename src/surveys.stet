// The routes for surveys.
import json { Json }
import server/http { Created, Reply, Request, Response, SignedIn }
import server/verbs { Verbs }
import ./state { database }
import ./survey { Parcel, Stamp, Survey, Unit }

pub fn add_routes(edit router: http.Router<Text>) { router.write("POST /surveys", open) }

data SurveyView is Json { id: Text, parcel: Text, unit: Unit, opened: Stamp }

data NewSurvey is Json { parcel: Parcel, unit: Unit }

fn open(caller: SignedIn<Text>, request: Request, new: NewSurvey) -> Response {
  database.write(request, caller, (state, tx) => {
    member = tx.members.get(tx.user_id) else panic("a signed-in caller is a member")
    opened = Stamp { person: tx.user_id, name: member.name, at: tx.now }
    id = tx.new_id()
    state.surveys.insert(id, Survey { parcel: new.parcel, unit: new.unit, opened })
    Created(SurveyView { id, parcel: new.parcel, unit: new.unit, opened }).respond()
  })
}
