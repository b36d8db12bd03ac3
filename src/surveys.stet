// The routes for surveys.
import json { Json }
import server/http { Created, Reply, Request, Response, SignedIn }
import server/verbs { Verbs }
import ./access
import ./leg { Unit }
import ./state { database }
import ./survey { Parcel, Stamp, Survey }

pub fn add_routes(edit router: http.Router<Text>) { router.write("POST /surveys", open) }

data SurveyView is Json { id: Text, parcel: Text, unit: Unit, opened: Stamp }

data NewSurvey is Json { parcel: Parcel, unit: Unit }

fn open(caller: SignedIn<Text>, request: Request, new: NewSurvey) -> Response {
  database.write(request, caller, (state, tx) => {
    opened = access.permit(state, tx, :open)
    id = tx.new_id()
    state.surveys.insert(id, Survey { parcel: new.parcel, unit: new.unit, opened })
    Created(SurveyView { id, parcel: new.parcel, unit: new.unit, opened }).respond()
  })
}
