// The routes for the firm's tolerance.
import json { Json }
import server/http { Request, Response, SignedIn }
import server/verbs { Verbs }
import ./access
import ./closure { Tolerance }
import ./state { database }

pub fn add_routes(edit router: http.Router<Text>) {
  router.read("GET /tolerance", show)
  router.write("PUT /tolerance", set)
}

data Setting is Json { tolerance: Tolerance }

fn show(_: SignedIn<Text>) -> Setting { Setting { tolerance: database.state().tolerance } }

fn set(caller: SignedIn<Text>, request: Request, setting: Setting) -> Response {
  database.write(request, caller, (state, tx) => {
    _ = access.permit(state, tx, :set_tolerance)
    state.tolerance = setting.tolerance
    http.json_of(200, setting)
  })
}
