// The routes that read surveys.
import error
import format { Flat }
import json { Json }
import server/http { Request, SignedIn }
import server/verbs { Verbs }
import ./state { database, State }
import ./survey { Stage, Survey }

pub fn add_routes(edit router: http.Router<Text>) {
  router.read("GET /surveys/:id", show)
  router.read("GET /surveys/:id/revisions/:revision", show_revision)
}

// Everyone in the firm may see all of a survey.
pub data SurveyView { id: Text, stage: Stage, replaced_by: Text?, survey: Flat<Survey> }
pub SurveyView is Json

pub fn view(state: State, id: Str, survey: Survey) -> SurveyView {
  replaced_by = state.replacement_of(id)
  SurveyView { id, stage: survey.stage(), replaced_by, survey: Flat(survey) }
}

fn show(_: SignedIn<Text>, request: Request, id: Str) -> SurveyView {
  database.read(request, state => view(state, id, error.found(state.surveys.get(id))))
}

fn show_revision(_: SignedIn<Text>, request: Request, id: Str, revision: Int) -> SurveyView {
  database.read(request, state => view(state, id, error.found(state.revisions.get((id, revision)))))
}
