// The routes that read surveys.
import error
import format { Flat }
import json { Json }
import server/http { Request, SignedIn }
import server/verbs { Verbs }
import ./parcel_name { Parcel, namesake_key }
import ./state { database, State }
import ./survey { Stage, Survey }

pub fn add_routes(edit router: http.Router<Text>) {
  router.read("GET /surveys", list)
  router.read("GET /surveys/:id", show)
  router.read("GET /surveys/:id/revisions/:revision", show_revision)
}

// Everyone in the firm may see all of a survey.
pub data SurveyView { id: Text, stage: Stage, replaced_by: Text?, survey: Flat<Survey> }
pub SurveyView is Json

pub fn view(state: State, id: Str, survey: Survey) -> SurveyView {
  replaced_by = state.replacement_of(id)
  SurveyView { id, stage: survey.stage(), replaced_by, survey: Flat(survey) }
}

fn show(_: SignedIn<Text>, request: Request, id: Str) -> SurveyView {
  database.read(request, state => view(state, id, error.found(state.surveys.get(id))))
}

fn show_revision(_: SignedIn<Text>, request: Request, id: Str, revision: Int) -> SurveyView {
  database.read(request, state => view(state, id, error.found(state.revisions.get((id, revision)))))
}

type PageSize = Int where 1 <= it <= 200
data Wanted is http.Query { stage: Stage?, parcel: Parcel?, from: Text = "", limit: PageSize = 50 }

data Summary is Json {
  id: Text,
  parcel: Text,
  stage: Stage,
  revision: Int,
  replaces: Text?,
  replaced_by: Text?,
}

data Listing is Json { surveys: List<Summary>, next: Text? }

fn summary(state: State, id: Str, survey: Survey) -> Summary {
  Summary {
    id,
    parcel: survey.parcel,
    stage: survey.stage(),
    revision: survey.revision,
    replaces: survey.replaces,
    replaced_by: state.replacement_of(id),
  }
}

fn Wanted.pick(self, state: State, id: Str, survey: Survey) -> Summary? {
  if @stage is none or @stage == survey.stage() { summary(state, id, survey) } else { none }
}

// Oldest first, so that a stage's list is a queue of work.
fn list(_: SignedIn<Text>, request: Request, wanted: Wanted) -> Listing {
  database.read(request, state => {
    Wanted { from, limit, .. } = wanted
    page = if wanted.parcel is some(parcel) {
      rows = state.surveys.all_with_key(it => it.parcel, namesake_key(parcel))
      rows.page(from, limit, (id, survey) => wanted.pick(state, id, survey))
    } else if wanted.stage is some(stage) {
      rows = state.surveys.all_with_key(it => it.stage, stage.name)
      rows.page(from, limit, (id, survey) => wanted.pick(state, id, survey))
    } else {
      state.surveys.all().page(from, limit, (id, survey) => wanted.pick(state, id, survey))
    }

    Listing { surveys: page.items, next: page.next }
  })
}
