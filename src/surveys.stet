// The routes that take a survey from the field to its seal.
import error
import json { Json }
import server/http { Request, Response, SignedIn }
import server/verbs { Verbs }
import ./access
import ./leg { Legs, Unit }
import ./legibility { is_legible }
import ./parcel_name { Parcel, check_name }
import ./records
import ./state { database, State }
import ./survey { Desk, Reason, Resolution, SentBack, Survey, Withdrawal, Wording }

pub fn add_routes(edit router: http.Router<Text>) {
  router.write("POST /surveys", open)
  router.write("POST /surveys/:id/send-back", send_back)
  router.write("POST /surveys/:id/seal", seal)
  router.write("POST /surveys/:id/withdraw", withdraw)
  router.write("POST /surveys/:id/rename", rename)

  // These have something for each of up to a thousand legs.
  router.with(http.Options { max_body: 4 << 20 }, group => {
    group.write("POST /surveys/:id/loop", measure)
    group.write("POST /surveys/:id/description", describe)
    group.write("POST /surveys/:id/check", check)
  })
}

data NewSurvey is Json { parcel: Parcel, unit: Unit, replaces: Text? }

fn open(caller: SignedIn<Text>, request: Request, new: NewSurvey) -> Response {
  database.write(request, caller, (state, tx) => {
    survey = Survey(new.parcel, new.unit, new.replaces, access.permit(state, tx, :open))
    check_name(survey.parcel, is_replacement: survey.replaces is not none)
    check_citation(state, survey)
    id = tx.new_id()
    if state.surveys.has(id) { panic("a new id is in use") }
    state.save(id, survey)
    http.json_of(201, records.view(state, id, survey))
  })
}

// This is tested again at the seal, since another survey of the parcel may be sealed in between.
fn check_citation(state: State, survey: Survey) {
  // No namesake keeps a survey that's in force from being replaced, however names are compared.
  claim if survey.replaces is not none and state.has_right_citation(survey) { succeeds }

  match survey.replaces {
    none => if not state.has_right_citation(survey) or state.has_sealed_namesake(survey.parcel) {
      fail error.conflict(
        "the parcel has a sealed survey, which a new one has to cite",
        code: "must_cite",
      )
    }
    some(_) => if not state.has_right_citation(survey) {
      fail error.conflict(
        "what it cites isn't the sealed survey in force for that parcel, as its name is spelled",
        code: "bad_citation",
      )
    }
  }
}

// Each step names the revision that its sender was looking at, so that nobody overwrites, approves
// or signs what they haven't seen.
fn survey_at(state: State, id: Str, revision: Int) -> Survey {
  survey = error.found(state.surveys.get(id))
  if survey.revision != revision {
    fail error.conflict("the survey is now at revision {survey.revision}", code: "out_of_date")
  }

  survey
}

fn save(edit state: State, id: Str, survey: Survey) -> Response {
  state.save(id, survey)
  http.json_of(200, records.view(state, id, survey))
}

type NewLegs = Legs
  where it.all(leg => leg.has_fitting_chord()),
    "must have each curve's chord within 0.02 of what its radius and arc give"

data NewLoop is Json { revision: Int, legs: NewLegs }

// A loop that fails is saved too, with its findings, and the survey stays in the field.
fn measure(caller: SignedIn<Text>, request: Request, id: Str, new: NewLoop) -> Response {
  claim before State.save(_, key, saved) {
    key == id and saved.fieldwork is some(work) and work.traverse.legs == new.legs
  }

  database.write(request, caller, (state, tx) => {
    by = access.permit(state, tx, :measure)
    survey = survey_at(state, id, new.revision)
    save(edit state, id, survey.measured(new.legs, state.tolerance, by))
  })
}

data NewDescription is Json { revision: Int, text: Wording }

fn describe(caller: SignedIn<Text>, request: Request, id: Str, new: NewDescription) -> Response {
  claim before State.save(_, key, saved) { key == id and saved.description?.text == new.text }

  database.write(request, caller, (state, tx) => {
    by = access.permit(state, tx, :describe)
    save(edit state, id, survey_at(state, id, new.revision).described(new.text, by))
  })
}

type NewReason = Reason where is_legible(it), "must be visible, with no control characters"

data NewResolution is Json { difference: Int, reason: NewReason }
data NewCheck is Json { revision: Int, resolutions: List<NewResolution> = [] }

fn check(caller: SignedIn<Text>, request: Request, id: Str, new: NewCheck) -> Response {
  claim before State.save(_, key, saved) { key == id and saved.revision == new.revision + 1 }

  resolutions =
    new.resolutions.map(it => Resolution { difference: it.difference, reason: it.reason })
  database.write(request, caller, (state, tx) => {
    by = access.permit(state, tx, :check)
    save(edit state, id, survey_at(state, id, new.revision).checked(resolutions, by))
  })
}

data Objection is Json { revision: Int, to: Desk, reason: NewReason }

fn send_back(caller: SignedIn<Text>, request: Request, id: Str, objection: Objection) -> Response {
  database.write(request, caller, (state, tx) => {
    by = access.permit(state, tx, :send_back)
    survey = survey_at(state, id, objection.revision)
    save(edit state, id, survey.returned(SentBack {
      to: objection.to,
      reason: objection.reason,
      by,
    }))
  })
}

data Signing is Json { revision: Int }

fn seal(caller: SignedIn<Text>, request: Request, id: Str, signing: Signing) -> Response {
  // With the rules in State, this means that what's sealed is the revision that the surveyor named.
  claim before State.save(_, key, saved) { key == id and saved.revision == signing.revision + 1 }

  database.write(request, caller, (state, tx) => {
    own_seal = access.own_seal(state, tx)
    sealed = survey_at(state, id, signing.revision).sealed(own_seal)
    check_citation(state, sealed)
    save(edit state, id, sealed)
  })
}

data Withdrawing is Json { revision: Int, reason: NewReason }

fn withdraw(caller: SignedIn<Text>, request: Request, id: Str, asked: Withdrawing) -> Response {
  database.write(request, caller, (state, tx) => {
    withdrawal = Withdrawal { reason: asked.reason, by: access.permit(state, tx, :withdraw) }
    save(edit state, id, survey_at(state, id, asked.revision).withdrawn(withdrawal))
  })
}

data Correction is Json { revision: Int, parcel: Parcel }

// The new name has to be one that the survey could be opened with now.
fn rename(caller: SignedIn<Text>, request: Request, id: Str, correction: Correction) -> Response {
  claim before State.save(_, key, saved) {
    key == id and saved.parcel == correction.parcel and saved.revision == correction.revision + 1
  }

  // Nobody's work is stranded under a name that its citation couldn't be sealed with.
  claim before State.save(stored, _, saved) { stored.has_right_citation(saved) }

  database.write(request, caller, (state, tx) => {
    by = access.permit(state, tx, :rename)
    renamed = survey_at(state, id, correction.revision).renamed_to(correction.parcel, by)
    check_name(renamed.parcel, is_replacement: renamed.replaces is not none)
    check_citation(state, renamed)
    save(edit state, id, renamed)
  })
}
