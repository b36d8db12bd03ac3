// A scene runs the real server on a simulated network, disk and clock. Those that try every route
// are here, and scenes/ has a file for each subject.
import json
import random
import server/access_test { Customer }
import server/request_search
import server/scenarios { Reply, TestClient, anonymous, move_clock, power_loss, start }
import ./loops { tie, two_tracts }
import ./scenes/firm {
  Firm, admin_settings, approve, crew_duties, describe, describe_containing, disable,
  expect_only_renamed, hire, hire_firm, is_refused, listed, log_in, lot_7, measure, named,
  new_admin, reload, rename, replacing, seal, send_back, withdraw,
}

// Only this file can see `main`, so every scene starts the server through this.
pub fn run_server(settings: [Str] = [], files: [(Str, [u8])] = [], scene: fn()) {
  scenarios.run(main, settings: settings, files: files, scene)
}

// The server has an empty store, and one admin.
pub fn with_server(scene: fn()) { run_server(settings: admin_settings, scene) }

// The build of commit 74149cd, which had no clearance, wrote this store. Both of its surveys have
// `two_tracts` as their loop and their description. Lot 7 is sealed, and Lot 8 is yet to be
// checked.
const before_clearance = embed "../test/before_clearance/store/"

// What that build replied for each revision, one on each line.
const revisions_before_clearance: Str = embed "../test/before_clearance/revisions.txt"

// The build of commit 12465e3, which had no curves or areas, wrote this one. Both of its surveys
// are 300 by 400 feet. Lot 7 is sealed, and Lot 8 is yet to be described.
const before_curves = embed "../test/before_curves/store/"

const revisions_before_curves: Str = embed "../test/before_curves/revisions.txt"

// The build of commit 66dc22e wrote this one on 2027-01-08. It has an unused code for sam, four
// sealed easements whose names have quotes, and Lot 8, which it sent back for a miss of exactly the
// tolerance. The replies are for the latest revision of each.
const before_inviters = embed "../test/before_inviters/store/"

const revisions_before_inviters: Str = embed "../test/before_inviters/revisions.txt"

fn with_old_store(old_store: [(Str, [u8])], scene: fn(TestClient)) {
  paths = old_store.map(((name, _)) => "data/{name}")
  files = List.filled_by(paths.size, at => (paths[at][..], old_store[at].1))
  run_server(files: files, () => {
    duties = `{"duties":["field_crew","drafter","checker","surveyor"],"license":"LS 1"}`
    scene(hire(new_admin("noor"), "pat", duties).0)
  })
}

fn survey_of(client: TestClient, lot: Int) -> Reply {
  id = client.get("/surveys?parcel=Lot+{lot}").text_at("surveys.0.id")
  client.get("/surveys/{id}")
}

fn expect_revisions(client: TestClient, replies: [Str]) {
  for reply in replies {
    was = json.parse(reply)
    path = "/surveys/{was.at("id").text()}/revisions/{was.at("revision").int()}"
    expect client.get(path).body == reply
  }
}

test "surveys from before there were curves read back as they did, with no area" with scenarios {
  with_old_store(before_curves, pat => {
    replies = revisions_before_curves.lines()
    expect replies.size == 7
    expect_revisions(pat, replies)
    expect survey_of(pat, lot: 7).body == replies[4] and survey_of(pat, lot: 8).body == replies[6]
  })
}

test "a new description of a loop that has no area has its stated area compared" with scenarios {
  with_old_store(before_curves, pat => {
    (stored, legs) = (survey_of(pat, lot: 8), "N 300, E 400, S 300, W 400")
    right = describe_containing(pat, stored, legs, "2.755 acres")
    expect right.json_at("description.differences") == "[]"
    expect right.json_at("fieldwork") == stored.json_at("fieldwork")
    expect describe_containing(pat, right, legs, "2.76 acres").json_at("description.differences")
      == `[{"number":1,"kind":"area","measured_area":2.7500,"written_area":2.7600}]`
  })
}

test "a sealed survey whose loop wouldn't pass today reads back, and can be replaced"
    with scenarios {
  with_old_store(before_clearance, pat => {
    replies = revisions_before_clearance.lines()
    expect replies.size == 8
    expect_revisions(pat, replies)

    sealed = survey_of(pat, lot: 7)
    expect sealed.body == replies[4] and sealed.text_at("stage") == "sealed"

    again = measure(pat, pat.post("/surveys", replacing(sealed)), two_tracts)
    expect again.text_at("stage") == "field"
    expect again.json_at("fieldwork.traverse.crossing") == `{"leg":1,"other_leg":3}`
  })
}

test "a code from an earlier build works even if its admin is disabled" with scenarios {
  with_old_store(before_inviters, _ => {
    move_clock(24h * -50)  // back to within the code's week
    expect disable(log_in("noor"), 0).status() == 204
    joining = `{"code":"4855fd119ba6362e6effafebc925b122","password":"sam password"}`
    expect anonymous().post("/join", joining).status() == 204
  })
}

test "a tie that an earlier build sent back stays so, until it's sent in again" with scenarios {
  with_old_store(before_inviters, pat => {
    stored = survey_of(pat, lot: 8)
    expect stored.body == revisions_before_inviters.lines()[4]
    expect stored.text_at("stage") == "field"
    expect measure(pat, stored, tie).text_at("stage") == "drafting"
  })
}

test "a stored description keeps its verdict" with scenarios {
  with_old_store(before_clearance, pat => {
    expect seal(pat, approve(pat, survey_of(pat, lot: 8))).text_at("stage") == "sealed"
  })
}

test "an accepted loop keeps its verdict, but a new description of it is judged anew"
    with scenarios {
  with_old_store(before_clearance, pat => {
    stored = survey_of(pat, lot: 8)
    redrafted = describe(pat, stored, two_tracts)
    expect redrafted.json_at("fieldwork") == stored.json_at("fieldwork")
    expect is_refused(approve(pat, redrafted), 409, "bad_boundary")
  })
}

test "namesakes that an earlier build sealed read back, and each can be replaced" with scenarios {
  with_old_store(before_inviters, pat => {
    replies = revisions_before_inviters.lines()
    expect replies.size == 5
    expect_revisions(pat, replies)
    expect is_refused(pat.post("/surveys", named("8” Drain Easement")), 409, "must_cite")
    expect listed(pat, "/surveys?parcel=6%22+Main+Easement", "id").size == 2

    for reply in replies[..4] {
      sealed = pat.get("/surveys/{json.parse(reply).at("id").text()}")
      expect sealed.body == reply
      opened = pat.post("/surveys", replacing(sealed, sealed.text_at("parcel")))
      second = seal(pat, approve(pat, describe(pat, measure(pat, opened))))
      expect reload(pat, sealed).text_at("replaced_by") == second.text_at("id")
    }
  })
}

test "a survey that an earlier build stored can be renamed, and keeps its verdicts" with scenarios {
  with_old_store(before_clearance, pat => {
    stored = survey_of(pat, lot: 8)
    renamed = rename(pat, stored, "Lot 18")
    expect_only_renamed(stored, renamed)

    power_loss()
    start([])
    expect survey_of(pat, lot: 18).body == renamed.body
    expect listed(pat, "/surveys?parcel=Lot+8", "id").is_empty()
    expect_revisions(pat, revisions_before_clearance.lines())
  })
}

type Move = measure | miss | describe | approve | to_drafter | to_field | seal | withdraw

// The stage that each move leads to, if it's allowed.
table stage_after(stage: Str, move: Move) -> Str? {
  "field"                               | :measure             => "drafting"
  "field"                               | :miss                => "field"
  "drafting" or "checking"              | :describe            => "checking"
  "checking"                            | :approve             => "sealing"
  "checking" or "sealing"               | :to_drafter          => "drafting"
  "drafting" or "checking" or "sealing" | :to_field            => "field"
  "sealing"                             | :seal                => "sealed"
  "field" or "drafting" or "checking" or "sealing" | :withdraw => "withdrawn"
  _                                     | _                    => none
}

table onward(stage: Str) -> Move {
  "field"    => :measure
  "drafting" => :describe
  "checking" => :approve
  _          => :seal
}

const oblique = "N 17-03-59 E 100, S 72-56-01 E 50, S 17-03-59 W 100, N 72-56-01 W 50"

fn make_move(firm: Firm, move: Move, survey: Reply) -> Reply {
  match move {
    :measure => measure(firm.crew, survey, oblique)
    :miss => measure(firm.crew, survey, "N 110, E 50, S 100, W 50")
    :describe => describe(firm.drafter, survey, oblique)
    :approve => approve(firm.checker, survey)
    :to_drafter => send_back(firm.checker, survey, "drafter")
    :to_field => send_back(firm.surveyor, survey, "field")
    :seal => seal(firm.surveyor, survey)
    :withdraw => withdraw(firm.surveyor, survey)
  }
}

// `replies` has the one that acknowledged each revision. Surveys are named by their place in a
// list.
data ModelSurvey { replies: List<Reply>, stage: Text, cites: Int?, replaced_by: Int? = none }

fn expect_history(client: TestClient, model: [ModelSurvey]) {
  for survey in model {
    link: Text = match survey.replaced_by {
      some(at) => "\"replaced_by\":{model[at].replies[0].json_at("id")},"
      none => ""
    }

    path = "/surveys/{survey.replies[0].text_at("id")}"
    for at, reply in survey.replies {
      expect client.get("{path}/revisions/{at + 1}").body
        == reply.body.replace_first(`"parcel":`, "{link}\"parcel\":")
    }

    count = survey.replies.size
    expect client.get(path).body == client.get("{path}/revisions/{count}").body
    expect client.get("{path}/revisions/{count + 1}").status() == 404
  }
}

const model_names = ["Lot 7", "LOT  7", "Lot 17"]

// Which of the model's two parcels has this name.
fn parcel_number(name: Str) -> Int {
  if name == "Lot 17" { 1 } else { 0 }
}

// `in_force` has the latest sealed survey of each parcel.
fn try_correction(firm: Firm, edit survey: ModelSurvey, name: Str, in_force: [Int?]) {
  latest = survey.replies.last() else panic("it was opened")
  reply = rename(firm.crew, latest, name)
  if survey.stage is "sealed" | "withdrawn" {
    expect is_refused(reply, 409, "wrong_stage")
  } else if name == latest.text_at("parcel") {
    expect reply.status() == 400
  } else if survey.cites != in_force[parcel_number(name)] {
    expect is_refused(reply, 409, if survey.cites is none { "must_cite" } else { "bad_citation" })
  } else {
    expect reply.text_at("parcel") == name
    expect_only_renamed(latest, reply)
    survey.replies.push(reply)
  }
}

test "rival surveys of a parcel agree with a model, and keep every revision" (seed: u8)
    with scenarios {
  set_time_limit(120s)
  with_server(() => {
    firm = hire_firm()
    var rng = random.new(seed), model = List<ModelSurvey>(), in_force: List<Int?> = [none, none]
    for turn in 0..60 {
      if turn % 8 == 0 {
        opening: Text = if in_force[0] is some(at) {
          replacing(model[at].replies[0])
        } else {
          lot_7
        }

        opened = firm.crew.post("/surveys", opening)
        model.push(ModelSurvey { replies: [opened], stage: "field", cites: in_force[0] })
        continue
      }

      if rng.chance(0.3) {
        (chosen, name) = (rng.below(model.size), model_names[rng.below(model_names.size)])
        try_correction(firm, edit model[chosen], name, in_force)
      }

      // Most moves are the next step of a recent survey, so that some get sealed.
      at = model.size - 1 - rng.below(if rng.chance(0.8) { min(model.size, 2) } else { model.size })
      ModelSurvey { replies, stage, cites, .. } = model[at]
      move = if rng.chance(0.7) { onward(stage) } else { Move.all[rng.below(Move.all.size)] }
      seen = if rng.chance(0.1) { rng.below(replies.size) } else { replies.size - 1 }
      reply = make_move(firm, move, replies[seen])
      if seen < replies.size - 1 {
        expect is_refused(reply, 409, "out_of_date")
      } else if stage_after(stage, move) is some(next) {
        parcel = parcel_number(replies[seen].text_at("parcel"))
        if move is :seal and cites != in_force[parcel] {
          expect is_refused(reply, 409, if cites is none { "must_cite" } else { "bad_citation" })
          continue
        }

        expect reply.status() == 200 and reply.text_at("stage") == next
        if move is :seal {
          if cites is some(cited) { model[cited].replaced_by = at }
          in_force[parcel] = at
        }

        model[at].stage = next
        model[at].replies.push(reply)
      } else {
        expect is_refused(reply, 409, "wrong_stage")
      }
    }

    power_loss()
    start([])
    expect_history(firm.drafter, model)
  })
}

// Takes a survey to each stage, so that the next two tests have a working request for every route.
fn set_up_firm(name: Str) -> Customer {
  (firm, admin) = (hire_firm(name), log_in("admin"))
  (leaver, leaver_id) = hire(admin, "{name}lee", crew_duties)
  change = json.object().put("password", "{name}lee password").put("new_password", "{name} anew 1")
  spare = leaver.with_login(leaver.post("/password", change.finish()))

  parcel = "{name}'s lot"
  sealed = seal(firm.surveyor, firm.checked(named(parcel)))
  again = replacing(sealed, parcel)
  _ = spare.post("/surveys", again)
  _ = firm.checked(again)
  _ = describe(firm.drafter, firm.measured(again))
  _ = send_back(firm.checker, firm.checked(again), "drafter")
  _ = withdraw(firm.surveyor, firm.measured(again))
  _ = rename(firm.crew, firm.measured(again), "{name}'s Lot")
  _ = firm.surveyor.put("/tolerance", `{"tolerance":10000}`)

  Customer {
    people: [firm.surveyor, firm.checker, firm.drafter, firm.crew],
    staff: [admin],
    staff_only: ["POST PUT DELETE /people/*"],
    refused: [
      (
        firm.crew,
        "POST PUT /surveys/:id/* /tolerance except /surveys/:id/loop /surveys/:id/rename",
      ),
      (firm.drafter, "POST PUT /surveys/* /tolerance except /surveys/:id/description"),
      (
        firm.checker,
        "POST PUT /surveys/* /tolerance except /surveys/:id/check /surveys/:id/send-back",
      ),
      (firm.surveyor, "POST /surveys/:id/loop /surveys/:id/description /surveys/:id/check"),
    ],
    leavers: [(spare, admin.new_request("DELETE", "/people/{leaver_id}", ""))],
  }
}

// There's one firm, whose people share every survey.
test "each route keeps to its duties, and keeps strangers out" with scenarios {
  set_time_limit(5m)
  access_test.run(with_server, set_up_firm, [:shared("/*")])
}

test "no sequence of requests breaks a rule" (seed: request_search.Seed) with scenarios {
  set_time_limit(5m)
  request_search.run(with_server, seed, set_up_firm)
}
