// Rival surveys against a model of the stages, the citations and the corrections to their names.
import random
import server/scenarios { Reply, TestClient, power_loss, start }
import ../main { with_server }
import ./firm {
  Firm, approve, describe, expect_only_renamed, hire_firm, is_refused, lot_7, measure, rename,
  replacing, seal, send_back, withdraw,
}

type Move = measure | miss | describe | approve | to_drafter | to_field | seal | withdraw

// The stage that each move leads to, if it's allowed.
table stage_after(stage: Str, move: Move) -> Str? {
  "field"                               | :measure             => "drafting"
  "field"                               | :miss                => "field"
  "drafting" or "checking"              | :describe            => "checking"
  "checking"                            | :approve             => "sealing"
  "checking" or "sealing"               | :to_drafter          => "drafting"
  "drafting" or "checking" or "sealing" | :to_field            => "field"
  "sealing"                             | :seal                => "sealed"
  "field" or "drafting" or "checking" or "sealing" | :withdraw => "withdrawn"
  _                                     | _                    => none
}

table onward(stage: Str) -> Move {
  "field"    => :measure
  "drafting" => :describe
  "checking" => :approve
  _          => :seal
}

const oblique = "N 17-03-59 E 100, S 72-56-01 E 50, S 17-03-59 W 100, N 72-56-01 W 50"

fn make_move(firm: Firm, move: Move, survey: Reply) -> Reply {
  match move {
    :measure => measure(firm.crew, survey, oblique)
    :miss => measure(firm.crew, survey, "N 110, E 50, S 100, W 50")
    :describe => describe(firm.drafter, survey, oblique)
    :approve => approve(firm.checker, survey)
    :to_drafter => send_back(firm.checker, survey, "drafter")
    :to_field => send_back(firm.surveyor, survey, "field")
    :seal => seal(firm.surveyor, survey)
    :withdraw => withdraw(firm.surveyor, survey)
  }
}

// `replies` has the one that acknowledged each revision. Surveys are named by their place in a
// list.
data ModelSurvey { replies: List<Reply>, stage: Text, cites: Int?, replaced_by: Int? = none }

fn expect_history(client: TestClient, model: [ModelSurvey]) {
  for survey in model {
    link: Text = match survey.replaced_by {
      some(at) => "\"replaced_by\":{model[at].replies[0].json_at("id")},"
      none => ""
    }

    path = "/surveys/{survey.replies[0].text_at("id")}"
    for at, reply in survey.replies {
      expect client.get("{path}/revisions/{at + 1}").body
        == reply.body.replace_first(`"parcel":`, "{link}\"parcel\":")
    }

    count = survey.replies.size
    expect client.get(path).body == client.get("{path}/revisions/{count}").body
    expect client.get("{path}/revisions/{count + 1}").status() == 404
  }
}

const model_names = ["Lot 7", "LOT  7", "Lot 17"]

// Which of the model's two parcels has this name.
fn parcel_number(name: Str) -> Int {
  if name == "Lot 17" { 1 } else { 0 }
}

// `in_force` has the latest sealed survey of each parcel.
fn try_correction(firm: Firm, edit survey: ModelSurvey, name: Str, in_force: [Int?]) {
  latest = survey.replies.last() else panic("it was opened")
  reply = rename(firm.crew, latest, name)
  if survey.stage is "sealed" | "withdrawn" {
    expect is_refused(reply, 409, "wrong_stage")
  } else if name == latest.text_at("parcel") {
    expect reply.status() == 400
  } else if survey.cites != in_force[parcel_number(name)] {
    expect is_refused(reply, 409, if survey.cites is none { "must_cite" } else { "bad_citation" })
  } else {
    expect reply.text_at("parcel") == name
    expect_only_renamed(latest, reply)
    survey.replies.push(reply)
  }
}

test "rival surveys of a parcel agree with a model, and keep every revision" (seed: u8)
    with scenarios {
  set_time_limit(120s)
  with_server(() => {
    firm = hire_firm()
    var rng = random.new(seed), model = List<ModelSurvey>(), in_force: List<Int?> = [none, none]
    for turn in 0..60 {
      if turn % 8 == 0 {
        opening: Text = if in_force[0] is some(at) {
          replacing(model[at].replies[0])
        } else {
          lot_7
        }

        opened = firm.crew.post("/surveys", opening)
        model.push(ModelSurvey { replies: [opened], stage: "field", cites: in_force[0] })
        continue
      }

      if rng.chance(0.3) {
        (chosen, name) = (rng.below(model.size), model_names[rng.below(model_names.size)])
        try_correction(firm, edit model[chosen], name, in_force)
      }

      // Most moves are the next step of a recent survey, so that some get sealed.
      at = model.size - 1 - rng.below(if rng.chance(0.8) { min(model.size, 2) } else { model.size })
      ModelSurvey { replies, stage, cites, .. } = model[at]
      move = if rng.chance(0.7) { onward(stage) } else { Move.all[rng.below(Move.all.size)] }
      seen = if rng.chance(0.1) { rng.below(replies.size) } else { replies.size - 1 }
      reply = make_move(firm, move, replies[seen])
      if seen < replies.size - 1 {
        expect is_refused(reply, 409, "out_of_date")
      } else if stage_after(stage, move) is some(next) {
        parcel = parcel_number(replies[seen].text_at("parcel"))
        if move is :seal and cites != in_force[parcel] {
          expect is_refused(reply, 409, if cites is none { "must_cite" } else { "bad_citation" })
          continue
        }

        expect reply.status() == 200 and reply.text_at("stage") == next
        if move is :seal {
          if cites is some(cited) { model[cited].replaced_by = at }
          in_force[parcel] = at
        }

        model[at].stage = next
        model[at].replies.push(reply)
      } else {
        expect is_refused(reply, 409, "wrong_stage")
      }
    }

    power_loss()
    start([])
    expect_history(firm.drafter, model)
  })
}
