// Takes the largest surveys that are allowed through the built server, kills it, and reads them
// back. One has straight legs, and the other has curves.
import exec
import json { Json }
import settings
import web

const password = "a long password"
const teeth = 249

type Length = Decimal(3)

fn start() -> exec.Child {
  program = settings.program("PROGRAM") else panic("PROGRAM isn't set")
  options = exec.Start {
    output: :pipe,
    error: :inherit,
    settings: [
      exec.EnvVar { name: "ADMIN_NAME", value: "sam" },
      exec.EnvVar { name: "ADMIN_PASSWORD", value: password },
    ],
    overrides: exec.any_environment(),
  }

  :started(server) = exec.start(program, options) else panic("the server didn't start")
  if Exec.stream(server, :output)?.next() is none { panic("the server didn't start") }
  server
}

data Curve is Json { turn: Text, radius: Length, arc: Length }
data Leg is Json { bearing: Text, distance: Length, curve: Curve? = none }
data Session is Json { id: Text, token: Text }
data Survey is Json { id: Text, stage: Text, revision: Int }
data Resolution is Json { difference: Int, reason: Text }

// A comb of 1,000 legs. Its long, slanting teeth lie close together, which is the slowest case for
// finding a crossing.
fn comb(extra: Length, is_curved: Bool) -> List<Leg> {
  gap: Length = extra + 0.5
  down = Leg { bearing: "S 00-00-00 E", distance: gap * 2 }
  up = Leg { bearing: "N 00-00-00 E", distance: gap * 2 * teeth }
  var legs = List<Leg>()
  for _ in 0..teeth {
    legs.push(Leg { bearing: "N 45-00-00 E", distance: extra + 2_000 })
    legs.push(down)
    legs.push(Leg { bearing: "S 45-00-00 W", distance: extra + 2_000 })
    legs.push(down)
  }

  legs.push(Leg { bearing: "N 90-00-00 W", distance: extra + 10 })
  legs += [up, up, Leg { bearing: "N 90-00-00 E", distance: extra + 10 }]
  if is_curved { legs.map(leg => bowed(leg)) } else { legs }
}

// Both sides of a tooth bow the same way, by 0.5.
fn bowed(leg: Leg) -> Leg {
  turn = if leg.bearing.starts_with("N") { "left" } else { "right" }
  Leg { ..leg, curve: Curve { turn, radius: 1_000_000, arc: leg.distance } }
}

fn course_of(leg: Leg) -> Text {
  chord = "{leg.bearing} {leg.distance} feet"
  curve = leg.curve else return chord
  "along a curve to the {curve.turn} having a radius of {curve.radius} feet, "
    + "an arc length of {curve.arc} feet, and a chord of {chord}"
}

// Nearly 500,000 bytes, most of them in monuments whose every word might begin a bearing.
fn description_of(legs: [Leg]) -> Text {
  courses = legs.map(leg => "thence {course_of(leg)} to ")
  monument = "s1".repeat(if legs[0].curve is none { 228 } else { 170 })
  "Beginning at a pin; {courses.join("{monument}; ")}the point of beginning, containing 1 acre."
}

fn step(api: web.Client, survey: Survey, name: Str, take body: json.Writer, stage: Str) -> Survey {
  began = Clock.monotonic()
  sent = body.put("revision", survey.revision).finish()
  next = api.post_json<Survey>("/surveys/{survey.id}/{name}", sent)
  Console.print("{name}: {sent.size} bytes in {Clock.monotonic() - began}")
  if next.stage != stage { panic("the survey is at the wrong stage") }
  next
}

fn sealed_comb(api: web.Client, is_curved: Bool) -> Survey {
  parcel = if is_curved { "The curved comb" } else { "The comb" }
  var survey = api.post_json<Survey>(
    "/surveys",
    json.object().put("parcel", parcel).put("unit", "feet").finish(),
  )
  var blundered = comb(0, is_curved)
  blundered[0].distance = 1_000
  if is_curved { blundered[0] = bowed(blundered[0]) }
  survey = step(api, survey, "loop", json.object().put("legs", blundered), "field")
  survey = step(api, survey, "loop", json.object().put("legs", comb(0, is_curved)), "drafting")

  // Half of the courses are left out, which is the slowest case for pairing them with legs.
  half = description_of(comb(0.001, is_curved)[..500])
  survey = step(api, survey, "description", json.object().put("text", half), "checking")

  // Every course differs from its leg, and the area differs too.
  text = description_of(comb(0.001, is_curved))
  survey = step(api, survey, "description", json.object().put("text", text), "checking")
  resolutions =
    List.filled_by(1_001, at => Resolution { difference: at + 1, reason: "x".repeat(1_000) })
  survey = step(api, survey, "check", json.object().put("resolutions", resolutions), "sealing")
  longest_name = parcel.pad_end(200, '.')
  survey = step(api, survey, "rename", json.object().put("parcel", longest_name), "sealing")
  step(api, survey, "seal", json.object(), "sealed")
}

fn main() {
  url = settings.url("URL") else panic("URL isn't set")
  var api = web.Client { site: web.site(url) }, server = start()
  login = json.object().put("name", "sam").put("password", password).finish()
  session = api.post_json<Session>("/login", login)
  api.auth = web.bearer_from_secret(copy session.token, url)
  duties = `{"duties":["field_crew","drafter","checker","surveyor"],"license":"LS 1"}`
  _ = api.request("/people/{session.id}/duties", web.Request { method: "PUT", body: :json(duties) })

  surveys = [false, true].map(is_curved => sealed_comb(api, is_curved))
  sealed = surveys.map(survey => api.get("/surveys/{survey.id}").body)
  _ = exec.stop(server, :kill, 0s)
  server = start()
  if surveys.map(survey => api.get("/surveys/{survey.id}").body) != sealed {
    panic("a sealed survey has changed")
  }

  if exec.stop(server, :term, 10s) is not :exited(0) { panic("the server didn't stop cleanly") }
}
