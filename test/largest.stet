// Takes the largest survey that's allowed through the built server, kills it, and reads it back.
import exec
import json { Json }
import settings
import web

const password = "a long password"
const teeth = 249

type Length = Decimal(3)

fn start() -> exec.Child {
  program = settings.program("PROGRAM") else panic("PROGRAM isn't set")
  options = exec.Start {
    output: :pipe,
    error: :inherit,
    settings: [
      exec.EnvVar { name: "ADMIN_NAME", value: "sam" },
      exec.EnvVar { name: "ADMIN_PASSWORD", value: password },
    ],
    overrides: exec.any_environment(),
  }

  :started(server) = exec.start(program, options) else panic("the server didn't start")
  if Exec.stream(server, :output)?.next() is none { panic("the server didn't start") }
  server
}

data Leg is Json { bearing: Text, distance: Length }
data Session is Json { id: Text, token: Text }
data Survey is Json { id: Text, stage: Text, revision: Int }
data Resolution is Json { difference: Int, reason: Text }

// A comb of 1,000 legs. Its long, slanting teeth lie close together, which is the slowest case for
// finding a crossing.
fn comb(extra: Length) -> List<Leg> {
  gap: Length = extra + 0.5
  down = Leg { bearing: "S 00-00-00 E", distance: gap * 2 }
  up = Leg { bearing: "N 00-00-00 E", distance: gap * 2 * teeth }
  var legs = List<Leg>()
  for _ in 0..teeth {
    legs.push(Leg { bearing: "N 45-00-00 E", distance: extra + 2_000 })
    legs.push(down)
    legs.push(Leg { bearing: "S 45-00-00 W", distance: extra + 2_000 })
    legs.push(down)
  }

  legs.push(Leg { bearing: "N 90-00-00 W", distance: extra + 10 })
  legs + [up, up, Leg { bearing: "N 90-00-00 E", distance: extra + 10 }]
}

// Nearly 500,000 bytes, most of them in monuments whose every word might begin a bearing.
fn description_of(legs: [Leg]) -> Text {
  courses = legs.map(leg => "thence {leg.bearing} {leg.distance} feet to ")
  "Beginning at a pin; {courses.join("{"s1".repeat(228)}; ")}the point of beginning."
}

fn step(api: web.Client, survey: Survey, name: Str, take body: json.Writer, stage: Str) -> Survey {
  began = Clock.monotonic()
  sent = body.put("revision", survey.revision).finish()
  next = api.post_json<Survey>("/surveys/{survey.id}/{name}", sent)
  Console.print("{name}: {sent.size} bytes in {Clock.monotonic() - began}")
  if next.stage != stage { panic("the survey is at the wrong stage") }
  next
}

fn main() {
  url = settings.url("URL") else panic("URL isn't set")
  var api = web.Client { site: web.site(url) }, server = start()
  login = json.object().put("name", "sam").put("password", password).finish()
  session = api.post_json<Session>("/login", login)
  api.auth = web.bearer_from_secret(copy session.token, url)
  duties = `{"duties":["field_crew","drafter","checker","surveyor"],"license":"LS 1"}`
  _ = api.request("/people/{session.id}/duties", web.Request { method: "PUT", body: :json(duties) })

  var survey = api.post_json<Survey>("/surveys", `{"parcel":"The comb","unit":"feet"}`)
  var blundered = comb(0)
  blundered[0].distance = 1_000
  survey = step(api, survey, "loop", json.object().put("legs", blundered), "field")
  survey = step(api, survey, "loop", json.object().put("legs", comb(0)), "drafting")

  // Half of the courses are left out, which is the slowest case for pairing them with legs.
  half = description_of(comb(0.001)[..500])
  survey = step(api, survey, "description", json.object().put("text", half), "checking")

  // Every course differs from its leg.
  text = description_of(comb(0.001))
  survey = step(api, survey, "description", json.object().put("text", text), "checking")
  resolutions =
    List.filled_by(1_000, at => Resolution { difference: at + 1, reason: "x".repeat(1_000) })
  survey = step(api, survey, "check", json.object().put("resolutions", resolutions), "sealing")
  survey = step(api, survey, "seal", json.object(), "sealed")

  sealed = api.get("/surveys/{survey.id}").body
  _ = exec.stop(server, :kill, 0s)
  server = start()
  if api.get("/surveys/{survey.id}").body != sealed { panic("the sealed survey has changed") }
  if exec.stop(server, :term, 10s) is not :exited(0) { panic("the server didn't stop cleanly") }
}
