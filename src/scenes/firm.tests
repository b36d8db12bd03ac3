// Helpers for the tests that run the real server, on a simulated network, disk and clock.
import json
import server/scenarios { Reply, TestClient, anonymous, as_user, start }
import ../loops { loop_of, rectangle, written }
import ../survey { Resolution }

pub const admin_settings: List<Text> = ["ADMIN_NAME=admin", "ADMIN_PASSWORD=admin password"]

pub fn log_in(name: Str) -> TestClient {
  as_user(name)
    .with_login(anonymous().post("/login", "name={name}&password={name}+password", :form))
}

pub fn new_admin(name: Str) -> TestClient {
  start(["ADMIN_NAME={name}", "ADMIN_PASSWORD={name} password"])
  log_in(name)
}

pub fn invite(admin: TestClient, name: Str) -> Reply {
  admin.post("/people", json.object().put("name", name).finish())
}

pub fn join(invited: Reply) -> Reply {
  password = "{invited.text_at("name")} password"
  joining = json.object().put("code", invited.text_at("code")).put("password", password)
  anonymous().post("/join", joining.finish())
}

// People are numbered from 0, in the order that they were added.
pub fn disable(admin: TestClient, person: Int) -> Reply {
  admin.delete("/people/{admin.get("/people").text_at("people.{person}.id")}")
}

// Invites someone, has them choose a password, and gives them duties. Returns their id too.
pub fn hire(admin: TestClient, name: Str, duties: Str) -> (TestClient, Text) {
  invited = invite(admin, name)
  expect join(invited).status() == 204

  id = invited.text_at("id")
  expect admin.put("/people/{id}/duties", duties).status() == 200
  (log_in(name), id)
}

pub const crew_duties = `{"duties":["field_crew"]}`
pub const drafter_duties = `{"duties":["drafter"]}`

pub data Firm { crew: TestClient, drafter: TestClient, checker: TestClient, surveyor: TestClient }

// `prefix` goes before each name, for a test that needs two of everyone.
pub fn hire_firm(prefix: Str = "") -> Firm {
  admin = log_in("admin")
  Firm {
    crew: hire(admin, "{prefix}cruz", crew_duties).0,
    drafter: hire(admin, "{prefix}dana", drafter_duties).0,
    checker: hire(admin, "{prefix}chen", `{"duties":["checker"]}`).0,
    surveyor: hire(admin, "{prefix}sam", `{"duties":["surveyor"],"license":"LS 4711"}`).0,
  }
}

// The body that opens a survey of this parcel, with no citation.
pub fn named(parcel: Str, unit: Str = "feet") -> Text {
  json.object().put("parcel", parcel).put("unit", unit).finish()
}

pub const lot_7 = named("Lot 7")

// The body that opens a survey which cites this one.
pub fn replacing(survey: Reply, parcel: Str = "Lot 7") -> Text {
  json.object()
    .put("parcel", parcel)
    .put("unit", "feet")
    .put("replaces", survey.text_at("id"))
    .finish()
}

// Each step below takes a reply that shows a survey, and acts on that revision of it.
pub fn step(client: TestClient, name: Str, survey: Reply, take body: json.Writer) -> Reply {
  path = "/surveys/{survey.text_at("id")}/{name}"
  client.post(path, body.put("revision", survey.int_at("revision")).finish())
}

pub fn measure(client: TestClient, survey: Reply, legs: Str = rectangle) -> Reply {
  step(client, "loop", survey, json.object().put("legs", loop_of(legs)))
}

pub fn describe(client: TestClient, survey: Reply, legs: Str = rectangle) -> Reply {
  step(client, "description", survey, json.object().put("text", written(loop_of(legs))))
}

// Describes the legs, and ends by stating this area.
pub fn describe_containing(client: TestClient, survey: Reply, legs: Str, area: Str) -> Reply {
  courses = written(loop_of(legs)).replace("feet", survey.text_at("unit"))
  text = "{courses.trim_suffix(".")}, containing {area}"
  step(client, "description", survey, json.object().put("text", text))
}

pub fn approve(client: TestClient, survey: Reply, resolved: [Int] = []) -> Reply {
  resolutions = resolved.map(difference => Resolution { difference, reason: "as in the 1952 deed" })
  step(client, "check", survey, json.object().put("resolutions", resolutions))
}

pub fn send_back(
  client: TestClient,
  survey: Reply,
  to: Str,
  reason: Str = "look at leg 2",
) -> Reply {
  step(client, "send-back", survey, json.object().put("to", to).put("reason", reason))
}

pub fn seal(client: TestClient, survey: Reply) -> Reply {
  step(client, "seal", survey, json.object())
}

pub fn withdraw(client: TestClient, survey: Reply) -> Reply {
  step(client, "withdraw", survey, json.object().put("reason", "the client canceled"))
}

pub fn rename(client: TestClient, survey: Reply, parcel: Str) -> Reply {
  step(client, "rename", survey, json.object().put("parcel", parcel))
}

// Opens a survey, and sends in its loop.
pub fn Firm.measured(self, opening: Str = lot_7, legs: Str = rectangle) -> Reply {
  measure(@crew, @crew.post("/surveys", opening), legs)
}

// Opens a survey, and takes every step but its seal.
pub fn Firm.checked(self, opening: Str = lot_7) -> Reply {
  approve(@checker, describe(@drafter, @measured(opening)))
}

pub fn reload(client: TestClient, survey: Reply) -> Reply {
  client.get("/surveys/{survey.text_at("id")}")
}

// One field of each survey in a list.
pub fn listed(client: TestClient, path: Str, field: Str) -> List<Text> {
  page = client.get(path)
  List.filled_by(page.int_at("surveys.size"), at => page.text_at("surveys.{at}.{field}"))
}

pub fn is_refused(reply: Reply, status: Int, code: Str) -> Bool {
  reply.status() == status and reply.text_at("error") == code
}

pub fn expect_only_renamed(was: Reply, now: Reply) {
  expect now.text_at("renamed.from") == was.text_at("parcel")
  expect now.int_at("revision") == was.int_at("revision") + 1
  for member in json.parse(was.body).root().entries() {
    field = member.name
    if field is "parcel" | "revision" | "renamed" { continue }
    expect now.json_at(field) == was.json_at(field)
  }
}
