// Helpers for the tests that run the real server, on a simulated network, disk and clock.
import json
import server/scenarios { TestClient, anonymous, as_user }

pub const admin_settings: List<Text> = ["ADMIN_NAME=admin", "ADMIN_PASSWORD=admin password"]

pub fn log_in(name: Str) -> TestClient {
  as_user(name)
    .with_login(anonymous().post("/login", "name={name}&password={name}+password", :form))
}

// Invites someone, has them choose a password, and gives them duties. Returns their id too.
pub fn hire(admin: TestClient, name: Str, duties: Str) -> (TestClient, Text) {
  invited = admin.post("/people", json.object().put("name", name).finish())
  joining = json.object().put("code", invited.text_at("code")).put("password", "{name} password")
  expect anonymous().post("/join", joining.finish()).status() == 204

  id = invited.text_at("id")
  expect admin.put("/people/{id}/duties", duties).status() == 200
  (log_in(name), id)
}

pub const crew_duties = `{"duties":["field_crew"]}`
pub const drafter_duties = `{"duties":["drafter"]}`
pub const lot_7 = `{"parcel":"Lot 7","unit":"feet"}`
