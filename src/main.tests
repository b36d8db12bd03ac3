// These tests run the real server on a simulated network, disk and clock.
import server/scenarios { TestClient, anonymous, as_user }

fn with_server(scene: fn()) {
  scenarios.run(main, settings: ["ADMIN_NAME=admin", "ADMIN_PASSWORD=admin password"], scene)
}

fn log_in(name: Str) -> TestClient {
  as_user(name)
    .with_login(anonymous().post("/login", "name={name}&password={name}+password", :form))
}

test "someone who is signed in opens a survey of a named parcel" with scenarios {
  with_server(() => {
    lot = `{"parcel":"Lot 7","unit":"feet"}`
    expect anonymous().post("/surveys", lot).status() == 401

    admin = log_in("admin")
    opened = admin.post("/surveys", lot)
    expect opened.status() == 201 and opened.text_at("opened.name") == "admin"
    expect admin.post("/surveys", `{"parcel":" ","unit":"feet"}`).status() == 400
  })
}
