// These tests run the real server on a simulated network, disk and clock.
import json
import server/scenarios { anonymous }
import ./firm { admin_settings, crew_duties, drafter_duties, hire, log_in, lot_7 }

fn with_server(scene: fn()) { scenarios.run(main, settings: admin_settings, scene) }

test "the crew opens a survey of a named parcel" with scenarios {
  with_server(() => {
    (crew, _) = hire(log_in("admin"), "cruz", crew_duties)
    opened = crew.post("/surveys", lot_7)
    expect opened.status() == 201 and opened.text_at("opened.name") == "cruz"
    expect crew.post("/surveys", `{"parcel":" ","unit":"feet"}`).status() == 400
    expect anonymous().post("/surveys", lot_7).status() == 401
  })
}

test "only the admin gives duties, and a change applies at once" with scenarios {
  with_server(() => {
    admin = log_in("admin")
    (dana, id) = hire(admin, "dana", drafter_duties)
    expect admin.post("/surveys", lot_7).status() == 403
    expect dana.post("/surveys", lot_7).status() == 403
    expect dana.put("/people/{id}/duties", crew_duties).status() == 403
    expect dana.post("/people", `{"name":"eve"}`).status() == 403

    expect admin.put("/people/{id}/duties", crew_duties).status() == 200
    expect dana.post("/surveys", lot_7).status() == 201
    expect dana.get("/people").text_at("people.1.duties.0") == "field_crew"

    expect admin.delete("/people/{id}").status() == 204
    expect dana.post("/surveys", lot_7).status() == 401
  })
}

test "a surveyor has a license, and nobody else does" with scenarios {
  with_server(() => {
    admin = log_in("admin")
    path = "/people/{hire(admin, "sam", crew_duties).1}/duties"
    expect admin.put(path, `{"duties":["surveyor"]}`).status() == 400
    expect admin.put(path, `{"duties":["checker"],"license":"LS 1"}`).status() == 400
    expect admin.put(path, `{"duties":["surveyor"],"license":"LS 1"}`).text_at("license") == "LS 1"
  })
}

test "a code works once, and the admin can't invite their way into an account" with scenarios {
  with_server(() => {
    admin = log_in("admin")
    code = admin.post("/people", `{"name":"sam"}`).text_at("code")
    joining = json.object().put("code", code).put("password", "sam password").finish()
    expect anonymous().post("/join", joining).status() == 204
    expect anonymous().post("/join", joining).status() == 403
    expect admin.post("/people", `{"name":"sam"}`).status() == 409

    change = `{"password":"sam password","new_password":"a better password"}`
    expect log_in("sam").post("/password", change).status() == 200
    expect anonymous().post("/login", `{"name":"sam","password":"sam password"}`).status() == 401
  })
}
