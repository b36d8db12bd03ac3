// A scene runs the real server on a simulated network, disk and clock. Those that try every route
// are here, and scenes/ has a file for each subject.
import json
import server/access_test { Customer }
import server/request_search
import server/scenarios
import ./scenes/firm {
  admin_settings, crew_duties, describe, hire, hire_firm, log_in, named, rename, replacing, seal,
  send_back, withdraw,
}

// Only this file can see `main`, so every scene starts the server through this.
pub fn run_server(settings: [Str] = [], files: [(Str, [u8])] = [], scene: fn()) {
  scenarios.run(main, settings: settings, files: files, scene)
}

// The server has an empty store, and one admin.
pub fn with_server(scene: fn()) { run_server(settings: admin_settings, scene) }

// Takes a survey to each stage, so that the next two tests have a working request for every route.
fn set_up_firm(name: Str) -> Customer {
  (firm, admin) = (hire_firm(name), log_in("admin"))
  (leaver, leaver_id) = hire(admin, "{name}lee", crew_duties)
  change = json.object().put("password", "{name}lee password").put("new_password", "{name} anew 1")
  spare = leaver.with_login(leaver.post("/password", change.finish()))

  parcel = "{name}'s lot"
  sealed = seal(firm.surveyor, firm.checked(named(parcel)))
  again = replacing(sealed, parcel)
  _ = spare.post("/surveys", again)
  _ = firm.checked(again)
  _ = describe(firm.drafter, firm.measured(again))
  _ = send_back(firm.checker, firm.checked(again), "drafter")
  _ = withdraw(firm.surveyor, firm.measured(again))
  _ = rename(firm.crew, firm.measured(again), "{name}'s Lot")
  _ = firm.surveyor.put("/tolerance", `{"tolerance":10000}`)

  Customer {
    people: [firm.surveyor, firm.checker, firm.drafter, firm.crew],
    staff: [admin],
    staff_only: ["POST PUT DELETE /people/*"],
    refused: [
      (
        firm.crew,
        "POST PUT /surveys/:id/* /tolerance except /surveys/:id/loop /surveys/:id/rename",
      ),
      (firm.drafter, "POST PUT /surveys/* /tolerance except /surveys/:id/description"),
      (
        firm.checker,
        "POST PUT /surveys/* /tolerance except /surveys/:id/check /surveys/:id/send-back",
      ),
      (firm.surveyor, "POST /surveys/:id/loop /surveys/:id/description /surveys/:id/check"),
    ],
    leavers: [(spare, admin.new_request("DELETE", "/people/{leaver_id}", ""))],
  }
}

// There's one firm, whose people share every survey.
test "each route keeps to its duties, and keeps strangers out" with scenarios {
  set_time_limit(5m)
  access_test.run(with_server, set_up_firm, [:shared("/*")])
}

test "no sequence of requests breaks a rule" (seed: request_search.Seed) with scenarios {
  set_time_limit(5m)
  request_search.run(with_server, seed, set_up_firm)
}
