// Accounts, duties, admins and their invitations.
import random
import tasks
import server/scenarios { Reply, anonymous, power_loss, start }
import ../main { run_server, with_server }
import ./firm {
  admin_settings, crew_duties, disable, drafter_duties, hire, invite, is_refused, join, log_in,
  lot_7, new_admin,
}

test "only the admin gives duties, and a change applies at once" with scenarios {
  with_server(() => {
    admin = log_in("admin")
    (dana, id) = hire(admin, "dana", drafter_duties)
    expect admin.post("/surveys", lot_7).status() == 403
    expect dana.post("/surveys", lot_7).status() == 403
    expect dana.put("/people/{id}/duties", crew_duties).status() == 403
    expect invite(dana, "eve").status() == 403

    expect admin.put("/people/{id}/duties", crew_duties).status() == 200
    expect dana.post("/surveys", lot_7).status() == 201
    expect dana.get("/people").text_at("people.1.duties.0") == "field_crew"

    expect admin.delete("/people/{id}").status() == 204
    expect dana.post("/surveys", lot_7).status() == 401
  })
}

test "a surveyor has a license, and nobody else does" with scenarios {
  with_server(() => {
    admin = log_in("admin")
    path = "/people/{hire(admin, "sam", crew_duties).1}/duties"
    expect admin.put(path, `{"duties":["surveyor"]}`).status() == 400
    expect admin.put(path, `{"duties":["surveyor"]}`).contains("a surveyor needs a license")
    expect admin.put(path, `{"duties":["checker"],"license":"LS 1"}`).status() == 400
    expect admin.put(path, `{"duties":["surveyor"],"license":"LS 1"}`).text_at("license") == "LS 1"
  })
}

test "logging out ends just that session, and the health check needs none" with scenarios {
  with_server(() => {
    (first, _) = hire(log_in("admin"), "cruz", crew_duties)
    second = log_in("cruz")
    expect second.post("/logout", "").status() == 204
    expect second.get("/surveys").status() == 401
    expect first.get("/surveys").status() == 200
    expect anonymous().get("/healthz").status() == 200
  })
}

test "an admin who has left can be shut out" with scenarios {
  with_server(() => {
    leaver = log_in("admin")
    path = "/people/{leaver.get("/people").text_at("people.0.id")}"
    expect new_admin("noor").delete(path).status() == 204
    expect leaver.put("{path}/duties", `{"duties":["surveyor"],"license":"LS 1"}`).status() == 401
  })
}

test "an admin can disable just the admins who came before" with scenarios {
  with_server(() => {
    admins = [log_in("admin"), new_admin("noor"), new_admin("omar")]
    start(admin_settings)  // Naming the first again doesn't put them back on top.

    (caller, target) = (each(0..3), each(0..3))
    id = admins[caller].get("/people").text_at("people.{target}.id")
    expect admins[caller].delete("/people/{id}").status() == if target < caller { 204 } else { 403 }

    start([])
    expect admins[target].get("/people").status() == if target < caller { 401 } else { 200 }
  })
}

test "a code works once, and the admin can't invite their way into an account" with scenarios {
  with_server(() => {
    admin = log_in("admin")
    invited = invite(admin, "sam")
    expect join(invited).status() == 204
    expect join(invited).status() == 403
    expect invite(admin, "sam").status() == 409

    change = `{"password":"sam password","new_password":"a better password"}`
    expect log_in("sam").post("/password", change).status() == 200
    expect anonymous().post("/login", `{"name":"sam","password":"sam password"}`).status() == 401
  })
}

test "a disabled admin can't come back with a code that they kept" with scenarios {
  run_server(settings: ["ADMIN_NAME=pat", "ADMIN_PASSWORD=pat password"], () => {
    pat = log_in("pat")
    (kim, _) = hire(pat, "kim", crew_duties)
    sam = invite(pat, "sam")
    licensed = `{"duties":["surveyor"],"license":"LS 1"}`
    expect pat.put("/people/{sam.text_at("id")}/duties", licensed).status() == 200

    lee = new_admin("lee")
    other = invite(lee, "max")
    expect disable(lee, 0).status() == 204
    expect is_refused(join(sam), 403, "bad_code")

    power_loss()
    start([])
    expect is_refused(join(sam), 403, "bad_code")
    expect anonymous().post("/login", `{"name":"sam","password":"sam password"}`).status() == 401
    expect kim.get("/people").status() == 200 and log_in("kim").get("/people").status() == 200
    expect join(other).status() == 204

    again = invite(lee, "sam")
    expect is_refused(join(sam), 403, "bad_code")
    expect join(again).status() == 204
  })
}

data ModelCode { invited: Reply, name: Text, admin: Int, works: Bool = true }

fn try_code(edit code: ModelCode, edit joined: Set<Text>) {
  if code.works {
    expect join(code.invited).status() == 204
    joined.add(code.name)
    code.works = false
  } else {
    expect is_refused(join(code.invited), 403, "bad_code")
  }
}

test "a code works until it's used or replaced, or its admin is disabled" (seed: u8)
    with scenarios {
  set_time_limit(120s)
  with_server(() => {
    admins = [log_in("admin"), new_admin("noor"), new_admin("omar")]
    var rng = random.new(seed), codes = List<ModelCode>(), joined = Set<Text>()
    for leaver in 0..2 {
      for _ in 0..12 {
        (admin, name) = (rng.between(leaver, 2), "person{rng.below(12)}")
        if joined.has(name) { continue }
        for edit code in codes {
          if code.name == name { code.works = false }
        }

        codes.push(ModelCode { invited: invite(admins[admin], name), name, admin })
        tried = rng.below(codes.size)
        if rng.chance(0.3) { try_code(edit codes[tried], edit joined) }
      }

      expect disable(admins[2], leaver).status() == 204
      for edit code in codes {
        if code.admin == leaver { code.works = false }
      }
    }

    for edit code in codes { try_code(edit code, edit joined) }
    for name in joined { expect log_in(name).get("/people").status() == 200 }
  })
}

test "no code outlasts its admin by racing with their being disabled" with scenarios {
  with_server(() => {
    (leaver, noor) = (log_in("admin"), new_admin("noor"))
    early = invite(leaver, "kim")
    replies = simulate(only: [], () => tasks.map_index(3, i => {
      if i == 0 { return invite(leaver, "sam") }
      if i == 1 { return join(early) }
      expect disable(noor, 0).status() == 204
      noor.get("/people")
    }))

    expect replies[0].status() == 401 or is_refused(join(replies[0]), 403, "bad_code")
    had_joined = replies[2].json_at("people.2.is_invited") == "false"
    expect replies[1].status() == if had_joined { 204 } else { 403 }
  })
}
