// Resolving differences, sending work back, and the reasons that are given.
import json
import server/scenarios { Reply, TestClient, power_loss, start }
import ../characters { unseen_characters }
import ../loops { corner_lot, notch }
import ../main { with_server }
import ./firm {
  approve, crew_duties, describe, describe_containing, hire, hire_firm, is_refused, log_in, measure,
  named, reload, seal, send_back, step,
}

test "the checker has to resolve each difference, once" with scenarios {
  with_server(() => {
    firm = hire_firm()
    drafted = describe(firm.drafter, firm.measured(), "N 100.01, E 50, S 100.01, W 50")
    expect approve(firm.drafter, drafted, [1, 2]).status() == 403

    wrong: List<List<Int>> = [[], [1], [1, 1], [0, 1], [1, 3], [1, 2, 2], [1, 2, 3]]
    for resolved in wrong {
      expect is_refused(approve(firm.checker, drafted, resolved), 409, "unresolved")
    }

    checked = approve(firm.checker, drafted, [2, 1])
    expect checked.text_at("stage") == "sealing" and checked.text_at("check.by.name") == "chen"
    expect is_refused(describe(firm.drafter, checked), 409, "wrong_stage")
  })
}

test "a curve and an area that differ are sealed only with a reason for each" with scenarios {
  with_server(() => {
    firm = hire_firm()
    measured = firm.measured(legs: corner_lot)
    slipped = corner_lot.replace("39.27", "39.28")
    draft = describe_containing(firm.drafter, measured, slipped, "0.29 acres")
    expect draft.json_at("description.differences.0")
      .starts_with(`{"number":1,"kind":"curve","leg":2,`)
    expect draft.int_at("description.differences.0.course") == 2
    expect draft.json_at("description.differences.1")
      == `{"number":2,"kind":"area","measured_area":0.2800,"written_area":0.2900}`

    for only in [1, 2] {
      expect is_refused(approve(firm.checker, draft, [only]), 409, "unresolved")
    }

    sealed = seal(firm.surveyor, approve(firm.checker, draft, [1, 2]))
    expect sealed.text_at("stage") == "sealed"

    power_loss()
    start([])
    expect reload(firm.crew, sealed).body == sealed.body
  })
}

test "no reason gets a description through that misses or crosses itself" with scenarios {
  with_server(() => {
    firm = hire_firm()
    open = describe(firm.drafter, firm.measured(), "N 100, E 5, S 100, W 50")
    expect is_refused(approve(firm.checker, open, [1]), 409, "bad_boundary")

    doubled = describe(firm.drafter, open, "N 100, E 50, W 5, E 5, S 100, W 50")
    expect is_refused(approve(firm.checker, doubled, [1, 2]), 409, "bad_boundary")
  })
}

test "no reason gets a description through that comes too near itself" with scenarios {
  with_server(() => {
    firm = hire_firm()
    measured = firm.measured(legs: notch(99.99))
    expect measured.text_at("stage") == "drafting"

    drafted = describe(firm.drafter, measured, notch(99.991))
    expect drafted.int_at("description.differences.size") == 2
    expect drafted.json_at("description.traverse.crossing") == `{"leg":1,"other_leg":4}`
    expect is_refused(approve(firm.checker, drafted, [1, 2]), 409, "bad_boundary")
  })
}

test "a check of one draft doesn't count for the next" with scenarios {
  with_server(() => {
    firm = hire_firm()
    first = describe(firm.drafter, firm.measured(), "N 100.01, E 50, S 100, W 50")
    _ = describe(firm.drafter, first, "N 100, E 50.01, S 100, W 50")
    expect is_refused(approve(firm.checker, first, [1]), 409, "out_of_date")
  })
}

test "work that's sent back is done again, and stays in the history" with scenarios {
  with_server(() => {
    firm = hire_firm()
    checked = firm.checked()
    expect send_back(firm.crew, checked, "field").status() == 403

    to_drafter = send_back(firm.surveyor, checked, "drafter")
    expect to_drafter.text_at("stage") == "drafting"
    expect to_drafter.text_at("sent_back.reason") == "look at leg 2"
    expect is_refused(send_back(firm.checker, to_drafter, "drafter"), 409, "wrong_stage")

    redrafted = describe(firm.drafter, to_drafter)
    expect redrafted.text_at("stage") == "checking"

    to_field = send_back(firm.checker, redrafted, "field")
    expect to_field.text_at("stage") == "field"
    expect measure(firm.crew, to_field, "N 100, E 60, S 100, W 60").text_at("stage") == "drafting"

    history = "/surveys/{checked.text_at("id")}/revisions"
    expect firm.drafter.get("{history}/4").body == checked.body
    expect firm.drafter.get("{history}/9").status() == 404
  })
}

test "the reason for a send-back is shown until the next check" with scenarios {
  with_server(() => {
    firm = hire_firm()
    drafted = describe(firm.drafter, firm.measured())
    returned = send_back(firm.checker, drafted, "drafter", "Wrong stone")
    redrafted = describe(firm.drafter, returned)
    expect redrafted.int_at("revision") == 5 and redrafted.text_at("stage") == "checking"
    expect redrafted.json_at("sent_back") == returned.json_at("sent_back")

    checked = approve(firm.checker, redrafted)
    expect checked.int_at("revision") == 6 and checked.text_at("stage") == "sealing"
    expect not checked.contains("sent_back")

    past = firm.crew.get("/surveys/{checked.text_at("id")}/revisions/5")
    expect past.text_at("sent_back.reason") == "Wrong stone"
  })
}

fn resolve(client: TestClient, survey: Reply, reason: Str) -> Reply {
  resolution = json.object().put("difference", 1).put("reason", reason).finish()
  body = "\{\"revision\":{survey.int_at("revision")},\"resolutions\":[{resolution}]}"
  client.post("/surveys/{survey.text_at("id")}/check", body)
}

test "a difference is resolved only by a reason that can be seen" with scenarios {
  with_server(() => {
    firm = hire_firm()
    drafted = describe(firm.drafter, firm.measured(), "N 100.01, E 50, S 100, W 50")
    expect resolve(firm.checker, drafted, "\u{200b}").status() == 400
    expect resolve(firm.checker, drafted, "\u{26a0}\u{fe0f} See Peña's\r\n\tdeed.").status() == 200
  })
}

test "no words that go on a record are invisible, or shown backward" with scenarios {
  with_server(() => {
    (firm, admin) = (hire_firm(), log_in("admin"))
    duties = "/people/{hire(admin, "lee", crew_duties).1}/duties"
    drafted = describe(firm.drafter, firm.measured(), "N 100.01, E 50, S 100, W 50")
    for words in unseen_characters().map(c => " {c} ") + ["LS \u{202e}1174"] {
      text = drafted.text_at("description.text").replace("a stake", words)
      surveyor = json.object().put("duties", ["surveyor"]).put("license", words)
      replies = [
        firm.crew.post("/surveys", named(words)),
        resolve(firm.checker, drafted, words),
        send_back(firm.checker, drafted, "field", words),
        step(firm.surveyor, "withdraw", drafted, json.object().put("reason", words)),
        admin.put(duties, surveyor.finish()),
        step(firm.drafter, "description", drafted, json.object().put("text", text)),
      ]

      expect replies.map(reply => reply.status()) == [400, 400, 400, 400, 400, 422]
    }
  })
}
