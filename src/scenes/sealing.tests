// Sealing, replacing and withdrawing a survey, and listing those of a parcel.
import tasks
import server/scenarios { power_loss, start }
import ../main { with_server }
import ./firm {
  approve, describe, hire_firm, is_refused, log_in, lot_7, measure, named, reload, rename,
  replacing, seal, send_back, withdraw,
}

test "only the surveyor seals, and only a checked survey" with scenarios {
  with_server(() => {
    firm = hire_firm()
    drafted = describe(firm.drafter, firm.measured())
    expect is_refused(seal(firm.surveyor, drafted), 409, "wrong_stage")

    checked = approve(firm.checker, drafted)
    for other in [firm.crew, firm.drafter, firm.checker, log_in("admin")] {
      expect is_refused(seal(other, checked), 403, "not_your_duty")
    }

    sealed = seal(firm.surveyor, checked)
    expect sealed.text_at("stage") == "sealed"
    expect sealed.text_at("seal.by.name") == "sam" and sealed.text_at("seal.license") == "LS 4711"
  })
}

test "the surveyor can't seal a revision that they haven't seen" with scenarios {
  with_server(() => {
    firm = hire_firm()
    seen = firm.checked()
    redrafted = describe(
      firm.drafter,
      send_back(firm.checker, seen, "drafter"),
      "N 100.01, E 50, S 100, W 50",
    )
    expect approve(firm.checker, redrafted, [1]).text_at("stage") == "sealing"
    expect is_refused(seal(firm.surveyor, seen), 409, "out_of_date")
  })
}

test "nothing changes a sealed survey" with scenarios {
  with_server(() => {
    firm = hire_firm()
    sealed = seal(firm.surveyor, firm.checked())
    attempts = [
      measure(firm.crew, sealed),
      describe(firm.drafter, sealed),
      approve(firm.checker, sealed),
      send_back(firm.surveyor, sealed, "field"),
      send_back(firm.surveyor, sealed, "drafter"),
      seal(firm.surveyor, sealed),
      withdraw(firm.surveyor, sealed),
      rename(firm.surveyor, sealed, "Lot 17"),
      rename(firm.crew, sealed, "LOT 7"),
    ]

    expect attempts.all(reply => is_refused(reply, 409, "wrong_stage"))
    expect firm.surveyor.put("/tolerance", `{"tolerance":20000}`).status() == 200
    expect log_in("admin").delete("/people/{sealed.text_at("seal.by.person")}").status() == 204
    power_loss()
    start([])
    expect reload(firm.crew, sealed).body == sealed.body
  })
}

test "when a seal races with a send-back, just one of them happens" with scenarios {
  with_server(() => {
    firm = hire_firm()
    checked = firm.checked()
    replies = simulate(only: [], () => tasks.map_index(2, i => {
      if i == 0 { seal(firm.surveyor, checked) } else { send_back(firm.checker, checked, "field") }
    }))

    expect replies.map(reply => reply.status()).sorted() == [200, 409]
    expect replies.any(reply => reply.body == reload(firm.crew, checked).body)
  })
}

test "whatever fails, an acknowledged seal is kept and a retry seals once" with scenarios {
  with_server(() => {
    firm = hire_firm()
    checked = firm.checked()
    surveyor = firm.surveyor.with_header("idempotency-key", "k")
    reply = simulate(() => seal(surveyor, checked))
    if reply.end is :status(200) { expect reload(firm.crew, checked).body == reply.body }

    expect seal(surveyor, checked).text_at("stage") == "sealed"
    expect reload(firm.crew, checked).int_at("revision") == 5
  })
}

test "a sealed survey is replaced only by a new one that cites it" with scenarios {
  with_server(() => {
    firm = hire_firm()
    checked = firm.checked()
    expect is_refused(firm.crew.post("/surveys", replacing(checked)), 409, "bad_citation")

    first = seal(firm.surveyor, checked)
    for name in ["Lot 7", " LOT  7", "lot\u{a0}7"] {
      expect is_refused(firm.crew.post("/surveys", named(name, "meters")), 409, "must_cite")
    }

    expect is_refused(firm.crew.post("/surveys", replacing(first, "Lot 8")), 409, "bad_citation")

    // The first stays in force until the second is sealed, and is otherwise just as it was.
    pending = firm.checked(replacing(first))
    expect reload(firm.crew, first).body == first.body
    second = seal(firm.surveyor, pending)
    expect second.text_at("replaces") == first.text_at("id")
    link = "\"replaced_by\":{second.json_at("id")},"
    expect reload(firm.crew, first).body.cut_text(link) is (head, some(tail))
      and "{head}{tail}" == first.body

    expect is_refused(firm.crew.post("/surveys", replacing(first)), 409, "bad_citation")
    expect seal(firm.surveyor, firm.checked(replacing(second))).status() == 200
  })
}

test "of two surveys that are sealed at once for the same place, one is refused" with scenarios {
  with_server(() => {
    firm = hire_firm()
    opening: Text = if each(true, false) {
      lot_7
    } else {
      replacing(seal(firm.surveyor, firm.checked()))
    }

    rivals = [firm.checked(opening), firm.checked(opening)]
    statuses =
      simulate(only: [], () => tasks.map_index(2, i => seal(firm.surveyor, rivals[i]).status()))
    expect statuses.sorted() == [200, 409]
  })
}

test "a withdrawn survey goes no further, and doesn't hold up its parcel" with scenarios {
  with_server(() => {
    firm = hire_firm()
    checked = firm.checked()
    expect withdraw(firm.checker, checked).status() == 403

    withdrawn = withdraw(firm.surveyor, checked)
    expect withdrawn.text_at("stage") == "withdrawn"
    expect is_refused(seal(firm.surveyor, withdrawn), 409, "wrong_stage")
    expect is_refused(send_back(firm.checker, withdrawn, "field"), 409, "wrong_stage")
    expect is_refused(rename(firm.crew, withdrawn, "Lot 17"), 409, "wrong_stage")
    expect seal(firm.surveyor, firm.checked()).status() == 200
  })
}

test "surveys are listed by stage and by parcel, a page at a time" with scenarios {
  with_server(() => {
    firm = hire_firm()
    first = seal(firm.surveyor, firm.checked())
    second = seal(firm.surveyor, firm.checked(replacing(first)))
    _ = firm.measured(replacing(second))
    other = firm.measured(named("Lot 8", "meters"))

    expect firm.drafter.get("/surveys?stage=drafting").int_at("surveys.size") == 2
    expect firm.drafter.get("/surveys?parcel=lot+7").int_at("surveys.size") == 3
    expect firm.drafter.get("/surveys?stage=done").status() == 400

    sealed = firm.drafter.get("/surveys?parcel=lot+7&stage=sealed")
    expect sealed.int_at("surveys.size") == 2
    expect sealed.text_at("surveys.0.replaced_by") == second.text_at("id")

    next = firm.drafter.get("/surveys?limit=3").text_at("next")
    expect firm.drafter.get("/surveys?from={next}").text_at("surveys.0.id") == other.text_at("id")
  })
}
