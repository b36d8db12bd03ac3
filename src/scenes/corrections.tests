// Correcting a survey's name.
import tasks
import server/scenarios { power_loss, start }
import ../main { with_server }
import ./firm {
  approve, crew_duties, describe, hire, hire_firm, is_refused, listed, log_in, measure, named,
  reload, rename, replacing, seal, send_back,
}

test "the crew corrects a mistyped name" with scenarios {
  with_server(() => {
    (crew, id) = hire(log_in("admin"), "cruz", crew_duties)
    opened = crew.post("/surveys", named("Lot 71"))
    renamed = rename(crew, opened, "Lot 17")
    expect renamed.status() == 200 and renamed.text_at("id") == opened.text_at("id")
    expect renamed.int_at("revision") == 2 and renamed.text_at("stage") == "field"
    expect renamed.text_at("parcel") == "Lot 17" and renamed.text_at("renamed.from") == "Lot 71"
    expect renamed.text_at("renamed.by.person") == id
    expect renamed.text_at("renamed.by.name") == "cruz"
  })
}

const lot_71_legs = "N 00-00-00 E 300, N 90-00-00 E 400, S 00-00-00 E 300, N 90-00-00 W 400"

test "a checked survey keeps its work when it's renamed, and is sealed so" with scenarios {
  with_server(() => {
    firm = hire_firm()
    slipped = lot_71_legs.replace_first("400", "400.01")
    drafted = describe(firm.drafter, firm.measured(named("Lot 71"), lot_71_legs), slipped)
    checked = approve(firm.checker, drafted, [1])
    renamed = rename(firm.surveyor, checked, "Lot 17")
    expect renamed.int_at("revision") == 5 and renamed.text_at("stage") == "sealing"
    for work in ["opened", "fieldwork", "description", "check"] {
      expect renamed.json_at(work) == checked.json_at(work)
    }

    expect is_refused(seal(firm.surveyor, checked), 409, "out_of_date")
    sealed = seal(firm.surveyor, renamed)
    expect sealed.text_at("stage") == "sealed" and sealed.text_at("parcel") == "Lot 17"
    expect sealed.json_at("renamed") == renamed.json_at("renamed")

    power_loss()
    start([])
    expect reload(firm.crew, sealed).body == sealed.body
    expect is_refused(firm.crew.post("/surveys", named("Lot 17")), 409, "must_cite")
    expect firm.crew.post("/surveys", named("Lot 71")).status() == 201
  })
}

test "a renamed survey is listed in its old place, and found by its new name alone" with scenarios {
  with_server(() => {
    crew = hire_firm().crew
    opened = ["Lot 71", "Lot 17", "Lot 9"].map(name => crew.post("/surveys", named(name)))
    expect rename(crew, opened[0], "Lot 17").status() == 200
    if each(false, true) { start([]) }

    for path in ["/surveys", "/surveys?stage=field"] {
      expect listed(crew, path, "parcel") == ["Lot 17", "Lot 17", "Lot 9"]
    }

    expect listed(crew, "/surveys?parcel=lot+17", "id") == opened[..2].map(it => it.text_at("id"))
    expect listed(crew, "/surveys?parcel=Lot+71", "id").is_empty()
  })
}

test "a second correction replaces the first, which stays in the history" with scenarios {
  with_server(() => {
    crew = hire_firm().crew
    opened = crew.post("/surveys", named("lot  17"))
    third = rename(crew, rename(crew, opened, "Lot 17"), "Lot 17A")
    expect third.int_at("revision") == 3 and third.text_at("renamed.from") == "Lot 17"

    history = "/surveys/{opened.text_at("id")}/revisions"
    (first, second) = (crew.get("{history}/1"), crew.get("{history}/2"))
    expect second.text_at("parcel") == "Lot 17" and second.text_at("renamed.from") == "lot  17"
    expect first.text_at("parcel") == "lot  17" and not first.contains("renamed")

    untidy = " PEN\u{303}A\u{a0} 17 "
    expect rename(crew, third, untidy).text_at("parcel") == untidy
  })
}

test "a correction outlasts a send-back, and a send-back outlasts a correction" with scenarios {
  with_server(() => {
    firm = hire_firm()
    renamed = rename(firm.crew, firm.measured(named("Lot 71"), lot_71_legs), "Lot 17")
    returned = send_back(firm.checker, renamed, "field")
    expect returned.text_at("parcel") == "Lot 17" and not returned.contains("fieldwork")
    expect returned.json_at("renamed") == renamed.json_at("renamed")
    expect rename(firm.crew, returned, "Lot 9").json_at("sent_back")
      == returned.json_at("sent_back")
  })
}

test "a refused correction changes nothing" with scenarios {
  with_server(() => {
    firm = hire_firm()
    opened = firm.crew.post("/surveys", named("Lot 71"))
    measured = measure(firm.crew, opened, lot_71_legs)
    for other in [firm.drafter, firm.checker, log_in("admin")] {
      expect is_refused(rename(other, measured, "Lot 17"), 403, "not_your_duty")
    }

    expect is_refused(rename(firm.crew, opened, "Lot 17"), 409, "out_of_date")
    for name in ["Lot 71", "", " ", "a".repeat(201), "Lot\u{200b} 17", "Lot\n17"] {
      expect rename(firm.crew, measured, name).status() == 400
    }

    expect reload(firm.crew, measured).body == measured.body
    expect firm.crew.post("/surveys/none/rename", `{"revision":2,"parcel":"Lot 17"}`).status()
      == 404
  })
}

test "a correction is refused for a blank name first, then its revision, and then its stage"
    with scenarios {
  with_server(() => {
    firm = hire_firm()
    checked = firm.checked(named("Tract 7"))
    sealed = seal(firm.surveyor, checked)
    expect checked.int_at("revision") == 4 and sealed.int_at("revision") == 5

    expect rename(firm.crew, checked, " ").status() == 400
    expect is_refused(rename(firm.crew, checked, "Tract 7"), 409, "out_of_date")
    for name in ["Tract 7", "Tract\u{200b} 8"] {
      expect is_refused(rename(firm.crew, sealed, name), 409, "wrong_stage")
    }
  })
}

test "a correction can't take a sealed parcel's name without citing it" with scenarios {
  with_server(() => {
    firm = hire_firm()
    mistyped = firm.checked(named("O'Neil Tract"))
    sealed = seal(firm.surveyor, firm.checked(named("O'Neil Tract")))
    other = firm.checked()
    expect is_refused(rename(firm.crew, other, "O'Neil Tract"), 409, "must_cite")
    for survey in [other, mistyped] {
      for name in ["o'neil  tract", "O’Neil Tract"] {
        expect is_refused(rename(firm.crew, survey, name), 409, "must_cite")
      }

      expect reload(firm.crew, survey).body == survey.body
    }

    // A survey that had the sealed name by mistake can leave it.
    expect seal(firm.surveyor, rename(firm.crew, mistyped, "O'Neal Tract")).status() == 200
    expect reload(firm.crew, sealed).body == sealed.body
  })
}

test "a replacement's name can be corrected only in case or spacing" with scenarios {
  with_server(() => {
    firm = hire_firm()
    first = seal(firm.surveyor, firm.checked(named("Lot 7-A")))
    expect seal(firm.surveyor, firm.checked(named("Lot 8"))).status() == 200
    pending = firm.checked(replacing(first, "lot  7-a"))
    for name in ["Lot 8", "Lot 9", "Lot 7–A", "Lot\u{200b} 7-A"] {
      expect is_refused(rename(firm.crew, pending, name), 409, "bad_citation")
    }

    expect reload(firm.crew, pending).body == pending.body
    second = seal(firm.surveyor, rename(firm.crew, pending, "LOT 7-A"))
    expect reload(firm.crew, first).text_at("replaced_by") == second.text_at("id")
  })
}

test "when two corrections race with a seal, just one of the three happens" with scenarios {
  with_server(() => {
    firm = hire_firm()
    checked = firm.checked()
    replies = simulate(only: [], () => tasks.map_index(3, i => {
      if i == 0 { seal(firm.surveyor, checked) } else { rename(firm.crew, checked, "Lot {i}") }
    }))

    expect replies.map(reply => reply.status()).sorted() == [200, 409, 409]
    expect replies.any(reply => reply.body == reload(firm.crew, checked).body)
  })
}
