// Opening a survey, and judging its loop.
import server/scenarios { anonymous, power_loss, start }
import ../loops { corner_lot, cul_de_sac, tie, two_tracts }
import ../main { with_server }
import ./firm {
  approve, crew_duties, describe, hire, hire_firm, is_refused, log_in, lot_7, measure, named,
  reload, seal,
}

test "the crew opens a survey of a named parcel" with scenarios {
  with_server(() => {
    (crew, _) = hire(log_in("admin"), "cruz", crew_duties)
    opened = crew.post("/surveys", lot_7)
    expect opened.status() == 201 and opened.text_at("opened.name") == "cruz"
    expect crew.post("/surveys", named(" ")).status() == 400
    expect anonymous().post("/surveys", lot_7).status() == 401
  })
}

test "a loop stays in the field until it closes without crossing" with scenarios {
  with_server(() => {
    firm = hire_firm()
    missed = firm.measured(legs: "N 110, E 50, S 100, W 50")
    expect missed.text_at("stage") == "field"
    expect missed.json_at("fieldwork.traverse.closure.miss") == "10.0000"
    expect missed.int_at("fieldwork.traverse.suspects.0.leg") == 1

    crossed = measure(firm.crew, missed, "N 10, E 20, N 10, W 10, S 20, W 10")
    expect crossed.text_at("stage") == "field"
    expect crossed.json_at("fieldwork.traverse.crossing") == `{"leg":2,"other_leg":5}`

    accepted = measure(firm.crew, crossed)
    expect accepted.text_at("stage") == "drafting"
    expect accepted.text_at("fieldwork.traverse.legs.3.bearing") == `S 90°00'00" W`
    expect is_refused(measure(firm.crew, accepted), 409, "wrong_stage")
    expect is_refused(measure(firm.crew, crossed), 409, "out_of_date")
    expect reload(firm.crew, accepted).body == accepted.body
  })
}

test "two tracts that share a monument can't be measured as one loop" with scenarios {
  with_server(() => {
    firm = hire_firm()
    touching = firm.measured(legs: two_tracts)
    expect touching.status() == 200 and touching.text_at("stage") == "field"
    expect touching.json_at("fieldwork.traverse.crossing") == `{"leg":1,"other_leg":3}`
    expect reload(firm.crew, touching).body == touching.body
  })
}

test "a loop is judged by the tolerance that a surveyor has set" with scenarios {
  with_server(() => {
    firm = hire_firm()
    one_in_6000 = "N 100.05, E 50, S 100, W 50"
    missed = firm.measured(legs: one_in_6000)
    expect missed.text_at("stage") == "field"

    expect firm.crew.put("/tolerance", `{"tolerance":5000}`).status() == 403
    expect firm.surveyor.put("/tolerance", `{"tolerance":0}`).status() == 400
    expect firm.surveyor.put("/tolerance", `{"tolerance":5000}`).status() == 200
    expect firm.crew.get("/tolerance").int_at("tolerance") == 5_000
    expect measure(firm.crew, missed, one_in_6000).text_at("stage") == "drafting"
  })
}

test "an oblique loop that misses by exactly the tolerance can be sealed" with scenarios {
  with_server(() => {
    firm = hire_firm()
    over = firm.measured(legs: tie.replace("250.05", "250.051"))
    expect over.text_at("stage") == "field"
    expect over.json_at("fieldwork.traverse.closure.miss") == "0.1010"
    expect over.int_at("fieldwork.traverse.closure.precision") == 9_900

    measured = measure(firm.crew, over, tie)
    expect measured.text_at("stage") == "drafting"
    expect measured.json_at("fieldwork.traverse.closure.perimeter") == "1000.000"
    expect measured.json_at("fieldwork.traverse.closure.miss") == "0.1000"
    expect measured.int_at("fieldwork.traverse.closure.precision") == 10_000
    expect measured.json_at("fieldwork.traverse.suspects") == "[]"

    checked = approve(firm.checker, describe(firm.drafter, measured, tie))
    expect seal(firm.surveyor, checked).text_at("stage") == "sealed"
  })
}

test "a leg that can't be kept exactly is refused, and not rounded" with scenarios {
  with_server(() => {
    crew = hire_firm().crew
    path = "/surveys/{crew.post("/surveys", lot_7).text_at("id")}/loop"
    good = `{"bearing":"N 1-2-3 E","distance":5}`
    for bad in [
      `{"bearing":"N 1-2-3.5 E","distance":5}`,
      `{"bearing":"N 1-2-3 E","distance":5.0001}`,
      `{"bearing":"N 1-2-3 E","distance":0}`,
      `{"bearing":"N 1-2-3 E","distance":999991}`,
    ] {
      expect crew.post(path, "\{\"revision\":1,\"legs\":[{good},{good},{bad}]}").status() == 400
    }

    expect crew.post(path, "\{\"revision\":1,\"legs\":[{good},{good}]}").status() == 400
    expect crew.post(path, "\{\"revision\":1,\"legs\":[{good},{good},{good}]}").status() == 200
  })
}

test "every part of a bearing comes back from the disk as it was sent" with scenarios {
  with_server(() => {
    firm = hire_firm()
    legs = "N 17-03-59 E 10, S 89-59-01 E 20, S 0-0-1 W 30, N 90-0-0 W 40, N 0-0-0 W 50"
    sent = firm.measured(legs: legs)
    power_loss()
    start([])
    kept = reload(firm.crew, sent)
    expect List.filled_by(5, at => kept.text_at("fieldwork.traverse.legs.{at}.bearing"))
      == [`N 17°03'59" E`, `S 89°59'01" E`, `S 00°00'01" W`, `N 90°00'00" W`, `N 00°00'00" W`]
  })
}

test "a curve that's out of bounds, or doesn't fit its chord, is refused" with scenarios {
  with_server(() => {
    firm = hire_firm()
    path = "/surveys/{firm.crew.post("/surveys", lot_7).text_at("id")}/loop"
    leg =
      `{"bearing":"N 1-2-3 E","distance":12.94,"curve":{"turn":"left","radius":25,"arc":143.989}}`
    good = "\{\"revision\":1,\"legs\":[{leg},{leg},{leg}]}"
    for (part, slip) in [
      ("143.989", "143.99"),  // just over 330 degrees
      ("143.989", "143.9881"),
      ("12.94", "12.97"),
      ("12.94", "1000000"),
      ("left", "up"),
      ("25", "0"),
      (`"radius":25,`, ""),
    ] {
      expect firm.crew.post(path, good.replace_first(part, slip)).status() == 400
    }

    expect firm.crew.post(path, good).status() == 200

    misfit = corner_lot.replace("39.27", "39.37")
    expect firm.measured(legs: misfit).status() == 400
    refused = describe(firm.drafter, firm.measured(), misfit)
    expect is_refused(refused, 422, "unreadable")
    expect refused.text_at("message").starts_with("course 2: its chord")
  })
}

test "a curve comes back as it was sent, even from the disk" with scenarios {
  with_server(() => {
    firm = hire_firm()
    measured = firm.measured(legs: corner_lot)
    expect measured.text_at("stage") == "drafting"
    expect measured.json_at("fieldwork.traverse.closure.perimeter") == "439.270"
    expect measured.json_at("fieldwork.traverse.legs.1.curve")
      == `{"turn":"right","radius":25.000,"arc":39.270}`

    power_loss()
    start([])
    expect reload(firm.crew, measured).body == measured.body
  })
}

test "only a loop or a description that passes has an area" with scenarios {
  with_server(() => {
    firm = hire_firm()
    missed = firm.measured(legs: cul_de_sac(50.08))
    expect missed.text_at("stage") == "field" and not missed.contains("area")

    inward = cul_de_sac(50).replace("right", "left")
    crossed = measure(firm.crew, missed, inward)
    expect crossed.text_at("stage") == "field" and not crossed.contains("area")
    expect crossed.json_at("fieldwork.traverse.crossing") == `{"leg":1,"other_leg":2}`

    measured = measure(firm.crew, crossed, cul_de_sac(50.07))
    expect measured.json_at("fieldwork.traverse.area") == "17627.52"

    slipped = describe(firm.drafter, measured, inward)
    expect not slipped.json_at("description.traverse").contains("area")
    expect is_refused(approve(firm.checker, slipped, [1, 2]), 409, "bad_boundary")
    expect describe(firm.drafter, slipped).json_at("description.traverse.area") == "5000.00"
  })
}

test "the area of a loop with a small miss depends on its first corner" with scenarios {
  with_server(() => {
    firm = hire_firm()
    for (legs, area) in [
      ("N 300, E 400, S 300, W 400.05", "120000.00"),
      ("W 400.05, N 300, E 400, S 300", "120007.50"),
    ] {
      measured = firm.measured(legs: legs)
      expect measured.text_at("stage") == "drafting"
      expect measured.json_at("fieldwork.traverse.closure.miss") == "0.0500"
      expect measured.json_at("fieldwork.traverse.area") == area
    }
  })
}
