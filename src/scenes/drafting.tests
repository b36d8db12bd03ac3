// Reading a description, and comparing its courses and its area with the loop.
import json
import server/scenarios { Reply }
import ../loops { corner_lot, loop_of, written }
import ../main { with_server }
import ./firm {
  Firm, approve, describe, describe_containing, hire_firm, is_refused, measure, named, seal,
  send_back, step,
}

test "a description is compared with the accepted loop, and can be redrafted" with scenarios {
  with_server(() => {
    firm = hire_firm()
    missed = firm.measured(legs: "N 110, E 50, S 100, W 50")
    expect is_refused(describe(firm.drafter, missed), 409, "wrong_stage")

    measured = measure(firm.crew, missed)
    expect describe(firm.crew, measured).status() == 403

    garbled = step(
      firm.drafter,
      "description",
      measured,
      json.object().put("text", "Beginning at a pin; go north"),
    )
    expect is_refused(garbled, 422, "unreadable")
    expect garbled.text_at("message") == "course 1: it must start with 'thence'"

    slipped = describe(firm.drafter, measured, "N 100, E 5, S 100, W 50")
    expect slipped.text_at("stage") == "checking"
    expect slipped.int_at("description.differences.size") == 1
    expect slipped.json_at("description.differences.0.measured.distance") == "50.000"
    expect slipped.json_at("description.differences.0.written.distance") == "5.000"
    expect slipped.json_at("description.traverse.legs.1.distance") == "5.000"
    expect describe(firm.drafter, slipped).int_at("description.differences.size") == 0
  })
}

test "as many courses as legs are paired by number, even if some would match elsewhere"
    with scenarios {
  with_server(() => {
    firm = hire_firm()
    legs = "N 100, N 200, E 400, S 300, W 400"
    measured = firm.measured(legs: legs)
    drafted = describe(firm.drafter, measured, "N 300, E 400, S 300, W 150, W 250")
    expect drafted.int_at("description.differences.size") == 5

    both = "bearing_and_distance"
    for at, kind in ["distance", both, both, both, "distance"] {
      difference = "description.differences.{at}"
      expect drafted.text_at("{difference}.kind") == kind
      expect drafted.int_at("{difference}.leg") == at + 1
      expect drafted.int_at("{difference}.course") == at + 1
    }
  })
}

test "a description is held to the tolerance that its loop was accepted under" with scenarios {
  with_server(() => {
    firm = hire_firm()
    one_in_6000 = "N 100.05, E 50, S 100, W 50"
    strict = firm.measured()
    expect firm.surveyor.put("/tolerance", `{"tolerance":5000}`).status() == 200
    too_loose = describe(firm.drafter, strict, one_in_6000)
    expect too_loose.int_at("description.traverse.closure.tolerance") == 10_000
    expect is_refused(approve(firm.checker, too_loose, [1]), 409, "bad_boundary")

    lenient = firm.measured(legs: one_in_6000)
    expect firm.surveyor.put("/tolerance", `{"tolerance":20000}`).status() == 200
    checked = approve(firm.checker, describe(firm.drafter, lenient, one_in_6000))
    expect checked.int_at("description.traverse.closure.tolerance") == 5_000
    expect seal(firm.surveyor, checked).text_at("stage") == "sealed"

    // A loop that's measured again is judged by the new one.
    again = measure(firm.crew, send_back(firm.checker, too_loose, "field"), one_in_6000)
    expect again.int_at("fieldwork.traverse.closure.tolerance") == 20_000
    expect again.text_at("stage") == "field"
  })
}

// Measures a lot, and describes it with this as its first course's monument.
fn describe_monument(firm: Firm, monument: Str) -> Reply {
  legs = "N 300, E 400, S 300, W 400"
  measured = firm.measured(legs: legs)
  text = written(loop_of(legs)).replace_first("a stake", monument)
  step(firm.drafter, "description", measured, json.object().put("text", text))
}

test "a monument may name a road, a coordinate, a township or an offset" with scenarios {
  with_server(() => {
    firm = hire_firm()
    for monument in [
      "a pin on the north line of U.S. 50 West",
      "a pin on County Road N 400 E",
      "a disk at N 5000.00, E 2000.00",
      "a monument at 1200 South 300 East Street",
      "the corner of Smith's 40, west of the road",
      "the corner of Sec 4, T2N 3E",
      "a pin 0.2'± N, 0.3'± E of a post",
      `a pin 1'-6" N, 2'-3" E of a post`,
      `a pin 2" N, 1-1/2" E of a post`,
    ] {
      drafted = describe_monument(firm, monument)
      expect drafted.status() == 200 and drafted.json_at("description.differences") == "[]"
    }
  })
}

test "a bearing in a monument is refused, and quoted" with scenarios {
  with_server(() => {
    firm = hire_firm()
    for bearing in [
      `N 45°30'15" Easterly`,
      `Northerly 45°30'15" E`,
      "N 95°30' E",
      "North, 45-30-15 East",
      "N 45-30 E",
      "N 45 E",
    ] {
      refused = describe_monument(firm, "a pin, {bearing} 50 feet to a stone")
      expect is_refused(refused, 422, "unreadable")
      message = refused.text_at("message")
      expect message.starts_with("course 1: ") and message.contains(bearing)
    }
  })
}

test "a monument's refusal quotes a bearing only if it has one" with scenarios {
  with_server(() => {
    firm = hire_firm()
    advice = "course 1: only 'to' and a monument, with no bearing or 'thence', may follow the unit"
    for (monument, quote) in [
      ("a pin, thence north", ""),
      ("a pin, thence N 45 E", ". This reads as a bearing: N 45 E"),
      ("a pin on County Road N 40 E", ". This reads as a bearing: N 40 E"),
    ] {
      refused = describe_monument(firm, monument)
      expect is_refused(refused, 422, "unreadable")
      expect refused.text_at("message") == advice + quote
    }
  })
}

test "a disguised bearing or an area in a monument is left for the checker" with scenarios {
  with_server(() => {
    firm = hire_firm()
    for monument in [
      "a pin, North, 45-30 East",
      "a pin, N45degE",
      "the corner of a tract containing 5 acres",
    ] {
      drafted = describe_monument(firm, monument)
      expect drafted.status() == 200 and drafted.json_at("description.differences") == "[]"
    }
  })
}

test "a stated area is compared to as many places as it has" with scenarios {
  with_server(() => {
    firm = hire_firm()
    var draft = describe(firm.drafter, firm.measured(legs: corner_lot), corner_lot)
    expect draft.json_at("description.differences") == "[]"
    for area in ["0.284 acres, more or less.", "12,366 square feet", "12365.8400 square feet"] {
      draft = describe_containing(firm.drafter, draft, corner_lot, area)
      expect draft.json_at("description.differences") == "[]"
    }

    draft = describe_containing(firm.drafter, draft, corner_lot, "0.2840 acres")
    expect draft.json_at("description.differences")
      == `[{"number":1,"kind":"area","measured_area":0.2839,"written_area":0.2840}]`
    expect is_refused(approve(firm.checker, draft), 409, "unresolved")

    metric = describe_containing(firm.drafter, draft, corner_lot, "0.115 hectares")
    expect is_refused(metric, 422, "unreadable")

    // This is the area of the courses as they're written, and not the one that was measured.
    inward = describe_containing(
      firm.drafter,
      draft,
      corner_lot.replace("right", "left"),
      "12,009 square feet",
    )
    expect inward.json_at("description.differences.1.measured_area") == "12366.0000"
  })
}

test "a loop's area is rounded to two places before it's compared" with scenarios {
  with_server(() => {
    firm = hire_firm()
    legs = "N 5, E 20.299, S 5, W 20.299"  // It encloses 101.495.
    measured = firm.measured(legs: legs)
    expect measured.json_at("fieldwork.traverse.area") == "101.50"

    up = describe_containing(firm.drafter, measured, legs, "102 square feet")
    expect up.json_at("description.differences") == "[]"
    down = describe_containing(firm.drafter, up, legs, "101 square feet")
    expect down.json_at("description.differences")
      == `[{"number":1,"kind":"area","measured_area":102.0000,"written_area":101.0000}]`
  })
}

test "a survey in meters states its area in hectares" with scenarios {
  with_server(() => {
    firm = hire_firm()
    legs = "E 150, N 83, W 150, S 83"
    measured = firm.measured(named("Lot 7", "meters"), legs)
    expect measured.json_at("fieldwork.traverse.area") == "12450.00"

    right = describe_containing(firm.drafter, measured, legs, "1.25 hectares")
    expect right.json_at("description.differences") == "[]"
    wrong = describe_containing(firm.drafter, right, legs, "1.24 hectares")
    expect wrong.text_at("description.differences.0.kind") == "area"
  })
}
