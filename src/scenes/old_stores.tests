// The server starts on stores that earlier builds wrote.
import json
import time
import server/scenarios { Reply, TestClient, anonymous, checkpoint, move_clock, power_loss, start }
import ../loops { tie, two_tracts }
import ../main { run_server }
import ./firm {
  approve, describe, describe_containing, disable, expect_only_renamed, hire, is_refused, listed,
  log_in, measure, named, new_admin, reload, rename, replacing, seal,
}

// The build of commit 74149cd, which had no clearance, wrote this store. Both of its surveys have
// `two_tracts` as their loop and their description. Lot 7 is sealed, and Lot 8 is yet to be
// checked.
const before_clearance = embed "../../test/before_clearance/store/"

// What that build replied for each revision, one on each line.
const revisions_before_clearance: Str = embed "../../test/before_clearance/revisions.txt"

// The build of commit 12465e3, which had no curves or areas, wrote this one. Both of its surveys
// are 300 by 400 feet. Lot 7 is sealed, and Lot 8 is yet to be described.
const before_curves = embed "../../test/before_curves/store/"
const revisions_before_curves: Str = embed "../../test/before_curves/revisions.txt"

// The build of commit 66dc22e wrote this one, on the day below. It has an unused code for sam, four
// sealed easements whose names have quotes, and Lot 8, which it sent back for a miss of exactly the
// tolerance. The replies are for the latest revision of each.
const before_inviters = embed "../../test/before_inviters/store/"
const revisions_before_inviters: Str = embed "../../test/before_inviters/revisions.txt"
const before_inviters_day = time.parse("2027-01-08T00:00:00Z") else panic("it's a time")

fn with_old_store(old_store: [(Str, [u8])], scene: fn(TestClient)) {
  paths = old_store.map(((name, _)) => "data/{name}")
  files = List.filled_by(paths.size, at => (paths[at][..], old_store[at].1))
  run_server(files: files, () => {
    duties = `{"duties":["field_crew","drafter","checker","surveyor"],"license":"LS 1"}`
    scene(hire(new_admin("noor"), "pat", duties).0)
  })
}

fn survey_of(client: TestClient, lot: Int) -> Reply {
  id = client.get("/surveys?parcel=Lot+{lot}").text_at("surveys.0.id")
  client.get("/surveys/{id}")
}

fn expect_revisions(client: TestClient, replies: [Str]) {
  for reply in replies {
    was = json.parse(reply)
    path = "/surveys/{was.at("id").text()}/revisions/{was.at("revision").int()}"
    expect client.get(path).body == reply
  }
}

test "a sealed survey whose loop wouldn't pass today reads back, and can be replaced"
    with scenarios {
  with_old_store(before_clearance, pat => {
    replies = revisions_before_clearance.lines()
    expect replies.size == 8
    expect_revisions(pat, replies)

    sealed = survey_of(pat, lot: 7)
    expect sealed.body == replies[4] and sealed.text_at("stage") == "sealed"

    again = measure(pat, pat.post("/surveys", replacing(sealed)), two_tracts)
    expect again.text_at("stage") == "field"
    expect again.json_at("fieldwork.traverse.crossing") == `{"leg":1,"other_leg":3}`
  })
}

test "a stored description keeps its verdict" with scenarios {
  with_old_store(before_clearance, pat => {
    expect seal(pat, approve(pat, survey_of(pat, lot: 8))).text_at("stage") == "sealed"
  })
}

test "an accepted loop keeps its verdict, but a new description of it is judged anew"
    with scenarios {
  with_old_store(before_clearance, pat => {
    stored = survey_of(pat, lot: 8)
    redrafted = describe(pat, stored, two_tracts)
    expect redrafted.json_at("fieldwork") == stored.json_at("fieldwork")
    expect is_refused(approve(pat, redrafted), 409, "bad_boundary")
  })
}

test "a survey that an earlier build stored can be renamed, and keeps its verdicts" with scenarios {
  with_old_store(before_clearance, pat => {
    stored = survey_of(pat, lot: 8)
    renamed = rename(pat, stored, "Lot 18")
    expect_only_renamed(stored, renamed)

    power_loss()
    start([])
    expect survey_of(pat, lot: 18).body == renamed.body
    expect listed(pat, "/surveys?parcel=Lot+8", "id").is_empty()
    expect_revisions(pat, revisions_before_clearance.lines())
  })
}

test "surveys from before there were curves read back as they did, with no area" with scenarios {
  with_old_store(before_curves, pat => {
    replies = revisions_before_curves.lines()
    expect replies.size == 7
    expect_revisions(pat, replies)
    expect survey_of(pat, lot: 7).body == replies[4] and survey_of(pat, lot: 8).body == replies[6]
  })
}

test "a new description of a loop that has no area has its stated area compared" with scenarios {
  with_old_store(before_curves, pat => {
    (stored, legs) = (survey_of(pat, lot: 8), "N 300, E 400, S 300, W 400")
    right = describe_containing(pat, stored, legs, "2.755 acres")
    expect right.json_at("description.differences") == "[]"
    expect right.json_at("fieldwork") == stored.json_at("fieldwork")
    expect describe_containing(pat, right, legs, "2.76 acres").json_at("description.differences")
      == `[{"number":1,"kind":"area","measured_area":2.7500,"written_area":2.7600}]`
  })
}

test "a code from an earlier build works even if its admin is disabled" with scenarios {
  with_old_store(before_inviters, _ => {
    // A scene starts after this code's week is over, so go back to the day after it was made.
    move_clock(before_inviters_day + 24h - Moment.from_ms(checkpoint().at))
    expect disable(log_in("noor"), 0).status() == 204
    joining = `{"code":"4855fd119ba6362e6effafebc925b122","password":"sam password"}`
    expect anonymous().post("/join", joining).status() == 204
  })
}

test "a tie that an earlier build sent back stays so, until it's sent in again" with scenarios {
  with_old_store(before_inviters, pat => {
    stored = survey_of(pat, lot: 8)
    expect stored.body == revisions_before_inviters.lines()[4]
    expect stored.text_at("stage") == "field"
    expect measure(pat, stored, tie).text_at("stage") == "drafting"
  })
}

test "namesakes that an earlier build sealed read back, and each can be replaced" with scenarios {
  with_old_store(before_inviters, pat => {
    replies = revisions_before_inviters.lines()
    expect replies.size == 5
    expect_revisions(pat, replies)
    expect is_refused(pat.post("/surveys", named("8” Drain Easement")), 409, "must_cite")
    expect listed(pat, "/surveys?parcel=6%22+Main+Easement", "id").size == 2

    for reply in replies[..4] {
      sealed = pat.get("/surveys/{json.parse(reply).at("id").text()}")
      expect sealed.body == reply
      opened = pat.post("/surveys", replacing(sealed, sealed.text_at("parcel")))
      second = seal(pat, approve(pat, describe(pat, measure(pat, opened))))
      expect reload(pat, sealed).text_at("replaced_by") == second.text_at("id")
    }
  })
}
