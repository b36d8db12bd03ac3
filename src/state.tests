// These tests break each rule in `State.rules` on purpose. The routes never do, so nothing else
// would notice if a rule were weakened or removed.
import json
import ./loops { loop_of, rectangle, written }
import ./survey { Renamed, Seal, SentBack, Withdrawal }

fn stamp(person: Str) -> Stamp { Stamp { person, name: person, at: Moment.epoch() } }

fn seal_of(person: Str) -> Seal { Seal { license: "LS 1", by: stamp(person) } }

fn opened(parcel: Str, replaces: Text? = none) -> Survey {
  Survey(parcel, :feet, replaces, stamp("cruz"))
}

fn measured(parcel: Str, replaces: Text? = none) -> Survey {
  opened(parcel, replaces).measured(loop_of(rectangle), 10_000, stamp("cruz"))
}

fn drafted(parcel: Str, replaces: Text? = none) -> Survey {
  measured(parcel, replaces).described(written(loop_of(rectangle)), stamp("dana"))
}

fn checked(parcel: Str, replaces: Text? = none) -> Survey {
  drafted(parcel, replaces).checked([], stamp("chen"))
}

fn corrected() -> Survey { opened("Lot 71").renamed_to("Lot 17", stamp("cruz")) }

// Returns the name of the rule that `user_id` would break by this edit.
fn broken_by(user_id: Str, make_edit: fn(edit State)) -> Text? {
  var before = State {}
  before.people.put("cruz", Person { duties: [:field_crew] })
  before.people.put("dana", Person { duties: [:drafter] })
  before.people.put("chen", Person { duties: [:checker] })
  before.people.put("pat", Person { duties: [:field_crew, :drafter, :checker] })
  before.people.put("sam", Person { duties: [:surveyor], license: "LS 1" })
  before.save("opened", opened("Lot 4"))
  before.save("measured", measured("Lot 5"))
  before.save("drafted", drafted("Lot 1"))
  before.save("checked", checked("Lot 2"))
  before.save("corrected", corrected())
  before.save("uncited", checked("Lot 3"))
  before.save("citing", checked("Lot 3", "sealed"))
  before.save("sealed", checked("Lot 3").sealed(seal_of("sam")))

  var after = copy before, tx = saved_state.fake_tx(user_id, Moment.epoch())
  make_edit(edit after)
  saved_state.run_rules(before, after, edit tx)
  tx.broken_rule.map(rule => "{rule.text()}")
}

test "nobody gives themselves a duty" {
  expect broken_by("dana", state => state.people.put("dana", Person { duties: [:checker] }))
    == "only the admin gives duties"
}

test "an invitation can't be put down to someone else" {
  expect broken_by("admin", state => state.inviters.put("sam", "admin")) is none
  expect broken_by("admin", state => state.inviters.put("sam", "noor"))
    == "an invitation is recorded as its sender's"
}

test "records aren't lost or rewritten" {
  expect broken_by("sam", state => state.surveys.remove("drafted")) == "no survey is removed"
  expect broken_by("sam", state => state.surveys.put("sealed", drafted("Lot 3")))
    == "a sealed survey never changes"
  expect broken_by("sam", state => state.revisions.remove(("sealed", 5)))
    == "a past revision never changes"
}

test "a seal is the surveyor's own" {
  rule = "a surveyor seals in their own name, under their own license"
  ready = checked("Lot 2")
  expect broken_by("sam", state => state.save("checked", ready.sealed(seal_of("sam")))) is none
  expect broken_by("chen", state => state.save("checked", ready.sealed(seal_of("chen")))) == rule
  expect broken_by("sam", state => state.save("checked", ready.sealed(seal_of("chen")))) == rule

  borrowed = Seal { license: "LS 2", by: stamp("sam") }
  expect broken_by("sam", state => state.save("checked", ready.sealed(borrowed))) == rule
}

test "a seal can't skip the check, or cover a swap" {
  rule = "what's sealed is just what was checked"
  sealed = checked("Lot 1").sealed(seal_of("sam"))
  id = each("drafted", "checked", "new")
  expect broken_by("sam", state => state.save(id, sealed)) == rule
}

test "only a checker checks, and in their own name" {
  rule = "a checker resolves differences in their own name"
  expect broken_by("chen", state => state.save("drafted", checked("Lot 1"))) is none
  expect broken_by("sam", state => state.save("drafted", checked("Lot 1"))) == rule

  (sender, by) = each(
    ("sam", stamp("sam")),
    ("chen", stamp("sam")),
    ("chen", Stamp { ..stamp("chen"), at: Moment.epoch() - 1h }),
  )

  expect broken_by(sender, state => state.save("drafted", drafted("Lot 1").checked([], by))) == rule
}

type Step = open | measure | describe | send_back | withdraw

fn take_step(edit state: State, step: Step, by: Stamp) {
  match step {
    :open => state.save("new", Survey("Lot 9", :feet, none, by))
    :measure => state.save("opened", opened("Lot 4").measured(loop_of(rectangle), 10_000, by))
    :describe =>
      state.save("measured", measured("Lot 5").described(written(loop_of(rectangle)), by))
    :send_back =>
      state.save("drafted", drafted("Lot 1").returned(SentBack { to: :field, reason: "no", by }))
    :withdraw => state.save("drafted", drafted("Lot 1").withdrawn(Withdrawal { reason: "no", by }))
  }
}

table is_job_of(step: Step, person: Str) -> Bool {
  :open or :measure                | "cruz" => true
  :describe                        | "dana" => true
  :send_back                       | "chen" => true
  :open or :send_back or :withdraw | "sam"  => true
  _                                | _      => false
}

test "each other step is taken by someone with that duty, in their own name" {
  people = ["cruz", "dana", "chen", "sam", "admin"]
  (step, sender, named) = (each(Step.all), each(people), each(people))
  broken = broken_by(sender, state => take_step(edit state, step, stamp(named)))
  if sender == named and is_job_of(step, sender) {
    expect broken is none
  } else {
    expect broken == "each step is stamped by its sender, who has the duty"
  }
}

test "nobody can wind a survey back without a stamp" {
  (id, earlier) = each(
    ("measured", opened("Lot 5")),
    ("drafted", measured("Lot 1")),
    ("checked", drafted("Lot 2")),
  )
  renumbered = json.encode(earlier)
    .replace("\"revision\":{earlier.revision}", "\"revision\":{earlier.revision + 2}")
  wound_back = json.decode<Survey>(renumbered)
  expect broken_by(each("dana", "chen"), state => state.save(id, wound_back))
    == "work is cleared only by sending it back"
}

test "a survey in force gives way only to a sealed one that cites it" {
  (citing, uncited) = (checked("Lot 3", "sealed"), checked("Lot 3"))
  expect broken_by("sam", state => state.save("citing", citing.sealed(seal_of("sam")))) is none

  cites = "a newly sealed survey cites the one in force, and takes its place"
  expect broken_by("sam", state => state.save("uncited", uncited.sealed(seal_of("sam")))) == cites
  expect broken_by("sam", state => state.surveys.put("citing", citing.sealed(seal_of("sam"))))
    == cites

  stays = "a survey stays in force until a sealed one cites it"
  expect broken_by("sam", state => state.in_force.remove("lot 3")) == stays
  expect broken_by("sam", state => state.in_force.put("lot 3", "citing")) == stays
  expect broken_by("sam", state => state.in_force.put("lot 1", "sealed")) == stays
}

test "the store has room for only one sealed replacement of a survey" {
  citing = checked("Lot 3", "sealed")
  var state = State {}
  state.save("first", citing.sealed(seal_of("sam")))
  expect not state.surveys.has_conflict("second", citing)
  expect state.surveys.has_conflict("second", citing.sealed(seal_of("sam")))
}

test "a survey can't change behind its revision" {
  expect broken_by("dana", state => state.surveys.put("drafted", drafted("Lot 9")))
    == "each change to a survey is a new revision"
}

test "a survey's revisions are numbered from 1" {
  rule = "each change to a survey is a new revision"
  expect broken_by("cruz", state => state.save("new", opened("Lot 9"))) is none
  expect broken_by("cruz", state => state.save("new", measured("Lot 9"))) == rule
}

test "the history has each revision as it was, and nothing else" {
  recorded = "each revision is recorded just as it is"
  expect broken_by("chen", state => state.surveys.put("drafted", checked("Lot 1"))) == recorded
  expect broken_by("chen", state => {
    state.surveys.put("drafted", checked("Lot 1"))
    state.revisions.put(("drafted", 4), checked("Lot 9"))
  }) == recorded

  (key, survey) = each(
    (("drafted", 2), measured("Lot 1")),
    (("drafted", 4), checked("Lot 1")),
    (("drafted", 4), drafted("Lot 1")),
    (("unknown", 3), drafted("Lot 1")),
  )

  expect broken_by("chen", state => state.revisions.put((key.0, key.1), survey))
    == "no revision is made up"
}

test "a check can't be of one draft and stored with another" {
  text = written(loop_of(rectangle)).replace("an iron pin", "a stone")
  swapped = measured("Lot 1").described(text, stamp("pat")).checked([], stamp("pat"))
  expect broken_by("pat", state => state.save("drafted", swapped))
    == "a loop and its description can't change under a check"
}

const shows_correction = "a survey shows who last changed its name, and from what"

test "a step can't rename a parcel, change its unit or add a citation" {
  (other, rule) = each(
    (opened("Lot 9"), shows_correction),
    (Survey("Lot 4", :meters, none, stamp("cruz")), "a survey keeps its unit and citation"),
    (opened("Lot 4", "sealed"), "a survey keeps its unit and citation"),
  )

  next = other.measured(loop_of(rectangle), 10_000, stamp("cruz"))
  expect broken_by("cruz", state => state.save("opened", next)) == rule
}

test "a name is corrected by the crew or a surveyor, in their own name" {
  people = ["cruz", "dana", "chen", "sam", "admin"]
  (sender, named) = (each(people), each(people))
  renamed = checked("Lot 2").renamed_to("Lot 9", stamp(named))
  broken = broken_by(sender, state => state.save("checked", renamed))
  if sender == named and sender is "cruz" | "sam" {
    expect broken is none
  } else {
    expect broken == shows_correction
  }
}

// Makes a survey that no step would, by writing `part` of its JSON as `slip`.
fn forged(survey: Survey, part: Str, slip: Str) -> Survey {
  honest = json.encode(survey)
  expect honest.contains(part)
  json.decode<Survey>(honest.replace(part, slip))
}

test "the record of a correction can't be wrong, rewritten, cleared or made up" {
  again = corrected().renamed_to("Lot 17A", stamp("cruz"))
  next = corrected().measured(loop_of(rectangle), 10_000, stamp("cruz"))
  record = ",\"renamed\":{json.encode(Renamed { from: "Lot 71", by: stamp("cruz") })}"
  expect broken_by("cruz", state => state.save("corrected", each(again, next))) is none

  (id, survey) = each(
    ("corrected", forged(again, `"from":"Lot 17"`, `"from":"Lot 71"`)),
    ("corrected", forged(next, `"from":"Lot 71"`, `"from":"Lot 9"`)),
    ("corrected", forged(next, record, "")),
    ("opened", forged(corrected(), `"parcel":"Lot 17"`, `"parcel":"Lot 4"`)),
    ("new", forged(corrected(), `"revision":2`, `"revision":1`)),
  )

  expect broken_by("cruz", state => state.save(id, survey)) == shows_correction
}

test "a correction can't bring a change to the work with it" {
  redrafted = measured("Lot 1").described(written(loop_of(rectangle)), stamp("pat"))
  renamed = redrafted.renamed_to("Lot 9", stamp("pat"))
  expect broken_by("pat", state => state.save("drafted", renamed))
    == "correcting a name changes nothing else"
}

test "the crew can't choose its own tolerance" {
  lenient = opened("Lot 4").measured(loop_of(rectangle), 100, stamp("cruz"))
  expect broken_by("cruz", state => state.save("opened", lenient))
    == "a new loop is judged by the firm's tolerance"
  expect broken_by("cruz", state => state.tolerance = 100) == "only a surveyor sets the tolerance"
  expect broken_by("sam", state => state.tolerance = 100) is none
}
