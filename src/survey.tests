import json
import ./loops { loop_of, rectangle, written }

const someone = Stamp { person: "1", name: "pat", at: Moment.epoch() }

fn drafted() -> Survey {
  Survey("Lot 7", :feet, none, someone)
    .measured(loop_of(rectangle), 10_000, someone)
    .described(written(loop_of("N 100.01, E 50, S 100.01, W 25, W 25")), someone)
}

// Whether the drafted survey could be read back with `part` of its description written as `slip`.
fn reads_with(part: Str, slip: Str) -> Bool {
  (head, tail) = json.encode(drafted()).cut_text(`"description":`)
  draft = tail else panic("it has a description")
  expect draft.contains(part)
  json.try_decode<Survey>("{head}\"description\":{draft.replace(part, slip)}") is not none
}

test "a survey that has lost a difference can't be read" {
  found = drafted().description?.differences else []
  expect found.size == 4
  expect reads_with(json.encode(found), json.encode(found))

  // The rest are numbered again, so that only the loss is wrong.
  var kept = copy found
  _ = kept.remove(each(0..4))
  for at, edit difference in kept { difference.number = at + 1 }
  expect not reads_with(json.encode(found), json.encode(kept))
}

test "a survey whose differences are misquoted or misnumbered can't be read" {
  expect not reads_with(`100.010}}`, `100.001}}`)
  expect not reads_with(`"number":2`, `"number":1`)
}

test "a survey whose description had a different tolerance can't be read" {
  expect not reads_with(`"tolerance":10000`, `"tolerance":5000`)
}
