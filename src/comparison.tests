import ./loops { corner_lot, leg_of, loop_of }

const stairs = "N 10, E 20, N 30, E 40, S 40, W 60"

fn against_stairs(courses: Str) -> List<(Kind, Int?, Int?)> {
  differences(loop_of(stairs), loop_of(courses)).map(it => (it.kind, it.leg, it.course))
}

test "the same direction may be spelled either way" {
  expect against_stairs("N 0-0-0 W 10, S 90-0-0 E 20, N 30.000, E 40, S 40, N 90-0-0 W 60")
    .is_empty()
}

test "a second of arc or a thousandth of a unit is a difference" {
  expect against_stairs("N 0-0-1 E 10, E 20.001, N 30, W 4, S 40, W 60")
    == [(:bearing, 1, 1), (:distance, 2, 2), (:bearing_and_distance, 4, 4)]
}

test "a course that's left out or added doesn't spoil the ones after it" {
  expect against_stairs("N 10, N 30, E 40, S 40, W 61")
    == [(:omitted_leg, 2, none), (:distance, 6, 5)]
  expect against_stairs("N 10, E 40, S 40, W 60")
    == [(:omitted_leg, 2, none), (:omitted_leg, 3, none)]
  expect against_stairs("N 10, E 20, E 20, N 30, E 40, S 40, W 60") == [(:extra_course, none, 3)]
  expect against_stairs("N 10, E 20, N 30, E 40, S 40") == [(:omitted_leg, 6, none)]
}

test "a wrong course isn't taken for the one that's left out later" {
  expect against_stairs("N 1-0-0 E 11, E 20, N 30, E 40, S 40")
    == [(:bearing_and_distance, 1, 1), (:omitted_leg, 6, none)]
}

// The differences from the corner lot, once `part` of it is written as `slip`.
fn against_corner_lot(part: Str, slip: Str) -> List<(Kind, Int?, Int?)> {
  differences(loop_of(corner_lot), loop_of(corner_lot.replace(part, slip)))
    .map(it => (it.kind, it.leg, it.course))
}

test against_corner_lot {
  "right 25", "right 25.000"                => []
  "right", "left"                           => [(:curve, 2, 2)]
  "right 25", "right 25.001"                => [(:curve, 2, 2)]
  "39.27", "39.28"                          => [(:curve, 2, 2)]
  "(right 25 39.27)", ""                    => [(:curve, 2, 2)]
  "E 75", "E 75 (left 1000000 75)"          => [(:curve, 3, 3)]
  "00 E 35.355 (right", "01 E 35.356 (left" => [(:curve, 2, 2)]
  "35.355", "35.356"                        => [(:distance, 2, 2)]
  "45-00-00", "45-00-01"                    => [(:bearing, 2, 2)]
}

test "a curve that's written straight is still paired with its leg" {
  expect against_corner_lot("N 100, N 45-00-00 E 35.355 (right 25 39.27)", "N 45-00-00 E 35.355")
    == [(:omitted_leg, 1, none), (:curve, 2, 1)]
}

// There are few of these, so that the two lists often have some in common.
table Sample | text: Str {
  a          | "N 1"
  b          | "N 2"
  c          | "E 1"
  d          | "S 3"
  e          | "N 2 (left 1 3.142)"
  f          | "N 2 (right 1 3.142)"
}

test "applying the differences to the legs gives the courses" (xs: List<Sample>, ys: List<Sample>) {
  (legs, courses) = (xs.map(x => leg_of(x.text)), ys.map(y => leg_of(y.text)))
  found = differences(legs, courses)
  var rebuilt = List<Leg>()
  for at, leg in legs {
    if not found.any(it => it.leg == at + 1) { rebuilt.push(leg) }
  }

  for at, difference in found {
    expect difference.number == at + 1 and difference.measured != difference.written
    expect difference.measured == difference.leg.map(number => legs[number - 1])
    if difference.course is some(number) {
      rebuilt.insert(number - 1, difference.written else panic("a course has its readings"))
    }
  }

  expect rebuilt == courses
}

// Tries every choice of which in the longer list have no partner.
fn fewest_differences(xs: [Sample], ys: [Sample]) -> Int {
  if xs.size < ys.size { return fewest_differences(ys, xs) }
  if ys.is_empty() { return xs.size }

  paired = fewest_differences(xs[1..], ys[1..]) + if xs[0] == ys[0] { 0 } else { 1 }
  if xs.size == ys.size { paired } else { min(paired, 1 + fewest_differences(xs[1..], ys)) }
}

type FewSamples = List<Sample> where it.size <= 10

test "no other choice of what's unpaired gives fewer differences" (xs: FewSamples, ys: FewSamples) {
  found = differences(xs.map(x => leg_of(x.text)), ys.map(y => leg_of(y.text)))
  expect found.size == fewest_differences(xs, ys)
}
