import random
import ./closure
import ./loops { corner_lot, cul_de_sac, leg_of, loop_of, pentagon, turned }

fn named(legs: Legs, tolerance: Tolerance) -> List<(Int, Reading)> {
  suspects(legs, tolerance).map(suspect => (suspect.leg, suspect.reading))
}

fn pentagon_with(number: Int, leg: Leg) -> Legs {
  var legs: List<Leg> = copy pentagon()
  legs[number - 1] = leg
  legs
}

test "swapped digits in a distance point to that leg" {
  legs = pentagon_with(2, leg_of("S 75-25-00 E 601.45"))

  // Leg 3 is nearly square to leg 2, so swinging it a little closes the loop too, though less well.
  expect named(legs, 2_500) == [(2, :distance), (3, :bearing)]
  expect (suspects(legs, 2_500)[0].best_fit.distance - 610.45).abs() < 1
}

test "a wrong quadrant points to that leg's bearing" {
  legs = pentagon_with(3, leg_of("S 15-30-00 E 720.48"))
  expect named(legs, 2_500) == [(3, :bearing)]
  expect suspects(legs, 2_500)[0].best_fit.bearing.side is :west
}

test "parallel legs are equally suspect" {
  expect named(loop_of("N 110, E 50, S 100, W 50"), 10_000) == [(1, :distance), (3, :distance)]
}

// Each suspect's leg, best distance and miss, where all are distances that would close the loop.
fn closing_distances(legs: Str, tolerance: Tolerance = 10_000) -> List<(Int, Length, Miss)> {
  found = suspects(loop_of(legs), tolerance)
  expect found.all(suspect => suspect.reading is :distance and suspect.would_close)
  found.map(suspect => (suspect.leg, suspect.best_fit.distance, suspect.miss))
}

test "both copies of a leg that's entered twice are suspects" {
  expect closing_distances("N 300, E 400, E 400, S 53-07-48 W 500")
    == [(2, 0.001, 0.0017), (3, 0.001, 0.0017)]
  expect closing_distances("N 300, E 400, E 400, S 300, W 400")
    == [(5, 800, 0), (2, 0.001, 0.001), (3, 0.001, 0.001)]
}

test "a short leg with 25 typed for 0.25 is the suspect" {
  expect closing_distances("N 600, N 45-00-00 E 25, N 600, E 1600, S 53-07-48 W 1999.95")
    == [(2, 0.001, 0.0511)]
}

test "a wrong distance is a suspect even if the least miss would leave too short a loop" {
  expect closure.of(loop_of("N 300, E 249.9, S 200, W 260"), 10).is_within_tolerance
  expect not closure.of(loop_of("N 300, E 249.9, S 200, W 249.9"), 10).is_within_tolerance
  expect named(loop_of("N 300, E 249.9, S 200, W 26"), 10) == [(1, :bearing), (4, :distance)]
  expect closing_distances("N 300, E 249.9, S 200, W 2600", 10)
    == [(2, 2_600, 100), (4, 259.999, 100.5087)]
}

test "a best fit that's halfway between two thousandths takes the even one" {
  // The first leg goes exactly 50.0005 east.
  expect closing_distances("N 30-00-00 E 100.001, S 86.603, W 500") == [(3, 50, 0.0006)]
}

test "at 1:1, a loop whose chords are longer than its arcs may need the longest leg to close" {
  legs = loop_of("N 0.021 (left 1 0.001), N 0.021 (left 1 0.001), E 0.001")
  expect not closure.of(legs, 1).is_within_tolerance
  expect named(legs, 1) == [(1, :bearing), (2, :bearing), (3, :distance)]
  expect suspects(legs, 1)[2].best_fit.distance == 1_000_000
}

test "a best fit that misses by exactly the tolerance would close, whichever way it faces" {
  legs = turned(loop_of("N 250.05, E 520, S 249.95, W 250"), each(0..360) * 3600)
  expect suspects(legs, 10_000).any(suspect => {
    suspect.leg == 2 and suspect.best_fit.distance == 250 and suspect.would_close
  })
}

test "with two blunders, the nearest fit is marked as not enough" {
  found = suspects(loop_of("N 110, E 70, S 100, W 50"), 10_000)
  expect found.size == 1 and not found[0].would_close
}

test "a loop that never turns back still gets an answer" {
  expect suspects(loop_of("N 999999.998, N 0.001, N 0.001"), 1_000_000).size == 1
}

test "a suspect on a curve is a reading of its chord" {
  best = suspects(loop_of(corner_lot.replace("N 45", "N 54")), 10_000)[0]
  expect best.leg == 2 and best.reading is :bearing and best.would_close
  expect best.best_fit == leg_of("N 45-00-00 E 35.355")
}

test "a curve's arc still counts toward the tolerance once its chord is corrected" {
  last: Length = each(50.07, 50.08)
  found = suspects(loop_of(cul_de_sac(last).replace("E 50", "N 50")), 10_000)
  expect found.any(suspect => suspect.leg == 2 and suspect.would_close) == (last == 50.07)
}

type LegNumber = Int where 1 <= it <= 5
type Misread = Length where 0 < it <= 100_000

test "any one blunder is among the suspects" (
  number: LegNumber,
  reading: Reading,
  bearing: Bearing,
  distance: Misread,
) {
  right = pentagon()[number - 1]
  wrong = if reading is :bearing { Leg { ..right, bearing } } else { Leg { ..right, distance } }
  legs = pentagon_with(number, wrong)
  if closure.of(legs, 2_500).is_within_tolerance { return }
  expect named(legs, 2_500).has((number, reading))
}

// Short ones are as likely as long ones.
fn any_distance(edit rng: random.Rng) -> Distance {
  longest = 10.pow(rng.between(0, 7))
  Length.units(rng.between(1, longest))
}

// Its last leg leads back to somewhere near the start.
fn any_loop(edit rng: random.Rng) -> Legs {
  var legs = List.filled_by(rng.between(3, 7), _ => Leg {
    bearing: Bearing.of_azimuth(rng.below(full_turn)),
    distance: any_distance(edit rng),
  })

  // It's closed, and then loses its first leg.
  back = Point { north: 0, east: 0 }.minus(end_of(legs))
  distance = Length.units(back.length() / 1_000_000_000 + 1)
  legs.push(with_best_bearing(Leg { ..legs[0], distance }, back))
  legs[1..]
}

test "one wrong distance is a suspect, whatever the loop and the tolerance" (seed: u64) {
  var rng = random.new(seed)
  for _ in 0..100 {
    var legs: List<Leg> = any_loop(edit rng)

    // The tightest tolerance that the right loop meets leaves its correction the least room.
    tolerance = min(closure.of(legs, 1).precision else continue, 1_000_000)
    at = rng.below(legs.size)
    legs[at].distance = any_distance(edit rng)
    if closure.of(legs, tolerance).is_within_tolerance { continue }
    expect named(legs, tolerance).has((at + 1, :distance))
  }
}

test "each suspect's best fit does what it says" (drawn: List<Leg>, tolerance: Tolerance) {
  legs = Legs.of(loop_of("N 30, E 40, S 50") + drawn) else return
  for suspect in suspects(legs, tolerance) {
    var changed: List<Leg> = copy legs
    changed[suspect.leg - 1] = Leg { ..suspect.best_fit, curve: legs[suspect.leg - 1].curve }
    expect suspect.best_fit.curve is none and changed != legs
    after = closure.of(Legs.of(changed) else continue, tolerance)
    expect after.miss == suspect.miss and after.is_within_tolerance == suspect.would_close
  }
}
