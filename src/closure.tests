import ./bearing { Azimuth }
import ./leg { Distance }
import ./loops { corner_lot, cul_de_sac, loop_of, pentagon, tie, turned }

test "a rectangle closes exactly" {
  closure = of(loop_of("N 100, E 50.5, S 100, W 50.5"), 1_000_000)
  expect closure.perimeter == 301 and closure.miss == 0
  expect closure.precision is none and closure.is_within_tolerance
}

test "the miss is from the start to where the last leg ends" {
  closure = of(loop_of("N 100.03, E 50, S 100, W 50.04"), 10_000)
  expect closure.north == 0.03 and closure.east == -0.04 and closure.miss == 0.05
  expect closure.precision == 6_001 and not closure.is_within_tolerance
}

// These figures were worked out separately, in floating point.
test "a pentagon on oblique bearings" {
  closure = of(pentagon(), 2_500)
  expect closure.perimeter == 2466.05
  expect closure.north == -0.7043 and closure.east == 0.5332 and closure.miss == 0.8833
  expect closure.precision == 2791 and closure.is_within_tolerance
}

test "a miss of exactly the tolerance passes, and any more doesn't" {
  exact = loop_of("N 250.05, E 250, S 249.95, W 250")
  expect of(exact, 10_000).is_within_tolerance
  expect not of(exact, 10_001).is_within_tolerance
  expect not of(loop_of("N 250.05, E 250, S 249.949, W 250"), 10_000).is_within_tolerance
}

test "a tie passes at every whole degree, and shows its tolerance" {
  closure = of(turned(loop_of(tie), each(0..360) * 3600), 10_000)
  expect closure.is_within_tolerance and closure.precision == 10_000 and closure.miss == 0.1
}

// A triangle with corners of 60 degrees, one of whose sides is too long by `miss`. No two sides are
// parallel, so the rounding of their sines doesn't cancel.
fn long_triangle(side: Length, miss: Length, facing: Azimuth) -> Legs {
  turned(loop_of("N {side + miss}, S 60-0-0 E {side}, S 60-0-0 W {side}"), facing)
}

type Thirds = Int where 1 <= it <= 333_333
type TieMiss = Length where 0 < it < 1

test "any tie passes, and no miss that's over by two billionths of the perimeter" (
  thirds: Thirds,
  miss: TieMiss,
  facing: Azimuth,
) {
  (side, tolerance) = (miss * thirds, 3 * thirds + 1)
  exact = of(long_triangle(side, miss, facing), tolerance)
  expect exact.perimeter == miss * tolerance and exact.is_within_tolerance
  if exact.precision is some(ratio) { expect ratio >= tolerance }

  excess: Length = if exact.perimeter < 499_000 { 0.001 } else { 0.002 }
  expect not of(long_triangle(side, miss + excess, facing), tolerance).is_within_tolerance
}

test "the miss follows the chords, and the perimeter counts the arcs" {
  facing = each(0..360) * 3600
  lot = of(turned(loop_of(corner_lot), facing), 10_000)
  expect lot.perimeter == 439.27 and lot.miss == 0.0003 and lot.is_within_tolerance
  expect of(turned(loop_of(cul_de_sac(50.07)), facing), 10_000).is_within_tolerance
  expect not of(turned(loop_of(cul_de_sac(50.08)), facing), 10_000).is_within_tolerance
}

test "the longest and shortest loops can be worked out" {
  straight = of(loop_of("N 45-0-0 E 999999.998, N 45-0-0 E 0.001, N 45-0-0 E 0.001"), 1_000_000)
  expect (straight.miss - 1_000_000).abs() < 0.001 and not straight.is_within_tolerance
  expect of(loop_of("N 0.001, S 60-0-0 E 0.001, S 60-0-0 W 0.001"), 1_000_000).is_within_tolerance
}

test "it agrees with plain trigonometry" (drawn: List<Leg>, tolerance: Tolerance) {
  legs = Legs.of(loop_of("N 3, E 4, S 5") + drawn) else return
  var north = 0.0, east = 0.0, chords = 0.0, length = 0.0
  for leg in legs {
    angle = (F64(leg.bearing.azimuth()) / 3600.0).to_radians()
    distance = F64(leg.distance.units) / 1000.0
    north += distance * angle.cos()
    east += distance * angle.sin()
    chords += distance
    length += F64(leg.curve?.arc else leg.distance)
  }

  closure = of(legs, tolerance)
  slack = 0.00005 + chords / 1e9  // for rounding what's shown, and each sine
  expect (F64(closure.north.units) / 1e4 - north).abs() <= slack
  expect (F64(closure.east.units) / 1e4 - east).abs() <= slack

  excess = north.hypot(east) - length / F64(tolerance)
  if excess.abs() > slack { expect closure.is_within_tolerance == (excess < 0.0) }
  if closure.precision is some(ratio) { expect closure.is_within_tolerance == (ratio >= tolerance) }
}
