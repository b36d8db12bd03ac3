// Suggests which leg of a loop that misses may hold a blunder.
//
// It tries each leg in turn as the only wrong one. A wrong distance leaves a miss that's parallel
// to its leg, and a wrong bearing leaves a gap that's as long as its leg. These are hints on what
// to measure again. Parallel legs explain a miss equally well, so there are often several.
import json { Json }
import ./bearing { Bearing, full_turn }
import ./closure { Miss, Tolerance, is_within, miss_of }
import ./leg { Distance, Leg, Legs, Length, perimeter }
import ./plane { Point, direction, end_of, offset }

pub type Reading = distance | bearing

pub data Suspect is Json {
  leg: Int,           // Numbered from 1.
  reading: Reading,   // The one that may be wrong.
  best_fit: Leg,      // The chord with that reading changed to close the loop as well as it can.
  miss: Miss,         // What the loop would then miss by.
  would_close: Bool,  // Whether that's within tolerance.
}

// Whether the loop is within tolerance with this leg. The other legs are `others` long in all, and
// leave `gap` for it to span.
fn closes_with(leg: Leg, gap: Point, others: Length, tolerance: Tolerance) -> Bool {
  is_within(offset(leg).minus(gap), others + leg.length(), tolerance)
}

// If no leg could be this long, as when it would run backward, it's as near to that as one can be.
fn with_distance(leg: Leg, thousandths: F64) -> Leg {
  Leg { ..leg, distance: Length.units(thousandths.round().to_int_clamped(1, 1_000_000_000)) }
}

// The distance at which the square of the miss is furthest below the square of what's allowed.
// `along` is the one that leaves the least miss, and both are in thousandths.
//
// At 1:1 there's no such distance, and this divides by zero. That's safe, since the float is then
// infinite or NaN, which `with_distance` takes for the longest or the shortest leg. Like any other,
// that leg is only suggested if it closes the loop.
fn roomiest_distance(along: F64, others: Length, tolerance: Tolerance) -> F64 {
  along + (along + F64(others.units)) / F64(tolerance * tolerance - 1)
}

// The distance that leaves the least miss, unless only a longer one closes the loop. That can be so
// at a very loose tolerance, since a longer loop may miss by more.
fn with_best_distance(leg: Leg, gap: Point, others: Length, tolerance: Tolerance) -> Leg {
  // The gap reaches `ahead / scale` thousandths along the leg. That's rounded in whole numbers,
  // since a float could put it on the wrong side of a half.
  step = direction(leg.bearing)
  (ahead, scale) = (gap.dot(step), step.squared_length())
  rounded = ahead.div_round(scale, :half_even) else panic("no direction is zero")
  nearest = with_distance(leg, F64(rounded))
  if closes_with(nearest, gap, others, tolerance) { return nearest }

  longer = with_distance(leg, roomiest_distance(F64(ahead) / F64(scale), others, tolerance))
  if closes_with(longer, gap, others, tolerance) { longer } else { nearest }
}

fn with_best_bearing(leg: Leg, gap: Point) -> Leg {
  seconds = F64(gap.east).atan2(F64(gap.north)).to_degrees() * 3600.0
  rounded = seconds.round().to_int() else panic("an angle is at most half a turn")
  Leg { ..leg, bearing: Bearing.of_azimuth(rounded.floor_mod(full_turn)) }
}

fn candidates(legs: Legs, tolerance: Tolerance) -> List<Suspect> {
  (end, length) = (end_of(legs), perimeter(legs))
  var found = List<Suspect>()
  for at, leg in legs {
    (gap, others) = (offset(leg).minus(end), length - leg.length())
    for reading in Reading.all {
      corrected = match reading {
        :distance => with_best_distance(leg, gap, others, tolerance)
        :bearing => with_best_bearing(leg, gap)
      }

      if corrected == leg { continue }
      found.push(Suspect {
        leg: at + 1,
        reading,
        best_fit: corrected.chord(),
        miss: miss_of(offset(corrected).minus(gap)),
        would_close: closes_with(corrected, gap, others, tolerance),
      })
    }
  }

  found
}

// Returns every single reading whose correction would close the loop, best first. If there is none,
// it returns the one that comes nearest, though there's then likely more than one blunder.
pub fn suspects(legs: Legs, tolerance: Tolerance) -> List<Suspect> {
  ranked = candidates(legs, tolerance).sorted_by(suspect => suspect.miss)
  closing = ranked.filter(suspect => suspect.would_close)
  if closing.is_empty() { ranked.first_items(1) } else { closing }
}
