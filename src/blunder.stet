// Suggests which leg of a loop that misses may hold a blunder.
//
// It tries each leg in turn as the only wrong one. A wrong distance leaves a miss that's parallel
// to its leg, and a wrong bearing leaves a gap that's as long as its leg. These are hints on what
// to measure again. Parallel legs explain a miss equally well, so there are often several.
import json { Json }
import ./bearing { Bearing, full_turn }
import ./closure { Miss, Tolerance, is_within, miss_of }
import ./leg { Distance, Leg, Legs, Length, perimeter }
import ./plane { Point, direction, end_of, offset }

pub type Reading = distance | bearing

pub data Suspect is Json {
  leg: Int,           // Numbered from 1.
  reading: Reading,   // The one that may be wrong.
  best_fit: Leg,      // The chord with that reading changed to close the loop as well as it can.
  miss: Miss,         // What the loop would then miss by.
  would_close: Bool,  // Whether that's within tolerance.
}

// Returns none if the leg would have to run backward.
fn with_best_distance(leg: Leg, gap: Point) -> Leg? {
  step = direction(leg.bearing)
  thousandths =
    gap.dot(step).div_round(step.squared_length(), :half_even) else panic("no direction is zero")
  Leg { ..leg, distance: try Distance.of(Length.units(Int(thousandths))) }
}

fn with_best_bearing(leg: Leg, gap: Point) -> Leg {
  seconds = F64(gap.east).atan2(F64(gap.north)).to_degrees() * 3600.0
  rounded = seconds.round().to_int() else panic("an angle is at most half a turn")
  Leg { ..leg, bearing: Bearing.of_azimuth(rounded.floor_mod(full_turn)) }
}

fn candidates(legs: Legs, tolerance: Tolerance) -> List<Suspect> {
  (end, length) = (end_of(legs), perimeter(legs))
  var found = List<Suspect>()
  for at, leg in legs {
    chord = leg.chord()
    gap = offset(chord).minus(end)  // what the other legs leave for this one to span
    for reading in Reading.all {
      best_fit = match reading {
        :distance => with_best_distance(chord, gap) else continue
        :bearing => with_best_bearing(chord, gap)
      }

      if best_fit == chord { continue }
      new_end = offset(best_fit).minus(gap)
      corrected = Leg { ..best_fit, curve: leg.curve }
      would_close = is_within(new_end, length - leg.length() + corrected.length(), tolerance)
      found.push(Suspect { leg: at + 1, reading, best_fit, miss: miss_of(new_end), would_close })
    }
  }

  found
}

// Returns every single reading whose correction would close the loop, best first. If there is none,
// it returns the one that comes nearest, though there's then likely more than one blunder.
pub fn suspects(legs: Legs, tolerance: Tolerance) -> List<Suspect> {
  ranked = candidates(legs, tolerance).sorted_by(suspect => suspect.miss)
  closing = ranked.filter(suspect => suspect.would_close)
  if closing.is_empty() { ranked.first_items(1) } else { closing }
}
