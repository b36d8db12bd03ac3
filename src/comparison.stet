// Lists the differences between a description's courses and the measured legs.
import json { Json }
import ./leg { Leg }

pub type Kind = bearing | distance | bearing_and_distance | omitted_leg | extra_course

// Differences, legs and courses are each numbered from 1.
pub data Difference is Json {
  number: Int,
  kind: Kind,
  leg: Int? = none,
  measured: Leg? = none,
  course: Int? = none,
  written: Leg? = none,
}

// Returns none if the two go the same way for the same distance.
fn mismatch(leg: Leg, course: Leg) -> Kind? {
  match (leg.bearing.azimuth() == course.bearing.azimuth(), leg.distance == course.distance) {
    (true, true) => none
    (false, true) => :bearing
    (true, false) => :distance
    (false, false) => :bearing_and_distance
  }
}

// How many of the two readings agree.
fn likeness(a: Leg, b: Leg) -> Int {
  match mismatch(a, b) {
    none => 2
    some(:bearing_and_distance) => 0
    else => 1
  }
}

// Whether the first of `these` has no partner in `those`. Passing over it keeps one omitted course
// from making all the later ones differ. This only affects how well the differences read.
fn is_unpaired(these: [Leg], those: [Leg]) -> Bool {
  if these.size <= those.size { return false }
  other = those.first() else return true
  here = likeness(these[0], other)
  here == 0 or these[1..=these.size - those.size].any(later => likeness(later, other) > here)
}

pub fn differences(legs: [Leg], courses: [Leg]) -> List<Difference> {
  var found = List<Difference>(), i = 0, j = 0
  while i < legs.size or j < courses.size {
    number = found.size + 1
    if is_unpaired(legs[i..], courses[j..]) {
      found.push(Difference { number, kind: :omitted_leg, leg: i + 1, measured: legs[i] })
      i += 1
    } else if is_unpaired(courses[j..], legs[i..]) {
      found.push(Difference { number, kind: :extra_course, course: j + 1, written: courses[j] })
      j += 1
    } else {
      (measured, written) = (legs[i], courses[j])
      if mismatch(measured, written) is some(kind) {
        found.push(Difference { number, kind, leg: i + 1, measured, course: j + 1, written })
      }

      i += 1
      j += 1
    }
  }

  found
}
