// Lists the differences between a description and the measurements.
part proofs/comparison

import json { Json }
import ./area { Area, Figure, StatedArea }
import ./leg { Leg, max_legs }

pub type Kind =
  | bearing
  | distance
  | bearing_and_distance
  | omitted_leg
  | extra_course
  | curve
  | area

// Differences, legs and courses are each numbered from 1.
pub data Difference is Json {
  number: Int,
  kind: Kind,
  leg: Int? = none,
  measured: Leg? = none,
  course: Int? = none,
  written: Leg? = none,
  measured_area: Figure? = none,
  written_area: Figure? = none,
}

// Returns none if the two go the same way for the same distance, along the same curve if any.
fn mismatch(leg: Leg, course: Leg) -> Kind? {
  if leg.curve != course.curve { :curve } else { chord_mismatch(leg, course) }
}

fn chord_mismatch(leg: Leg, course: Leg) -> Kind? {
  match (leg.bearing.azimuth() == course.bearing.azimuth(), leg.distance == course.distance) {
    (true, true) => none
    (false, true) => :bearing
    (true, false) => :distance
    (false, false) => :bearing_and_distance
  }
}

// One pair that agrees is worth more than any number that share just a reading.
fn likeness(a: Leg, b: Leg) -> Int {
  match chord_mismatch(a, b) {
    none if a.curve == b.curve => max_legs + 1
    some(:bearing_and_distance) => 0
    else => 1
  }
}

// The places in the longer list to leave without a partner, so that the pairs are most alike. That
// keeps an omitted course from making others differ. It only affects how well the differences read.
fn spare_places(longer: [Leg], shorter: [Leg]) -> List<Int> {
  spare = longer.size - shorter.size

  // best[paired][passed] is the most likeness that's left, after pairing and passing so many.
  var best = List.filled(shorter.size + 1, List.filled(spare + 1, 0))
  for paired, other in reverse shorter {
    var most = 0
    for passed in reverse 0..=spare {
      most = max(most, likeness(longer[paired + passed], other) + best[paired + 1][passed])
      best[paired][passed] = most
    }
  }

  var places = List<Int>()
  for at, leg in longer {
    (paired, passed) = (at - places.size, places.size)
    is_paired = shorter.get(paired) is some(other)
      and likeness(leg, other) + best[paired + 1][passed] == best[paired][passed]

    if not is_paired { places.push(at) }
  }

  places
}

// Whether to pass over the first of `these`. Only the list with more left can spare one.
fn is_unpaired(these: [Leg], those: [Leg], is_spare: Bool) -> Bool {
  these.size > those.size and (is_spare or those.is_empty())
}

spec fn agree(leg: Leg, course: Leg) -> Bool {
  leg.bearing.azimuth() == course.bearing.azimuth()
    and leg.distance == course.distance
    and leg.curve == course.curve
}

spec fn all_agree(legs: [Leg], courses: [Leg]) -> Bool {
  legs.size == courses.size and every at in 0..legs.size { agree(legs[at], courses[at]) }
}

// What's left of the legs, once those with the given numbers are crossed out.
spec fn crossed_out(legs: [Leg], numbers: [Int?]) -> [Leg] {
  range_list(0, legs.size).filter(at => not numbers.has(at + 1)).map(at => legs[at])
}

type Source = measured | written

fn Difference.place_in(self, source: Source) -> Int? {
  if source is :measured { @leg } else { @course }
}

// This is ordinary code, so that a stored survey can be tested as it's read.
fn unlisted(legs: [Leg], listed: [Difference], source: Source) -> List<Leg> {
  claim never panics
  claim result == crossed_out(legs, listed.map(it => it.place_in(source)))

  numbers = listed.map(it => it.place_in(source))
  var left = List<Leg>()
  for at, leg in legs {
    invariant left == crossed_out(legs[..at], numbers)

    proof one_more_leg(legs, at, numbers)
    if not numbers.has(at + 1) { left.push(leg) }
  }

  left
}

spec fn quotes(legs: [Leg], number: Int?, shown: Leg?) -> Bool {
  if number is some(n) { 1 <= n <= legs.size and shown == legs[n - 1] } else { shown is none }
}

// Whether `listed` hides nothing. It doesn't say which course should be paired with which leg, so a
// better pairing would leave it true of the old records.
pub spec fn accounts_for(listed: [Difference], legs: [Leg], courses: [Leg]) -> Bool {
  all_agree(unlisted(legs, listed, :measured), unlisted(courses, listed, :written))
    and every at, difference in listed {
      difference.number == at + 1
        and quotes(legs, difference.leg, difference.measured)
        and quotes(courses, difference.course, difference.written)
    }
}

pub fn differences(legs: [Leg], courses: [Leg]) -> List<Difference> {
  claim accounts_for(result, legs, courses)
  claim result.is_empty() == all_agree(legs, courses)

  // If there are as many courses as legs, each is compared with the leg of the same number.
  claim if legs.size == courses.size {
    every at in 0..legs.size {
      agree(legs[at], courses[at]) or result.any(it => it.course == at + 1)
    }
  }

  spare = if legs.size < courses.size {
    spare_places(courses, legs)
  } else {
    spare_places(legs, courses)
  }

  var found = List<Difference>(), i = 0, j = 0
  while i < legs.size or j < courses.size {
    // The lemmas at the end of each turn extend this by a leg, a course or both.
    invariant accounts_for(found, legs[..i], courses[..j])
    invariant if legs.size == courses.size { i == j }
    invariant if found.is_empty() {
      i == j and every at in 0..i { agree(legs[at], courses[at]) }
    }

    invariant if legs.size == courses.size {
      every at in 0..i {
        agree(legs[at], courses[at]) or found.any(it => it.course == at + 1)
      }
    }

    number = found.size + 1
    spec (done, done_legs, done_courses) = (found, i, j)
    if is_unpaired(legs[i..], courses[j..], spare.has(i)) {
      found.push(Difference { number, kind: :omitted_leg, leg: i + 1, measured: legs[i] })
      i += 1
    } else if is_unpaired(courses[j..], legs[i..], spare.has(j)) {
      found.push(Difference { number, kind: :extra_course, course: j + 1, written: courses[j] })
      j += 1
    } else {
      (measured, written) = (legs[i], courses[j])
      if mismatch(measured, written) is some(kind) {
        found.push(Difference { number, kind, leg: i + 1, measured, course: j + 1, written })
      }

      i += 1
      j += 1
    }

    proof if found.size > done.size {
      listing_one_more(done, found, legs, done_legs, i, courses, done_courses, j)
    } else {
      passing_a_pair(done, legs, done_legs, courses, done_courses)
    }
  }

  found
}

// The differences of the courses, and then of the stated area, if that isn't the measured one.
pub fn all_differences(
  legs: [Leg],
  measured: Area,
  courses: [Leg],
  stated: StatedArea?,
) -> List<Difference> {
  claim accounts_for(result, legs, courses)

  spec count = differences(legs, courses).size
  claim result.size >= count and result[..count] == differences(legs, courses)
  claim if measured >= 0 {
    if stated is some(area) and not area.rounds_to(measured, area.figure) {
      result.size == count + 1
        and result[count].kind is :area
        and result[count].written_area == area.figure
        and result[count].measured_area is some(figure)
        and area.rounds_to(measured, figure)
    } else {
      result.size == count
    }
  }

  listed = differences(legs, courses)
  written = stated else return listed
  (measured_area, written_area) = (written.figure_for(measured), written.figure)
  if measured_area == written_area { return listed }

  all = listed + [Difference { number: listed.size + 1, kind: :area, measured_area, written_area }]
  proof listing_one_more(
    differences(legs, courses),
    all,
    legs,
    legs.size,
    legs.size,
    courses,
    courses.size,
    courses.size,
  )
  all
}
