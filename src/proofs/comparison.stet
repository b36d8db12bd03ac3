// Lemmas for the proof that the differences account for every leg and course.
part of comparison

proof fn crossing_out_a_later_leg(legs: [Leg], numbers: [Int?], number: Int?) {
  require if number is some(n) { n > legs.size }
  claim crossed_out(legs, numbers + [number]) == crossed_out(legs, numbers)

  if not legs.is_empty() {
    crossing_out_a_later_leg(legs[..legs.size - 1], numbers, number)
    one_more_leg(legs, legs.size - 1, numbers)
  }
}

proof fn one_more_leg(legs: [Leg], at: Int, numbers: [Int?]) {
  require 0 <= at < legs.size
  claim crossed_out(legs[..at + 1], numbers)
    == crossed_out(legs[..at], numbers) + if numbers.has(at + 1) { [] } else { [legs[at]] }
}

proof fn passing_a_pair(listed: [Difference], legs: [Leg], i: Int, courses: [Leg], j: Int) {
  require 0 <= i < legs.size, 0 <= j < courses.size, agree(legs[i], courses[j])
  require accounts_for(listed, legs[..i], courses[..j])
  claim accounts_for(listed, legs[..i + 1], courses[..j + 1])

  one_more_leg(legs, i, listed.map(it => it.place_in(:measured)))
  one_more_leg(courses, j, listed.map(it => it.place_in(:written)))
  prove not listed.map(it => it.place_in(:measured)).has(i + 1)
  prove not listed.map(it => it.place_in(:written)).has(j + 1)
}

proof fn listing_one_more(
  listed: [Difference],
  longer: [Difference],
  legs: [Leg],
  i: Int,
  next_i: Int,
  courses: [Leg],
  j: Int,
  next_j: Int,
) {
  require longer.size == listed.size + 1, longer[..listed.size] == listed

  spec next = longer[listed.size]

  require 0 <= i <= next_i <= legs.size, 0 <= j <= next_j <= courses.size
  require accounts_for(listed, legs[..i], courses[..j]), next.number == listed.size + 1
  require if next.leg is some(n) { n == next_i == i + 1 } else { next_i == i }
  require if next.course is some(n) { n == next_j == j + 1 } else { next_j == j }
  require quotes(legs, next.leg, next.measured), quotes(courses, next.course, next.written)

  claim accounts_for(longer, legs[..next_i], courses[..next_j])

  (leg_numbers, course_numbers) =
    (listed.map(it => it.place_in(:measured)), listed.map(it => it.place_in(:written)))
  prove longer.map(it => it.place_in(:measured)) == leg_numbers + [next.leg]
  prove longer.map(it => it.place_in(:written)) == course_numbers + [next.course]
  crossing_out_a_later_leg(legs[..i], leg_numbers, next.leg)
  crossing_out_a_later_leg(courses[..j], course_numbers, next.course)
  if next_i > i { one_more_leg(legs, i, leg_numbers + [next.leg]) }
  if next_j > j { one_more_leg(courses, j, course_numbers + [next.course]) }
}
