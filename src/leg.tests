import ./loops { leg_of, loop_of }

test "a chord is within 0.02 of what its radius and arc give" {
  expect leg_of("E {each("35.336", "35.375")} (left 25 39.27)").has_fitting_chord()
  expect not leg_of("E {each("35.335", "35.376")} (left 25 39.27)").has_fitting_chord()
}

test "the flattest curve's chord may be a full 0.02 short of its arc" {
  for thousandths in 21..1_000 {
    arc = Length.units(thousandths)
    expect leg_of("E {arc - 0.02} (left 1000000 {arc})").has_fitting_chord()
  }
}

test is_allowed_angle {
  100, 575.958     => true
  100, 575.959     => false
  1_000_000, 0.001 => true
  0.001, 1_000_000 => false
}

test "the limit on a loop's length counts its arcs" {
  legs = loop_of("N 1, E 239388.858 (right 200000 999998), S 1")
  expect perimeter(legs) == 1_000_000
  expect Legs.of(legs + [leg_of("W 0.001")]) is none
}

// These would end too far away for a Point.
test "long chords can't get past that limit on short arcs" {
  expect Legs.of(List.filled(10, leg_of("S 1000000 (left 0.001 0.001)"))) is none
  expect Legs.of(List.filled(10, leg_of("S 10.019 (left 1000000 10)"))) is not none
}
