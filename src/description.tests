import ./loops { corner_lot, loop_of, scrap, written }

const triangle = """
  Beginning at an iron pin, N 10°00'00" E 20 feet from the section corner;
  thence N 00°00'00" E, 1,000.00 feet to a 1/2" rod at the north end of a fence;
  THENCE South 45 degrees 00 minutes 00 seconds East, a distance of 1414.214 feet;
  thence S 90-00-00 W 1000 feet, to the Point of
  Beginning.
  """

const rounded = """
  Beginning at a pin; thence N 0-0-0 E 100 feet;
  thence along a curve to the right having a radius of 25 feet, an arc length of 39.27 feet,
  and a chord of N 45-00-00 E, 35.355 feet, to a stone;
  thence N 90-0-0 E 75 feet; thence S 0-0-0 W 125 feet;
  thence S 90-0-0 W 100 feet to the point of beginning, containing 0.284 acres, more or less.
  """

// The problem with the text, once `part` of it is written as `slip`.
pub fn problem_with(part: Str, slip: Str, text: Str = triangle) -> (Problem, Int?)? {
  expect text.contains(part)
  _ = parse(text.replace_first(part, slip), :feet) catch e { return (e.problem, e.course) }
  none
}

test "the set phrases are read as courses" {
  expect parse(triangle, :feet).courses == loop_of("N 1000, S 45-0-0 E 1414.214, W 1000")
  expect parse(triangle.replace("feet", "metres"), :meters) == parse(triangle, :feet)
}

test "a slip is reported with its course" {
  expect problem_with("Beginning at", "Starting at") == (:beginning, none)
  expect problem_with("THENCE", "then") == (:thence, 2)
  expect problem_with("00 minutes", "61 minutes") == (:bearing, 2)
  expect problem_with("1000 feet", "1000 meters") == (:unit, 3)
  expect problem_with("1414.214 feet", "1414.214 feet more or less") == (:monument, 2)
  expect problem_with("a fence", "the point of\nbeginning") == (:early_end, 1)
  expect problem_with("the Point", "a stone near the Point") == (:no_end, 3)
  expect problem_with("Beginning.", "Beginning, less the east half.") == (:no_end, 3)
  expect problem_with("fence", "fen\u{202e}ce") == (:hidden_character, none)
}

test "a curve is read in any case, with or without its commas" {
  text: Text = each(rounded, rounded.replace(",", ""), rounded.upper_ascii())
  expect parse(text, :feet).courses == loop_of(corner_lot)
  expect problem_with("35.355", "a distance of 35.355", rounded) is none
}

test "the last course may be a curve" {
  expect parse(written(loop_of(scrap)), :feet).courses == loop_of(scrap)
}

test "a slip in a curve is reported with its course" {
  expect problem_with(each("right", "having", "length", "and"), "", rounded) == (:curve, 2)
  expect problem_with("25 feet", "25 meters", rounded) == (:unit, 2)
  expect problem_with("39.27 feet,", "39.27", rounded) == (:unit, 2)
  expect problem_with("25 feet", "0 feet", rounded) == (:distance, 2)
  expect problem_with("39.27", "39.2701", rounded) == (:distance, 2)
  expect problem_with("39.27", "39.37", rounded) == (:chord, 2)
  expect problem_with("39.27", "144", rounded) == (:angle, 2)
  expect problem_with("feet;\nthence along", "feet to a pin and along", rounded) == (:monument, 1)
}

// The area in a description that has these words after its last "point of beginning".
fn area_in(words: Str, unit: Unit) -> (Figure, Int, AreaUnit)? {
  text = triangle.replace("feet", unit.name).trim_suffix(".") + words
  parse(text, unit).area.map(stated => (stated.figure, Int(stated.places), stated.unit))
}

test area_in {
  "", :feet                                        => none
  " .\n", :feet                                    => none
  ", containing 0.284 acres, more or less.", :feet => (0.284, 3, :acres)
  " containing 0.2840 acres more or less", :feet   => (0.284, 4, :acres)
  ". Containing 12,366 square feet", :feet         => (12_366, 0, :square_feet)
  ".\nCONTAINING 1 ACRE.", :feet                   => (1, 0, :acres)
  " containing 1.0 square foot,", :feet            => (1, 1, :square_feet)
  " containing 62,500,000,000.25 square feet", :feet => (62_500_000_000.25, 2, :square_feet)
  " containing 1.25 hectares", :meters             => (1.25, 2, :hectares)
  " containing .5 hectare", :meters                => (0.5, 1, :hectares)
  " containing 1,234.5678 square metres", :meters  => (1_234.5678, 4, :square_meters)
  " containing 1 square meter", :meters            => (1, 0, :square_meters)
}

test "an area that could be misread is refused" {
  slip = each(
    "0",
    "0.0000",
    "-1",
    "0.28401",
    "0.28400",
    "1,25",
    "0,284",
    "1.2.3",
    ".",
    "",
    "two",
    "99999999999999999999",
  )
  expect area_in(" containing {slip} acres", :feet) fails Unreadable { problem: :area, .. }
}

test "an area is in the survey's own kind of unit" {
  for slip in ["hectares", "square meters", "feet", "square", "square acres", "acreage", ""] {
    expect area_in(" containing 1 {slip}", :feet) fails Unreadable { problem: :area_unit, .. }
  }

  for slip in ["acres", "square feet"] {
    expect area_in(" containing 1 {slip}", :meters) fails Unreadable { problem: :area_unit, .. }
  }
}

test "nothing but one area follows the point of beginning" {
  for slip in [" or 2 acres", ", containing 2 acres", " more", ". more or less", ".."] {
    expect area_in(" containing 1 acre{slip}", :feet) fails Unreadable { problem: :after_area, .. }
  }

  for slip in [",", "..", ",. containing 1 acre", " and containing 1 acre", ", more or less"] {
    expect area_in(slip, :feet) fails Unreadable { problem: :no_end, .. }
  }

  expect area_in("; containing 1 acre", :feet) fails Unreadable { problem: :early_end, .. }
}

test "a distance that could be misread is refused" {
  slip = each("1000,5", "10,00.00", "1.000,00", "1000.0001", "0", "-5", "1000001", ",", "1..0", "")
  expect problem_with("1,000.00", slip) == (:distance, 1)
}

test "a decimal comma after a zero isn't taken to separate thousands" {
  expect problem_with("1,000.00", "0,500") == (:distance, 1)
}

test "a distance with commas is read only as the number that's printed that way" {
  for count in 1..=8 {
    for n in 0..3.pow(count) {
      typed = n.to_radix(3, count).replace("2", ",")
      var scanner = Scanner(typed)
      if typed.contains(",") and scan_distance(edit scanner) is some(distance) {
        expect (distance.units / 1_000).with_commas() == typed
      }
    }
  }
}

test "a description has 3 to 1,000 courses" {
  legs = List.filled(1_001, loop_of("N 1, N 1, N 1")[0])
  expect parse(written(legs[..1_000]), :feet).courses.size == 1_000
  expect parse(written(legs), :feet) fails Unreadable { problem: :size, .. }
  expect parse(written(legs[..2]), :feet) fails Unreadable { problem: :size, .. }
  expect parse("Beginning at a pin", :feet) fails Unreadable { problem: :size, .. }
}

test "any loop that's written out reads back the same, if its chords fit" (drawn: List<Leg>) {
  legs = Legs.of(loop_of("N 3, E 4, S 5") + drawn) else return
  if legs.all(leg => leg.has_fitting_chord()) {
    expect parse(written(legs), :feet).courses == legs
  } else {
    expect parse(written(legs), :feet) fails Unreadable { problem: :chord, .. }
  }

  chords = legs.map(leg => leg.chord())
  if Legs.of(chords) is not none { expect parse(written(chords), :feet).courses == chords }
}

test "no damage to a description makes the reader panic" (at: u8, cut: u8, junk: Text) {
  text = each(triangle, rounded)
  damaged = "{text.first_bytes(at)}{junk}{text.last_bytes(cut)}"
  _ = parse(damaged, :feet) catch _ { return }
}
