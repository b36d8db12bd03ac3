import ./loops { loop_of, written }

const triangle = """
  Beginning at an iron pin, N 10°00'00" E 20 feet from the section corner;
  thence N 00°00'00" E, 1,000.00 feet to a 1/2" rod at the north end of a fence;
  THENCE South 45 degrees 00 minutes 00 seconds East, a distance of 1414.214 feet;
  thence S 90-00-00 W 1000 feet, to the Point of
  Beginning.
  """

// The problem with the triangle, once `part` of it is written as `slip`.
fn problem_with(part: Str, slip: Str) -> (Problem, Int?)? {
  expect triangle.contains(part)
  _ = parse(triangle.replace_first(part, slip), :feet) catch e { return (e.problem, e.course) }
  none
}

test "the set phrases are read as courses" {
  expect parse(triangle, :feet) == loop_of("N 1000, S 45-0-0 E 1414.214, W 1000")
  expect parse(triangle.replace("feet", "metres"), :meters) == parse(triangle, :feet)
}

test "a slip is reported with its course" {
  expect problem_with("Beginning at", "Starting at") == (:beginning, none)
  expect problem_with("THENCE", "then") == (:thence, 2)
  expect problem_with("00 minutes", "61 minutes") == (:bearing, 2)
  expect problem_with("1000 feet", "1000 meters") == (:unit, 3)
  expect problem_with("1414.214 feet", "1414.214 feet more or less") == (:monument, 2)
  expect problem_with("a fence", "the point of\nbeginning") == (:early_end, 1)
  expect problem_with("the Point", "a stone near the Point") == (:no_end, 3)
  expect problem_with("Beginning.", "Beginning, less the east half.") == (:no_end, 3)
  expect problem_with("fence", "fen\u{202e}ce") == (:hidden_character, none)
}

test "a distance that could be misread is refused" {
  slip = each("1000,5", "10,00.00", "1.000,00", "1000.0001", "0", "-5", "1000001", ",", "1..0", "")
  expect problem_with("1,000.00", slip) == (:distance, 1)
}

test "a course can't hide in a monument" {
  expect problem_with("corner;", "corner") == (:beginning, none)
  expect problem_with("fence;", "fence") == (:monument, 1)
  expect problem_with("fence;", "fence, and on N 5-0-0 E 20 feet;") == (:monument, 1)
}

test "a description has 3 to 1,000 courses" {
  legs = List.filled(1_001, loop_of("N 1, N 1, N 1")[0])
  expect parse(written(legs[..1_000]), :feet).size == 1_000
  expect parse(written(legs), :feet) fails Unreadable { problem: :size, .. }
  expect parse(written(legs[..2]), :feet) fails Unreadable { problem: :size, .. }
  expect parse("Beginning at a pin", :feet) fails Unreadable { problem: :size, .. }
}

test "any loop that's written out reads back the same" (drawn: List<Leg>) {
  legs = Legs.of(loop_of("N 3, E 4, S 5") + drawn) else return
  expect parse(written(legs), :feet) == legs
}

test "no damage to a description makes the reader panic" (at: u8, cut: u8, junk: Text) {
  damaged = "{triangle.first_bytes(at)}{junk}{triangle.last_bytes(cut)}"
  _ = parse(damaged, :feet) catch _ { return }
}
