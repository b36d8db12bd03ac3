// Reads a boundary description, which is written in set phrases:
//
//     Beginning at an iron pin;
//     thence N 00°00'00" E, 100.00 feet to a stone;
//     thence South 45 degrees 00 minutes 00 seconds East, a distance of 141.42 feet;
//     thence along a curve to the right having a radius of 25 feet, an arc length of 39.27 feet,
//       and a chord of S 45-00-00 W, 35.355 feet;
//     thence S 90-00-00 W 100 feet to the point of beginning, containing 0.2 acres, more or less.
import unicode
import ./area { AreaUnit, Figure, Places, StatedArea }
import ./bearing
import ./leg { Curve, Distance, Leg, Legs, Length, Unit, is_allowed_angle }
import ./legibility { is_hidden }
import ./scanner { Scanner }

pub table Problem  | advice: Literal {
  hidden_character | "it has an invisible character, or one that changes how text is shown"
  beginning        | "it must open with 'Beginning at', a monument and a semicolon"
  thence           | "it must start with 'thence'"
  bearing          | "it needs a bearing in whole seconds, such as N 45-30-15 E"
  distance         | "it needs a distance above 0 and up to 1,000,000, to at most three places"
  unit             | "its distance must be in the survey's unit"
  curve            | "a curve needs its turn, radius, arc length and chord, in the set phrases"
  angle            | "its curve must turn through at most 330 degrees"
  chord            | "its chord must be within 0.02 of what its radius and arc length give"
  monument         | "only 'to' and a monument, with no bearing or 'thence', may follow the unit"
  early_end        | "only the last course may mention the point of beginning"
  no_end           | "the last course must end with 'to the point of beginning'"
  area             | "its area must be a number above 0, to at most four places"
  area_unit        | "its area must be in square feet or acres, or for meters, square meters or hectares"
  after_area       | "only 'more or less' may follow its area"
  size             | "it must have 3 to 1,000 courses, at most 1,000,000 long in all"
}

// Courses are numbered from 1. There's no number if the problem isn't in a course.
pub data Unreadable { problem: Problem, course: Int? = none }

const ending = "point of beginning"

// What a description says.
pub data Boundary { courses: Legs, area: StatedArea? }

pub fn parse(text: Str, unit: Unit) -> Boundary {
  // A reader would see "thence" in a word that has one of these inside it, and the parser wouldn't.
  if text.chars.any(c => is_hidden(c)) { fail Unreadable { problem: :hidden_character } }

  clauses = text.split(';').list()
  if not is_opening(clauses[0]) { fail Unreadable { problem: :beginning } }

  var courses = List<Leg>(), stated: StatedArea? = none
  for course in 1..clauses.size {
    var scanner = Scanner(clauses[course])
    is_last = course == clauses.size - 1
    leg = parse_course(edit scanner, unit, is_last) catch problem {
      fail Unreadable { problem, course }
    }

    courses.push(leg)
    if is_last and scanner.rest is not ("" | ".") {
      _ = scanner.accept_any([",", "."])
      if not scanner.accept("containing") { fail Unreadable { problem: :no_end, course } }
      stated = parse_area(edit scanner, unit) catch problem { fail Unreadable { problem } }
    }
  }

  Boundary { courses: Legs.of(courses) else fail Unreadable { problem: :size }, area: stated }
}

// The first monument may be tied to another by a bearing, which is no part of the boundary.
fn is_opening(clause: Str) -> Bool {
  var scanner = Scanner(clause)
  scanner.accept("beginning at") and not scanner.is_done() and not mentions(scanner.rest, "thence")
}

// In the last course, it stops after the point of beginning.
fn parse_course(edit scanner: Scanner, unit: Unit, is_last: Bool) -> Leg {
  if not scanner.accept("thence") { fail Problem.thence }
  curve = if scanner.accept("along a curve") { parse_curve(edit scanner, unit) } else { none }
  direction = bearing.scan(edit scanner) else fail Problem.bearing
  _ = scanner.accept(",")
  _ = scanner.accept("a distance of")
  leg = Leg { bearing: direction, distance: parse_length(edit scanner, unit), curve }
  if not leg.has_fitting_chord() { fail Problem.chord }

  if is_last {
    if not scanner.accept("to the {ending}") { fail Problem.no_end }
  } else if not scanner.is_done() {
    if not scanner.accept("to") or not is_monument(scanner.rest) { fail Problem.monument }
    if mentions(scanner.rest, ending) { fail Problem.early_end }
  }

  leg
}

// Reads from after "along a curve" up to the chord's bearing.
fn parse_curve(edit scanner: Scanner, unit: Unit) -> Curve {
  is_left = scanner.accept("to the left")
  if not is_left and not scanner.accept("to the right") { fail Problem.curve }
  if not scanner.accept("having a radius of") { fail Problem.curve }
  radius = parse_length(edit scanner, unit)
  if not scanner.accept("an arc length of") { fail Problem.curve }
  arc = parse_length(edit scanner, unit)
  if not scanner.accept("and a chord of") { fail Problem.curve }

  if not is_allowed_angle(radius, arc) { fail Problem.angle }
  Curve { turn: if is_left { :left } else { :right }, radius, arc }
}

// Reads a distance, its unit and any comma after them.
fn parse_length(edit scanner: Scanner, unit: Unit) -> Distance {
  distance = scan_distance(edit scanner) else fail Problem.distance
  if not scan_unit(edit scanner, unit) { fail Problem.unit }
  _ = scanner.accept(",")
  distance
}

const number_characters = ascii_set("0123456789,.")

fn scan_distance(edit scanner: Scanner) -> Distance? {
  plain = try without_commas(scanner.run_of(number_characters))
  Distance.of(try Length.read(plain))
}

// Commas have to separate thousands, so that 100,5 isn't taken for 1005, or 0,500 for 500.
fn without_commas(written: Str) -> Text? {
  plain = written.replace(",", "")
  is_grouped = written == plain.with_commas() and not written.starts_with("0")
  if written == plain or is_grouped { plain } else { none }
}

fn scan_unit(edit scanner: Scanner, unit: Unit) -> Bool {
  match unit {
    :feet => scanner.accept_any(["feet", "foot"])
    :meters => scanner.accept_any(["meters", "meter", "metres", "metre"])
  }
}

// Reads from after "containing" to the end of the description.
fn parse_area(edit scanner: Scanner, unit: Unit) -> StatedArea {
  plain = without_commas(scanner.run_of(number_characters)) else fail Problem.area
  figure = Figure.read(plain) else fail Problem.area
  places = Places.of(plain.cut('.').1?.size else 0) else fail Problem.area
  if figure <= 0 { fail Problem.area }

  area_unit = scan_area_unit(edit scanner, unit) else fail Problem.area_unit
  _ = scanner.accept(",")
  _ = scanner.accept("more or less")
  _ = scanner.accept(".")
  if not scanner.is_done() { fail Problem.after_area }
  StatedArea { figure, places, unit: area_unit }
}

fn scan_area_unit(edit scanner: Scanner, unit: Unit) -> AreaUnit? {
  if scanner.accept("square") {
    if not scan_unit(edit scanner, unit) { return none }
    return if unit is :feet { :square_feet } else { :square_meters }
  }

  match unit {
    :feet => if scanner.accept_any(["acres", "acre"]) { :acres } else { none }
    :meters => if scanner.accept_any(["hectares", "hectare"]) { :hectares } else { none }
  }
}

// A monument is in the drafter's own words. A missing semicolon mustn't hide a course among them,
// where a reader would follow it and the comparison wouldn't.
fn is_monument(words: Str) -> Bool {
  not words.is_empty()
    and not mentions(words, "thence")
    and not occurs(words, scanner => looks_like_bearing(edit scanner))
}

const figures = ascii_set("0123456789,./")
const number_ends = ascii_set(",./")
const letters = ascii_set_where(c => c.is_letter())

const angle_words: List<Str> =
  "o d deg degs degree degrees min mins minute minutes sec secs second seconds".words().list()

// An angle may have these between its numbers, but so may a list of lengths or of fractions.
const neutral_marks = ",./&()'’′\"”\u{2033}"
const neutral_words: List<Str> = ["m", "s", "and"]

// Whether north or south comes next, then an angle in figures, and then east or west. It takes any
// marks, since a reader would also follow N 5˚30‘ E or N-5-30-E. What it lets by is a part of a
// section, as in "N 1/2, E 1/4", and a length that's set apart, as in "0.2' N, 0.3' E".
fn looks_like_bearing(edit scanner: Scanner) -> Bool {
  if not scanner.accept_any(["north", "n", "south", "s"]) { return false }
  is_set_apart = skip_marks(edit scanner, usual: ".")

  var is_angle = false, numbers = 0
  for part in 0..4 {  // degrees, minutes, seconds and a fraction
    run = scanner.run_of(figures)
    if run.is_empty() { return false }

    number = run.trim_chars(number_ends)
    if number.count("/") != 1 {
      numbers += 1
      is_length = without_commas(number)?.to_float() is not none and (part > 0 or is_set_apart)
      if not is_length or numbers == 3 { is_angle = true }
    }

    for _ in 0..3 {  // as in "degrees and"
      if skip_marks(edit scanner, usual: neutral_marks) { is_angle = true }
      word = scanner.run_of(letters).lower_ascii()
      if word.is_empty() { break }
      if word is "east" | "e" | "west" | "w" { return is_angle }
      if word is "se" | "sw" { return numbers == 3 }  // as in N05d30m00sE
      if neutral_words.has(word) { continue }
      if not angle_words.has(word) { return false }
      is_angle = true
    }
  }

  false
}

// Moves on to the next word or number. Returns whether it passed a mark that isn't a usual one.
fn skip_marks(edit scanner: Scanner, usual: Str) -> Bool {
  scanner.skip_where(c => usual.chars.has(c))
  left = scanner.rest.size
  scanner.skip_where(c => is_mark(c))
  scanner.rest.size < left
}

// Unicode counts º and some primes as letters.
fn is_mark(c: Char) -> Bool {
  if not unicode.is_letter(c) { return not c.is_digit() }
  c == 'º' or unicode.category(c) is :modifier_letter
}

fn mentions(text: Str, phrase: Str) -> Bool { occurs(text, scanner => scanner.accept(phrase)) }

// Whether `is_found` succeeds at the start of any word.
fn occurs(text: Str, is_found: fn(edit Scanner) -> Bool) -> Bool {
  for at, byte in text.bytes {
    if not byte.is_letter() or (at > 0 and text[at - 1].is_letter()) { continue }
    var scanner = Scanner(text[at..])
    if is_found(edit scanner) { return true }
  }

  false
}
