// Reads a boundary description, which is written in set phrases:
//
//     Beginning at an iron pin;
//     thence N 00°00'00" E, 100.00 feet to a stone;
//     thence South 45 degrees 00 minutes 00 seconds East, a distance of 141.42 feet;
//     thence along a curve to the right having a radius of 25 feet, an arc length of 39.27 feet,
//       and a chord of S 45-00-00 W, 35.355 feet;
//     thence S 90-00-00 W 100 feet to the point of beginning, containing 0.2 acres, more or less.
import unicode
import ./area { AreaUnit, Figure, Places, StatedArea }
import ./bearing
import ./leg { Curve, Distance, Leg, Legs, Length, Unit, is_allowed_angle }
import ./legibility { is_hidden }
import ./scanner { Scanner }

pub table Problem  | advice: Literal {
  hidden_character | "it has an invisible character, or one that changes how text is shown"
  beginning        | "it must open with 'Beginning at', a monument and a semicolon"
  thence           | "it must start with 'thence'"
  bearing          | "it needs a bearing in whole seconds, such as N 45-30-15 E"
  distance         | "it needs a distance above 0 and up to 1,000,000, to at most three places"
  unit             | "its distance must be in the survey's unit"
  curve            | "a curve needs its turn, radius, arc length and chord, in the set phrases"
  angle            | "its curve must turn through at most 330 degrees"
  chord            | "its chord must be within 0.02 of what its radius and arc length give"
  monument         | "only 'to' and a monument, with no bearing or 'thence', may follow the unit"
  early_end        | "only the last course may mention the point of beginning"
  no_end           | "the last course must end with 'to the point of beginning'"
  area             | "its area must be a number above 0, to at most four places"
  area_unit        | "its area must be in square feet or acres, or for meters, square meters or hectares"
  after_area       | "only 'more or less' may follow its area"
  size             | "it must have 3 to 1,000 courses, at most 1,000,000 long in all"
}

// Courses are numbered from 1. There's no number if the problem isn't in a course.
// `bearing` has the words of a monument that were taken for one.
pub data Unreadable { problem: Problem, course: Int? = none, bearing: Text? = none }

const ending = "point of beginning"

// What a description says.
pub data Boundary { courses: Legs, area: StatedArea? }

pub fn parse(text: Str, unit: Unit) -> Boundary {
  // A reader would see "thence" in a word that has one of these inside it, and the parser wouldn't.
  if text.chars.any(c => is_hidden(c)) { fail Unreadable { problem: :hidden_character } }

  clauses = text.split(';').list()
  if not is_opening(clauses[0]) { fail Unreadable { problem: :beginning } }

  var courses = List<Leg>(), stated: StatedArea? = none
  for course in 1..clauses.size {
    var scanner = Scanner(clauses[course])
    is_last = course == clauses.size - 1
    leg = parse_course(edit scanner, unit, is_last) catch problem {
      fail Unreadable { problem, course }
    }

    courses.push(leg)
    if not is_last and not scanner.is_done() { check_monument(edit scanner, course) }
    if is_last and scanner.rest is not ("" | ".") {
      _ = scanner.accept_any([",", "."])
      if not scanner.accept("containing") { fail Unreadable { problem: :no_end, course } }
      stated = parse_area(edit scanner, unit) catch problem { fail Unreadable { problem } }
    }
  }

  Boundary { courses: Legs.of(courses) else fail Unreadable { problem: :size }, area: stated }
}

// The first monument may be tied to another by a bearing, which is no part of the boundary.
fn is_opening(clause: Str) -> Bool {
  var scanner = Scanner(clause)
  scanner.accept("beginning at") and not scanner.is_done() and not mentions(scanner.rest, "thence")
}

// It stops before any monument, or in the last course, after the point of beginning.
fn parse_course(edit scanner: Scanner, unit: Unit, is_last: Bool) -> Leg {
  if not scanner.accept("thence") { fail Problem.thence }
  curve = if scanner.accept("along a curve") { parse_curve(edit scanner, unit) } else { none }
  direction = bearing.scan(edit scanner) else fail Problem.bearing
  _ = scanner.accept(",")
  _ = scanner.accept("a distance of")
  leg = Leg { bearing: direction, distance: parse_length(edit scanner, unit), curve }
  if not leg.has_fitting_chord() { fail Problem.chord }
  if is_last and not scanner.accept("to the {ending}") { fail Problem.no_end }
  leg
}

// Reads from after "along a curve" up to the chord's bearing.
fn parse_curve(edit scanner: Scanner, unit: Unit) -> Curve {
  is_left = scanner.accept("to the left")
  if not is_left and not scanner.accept("to the right") { fail Problem.curve }
  if not scanner.accept("having a radius of") { fail Problem.curve }
  radius = parse_length(edit scanner, unit)
  if not scanner.accept("an arc length of") { fail Problem.curve }
  arc = parse_length(edit scanner, unit)
  if not scanner.accept("and a chord of") { fail Problem.curve }

  if not is_allowed_angle(radius, arc) { fail Problem.angle }
  Curve { turn: if is_left { :left } else { :right }, radius, arc }
}

// Reads a distance, its unit and any comma after them.
fn parse_length(edit scanner: Scanner, unit: Unit) -> Distance {
  distance = scan_distance(edit scanner) else fail Problem.distance
  if not scan_unit(edit scanner, unit) { fail Problem.unit }
  _ = scanner.accept(",")
  distance
}

const number_characters = ascii_set("0123456789,.")

fn scan_distance(edit scanner: Scanner) -> Distance? {
  plain = try without_commas(scanner.run_of(number_characters))
  Distance.of(try Length.read(plain))
}

// Commas have to separate thousands, so that 100,5 isn't taken for 1005, or 0,500 for 500.
fn without_commas(written: Str) -> Text? {
  plain = written.replace(",", "")
  is_grouped = written == plain.with_commas() and not written.starts_with("0")
  if written == plain or is_grouped { plain } else { none }
}

fn scan_unit(edit scanner: Scanner, unit: Unit) -> Bool {
  match unit {
    :feet => scanner.accept_any(["feet", "foot"])
    :meters => scanner.accept_any(["meters", "meter", "metres", "metre"])
  }
}

// Reads from after "containing" to the end of the description.
fn parse_area(edit scanner: Scanner, unit: Unit) -> StatedArea {
  plain = without_commas(scanner.run_of(number_characters)) else fail Problem.area
  figure = Figure.read(plain) else fail Problem.area
  places = Places.of(plain.cut('.').1?.size else 0) else fail Problem.area
  if figure <= 0 { fail Problem.area }

  area_unit = scan_area_unit(edit scanner, unit) else fail Problem.area_unit
  _ = scanner.accept(",")
  _ = scanner.accept("more or less")
  _ = scanner.accept(".")
  if not scanner.is_done() { fail Problem.after_area }
  StatedArea { figure, places, unit: area_unit }
}

fn scan_area_unit(edit scanner: Scanner, unit: Unit) -> AreaUnit? {
  if scanner.accept("square") {
    if not scan_unit(edit scanner, unit) { return none }
    return if unit is :feet { :square_feet } else { :square_meters }
  }

  match unit {
    :feet => if scanner.accept_any(["acres", "acre"]) { :acres } else { none }
    :meters => if scanner.accept_any(["hectares", "hectare"]) { :hectares } else { none }
  }
}

// A monument is in the drafter's own words. A missing semicolon mustn't hide a course among them,
// where a reader would follow it and the comparison wouldn't.
fn check_monument(edit scanner: Scanner, course: Int) {
  has_monument = scanner.accept("to") and not scanner.is_done()
  words = scanner.rest
  if bearing_in(words) is some(found) {
    fail Unreadable { problem: :monument, course, bearing: found }
  }

  if not has_monument or mentions(words, "thence") {
    fail Unreadable { problem: :monument, course }
  }

  if mentions(words, ending) { fail Unreadable { problem: :early_end, course } }
}

fn bearing_in(words: Str) -> Text? {
  for at in 0..words.size {
    if starts_word(words, at) and bearing_at(words[..at], words[at..]) is some(found) {
      return found
    }
  }

  none
}

const figures = ascii_set("0123456789,./")
const number_ends = ascii_set(",./")
const letters = ascii_set_where(c => c.is_letter())

const degree_signs = "°º˚⁰ᵒ∘◦"
const degree_words: List<Str> = "o d deg degs degree degrees".words().list()

const angle_words: List<Str> =
  degree_words + "min mins minute minutes sec secs second seconds".words().list()

// An angle may have these between its numbers, but so may a list of lengths or of fractions.
const neutral_marks = ",./&()'’′\"”\u{2033}"
const neutral_words: List<Str> = ["m", "s", "and"]

// Whether the word is like Northerly, Northward or Nly, for one of these directions.
fn is_heading(word: Str, directions: [Str]) -> Bool {
  directions.any(direction => {
    word.strip_prefix(direction) is some("erly" | "ward" | "wards" | "wardly")
      or word.strip_prefix(direction.first_bytes(1)) == "ly"
  })
}

// The bearing that `text` starts with: north or south, an angle in figures, and then east or west.
fn bearing_at(before: Str, text: Str) -> Text? {
  var scanner = Scanner(text)
  pole = scanner.run_of(letters).lower_ascii()
  is_pole = pole is "north" | "n" | "south" | "s"
  if not is_pole and not is_heading(pole, ["north", "south"]) { return none }
  starts_with_heading = not is_pole or scanner.accept_any(["'ly", "’ly"])

  _ = scan_marks(edit scanner)
  lead = text[pole.size..text.size - scanner.rest.size]
  angle = try scan_angle(edit scanner)
  found = unicode.trim(text[..text.size - scanner.rest.size])
  parts = angle.parts()
  if angle.has_degrees or parts.sum(part => numbers_in(part).size) >= 3 { return found }
  if starts_with_heading or angle.ends_with_heading { return none }

  // A part of a section, as in "N 1/2, E 1/4", or a length that's set apart, as in "2' N & 3' E".
  is_set_apart = is_fraction(angle.runs[0]) or has_other_mark(lead, usual: ".")
  are_lengths = angle.is_neutral and parts.all(part => value_of(part) is not none)
  if is_set_apart and are_lengths { return none }

  // A road, a coordinate or an offset.
  is_below_1 = lead.ends_with(".") and lead != "."  // as in N .95, and not N.95
  is_over_90 = numbers_in(angle.runs[0]).first() is some(first) and first > 90.0 and not is_below_1
  has_comma = unicode.trim(lead.trim_prefix(".")).starts_with(",")
  ends_word = pole.size == 1 and is_unfinished_word(before)
  if is_over_90 or has_comma or ends_word { none } else { found }
}

// What's written between north or south and east or west.
data Angle {
  runs: List<Text> = [],  // of figures
  has_degrees: Bool = false,
  is_neutral: Bool = true,  // Whether all of its marks and words are.
  ends_with_heading: Bool = false,
}

// Reads figures, and the east or west after them. It takes any marks, since a reader would also
// follow N 5˚30‘ E or N-5-30-E.
fn scan_angle(edit scanner: Scanner) -> Angle? {
  var angle = Angle {}
  for _ in 0..4 {  // degrees, minutes, seconds and a fraction
    run = scanner.run_of(figures)
    if run.is_empty() { return none }
    angle.runs.push(run.trim_chars(number_ends))

    for _ in 0..3 {  // as in "degrees and"
      marks = scan_marks(edit scanner)
      word = scanner.run_of(letters).lower_ascii()
      if marks.chars.any(c => degree_signs.chars.has(c)) or degree_words.has(word) {
        angle.has_degrees = true
      }

      if has_other_mark(marks, usual: neutral_marks) { angle.is_neutral = false }
      if word.is_empty() { break }
      if word is "east" | "e" | "west" | "w" { return angle }
      if word is "se" | "sw" and angle.parts().size == 3 { return angle }  // as in N05d30m00sE
      if is_heading(word, ["east", "west"]) { return Angle { ..angle, ends_with_heading: true } }
      if neutral_words.has(word) { continue }
      if not angle_words.has(word) { return none }
      angle.is_neutral = false
    }
  }

  none
}

// A fraction isn't a part of its own.
fn Angle.parts(self) -> List<Text> { @runs.filter(run => not is_fraction(run)) }

fn is_fraction(run: Str) -> Bool { run.count("/") == 1 }

fn value_of(number: Str) -> F64? { without_commas(number)?.to_float() }

// 1,200.5 is one number, but 45,30,15.5 and 45.30.15 are three.
fn numbers_in(run: Str) -> List<F64> {
  if value_of(run) is some(value) { return [value] }
  run.replace("/", ",").split(',').list().flat_map(piece => {
    if value_of(piece) is some(value) { return [value] }
    piece.split('.').filter_map(digits => value_of(digits))
  })
}

// Whether a letter after this text would only end a word, as in T2N, Andrés, Smith's or U.S. It
// wouldn't in 0.2'N, or in pin.N, where a space has been left out.
fn is_unfinished_word(text: Str) -> Bool {
  (stem, marks) = unicode.split_suffix_where(text, c => ".'’‘ʼ`´".chars.has(c))
  last_letters = unicode.split_suffix_where(stem, c => is_in_word(c)).1
  match marks {
    "" => not last_letters.is_empty() or (stem.bytes.last() is some(byte) and byte.is_digit())
    "." => last_letters.size == 1
    else => not last_letters.is_empty() and not marks.ends_with(".")
  }
}

fn is_in_word(c: Char) -> Bool {
  unicode.category(c) is :uppercase_letter | :lowercase_letter | :nonspacing_mark
}

// Moves on to the next word or number, and returns what it passed.
fn scan_marks(edit scanner: Scanner) -> Text {
  from = scanner.rest
  scanner.skip_where(c => is_mark(c))
  from[..from.size - scanner.rest.size]
}

fn has_other_mark(marks: Str, usual: Str) -> Bool {
  marks.chars.any(c => not c.is_space() and not usual.chars.has(c))
}

// Unicode counts º and some primes as letters.
fn is_mark(c: Char) -> Bool {
  if not unicode.is_letter(c) { return not c.is_digit() }
  c == 'º' or unicode.category(c) is :modifier_letter
}

fn mentions(text: Str, phrase: Str) -> Bool {
  for at in 0..text.size {
    if not starts_word(text, at) { continue }
    var scanner = Scanner(text[at..])
    if scanner.accept(phrase) { return true }
  }

  false
}

fn starts_word(text: Str, at: Size) -> Bool {
  text[at].is_letter() and (at == 0 or not text[at - 1].is_letter())
}
