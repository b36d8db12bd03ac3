// Reads a boundary description, which is written in set phrases:
//
//     Beginning at an iron pin;
//     thence N 00°00'00" E, 100.00 feet to a stone;
//     thence South 45 degrees 00 minutes 00 seconds East, a distance of 141.42 feet;
//     thence S 90-00-00 W 100 feet to the point of beginning.
import unicode
import ./bearing
import ./leg { Distance, Leg, Legs, Length, Unit }
import ./scanner { Scanner }

pub table Problem  | advice: Literal {
  hidden_character | "it has an invisible character, or one that changes how text is shown"
  beginning        | "it must open with 'Beginning at', a monument and a semicolon"
  thence           | "it must start with 'thence'"
  bearing          | "it needs a bearing in whole seconds, such as N 45-30-15 E"
  distance         | "it needs a distance above 0 and up to 1,000,000, to at most three places"
  unit             | "its distance must be in the survey's unit"
  monument         | "only 'to' and a monument may follow the distance, and then a semicolon"
  early_end        | "only the last course may mention the point of beginning"
  no_end           | "the last course must end with 'to the point of beginning'"
  size             | "it must have 3 to 1,000 courses, at most 1,000,000 long in all"
}

// Courses are numbered from 1. There's no number if the problem isn't in a course.
pub data Unreadable { problem: Problem, course: Int? = none }

const ending = "point of beginning"

pub fn parse(text: Str, unit: Unit) -> Legs {
  if text.chars.any(c => is_hidden(c)) { fail Unreadable { problem: :hidden_character } }

  clauses = text.split(';').list()
  if not is_opening(clauses[0]) { fail Unreadable { problem: :beginning } }

  var courses = List<Leg>()
  for course in 1..clauses.size {
    leg = parse_course(clauses[course], unit, is_last: course == clauses.size - 1) catch problem {
      fail Unreadable { problem, course }
    }

    courses.push(leg)
  }

  Legs.of(courses) else fail Unreadable { problem: :size }
}

// A reader would see "thence" in a word that has one of these inside it, and the parser wouldn't.
fn is_hidden(c: Char) -> Bool {
  (c.is_unsafe_to_print() and not c.is_space()) or unicode.is_default_ignorable(c)
}

// The first monument may be tied to another by a bearing, which is no part of the boundary.
fn is_opening(clause: Str) -> Bool {
  var scanner = Scanner(clause)
  scanner.accept("beginning at") and not scanner.is_done() and not mentions(scanner.rest, "thence")
}

fn parse_course(clause: Str, unit: Unit, is_last: Bool) -> Leg {
  var scanner = Scanner(clause)
  if not scanner.accept("thence") { fail Problem.thence }
  direction = bearing.scan(edit scanner) else fail Problem.bearing
  _ = scanner.accept(",")
  _ = scanner.accept("a distance of")
  distance = scan_distance(edit scanner) else fail Problem.distance
  if not scan_unit(edit scanner, unit) { fail Problem.unit }
  _ = scanner.accept(",")

  if is_last {
    if not scanner.accept("to the {ending}") { fail Problem.no_end }
    _ = scanner.accept(".")
    if not scanner.is_done() { fail Problem.no_end }
  } else if not scanner.is_done() {
    if not scanner.accept("to") or not is_monument(scanner.rest) { fail Problem.monument }
    if mentions(scanner.rest, ending) { fail Problem.early_end }
  }

  Leg { bearing: direction, distance }
}

const number_characters = ascii_set("0123456789,.")

// Commas have to separate thousands, so that 100,5 isn't taken for 1005.
fn scan_distance(edit scanner: Scanner) -> Distance? {
  written = scanner.run_of(number_characters)
  plain = written.replace(",", "")
  if written != plain and written != plain.with_commas() { return none }
  Distance.of(try Length.read(plain))
}

fn scan_unit(edit scanner: Scanner, unit: Unit) -> Bool {
  match unit {
    :feet => scanner.accept_any(["feet", "foot"])
    :meters => scanner.accept_any(["meters", "meter", "metres", "metre"])
  }
}

// A monument is in the drafter's own words. A missing semicolon mustn't hide a course among them,
// where a reader would follow it and the comparison wouldn't.
fn is_monument(words: Str) -> Bool {
  not words.is_empty()
    and not mentions(words, "thence")
    and not occurs(words, scanner => looks_like_bearing(edit scanner))
}

const figures = ascii_set("0123456789.")
const letters = ascii_set_where(c => c.is_letter())
const angle_marks = "°º'’′\"”\u{2033}-–:,."

const angle_words: List<Str> =
  "d deg degree degrees m min minute minutes s sec second seconds".words().list()

// This is looser than `bearing.scan`, since a reader would also follow N 5°30' E or N. 5 30 00.5 E.
fn looks_like_bearing(edit scanner: Scanner) -> Bool {
  if not scanner.accept_any(["north", "n", "south", "s"]) { return false }
  _ = scanner.accept(".")
  for _ in 0..3 {
    if scanner.run_of(figures).is_empty() { return false }
    var word = word_after_marks(edit scanner)
    if angle_words.has(word) { word = word_after_marks(edit scanner) }
    if not word.is_empty() { return word is "east" | "e" | "west" | "w" }
  }

  false
}

fn word_after_marks(edit scanner: Scanner) -> Text {
  scanner.skip_where(c => angle_marks.chars.has(c))
  scanner.run_of(letters).lower_ascii()
}

fn mentions(text: Str, phrase: Str) -> Bool { occurs(text, scanner => scanner.accept(phrase)) }

// Whether `is_found` succeeds at the start of any word.
fn occurs(text: Str, is_found: fn(edit Scanner) -> Bool) -> Bool {
  for at, byte in text.bytes {
    if not byte.is_letter() or (at > 0 and text[at - 1].is_letter()) { continue }
    var scanner = Scanner(text[at..])
    if is_found(edit scanner) { return true }
  }

  false
}
