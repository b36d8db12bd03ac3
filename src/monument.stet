// Searches a monument's free words for a set phrase or a bearing, which would be part of a course.
import unicode
import ./scanner { Scanner, without_commas }

pub fn mentions(text: Str, phrase: Str) -> Bool {
  for at in 0..text.size {
    if not starts_word(text, at) { continue }
    var scanner = Scanner(text[at..])
    if scanner.accept(phrase) { return true }
  }

  false
}

fn starts_word(text: Str, at: Size) -> Bool {
  text[at].is_letter() and (at == 0 or not text[at - 1].is_letter())
}

pub fn bearing_in(words: Str) -> Text? {
  for at in 0..words.size {
    if starts_word(words, at) and bearing_at(words[..at], words[at..]) is some(found) {
      return found
    }
  }

  none
}

const figures = ascii_set("0123456789,./")
const number_ends = ascii_set(",./")
const letters = ascii_set_where(c => c.is_letter())

const degree_signs = "°º˚⁰ᵒ∘◦"
const degree_words: List<Str> = "o d deg degs degree degrees".words().list()

const angle_words: List<Str> =
  degree_words + "min mins minute minutes sec secs second seconds".words().list()

// An angle may have these between its numbers, but so may a list of lengths or of fractions.
const neutral_marks = ",./&()'’′\"”\u{2033}"
const neutral_words: List<Str> = ["m", "s", "and"]

// Whether the word is like Northerly, Northward or Nly, for one of these directions.
fn is_heading(word: Str, directions: [Str]) -> Bool {
  directions.any(direction => {
    word.strip_prefix(direction) is some("erly" | "ward" | "wards" | "wardly")
      or word.strip_prefix(direction.first_bytes(1)) == "ly"
  })
}

// The bearing that `text` starts with: north or south, an angle in figures, and then east or west.
fn bearing_at(before: Str, text: Str) -> Text? {
  var scanner = Scanner(text)
  pole = scanner.run_of(letters).lower_ascii()
  is_pole = pole is "north" | "n" | "south" | "s"
  if not is_pole and not is_heading(pole, ["north", "south"]) { return none }
  starts_with_heading = not is_pole or scanner.accept_any(["'ly", "’ly"])

  _ = scan_marks(edit scanner)
  lead = text[pole.size..text.size - scanner.rest.size]
  angle = try scan_angle(edit scanner)
  found = unicode.trim(text[..text.size - scanner.rest.size])
  parts = angle.parts()
  if angle.has_degrees or parts.sum(part => numbers_in(part).size) >= 3 { return found }
  if starts_with_heading or angle.ends_with_heading { return none }

  // A part of a section, as in "N 1/2, E 1/4", or a length that's set apart, as in "2' N & 3' E".
  is_set_apart = is_fraction(angle.runs[0]) or has_other_mark(lead, usual: ".")
  are_lengths = angle.is_neutral and parts.all(part => value_of(part) is not none)
  if is_set_apart and are_lengths { return none }

  // A road, a coordinate or an offset.
  is_below_1 = lead.ends_with(".") and lead != "."  // as in N .95, and not N.95
  is_over_90 = numbers_in(angle.runs[0]).first() is some(first) and first > 90.0 and not is_below_1
  has_comma = unicode.trim(lead.trim_prefix(".")).starts_with(",")
  ends_word = pole.size == 1 and is_unfinished_word(before)
  if is_over_90 or has_comma or ends_word { none } else { found }
}

// What's written between north or south and east or west.
data Angle {
  runs: List<Text> = [],  // of figures
  has_degrees: Bool = false,
  is_neutral: Bool = true,  // Whether all of its marks and words are.
  ends_with_heading: Bool = false,
}

// Reads figures, and the east or west after them. It takes any marks, since a reader would also
// follow N 5˚30‘ E or N-5-30-E.
fn scan_angle(edit scanner: Scanner) -> Angle? {
  var angle = Angle {}
  for _ in 0..4 {  // degrees, minutes, seconds and a fraction
    run = scanner.run_of(figures)
    if run.is_empty() { return none }
    angle.runs.push(run.trim_chars(number_ends))

    for _ in 0..3 {  // as in "degrees and"
      marks = scan_marks(edit scanner)
      word = scanner.run_of(letters).lower_ascii()
      if marks.chars.any(c => degree_signs.chars.has(c)) or degree_words.has(word) {
        angle.has_degrees = true
      }

      if has_other_mark(marks, usual: neutral_marks) { angle.is_neutral = false }
      if word.is_empty() { break }
      if word is "east" | "e" | "west" | "w" { return angle }
      if word is "se" | "sw" and angle.parts().size == 3 { return angle }  // as in N05d30m00sE
      if is_heading(word, ["east", "west"]) { return Angle { ..angle, ends_with_heading: true } }
      if neutral_words.has(word) { continue }
      if not angle_words.has(word) { return none }
      angle.is_neutral = false
    }
  }

  none
}

// A fraction isn't a part of its own.
fn Angle.parts(self) -> List<Text> { @runs.filter(run => not is_fraction(run)) }

fn is_fraction(run: Str) -> Bool { run.count("/") == 1 }

fn value_of(number: Str) -> F64? { without_commas(number)?.to_float() }

// 1,200.5 is one number, but 45,30,15.5 and 45.30.15 are three.
fn numbers_in(run: Str) -> List<F64> {
  if value_of(run) is some(value) { return [value] }
  run.replace("/", ",").split(',').list().flat_map(piece => {
    if value_of(piece) is some(value) { return [value] }
    piece.split('.').filter_map(digits => value_of(digits))
  })
}

// Whether a letter after this text would only end a word, as in T2N, Andrés, Smith's or U.S. It
// wouldn't in 0.2'N, or in pin.N, where a space has been left out.
fn is_unfinished_word(text: Str) -> Bool {
  (stem, marks) = unicode.split_suffix_where(text, c => ".'’‘ʼ`´".chars.has(c))
  last_letters = unicode.split_suffix_where(stem, c => is_in_word(c)).1
  match marks {
    "" => not last_letters.is_empty() or (stem.bytes.last() is some(byte) and byte.is_digit())
    "." => last_letters.size == 1
    else => not last_letters.is_empty() and not marks.ends_with(".")
  }
}

fn is_in_word(c: Char) -> Bool {
  unicode.category(c) is :uppercase_letter | :lowercase_letter | :nonspacing_mark
}

// Moves on to the next word or number, and returns what it passed.
fn scan_marks(edit scanner: Scanner) -> Text {
  from = scanner.rest
  scanner.skip_where(c => is_mark(c))
  from[..from.size - scanner.rest.size]
}

fn has_other_mark(marks: Str, usual: Str) -> Bool {
  marks.chars.any(c => not c.is_space() and not usual.chars.has(c))
}

// Unicode counts º and some primes as letters.
fn is_mark(c: Char) -> Bool {
  if not unicode.is_letter(c) { return not c.is_digit() }
  c == 'º' or unicode.category(c) is :modifier_letter
}
