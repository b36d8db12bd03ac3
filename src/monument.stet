// Searches a monument's free words for a set phrase or a bearing, which would be part of a course.
import unicode
import ./scanner { Scanner, without_commas }

pub fn mentions(text: Str, phrase: Str) -> Bool {
  for at in 0..text.size {
    if not starts_word(text, at) { continue }
    var scanner = Scanner(text[at..])
    if scanner.accept(phrase) { return true }
  }

  false
}

// The first bearing among the words, as it's written there.
pub fn bearing_in(words: Str) -> Text? {
  for at in 0..words.size {
    if starts_word(words, at) and candidate_at(words, at) is some(found) and found.is_bearing() {
      return found.text
    }
  }

  none
}

fn starts_word(text: Str, at: Size) -> Bool {
  text[at].is_letter() and (at == 0 or not text[at - 1].is_letter())
}

// Figures between north or south and east or west, which may or may not be a bearing.
data Candidate {
  before: Str,  // The monument's words up to here.
  text: Str,
  pole: Str,  // The word for north or south.
  lead: Str,  // The marks and spaces between that and the figures.
  figures: Figures,
  has_heading: Bool,  // Whether either direction is a word such as Northerly.
}

// These are README.md's three rules for a monument, in order.
fn Candidate.is_bearing(self) -> Bool {
  // 1. These can only be an angle. No other rule counts a heading as a direction.
  if @figures.has_degrees or @figures.part_count() >= 3 { return true }
  if @has_heading { return false }

  // 2. These are taken for a part of a section, an offset, a road or a coordinate.
  if @is_plain_fractions() or @is_plain_lengths() { return false }
  if @is_over_90() or @has_comma() or @pole_ends_word() { return false }

  // 3. Any others are a bearing.
  true
}

fn Candidate.is_over_90(self) -> Bool {
  is_below_1 = @lead.ends_with(".") and @lead != "."  // as in N .95, and not N.95
  not is_below_1 and numbers_in(@figures.runs[0]).first() is some(first) and first > 90.0
}

fn Candidate.has_comma(self) -> Bool { unicode.trim(@lead.trim_prefix(".")).starts_with(",") }

// Whether its N or S only ends a word, as in T2N, Andrés, Smith's or U.S. It doesn't in 0.2'N, or
// in pin.N, where a space has been left out.
fn Candidate.pole_ends_word(self) -> Bool {
  if @pole.size > 1 { return false }

  (stem, marks) = unicode.split_suffix_where(@before, c => ".'’‘ʼ`´".chars.has(c))
  last_letters = unicode.split_suffix_where(stem, c => is_in_word(c)).1
  match marks {
    "" => not last_letters.is_empty() or (stem.bytes.last() is some(byte) and byte.is_digit())
    "." => last_letters.size == 1
    else => not last_letters.is_empty() and not marks.ends_with(".")
  }
}

fn is_in_word(c: Char) -> Bool {
  unicode.category(c) is :uppercase_letter | :lowercase_letter | :nonspacing_mark
}

// As in "N 1/2, E 1/4".
fn Candidate.is_plain_fractions(self) -> Bool {
  is_fraction(@figures.runs[0]) and @figures.are_plain()
}

// A mark has to set them apart from the north or south, as in "2' N & 3' E".
fn Candidate.is_plain_lengths(self) -> Bool {
  has_other_mark(@lead, usual: ".") and @figures.are_plain()
}

// A run is digits with any commas, periods and slashes among them, so 45°30.5' has two.
data Figures {
  runs: List<Text> = [],
  has_degrees: Bool = false,  // Whether a degree sign or word follows any run.
  is_neutral: Bool = true,    // Whether all of the marks and words that follow a run are neutral.
}

// How many of degrees, minutes and seconds these would give. A fraction isn't a part of its own.
fn Figures.part_count(self) -> Int {
  @runs.sum(run => if is_fraction(run) { 0 } else { numbers_in(run).size })
}

// Whether each run is one number or a fraction, and nothing that follows them suggests an angle.
fn Figures.are_plain(self) -> Bool {
  @is_neutral and @runs.all(run => is_fraction(run) or value_of(run) is not none)
}

fn is_fraction(run: Str) -> Bool { run.count("/") == 1 }

fn value_of(number: Str) -> F64? { without_commas(number)?.to_float() }

// 1,200.5 is one number, but 45,30,15.5 and 45.30.15 are three.
fn numbers_in(run: Str) -> List<F64> {
  if value_of(run) is some(value) { return [value] }
  run.replace("/", ",").split(',').list().flat_map(piece => {
    if value_of(piece) is some(value) { return [value] }
    piece.split('.').filter_map(digits => value_of(digits))
  })
}

const letters = ascii_set_where(c => c.is_letter())
const run_characters = ascii_set("0123456789,./")
const run_separators = ascii_set(",./")

const degree_signs = "°º˚⁰ᵒ∘◦"
const degree_words: List<Str> = "o d deg degs degree degrees".words().list()

const angle_words: List<Str> =
  degree_words + "min mins minute minutes sec secs second seconds".words().list()

// An angle may have these between its numbers, but so may a list of lengths or of fractions.
const neutral_marks = ",./&()'’′\"”\u{2033}"
const neutral_words: List<Str> = ["m", "s", "and"]

// A direction is exact, as North and N are, or else a heading, such as Northerly, Northward or Nly.
type Direction = exact | heading

fn candidate_at(words: Str, at: Size) -> Candidate? {
  text = words[at..]
  var scanner = Scanner(text)
  first = try scan_pole(edit scanner)
  _ = scan_marks(edit scanner)
  (pole_end, lead_end) = (text.skip(0, letters), text.size - scanner.rest.size)
  (figures, last) = try scan_figures(edit scanner)
  Candidate {
    before: words[..at],
    text: unicode.trim(text[..text.size - scanner.rest.size]),
    pole: text[..pole_end],
    lead: text[pole_end..lead_end],
    figures,
    has_heading: first is :heading or last is :heading,
  }
}

// Reads north or south.
fn scan_pole(edit scanner: Scanner) -> Direction? {
  word = scanner.run_of(letters).lower_ascii()
  if word is "north" | "n" | "south" | "s" {
    return if scanner.accept_any(["'ly", "’ly"]) { :heading } else { :exact }
  }

  if is_heading(word, ["north", "south"]) { :heading } else { none }
}

// Reads figures, and the east or west after them. It takes any marks, since a reader would also
// follow N 5˚30‘ E or N-5-30-E.
fn scan_figures(edit scanner: Scanner) -> (Figures, Direction)? {
  var figures = Figures {}
  for _ in 0..4 {  // degrees, minutes, seconds and a fraction
    run = scanner.run_of(run_characters)
    if run.is_empty() { return none }
    figures.runs.push(run.trim_chars(run_separators))

    for _ in 0..3 {  // as in "degrees and"
      marks = scan_marks(edit scanner)
      word = scanner.run_of(letters).lower_ascii()
      if marks.chars.any(c => degree_signs.chars.has(c)) or degree_words.has(word) {
        figures.has_degrees = true
      }

      if has_other_mark(marks, usual: neutral_marks) { figures.is_neutral = false }
      if word.is_empty() { break }
      if side_named(word, figures.runs) is some(side) { return (figures, side) }
      if neutral_words.has(word) { continue }
      if not angle_words.has(word) { return none }
      figures.is_neutral = false
    }
  }

  none
}

// How the word after these runs names east or west, if it does.
fn side_named(word: Str, runs: [Text]) -> Direction? {
  if word is "east" | "e" | "west" | "w" { return :exact }

  // SE is southeast, unless its S marks the seconds, as in N05d30m00sE. Parts that are marked are
  // separate runs, so this doesn't look inside a run such as 45.30.15, as `part_count` does.
  if word is "se" | "sw" and runs.count(run => not is_fraction(run)) == 3 { return :exact }

  if is_heading(word, ["east", "west"]) { :heading } else { none }
}

fn is_heading(word: Str, directions: [Str]) -> Bool {
  directions.any(direction => {
    word.strip_prefix(direction) is some("erly" | "ward" | "wards" | "wardly")
      or word.strip_prefix(direction.first_bytes(1)) == "ly"
  })
}

// Moves on to the next word or number, and returns what it passed.
fn scan_marks(edit scanner: Scanner) -> Text {
  from = scanner.rest
  scanner.skip_where(c => is_mark(c))
  from[..from.size - scanner.rest.size]
}

fn has_other_mark(marks: Str, usual: Str) -> Bool {
  marks.chars.any(c => not c.is_space() and not usual.chars.has(c))
}

// Unicode counts º and some primes as letters.
fn is_mark(c: Char) -> Bool {
  if not unicode.is_letter(c) { return not c.is_digit() }
  c == 'º' or unicode.category(c) is :modifier_letter
}
