import random
import unicode
import ./loops { corner_lot, loop_of, scrap, written }

const triangle = """
  Beginning at an iron pin, N 10°00'00" E 20 feet from the section corner;
  thence N 00°00'00" E, 1,000.00 feet to a 1/2" rod at the north end of a fence;
  THENCE South 45 degrees 00 minutes 00 seconds East, a distance of 1414.214 feet;
  thence S 90-00-00 W 1000 feet, to the Point of
  Beginning.
  """

const rounded = """
  Beginning at a pin; thence N 0-0-0 E 100 feet;
  thence along a curve to the right having a radius of 25 feet, an arc length of 39.27 feet,
  and a chord of N 45-00-00 E, 35.355 feet, to a stone;
  thence N 90-0-0 E 75 feet; thence S 0-0-0 W 125 feet;
  thence S 90-0-0 W 100 feet to the point of beginning, containing 0.284 acres, more or less.
  """

// The problem with the text, once `part` of it is written as `slip`.
fn problem_with(part: Str, slip: Str, text: Str = triangle) -> (Problem, Int?)? {
  expect text.contains(part)
  _ = parse(text.replace_first(part, slip), :feet) catch e { return (e.problem, e.course) }
  none
}

test "the set phrases are read as courses" {
  expect parse(triangle, :feet).courses == loop_of("N 1000, S 45-0-0 E 1414.214, W 1000")
  expect parse(triangle.replace("feet", "metres"), :meters) == parse(triangle, :feet)
}

test "a slip is reported with its course" {
  expect problem_with("Beginning at", "Starting at") == (:beginning, none)
  expect problem_with("THENCE", "then") == (:thence, 2)
  expect problem_with("00 minutes", "61 minutes") == (:bearing, 2)
  expect problem_with("1000 feet", "1000 meters") == (:unit, 3)
  expect problem_with("1414.214 feet", "1414.214 feet more or less") == (:monument, 2)
  expect problem_with("a fence", "the point of\nbeginning") == (:early_end, 1)
  expect problem_with("the Point", "a stone near the Point") == (:no_end, 3)
  expect problem_with("Beginning.", "Beginning, less the east half.") == (:no_end, 3)
  expect problem_with("fence", "fen\u{202e}ce") == (:hidden_character, none)
}

test "a curve is read in any case, with or without its commas" {
  text: Text = each(rounded, rounded.replace(",", ""), rounded.upper_ascii())
  expect parse(text, :feet).courses == loop_of(corner_lot)
  expect problem_with("35.355", "a distance of 35.355", rounded) is none
}

test "the last course may be a curve" {
  expect parse(written(loop_of(scrap)), :feet).courses == loop_of(scrap)
}

test "a slip in a curve is reported with its course" {
  expect problem_with(each("right", "having", "length", "and"), "", rounded) == (:curve, 2)
  expect problem_with("25 feet", "25 meters", rounded) == (:unit, 2)
  expect problem_with("39.27 feet,", "39.27", rounded) == (:unit, 2)
  expect problem_with("25 feet", "0 feet", rounded) == (:distance, 2)
  expect problem_with("39.27", "39.2701", rounded) == (:distance, 2)
  expect problem_with("39.27", "39.37", rounded) == (:chord, 2)
  expect problem_with("39.27", "144", rounded) == (:angle, 2)
  expect problem_with("feet;\nthence along", "feet to a pin and along", rounded) == (:monument, 1)
}

// The area in a description that has these words after its last "point of beginning".
fn area_in(words: Str, unit: Unit) -> (Figure, Int, AreaUnit)? {
  text = triangle.replace("feet", unit.name).trim_suffix(".") + words
  parse(text, unit).area.map(stated => (stated.figure, Int(stated.places), stated.unit))
}

test area_in {
  "", :feet                                        => none
  " .\n", :feet                                    => none
  ", containing 0.284 acres, more or less.", :feet => (0.284, 3, :acres)
  " containing 0.2840 acres more or less", :feet   => (0.284, 4, :acres)
  ". Containing 12,366 square feet", :feet         => (12_366, 0, :square_feet)
  ".\nCONTAINING 1 ACRE.", :feet                   => (1, 0, :acres)
  " containing 1.0 square foot,", :feet            => (1, 1, :square_feet)
  " containing 62,500,000,000.25 square feet", :feet => (62_500_000_000.25, 2, :square_feet)
  " containing 1.25 hectares", :meters             => (1.25, 2, :hectares)
  " containing .5 hectare", :meters                => (0.5, 1, :hectares)
  " containing 1,234.5678 square metres", :meters  => (1_234.5678, 4, :square_meters)
  " containing 1 square meter", :meters            => (1, 0, :square_meters)
}

test "an area that could be misread is refused" {
  slip = each(
    "0",
    "0.0000",
    "-1",
    "0.28401",
    "0.28400",
    "1,25",
    "0,284",
    "1.2.3",
    ".",
    "",
    "two",
    "99999999999999999999",
  )
  expect area_in(" containing {slip} acres", :feet) fails Unreadable { problem: :area, .. }
}

test "an area is in the survey's own kind of unit" {
  for slip in ["hectares", "square meters", "feet", "square", "square acres", "acreage", ""] {
    expect area_in(" containing 1 {slip}", :feet) fails Unreadable { problem: :area_unit, .. }
  }

  for slip in ["acres", "square feet"] {
    expect area_in(" containing 1 {slip}", :meters) fails Unreadable { problem: :area_unit, .. }
  }
}

test "nothing but one area follows the point of beginning" {
  for slip in [" or 2 acres", ", containing 2 acres", " more", ". more or less", ".."] {
    expect area_in(" containing 1 acre{slip}", :feet) fails Unreadable { problem: :after_area, .. }
  }

  for slip in [",", "..", ",. containing 1 acre", " and containing 1 acre", ", more or less"] {
    expect area_in(slip, :feet) fails Unreadable { problem: :no_end, .. }
  }

  expect area_in("; containing 1 acre", :feet) fails Unreadable { problem: :early_end, .. }
}

test "a distance that could be misread is refused" {
  slip = each("1000,5", "10,00.00", "1.000,00", "1000.0001", "0", "-5", "1000001", ",", "1..0", "")
  expect problem_with("1,000.00", slip) == (:distance, 1)
}

test "a decimal comma after a zero isn't taken to separate thousands" {
  expect problem_with("1,000.00", "0,500") == (:distance, 1)
}

test "a distance with commas is read only as the number that's printed that way" {
  for count in 1..=8 {
    for n in 0..3.pow(count) {
      typed = n.to_radix(3, count).replace("2", ",")
      var scanner = Scanner(typed)
      if typed.contains(",") and scan_distance(edit scanner) is some(distance) {
        expect (distance.units / 1_000).with_commas() == typed
      }
    }
  }
}

test "a course can't hide in a monument" {
  expect problem_with("corner;", "corner") == (:beginning, none)
  expect problem_with("fence;", "fence") == (:monument, 1)
  expect problem_with("fence;", "fence, and on N 5-0-0 E 20 feet;") == (:monument, 1)
}

// Whether the triangle is read with these words as its first course's monument.
fn takes_monument(words: Str) -> Bool {
  problem = problem_with(`a 1/2" rod at the north end of a fence`, words) else return true
  expect problem == (:monument, 1)
  false
}

// Each of these could be in an honest monument, and no run of them is a course.
const monument_words = """
  a|pin|stone,|(found)|5/8"|No. 12|LS 4711|north|East|N|s|W.|North 5th Street|the N 1/2|E 1/4
  T2N R3E|20 feet|whence|thenceforth|Athence|point|beginning|Peña's|é|石
  """

const word_ends = ascii_set("|\n")
const gaps: List<Text> = [" ", "  ", "\n", "\r\n", "\t", "\u{a0}", "\u{2009}", "\u{3000}"]

fn pick(edit rng: random.Rng, choices: [Text]) -> Text {
  rng.choice(choices) else panic("there's a choice")
}

fn honest_words(edit rng: random.Rng) -> Text {
  choices: List<Text> = monument_words.split_in(word_ends).map(word => "{word}")
  var words = ""
  for _ in 0..=rng.below(6) { words += pick(edit rng, choices) + pick(edit rng, gaps) }

  words
}

fn in_any_case(edit rng: random.Rng, text: Str) -> Text {
  var mixed = ""
  for c in text.chars {
    mixed.push_char(if rng.chance(0.5) { unicode.upper_char(c) } else { c })
  }

  mixed
}

// Puts `phrase` among honest words, with a space or a mark on each side.
fn buried(edit rng: random.Rng, phrase: Str) -> Text {
  edges = gaps + [",", ".", "(", ")", "-", "—", "“"]
  before = honest_words(edit rng) + pick(edit rng, edges)
  before + in_any_case(edit rng, phrase) + pick(edit rng, edges) + honest_words(edit rng)
}

// A bearing as a drafter might write it, whether or not a course could have it that way.
fn any_spelling(edit rng: random.Rng) -> Text {
  marks: List<List<Text>> = [
    ["°", "º", "-", "–", ":", " ", "d", " deg.", " degree", " degrees", " degrees,"],
    ["'", "’", "′", "-", "–", ":", " ", "m", " min.", " minute", " minutes"],
    [`"`, "”", "\u{2033}", "''", "", "s ", " sec.", " second", " seconds"],
  ]

  var text = pick(edit rng, ["n", "s", "n.", "s.", "north", "south"])
  parts = rng.between(1, 3)
  for part in 0..parts {
    text += pick(edit rng, gaps + [""]) + rng.below(60).zero_pad(rng.between(1, 3))
    if part == parts - 1 and rng.chance(0.2) { text += ".5" }
    text += pick(edit rng, marks[part])
  }

  // Only a letter needs a space after it.
  touches = not text[text.size - 1].is_letter() and rng.chance(0.3)
  text
    + (if touches { "" } else { pick(edit rng, gaps) })
    + pick(edit rng, ["e", "w", "east", "west"])
}

test "a monument may be in any honest words" (seed: u64) {
  var rng = random.new(seed)
  for _ in 0..20 { expect takes_monument(honest_words(edit rng)) }
}

test "no monument has 'thence' or a bearing in it, however that's written" (seed: u64) {
  var rng = random.new(seed)
  for _ in 0..20 {
    expect not takes_monument(buried(edit rng, "thence"))
    bearing = any_spelling(edit rng)
    expect not takes_monument(buried(edit rng, bearing))
  }
}

// What the rule on monuments tells apart, each with some of the ways that it's written.
table Lead | spellings: Str {
  plain    | "N|s|N.|North|south|0.2'N|pin.S|pin-N|'N|2North"
  comma    | "N,|S.,|North,|south ,|0.2'± N,"
  word_end | "U.S.|U.S|U.S.G.S.|T2N|T.14S.|Smith's|Peña’s|José's|Jose\u{301}'s|Andrés|Co.'s"
  loose    | "Northerly|Southerly|northerly,|northward|S'ly|Nly"
}

table Figures | spellings: Str {
  small       | "45|5|90|090|90.0|0.95|.95|45-30|45,30|45 30'|2'-3\"|1-1/2\"|0.3'±|45-300|1/2 400-"
  large       | "91|90.5|400|1,200|5000.00,|95-30|95,30|1,234,567.89|5000.00,2000.00|100'-6 1/2\""
  degrees     | "45°|95°30'|400º|95˚|95 deg.|95 degrees|95d30m|95%%d|95o30'|1/2°|95½°|45.5 degree"
  three_parts | "45-30-15|95-30-15|95 30 15|95:30:15.5|95.30.15|45,30,15|95/30/15|400 30' 15\""
}

table Tail | spellings: Str {
  plain    | "E|w|East|west"
  loose    | "Easterly|westerly|eastward|Wly"
}

table is_bearing(lead: Lead, between: Figures, tail: Tail) -> Bool {
  _      | :degrees or :three_parts | _      => true
  :plain | :small                   | :plain => true
  _      | _                        | _      => false
}

fn spelled(edit rng: random.Rng, spellings: Str) -> Text {
  pick(edit rng, spellings.split('|').map(spelling => "{spelling}"))
}

test "figures between two directions are refused just when the rule says so" (seed: u64) {
  var rng = random.new(seed)
  for lead in Lead.all {
    for between in Figures.all {
      for tail in Tail.all {
        parts = [lead.spellings, between.spellings, tail.spellings].map(it => spelled(edit rng, it))

        // The pin keeps honest words such as "the N 1/2" from starting another bearing with these.
        phrase = "a pin " + spelled(edit rng, "|,|.|(|)|-|—|“") + parts.join(pick(edit rng, gaps))
        expect takes_monument(buried(edit rng, phrase)) != is_bearing(lead, between, tail)
      }
    }
  }
}

test bearing_in {
  "a pin on U.S. 50 West, then n 45 e 50 feet"   => "n 45 e"
  "a pin thence N. 5 deg. 30'\n E., 20 feet"     => "N. 5 deg. 30'\n E"
  "a pin at N 400 E, and on N95d30m00sE"         => "N95d30m00sE"
  "a pin on Road N.400 E"                        => none
  "a pin on the northern 45° bend, east of here" => none
  "a pin N 45° Eastman Road"                     => none
}

test "no punctuation, symbol or accent in Unicode hides a bearing" {
  for code in 0..0x3100 {
    mark = Char.of(u32(code)) else continue
    is_mark = unicode.is_punctuation_or_symbol(mark)
      or unicode.category(mark) is :modifier_letter | :nonspacing_mark | :other_number

    if not is_mark { continue }
    for bearing in ["N 5{mark} E", "N 5°30{mark}00{mark} E", "S{mark}5{mark}30{mark}00{mark}W"] {
      expect problem_with("a fence", "a fence, and on {bearing} 20 feet") is not none
    }
  }
}

test "an offset, a coordinate or a part of a section isn't taken for a bearing" {
  expect takes_monument(
    each(
      "a pin found 0.2' N, 0.3' E of the corner",
      `a pin 10' north & 5'6" east of a post`,
      "a pin 5 m south, 3 m west of the barn",
      "a disk at N: 1,234,567.89, E: 2,345,678.12",
      "a disk (N=5000.00 E=2000.00)",
      "the corner of the N 1/2, E 1/4",
      "the line between the N 1/2 and E 1/4",
      "the corner of the N 1/2 S 1/2 E 1/2",
      "a post on the N 1/2 (east side)",
      "a pin in the S 1/2, 90' west of a post",
      "the corner of the N/2 E/2",
      "the corner of the N½ SE¼",
    )
  )
}

test "a bearing that no course could have can't hide in a monument either" {
  bearing =
    each("N 5°30′ E", "N. 5-00-00 E.", "N 5-00-00.5 E", "N 5 00 00 E", "South 5 degrees West")
  expect not takes_monument("a pin, and on {bearing} 20 feet")
}

test "a bearing with another keyboard's marks can't hide in a monument" {
  bearing = each(
    `N 05˚30'00" E`,
    "N 05°30‘00“ E",
    `N 05%%d30'00" E`,
    "N 5—30—00 E",
    "N-5-30-00-E",
    "N05d30m00sE",
    "N 5 1/2° E",
    "N 1/2° E",
    "North, 5 degrees and 30 minutes East",
  )

  expect not takes_monument("a pin, and on {bearing} 20 feet to a stone")
}

test "no monument turns a course into the last, or hides one in the opening" (seed: u64) {
  var rng = random.new(seed)
  gap = pick(edit rng, gaps)
  expect problem_with("a fence", buried(edit rng, "point{gap}of{gap}beginning")) == (:early_end, 1)
  expect problem_with("an iron pin", buried(edit rng, "thence")) == (:beginning, none)
}

test "a character that can't be seen doesn't hide a course" {
  unseen = each("\u{ad}", "\u{34f}", "\u{200b}", "\u{200d}", "\u{2060}", "\u{fe0f}", "\u{feff}")
  expect problem_with("a fence", "a fence, the{unseen}nce N{unseen} 5-0-0 E 20 feet")
    == (:hidden_character, none)
}

test "a description has 3 to 1,000 courses" {
  legs = List.filled(1_001, loop_of("N 1, N 1, N 1")[0])
  expect parse(written(legs[..1_000]), :feet).courses.size == 1_000
  expect parse(written(legs), :feet) fails Unreadable { problem: :size, .. }
  expect parse(written(legs[..2]), :feet) fails Unreadable { problem: :size, .. }
  expect parse("Beginning at a pin", :feet) fails Unreadable { problem: :size, .. }
}

test "any loop that's written out reads back the same, if its chords fit" (drawn: List<Leg>) {
  legs = Legs.of(loop_of("N 3, E 4, S 5") + drawn) else return
  if legs.all(leg => leg.has_fitting_chord()) {
    expect parse(written(legs), :feet).courses == legs
  } else {
    expect parse(written(legs), :feet) fails Unreadable { problem: :chord, .. }
  }

  chords = legs.map(leg => leg.chord())
  if Legs.of(chords) is not none { expect parse(written(chords), :feet).courses == chords }
}

test "no damage to a description makes the reader panic" (at: u8, cut: u8, junk: Text) {
  text = each(triangle, rounded)
  damaged = "{text.first_bytes(at)}{junk}{text.last_bytes(cut)}"
  _ = parse(damaged, :feet) catch _ { return }
}
