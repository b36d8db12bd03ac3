import random
import ./characters { char_of }
import ./description { problem_with }

test bearing_in {
  "a pin on U.S. 50 West, then n 45 e 50 feet"   => "n 45 e"
  "a pin thence N. 5 deg. 30'\n E., 20 feet"     => "N. 5 deg. 30'\n E"
  "a pin at N 400 E, and on N95d30m00sE"         => "N95d30m00sE"
  "a pin, N 95.30.15 E"                          => "N 95.30.15 E"
  "a pin, N 95.30.15 SE"                         => none
  "a pin on Road N.400 E"                        => none
  "a pin on the northern 45° bend, east of here" => none
  "a pin N 45° Eastman Road"                     => none
}

test "a course can't hide in a monument" {
  expect problem_with("corner;", "corner") == (:beginning, none)
  expect problem_with("fence;", "fence") == (:monument, 1)
  expect problem_with("fence;", "fence, and on N 5-0-0 E 20 feet;") == (:monument, 1)
}

// Whether the triangle is read with these words as its first course's monument.
fn takes_monument(words: Str) -> Bool {
  problem = problem_with(`a 1/2" rod at the north end of a fence`, words) else return true
  expect problem == (:monument, 1)
  false
}

// Each of these could be in an honest monument, and no run of them is a course.
const monument_words = """
  a|pin|stone,|(found)|5/8"|No. 12|LS 4711|north|East|N|s|W.|North 5th Street|the N 1/2|E 1/4
  T2N R3E|20 feet|whence|thenceforth|Athence|point|beginning|Peña's|é|石
  """

const word_ends = ascii_set("|\n")
const gaps: List<Text> = [" ", "  ", "\n", "\r\n", "\t", "\u{a0}", "\u{2009}", "\u{3000}"]

fn pick(edit rng: random.Rng, choices: [Text]) -> Text {
  rng.choice(choices) else panic("there's a choice")
}

fn honest_words(edit rng: random.Rng) -> Text {
  choices: List<Text> = monument_words.split_in(word_ends).map(word => "{word}")
  var words = ""
  for _ in 0..=rng.below(6) { words += pick(edit rng, choices) + pick(edit rng, gaps) }

  words
}

fn in_any_case(edit rng: random.Rng, text: Str) -> Text {
  var mixed = ""
  for c in text.chars {
    mixed.push_char(if rng.chance(0.5) { unicode.upper_char(c) } else { c })
  }

  mixed
}

// Puts `phrase` among honest words, with a space or a mark on each side.
fn buried(edit rng: random.Rng, phrase: Str) -> Text {
  edges = gaps + [",", ".", "(", ")", "-", "—", "“"]
  before = honest_words(edit rng) + pick(edit rng, edges)
  before + in_any_case(edit rng, phrase) + pick(edit rng, edges) + honest_words(edit rng)
}

// A bearing as a drafter might write it, whether or not a course could have it that way.
fn any_spelling(edit rng: random.Rng) -> Text {
  marks: List<List<Text>> = [
    ["°", "º", "-", "–", ":", " ", "d", " deg.", " degree", " degrees", " degrees,"],
    ["'", "’", "′", "-", "–", ":", " ", "m", " min.", " minute", " minutes"],
    [`"`, "”", "\u{2033}", "''", "", "s ", " sec.", " second", " seconds"],
  ]

  var text = pick(edit rng, ["n", "s", "n.", "s.", "north", "south"])
  parts = rng.between(1, 3)
  for part in 0..parts {
    text += pick(edit rng, gaps + [""]) + rng.below(60).zero_pad(rng.between(1, 3))
    if part == parts - 1 and rng.chance(0.2) { text += ".5" }
    text += pick(edit rng, marks[part])
  }

  // Only a letter needs a space after it.
  touches = not text[text.size - 1].is_letter() and rng.chance(0.3)
  text
    + (if touches { "" } else { pick(edit rng, gaps) })
    + pick(edit rng, ["e", "w", "east", "west"])
}

test "a monument may be in any honest words" (seed: u64) {
  var rng = random.new(seed)
  for _ in 0..20 { expect takes_monument(honest_words(edit rng)) }
}

test "no monument has 'thence' or a bearing in it, however that's written" (seed: u64) {
  var rng = random.new(seed)
  for _ in 0..20 {
    expect not takes_monument(buried(edit rng, "thence"))
    bearing = any_spelling(edit rng)
    expect not takes_monument(buried(edit rng, bearing))
  }
}

// What the rule on monuments tells apart, each with some of the ways that it's written.
table Lead | spellings: Str {
  plain    | "N|s|N.|North|south|0.2'N|pin.S|pin-N|'N|2North"
  comma    | "N,|S.,|North,|south ,|0.2'± N,"
  word_end | "U.S.|U.S|U.S.G.S.|T2N|T.14S.|Smith's|Peña’s|José's|Jose\u{301}'s|Andrés|Co.'s"
  loose    | "Northerly|Southerly|northerly,|northward|S'ly|Nly"
}

table Between | spellings: Str {
  small       | "45|5|90|090|90.0|0.95|.95|45-30|45,30|45 30'|2'-3\"|1-1/2\"|0.3'±|45-300|1/2 400-"
  large       | "91|90.5|400|1,200|5000.00,|95-30|95,30|1,234,567.89|5000.00,2000.00|100'-6 1/2\""
  degrees     | "45°|95°30'|400º|95˚|95 deg.|95 degrees|95d30m|95%%d|95o30'|1/2°|95½°|45.5 degree"
  three_parts | "45-30-15|95-30-15|95 30 15|95:30:15.5|95.30.15|45,30,15|95/30/15|400 30' 15\""
}

table Tail | spellings: Str {
  plain    | "E|w|East|west"
  loose    | "Easterly|westerly|eastward|Wly"
}

table is_bearing(lead: Lead, between: Between, tail: Tail) -> Bool {
  _      | :degrees or :three_parts | _      => true
  :plain | :small                   | :plain => true
  _      | _                        | _      => false
}

fn spelled(edit rng: random.Rng, spellings: Str) -> Text {
  pick(edit rng, spellings.split('|').map(spelling => "{spelling}"))
}

test "figures between two directions are refused just when the rule says so" (seed: u64) {
  var rng = random.new(seed)
  for lead in Lead.all {
    for between in Between.all {
      for tail in Tail.all {
        parts = [lead.spellings, between.spellings, tail.spellings].map(it => spelled(edit rng, it))

        // The pin keeps honest words such as "the N 1/2" from starting another bearing with these.
        phrase = "a pin " + spelled(edit rng, "|,|.|(|)|-|—|“") + parts.join(pick(edit rng, gaps))
        expect takes_monument(buried(edit rng, phrase)) != is_bearing(lead, between, tail)
      }
    }
  }
}

test "no punctuation, symbol or accent in Unicode hides a bearing" {
  for code in 0..0x3100 {
    mark = char_of(code)
    is_mark = unicode.is_punctuation_or_symbol(mark)
      or unicode.category(mark) is :modifier_letter | :nonspacing_mark | :other_number

    if not is_mark { continue }
    for bearing in ["N 5{mark} E", "N 5°30{mark}00{mark} E", "S{mark}5{mark}30{mark}00{mark}W"] {
      expect problem_with("a fence", "a fence, and on {bearing} 20 feet") is not none
    }
  }
}

test "an offset, a coordinate or a part of a section isn't taken for a bearing" {
  expect takes_monument(
    each(
      "a pin found 0.2' N, 0.3' E of the corner",
      `a pin 10' north & 5'6" east of a post`,
      "a pin 5 m south, 3 m west of the barn",
      "a disk at N: 1,234,567.89, E: 2,345,678.12",
      "a disk (N=5000.00 E=2000.00)",
      "the corner of the N 1/2, E 1/4",
      "the line between the N 1/2 and E 1/4",
      "the corner of the N 1/2 S 1/2 E 1/2",
      "a post on the N 1/2 (east side)",
      "a pin in the S 1/2, 90' west of a post",
      "the corner of the N/2 E/2",
      "the corner of the N½ SE¼",
    )
  )
}

test "a bearing that no course could have can't hide in a monument either" {
  bearing =
    each("N 5°30′ E", "N. 5-00-00 E.", "N 5-00-00.5 E", "N 5 00 00 E", "South 5 degrees West")
  expect not takes_monument("a pin, and on {bearing} 20 feet")
}

test "a bearing with another keyboard's marks can't hide in a monument" {
  bearing = each(
    `N 05˚30'00" E`,
    "N 05°30‘00“ E",
    `N 05%%d30'00" E`,
    "N 5—30—00 E",
    "N-5-30-00-E",
    "N05d30m00sE",
    "N 5 1/2° E",
    "N 1/2° E",
    "North, 5 degrees and 30 minutes East",
  )

  expect not takes_monument("a pin, and on {bearing} 20 feet to a stone")
}

test "no monument turns a course into the last, or hides one in the opening" (seed: u64) {
  var rng = random.new(seed)
  gap = pick(edit rng, gaps)
  expect problem_with("a fence", buried(edit rng, "point{gap}of{gap}beginning")) == (:early_end, 1)
  expect problem_with("an iron pin", buried(edit rng, "thence")) == (:beginning, none)
}

test "a character that can't be seen doesn't hide a course" {
  unseen = each("\u{ad}", "\u{34f}", "\u{200b}", "\u{200d}", "\u{2060}", "\u{fe0f}", "\u{feff}")
  expect problem_with("a fence", "a fence, the{unseen}nce N{unseen} 5-0-0 E 20 feet")
    == (:hidden_character, none)
}
