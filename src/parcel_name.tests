import random
import ./characters { char_of }

// Each row is one word, in all of the ways that it's typed below. No two rows are the same word.
const spellings: List<List<Text>> = [
  ["lot", "Lot", "LOT"],
  ["lots", "LOTS"],
  ["7"],
  ["77"],
  ["07"],
  ["7a", "7A"],
  ["7-a", "7-A"],
  ["a", "A"],
  ["pena", "PENA"],
  ["peña", "PEÑA", "pen\u{303}a", "PEN\u{303}A"],
  ["straße", "STRASSE"],
  ["οδός", "ΟΔΌΣ"],
]

fn spaces(edit rng: random.Rng, least: Int) -> Text {
  kinds = [" ", " ", "\u{a0}", "\u{2003}", "\u{202f}", "\u{3000}"]
  List.filled_by(rng.between(least, 3), _ => kinds[rng.below(kinds.size)]).join("")
}

fn typed(edit rng: random.Rng, words: [Int]) -> Text {
  var name = ""
  for at, word in words {
    name += spaces(edit rng, least: if at == 0 { 0 } else { 1 })
    name += spellings[word][rng.below(spellings[word].size)]
  }

  name + spaces(edit rng, least: 0)
}

test "two names are of the same parcel just when they have the same words" (seed: u64) {
  var rng = random.new(seed)
  words = List.filled_by(rng.between(1, 4), _ => rng.below(spellings.size))
  name = typed(edit rng, words)
  expect Parcel.of(name) is not none
  expect parcel_key(name) == parcel_key(typed(edit rng, words))

  // Every name that has one word changed or left out is of another parcel.
  for at in 0..words.size {
    (before, after) = (words[..at], words[at + 1..])
    expect parcel_key(name) != parcel_key(typed(edit rng, before + after))
    for other in 0..spellings.size {
      is_same = parcel_key(name) == parcel_key(typed(edit rng, before + [other] + after))
      expect is_same == (other == words[at])
    }
  }
}

test "words aren't run together" {
  expect parcel_key("Lot 7 7") != parcel_key("Lot 77")
  expect parcel_key("Lot 7") != parcel_key("Lot7")
}

test "every letter matches its other cases, and every kind of space matches a plain one" {
  for pair in unicode.case_pairs().chunks(2) {
    expect parcel_key("7 {char_of(pair[0])}") == parcel_key("7 {char_of(pair[1])}")
  }

  // The last of Unicode's spaces is U+3000.
  for code in 0..=0x3000 {
    c = char_of(code)
    expect (parcel_key("Lot{c}7") == "lot 7") == c.is_space()
    expect parcel_key("Lot 7{c}") != "lot 7" or c.is_space()
  }
}

test "a name that was stored with an invisible character is a namesake of the plain one" {
  expect namesake_key("Lot \u{200b} 7") == namesake_key("LOT 7")
}

// What names are made of, each in the styles that it's typed in.
table Sign | styles: Str                     | is_letter_or_digit: Bool {
  single   | "'|‘|’|‚|‛|‹|›|＇|「|`|´|ʼ|ʻ|′" | false
  double   | "\"|“|”|„|\u{201f}|«|»|\u{ff02}|『|\u{301e}|\u{2033}" | false
  dash     | "-|–|—"                         | false
  period   | "."                             | false
  space    | " |\u{a0}|  "                   | false
  i        | "i|I|ı|İ|I\u{307}|i\u{307}"     | true
  acute_i  | "í|Í|i\u{301}|ı\u{301}"         | true
  z        | "z|Z"                           | true
  dotted_z | "ż|Ż|z\u{307}"                  | true
  ki       | "कि"                            | true
  six      | "6|6\u{200b}"                   | true
  half     | "½"                             | true
}

fn styled(edit rng: random.Rng, signs: [Sign]) -> Text {
  var name = ""
  for sign in signs {
    styles = sign.styles.split('|').list()
    name += styles[rng.below(styles.size)]
  }

  name
}

// The signs that tell this name from others.
fn telling_signs(signs: [Sign]) -> List<Sign> {
  var has_quotation = false, kept = List<Sign>()
  for at, sign in signs {
    if sign is :single | :double and (at == 0 or not signs[at - 1].is_letter_or_digit) {
      has_quotation = true
    }

    if sign is not :space or (at > 0 and signs[at - 1] is not :space) { kept.push(sign) }
  }

  if kept.last() == :space { _ = kept.pop() }
  kept.map(sign => if has_quotation and sign is :double { Sign.single } else { sign })
}

test "two names are namesakes just when they differ only in style" (seed: u64) {
  var rng = random.new(seed)
  signs = List.filled_by(rng.between(1, 6), _ => {
    Sign.all[rng.below(if rng.chance(0.3) { 2 } else { Sign.all.size })]
  })

  key = namesake_key(styled(edit rng, signs))
  for at in 0..signs.size {
    for sign in Sign.all {
      other = signs[..at] + [sign] + signs[at + 1..]
      expect (namesake_key(styled(edit rng, other)) == key)
        == (telling_signs(other) == telling_signs(signs))
    }
  }
}

test "a name in capitals or in small letters is a namesake, whatever its alphabet" {
  for code in 0..0x3000 {
    name: Text = "{char_of(code)}\" Farm"
    expect namesake_key(unicode.upper(name)) == namesake_key(name)
    expect namesake_key(unicode.lower(name)) == namesake_key(name)
  }
}

// The keys are stored, in `State.in_force`. If one changed, its sealed survey would stop counting.
test parcel_key {
  " Lot\u{a0} 7-A "    => "lot 7-a"
  "PEN\u{303}A Straße" => "peña strasse"
}
