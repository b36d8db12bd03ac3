// What a parcel may be named, and when two names are taken for one.
import error
import unicode
import ./legibility { is_hidden, is_written }

// A parcel's number or name, on one line.
pub type Parcel = Text
  where 1 <= it.size <= 200 and is_written(it) and it.chars.all(c => not c.is_unsafe_to_print())

// A name with an invisible character would look like another parcel's, and not have to cite it.
// This isn't in Parcel's type, so that a survey that has such a name can still be read and
// replaced.
pub fn check_name(name: Parcel, is_replacement: Bool) {
  if not is_replacement and name.chars.any(c => is_hidden(c)) {
    fail error.bad_request("the parcel's name has an invisible character")
  }
}

// Two names are of the same parcel if they differ only in case and spacing.
pub fn parcel_key(name: Str) -> Text {
  var spaced = ""
  for c in unicode.name_key(name).chars {
    spaced.push_char(if c.is_space() { ' ' } else { c })
  }

  spaced.words().list().join(" ")
}

// A looser key, which names also share if they differ in the style of their dashes, quotes or i's.
// Unlike `parcel_key`, it isn't stored, so it can change.
pub fn namesake_key(name: Str) -> Text {
  plain = plainly_typed(name)

  // Single and double quotes stay apart, as feet and inches, unless the name quotes something.
  parcel_key(if has_quotation(plain) { plain.replace(`"`, "'") } else { plain })
}

// The name in small letters, with each character in its plain style, and none that can't be seen.
fn plainly_typed(name: Str) -> Text {
  var plain = ""
  for c in unicode.nfd(unicode.name_key(name)).chars {
    if not is_hidden(c) { plain.push_char(plain_style_of(c)) }
  }

  plain.replace("i\u{307}", "i")  // İ is now an i and a dot.
}

// Undoes what a phone, a word processor or another alphabet does to a dash, a quote or an i.
fn plain_style_of(c: Char) -> Char {
  if is_among(dashes, c) { return '-' }
  if double_quotes.chars.has(c) { return '"' }
  if is_among(quotes, c) or "`´ʼʻ′".chars.has(c) { return '\'' }
  if c == 'ı' { 'i' } else { c }
}

// Each has the first and last code of each run of such characters.
const dashes = unicode.property_ranges("Dash") else panic("it's a property")
const quotes = unicode.property_ranges("Quotation_Mark") else panic("it's a property")

fn is_among(ranges: [Int], c: Char) -> Bool {
  ranges.chunks(2).any(range => range[0] <= Int(c) <= range[1])
}

// Unicode doesn't say which of its quotes are double.
const double_quotes = "\"“”„\u{201f}⹂«»\u{ff02}『』﹃﹄\u{301d}\u{301e}\u{301f}\u{2033}"

// Whether a quote comes after no letter or digit. An accent is part of its letter, and ½ is a
// digit.
fn has_quotation(plain: Str) -> Bool {
  var is_after_word = false
  for c in plain.chars {
    if c is '\'' | '"' and not is_after_word { return true }
    match unicode.category(c) {
      :nonspacing_mark | :spacing_mark | :enclosing_mark => {}
      :decimal_number | :letter_number | :other_number => is_after_word = true
      else => is_after_word = unicode.is_letter(c)
    }
  }

  false
}
