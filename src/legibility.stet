// What people can see of a text. These stay out of the stored types, so that a stricter test never
// makes an old record unreadable.
import unicode

// Whether it changes how the text around it is shown.
fn is_disruptive(c: Char) -> Bool { c.is_unsafe_to_print() and not c.is_space() }

// Unicode's list of what's invisible leaves out blank braille, and marks for notes and objects.
pub fn is_hidden(c: Char) -> Bool {
  is_disruptive(c) or unicode.is_default_ignorable(c) or c is '\u{2800}' | '\u{fff9}'..='\u{fffc}'
}

// This allows invisible characters beside visible ones, since emoji and some scripts need them.
pub fn is_legible(text: Str) -> Bool {
  text.chars.any(c => not c.is_space() and not is_hidden(c))
    and not text.chars.any(c => is_disruptive(c))
}

// Each has the first and last code of each run of such characters.
const dashes = unicode.property_ranges("Dash") else panic("it's a property")
const quotes = unicode.property_ranges("Quotation_Mark") else panic("it's a property")

fn is_among(ranges: [Int], c: Char) -> Bool {
  ranges.chunks(2).any(range => range[0] <= Int(c) <= range[1])
}

// Unicode doesn't say which of its quotes are double.
const double_quotes = "\"“”„\u{201f}⹂«»\u{ff02}『』﹃﹄\u{301d}\u{301e}\u{301f}\u{2033}"

// Undoes what a phone or a word processor does to dashes and quotes, and drops what can't be seen.
// A single quote and a double one stay apart, as feet and inches, unless the text quotes something.
pub fn plainly_typed(text: Str) -> Text {
  var plain = ""
  for c in text.chars {
    if is_among(dashes, c) {
      plain.push_char('-')
    } else if double_quotes.chars.has(c) {
      plain.push_char('"')
    } else if is_among(quotes, c) or "`´ʼʻ′".chars.has(c) {
      plain.push_char('\'')
    } else if not is_hidden(c) {
      plain.push_char(c)
    }
  }

  if has_quotation(plain) { plain.replace(`"`, "'") } else { plain }
}

// Whether a quote comes after no letter or digit. An accent is part of its letter, and ½ is a
// digit.
fn has_quotation(plain: Str) -> Bool {
  var is_after_word = false
  for c in plain.chars {
    if c is '\'' | '"' and not is_after_word { return true }
    match unicode.category(c) {
      :nonspacing_mark | :spacing_mark | :enclosing_mark => {}
      :decimal_number | :letter_number | :other_number => is_after_word = true
      else => is_after_word = unicode.is_letter(c)
    }
  }

  false
}
