// What people can see of a text. Only `is_written` is in the stored types. The rest stay out, so
// that a stricter test never makes an old record unreadable.
import unicode

pub fn is_written(text: Str) -> Bool { not unicode.trim(text).is_empty() }

// Whether it changes how the text around it is shown.
fn is_disruptive(c: Char) -> Bool { c.is_unsafe_to_print() and not c.is_space() }

// Unicode's list of what's invisible leaves out blank braille, and marks for notes and objects.
pub fn is_hidden(c: Char) -> Bool {
  is_disruptive(c) or unicode.is_default_ignorable(c) or c is '\u{2800}' | '\u{fff9}'..='\u{fffc}'
}

// This allows invisible characters beside visible ones, since emoji and some scripts need them.
pub fn is_legible(text: Str) -> Bool {
  text.chars.any(c => not c.is_space() and not is_hidden(c))
    and not text.chars.any(c => is_disruptive(c))
}
