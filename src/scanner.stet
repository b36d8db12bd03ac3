// Reads set phrases from the front of a text, whatever their case and the spaces between them.
import unicode

pub type Scanner { pub readonly rest: Str }

pub fn Scanner.new(text: Str) -> Scanner { Scanner { rest: unicode.trim(text) } }

pub fn Scanner.is_done(self) -> Bool { @rest.is_empty() }

// Moves past `size` bytes, and any spaces after them.
fn Scanner.skip(edit self, size: Size) { @rest = unicode.trim(@rest[size..]) }

fn Scanner.accept_word(edit self, word: Str) -> Bool {
  if not @rest.first_bytes(word.size).equals_no_case_ascii(word) { return false }

  // "N" isn't the start of "North", though it may touch a number, as in "N45".
  goes_on = @rest.get(word.size) is some(next) and next.is_letter()
  if goes_on and word[word.size - 1].is_letter() { return false }
  @skip(word.size)
  true
}

// Moves past `phrase` if all of it comes next, and otherwise stays where it is.
pub fn Scanner.accept(edit self, phrase: Str) -> Bool {
  var ahead = Scanner { rest: @rest }
  for word in phrase.words() {
    if not ahead.accept_word(word) { return false }
  }

  @rest = ahead.rest
  true
}

pub fn Scanner.accept_any(edit self, phrases: [Str]) -> Bool {
  for phrase in phrases {
    if @accept(phrase) { return true }
  }

  false
}

// Moves past the characters of `set` that come next, and returns them.
pub fn Scanner.run_of(edit self, set: AsciiSet) -> Text {
  run: Text = @rest[..@rest.skip(0, set)]
  @skip(run.size)
  run
}

// Moves past the characters that pass the test, and any spaces among them.
pub fn Scanner.skip_where(edit self, is_skipped: fn(Char) -> Bool) {
  @rest = unicode.split_prefix_where(@rest, c => c.is_space() or is_skipped(c)).1
}

// Commas have to separate thousands, so that 100,5 isn't taken for 1005, or 0,500 for 500.
pub fn without_commas(written: Str) -> Text? {
  plain = written.replace(",", "")
  is_grouped = written == plain.with_commas() and not written.starts_with("0")
  if written == plain or is_grouped { plain } else { none }
}
