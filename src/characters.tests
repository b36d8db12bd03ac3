// Characters for the tests to share.
import unicode

pub fn char_of(code: Int) -> Char { Char.of(u32(code)) else panic("it's a character") }

// Each run of consecutive characters that have this Unicode property.
fn runs_with(property: Str) -> List<List<Char>> {
  ranges = unicode.property_ranges(property) else panic("it's a property")
  ranges.chunks(2).map(ends => List.filled_by(ends[1] - ends[0] + 1, at => char_of(ends[0] + at)))
}

pub fn characters_with(property: Str) -> List<Char> { runs_with(property).join([]) }

// The first of each run of characters that show nothing, and three that Unicode doesn't list so.
pub fn unseen_characters() -> List<Char> {
  runs = ["Default_Ignorable_Code_Point", "Bidi_Control", "Cc"].flat_map(kind => runs_with(kind))
  "\u{2800}\u{fff9}\u{fffc}".char_list() + runs.map(run => run[0])
}
