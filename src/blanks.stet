// Trims the spacing in an entry. An AsciiSet can't hold the no-break space, which is two bytes, so
// these functions take it off along with whichever set they're given.

const blanks = ascii_set(" \t")
const no_break_space = "\u{a0}"

pub fn trim_blanks(text: [u8]) -> [u8] { trim_end(trim_start(text, blanks), blanks) }

// This runs after every move. It's inline so that each caller gets a loop that's made for its set.
pub inline fn trim_start(text: [u8], spacing: AsciiSet) -> [u8] {
  var rest = text
  loop {
    rest = rest[rest.skip(0, spacing)..]
    rest = rest.strip_prefix(no_break_space) else return rest
  }
}

inline fn trim_end(text: [u8], spacing: AsciiSet) -> [u8] {
  var rest = text
  loop {
    rest = rest.trim_end_chars(spacing)
    rest = rest.strip_suffix(no_break_space) else return rest
  }
}
