// Splits a file into lines, however it was saved.

const byte_order_mark = "\u{feff}"
const replacement_character: u16 = 0xfffd

// Passes each line to `handle`, without its ending. A file with a UTF-16 byte order mark is turned
// into UTF-8. Any other is taken to be UTF-8 already, and isn't checked.
pub fn each_line(file: [u8], handle: fn([u8])) {
  match file {
    [0xff, 0xfe, ..] => split_lines(from_utf16(file, pair => pair.le16(0)), handle)
    [0xfe, 0xff, ..] => split_lines(from_utf16(file, pair => pair.be16(0)), handle)
    else => split_lines(file, handle)
  }
}

// An odd last byte makes no unit, so it counts as a broken character.
fn from_utf16(file: [u8], read_unit: fn([u8]) -> u16?) -> Text {
  Text.from_utf16(file.chunks(2).map(pair => read_unit(pair) else replacement_character))
}

// A line ends with a line feed, a carriage return, or a carriage return and then a line feed.
fn split_lines(text: [u8], handle: fn([u8])) {
  for part in (text.strip_prefix(byte_order_mark) else text).split('\n') {
    for line in (part.strip_suffix("\r") else part).split('\r') { handle(line) }
  }
}
