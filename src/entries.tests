import ./moves { write_moves }
import ./sketches { sketch }

// Checks the first line, and returns the rest.
fn report_on(file: [u8]) -> Text {
  report = mark_entries(Puzzle.of(sketch("A-B-.mZ"), seed: 9), file)
  report.strip_prefix("No. 9 (4 × 4): 3 steps\n") else panic("the marks don't name their town")
}

test "a file with no entries has no marks, but a tally" {
  expect report_on(each("", "\n", " \t\r\n\r\n", "\u{feff}")) == "Perfect: 0 of 0\n"
}

test "a label is all before the first colon, less the blanks around it" {
  expect report_on("\u{feff} \tZoë,\tNo. 1 \t:3E\r\n\u{2003}:\nAt 9:30: 3E\n\t\u{a0}: 3E\n,") == """
    Zoë,\tNo. 1: perfect, 3 steps
    \u{2003}: ends 3 steps from OUT
    Line 3: can't be read
    Line 4: can't be read
    Line 5: can't be read
    Perfect: 1 of 5

    """
}

test "a long walk's numbers are written plainly" {
  expect report_on("Long: 3E{"WE".repeat(1000)}")
    == "Long: 2003 steps, 2000 too many, astray at step 4\nPerfect: 0 of 1\n"
}

test "bytes that aren't UTF-8 spoil a walk, but not a label" {
  expect report_on(concat(["Zo", [0xeb], ": 3E\nAl: 3E", [0xff], "\n"]))
    == "Zo\u{fffd}: perfect, 3 steps\nLine 2: can't be read\nPerfect: 1 of 2\n"
}

test "a no-break space from Latin-1 isn't guessed at" {
  expect report_on(concat(["Al", [0xa0], ": 3E\nBo: 3E", [0xa0], "\n", [0xa0]])) == """
    Al\u{fffd}: perfect, 3 steps
    Line 2: can't be read
    Line 3: can't be read
    Perfect: 1 of 3

    """
}

test "a label can't send the terminal back to the line above" {
  expect report_on(each("\u{1b}[AAl: N", "\u{9b}[AAl: N"))
    == "\u{fffd}[AAl: blocked at step 1 by a wall\nPerfect: 0 of 1\n"
}

test "no line changes another's mark" (label: List<u8>, walk: List<u8>) {
  garbled = concat([label, each("", ":"), walk]).filter(byte => byte is not '\n' | '\r')
  lines = report_on(concat(["Al: 3E\n", garbled, "\nBo: 2E\nCy"])).lines().map(line => copy line)
  expect lines.size <= 5 and lines[0] == "Al: perfect, 3 steps"
  expect lines[lines.size - 3..lines.size - 1]
    == ["Bo: ends 1 step from OUT", "Line 4: can't be read"]
}

test "a lone carriage return ends a line, and one before a line feed doesn't end two" {
  expect report_on("Al: 3E\rBo: 3E\r\n?\n\r?\r\r\n?\r") == """
    Al: perfect, 3 steps
    Bo: perfect, 3 steps
    Line 3: can't be read
    Line 5: can't be read
    Line 7: can't be read
    Perfect: 2 of 5

    """
}

type ByteOrder = little | big

fn units_of(text: Str) -> List<u16> {
  var units = List<u16>()
  units.extend_utf16(text)
  units
}

// The file begins with a byte order mark.
fn in_utf16(units: [u16], order: ByteOrder) -> List<u8> {
  var file = List<u8>()
  for unit in units_of("\u{feff}") + units {
    if order == :little { file.put_le16(unit) } else { file.put_be16(unit) }
  }

  file
}

test "a file in UTF-16 is marked, though its characters hold the bytes of a line ending" {
  expect report_on(in_utf16(units_of("Zoë 🌙: 3E\r\n\u{d0a}\u{a0d}: 3E"), each(ByteOrder.all)))
    == "Zoë 🌙: perfect, 3 steps\n\u{d0a}\u{a0d}: perfect, 3 steps\nPerfect: 2 of 2\n"
}

test "half a character in UTF-16 spoils a walk, but not a label or the next line" {
  half: u16 = each(0xd83c, 0xdf19)
  units = units_of("?: 3E\nAl: 3E?\nBo: 3E").map(unit => if unit == u16('?') { half } else { unit })
  expect report_on(in_utf16(units, each(ByteOrder.all)))
    == "\u{fffd}: perfect, 3 steps\nLine 2: can't be read\nBo: perfect, 3 steps\nPerfect: 2 of 3\n"
}

test "an odd last byte in UTF-16 spoils only its own line" {
  text = each("Al: 3E\n", "Al: 3E\nBo: 3E")
  file = in_utf16(units_of(text), each(ByteOrder.all)) + [each(u8(0), ' ', '\n')]
  expect report_on(file) == "Al: perfect, 3 steps\nLine 2: can't be read\nPerfect: 1 of 2\n"
}

type Line = blank | perfect(label: Text) | entry(label: Text, moves: List<Move>) | other(Text)

fn Line.written(self) -> Text {
  text = match self {
    :blank => ""
    :perfect(label) => "{label}: 3E"
    :entry(label, moves) => "{label}: {write_moves(moves)}"
    :other(other) => other
  }

  text.replace("\r", "").replace("\n", "")
}

test "entries get the same marks in any encoding, with any line ending" (drawn: List<Line>) {
  lines = ([Line.perfect("Al")] + drawn).map(line => line.written())
  marks = report_on(lines.join("\n"))
  for ending in ["\n", "\r\n", "\r"] {
    text = lines.join(ending)
    expect report_on(text) == marks and report_on("\u{feff}{text}{ending}") == marks
    for order in ByteOrder.all { expect report_on(in_utf16(units_of(text), order)) == marks }
  }
}

table Blank      | text: Str {
  space          | " "
  tab            | "\t"
  no_break_space | "\u{a0}"
}

type Gap = blank(Blank) | comma | full_stop

fn Gap.text(self) -> Str {
  match self {
    :blank(blank) => blank.text
    :comma => ","
    :full_stop => "."
  }
}

test "no spacing changes a mark" (margin: List<Blank>, gaps: List<Gap>, moves: List<Move>) {
  // In UTF-8, this label begins with a no-break space's first byte, and ends with its last.
  label = "«Mrs\u{a0}Voilà"
  around = margin.map(blank => blank.text).join("")
  gap = gaps.map(each_gap => each_gap.text()).join("")
  for walk in ["E 2E", write_moves(moves)] {
    marks = report_on("{around}\n{around}{label}{around}:{gap}{walk.replace(" ", gap)}{gap}")
    expect marks.starts_with("{label}: ") and marks == report_on("{label}:{walk}")
  }
}
