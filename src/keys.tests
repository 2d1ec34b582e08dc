// The keys of two towns, written once, and ways for a test to show how its walk differs from them.

pub const words_85 = """
  No. 85 (7 × 7): 52 steps
  1. By day: S E 2S W N W
  2. By night: E S E 2N W N 4W S W N
  3. By day: S E N 2E 2S W S
  4. By night: N W 2S W 2S 2E 2N E
  5. By day: 3W 2S 5E
  Perfect walks: 1

  """

pub const words_1 = """
  No. 1 (9 × 9): 108 steps
  1. By day: S W S 2W S 2W N W N E N 3E S 2W
  2. By night: E N E 2S W S 2W N W N E N 2W S W N
  3. By day: 6S E 4N
  4. By night: S W 3S E 2N 3E S E S 2E 2S E 3N 2W N 2E 2N
  5. By day: 2S 2W S 2W N W S W S E S W S 2W N E
  6. By night: W S 2E N 3E
  7. By day: W S
  Perfect walks: 32

  """

pub const key_85: Text = as_one_walk(words_85)
pub const key_1: Text = as_one_walk(words_1)

fn as_one_walk(words: Str) -> Text {
  lines = words.lines()
  lines[1..lines.size - 1].filter_map(stretch => stretch.cut_text(": ").1).join(" ")
}

// Each change is a piece that the text has just once, and what replaces it.
pub fn changed(text: Str, changes: [(Str, Str)]) -> Text {
  var result: Text = text
  for (before, after) in changes {
    expect result.count(before) == 1
    result = result.replace(before, after)
  }

  result
}

// Turns "S 2W" into "SWW".
pub fn letter_by_letter(walk: Str) -> Text {
  var letters = ""
  for move in walk.words() {
    (count, letter) = (move[..move.size - 1], move[move.size - 1..])
    letters.add(letter.repeat(count.to_int() else 1))
  }

  letters
}
