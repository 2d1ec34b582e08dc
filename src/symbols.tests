// How light a color prints in gray, from 0 for black to 255 for white.
fn gray(color: Str) -> Int {
  [red, green, blue] = [1, 3, 5].map(
    at => Int(color[at..at + 2].parse_digits(16) else panic("hex"))
  ) else panic("three channels")
  (299 * red + 587 * green + 114 * blue) / 1000
}

fn first_fill(symbol: Html) -> Text {
  (_, some(rest)) = symbol.text().cut_text("fill=\"") else panic("the symbol is filled")
  rest[..7]
}

test "in gray, the sun is light and spiky, and the moon is dark and round" {
  expect gray(first_fill(sun())) > 200 and sun().text().contains("<polygon")
  expect gray(first_fill(moon())) < 60 and moon().text().starts_with("<circle")
}
