// The colors. What belongs to the day is light and what belongs to the night is dark, so that the
// two stay apart in a black and white print.

pub const paper = "#ffffff"
pub const ink = "#2b2320"
pub const paving = "#fdf9ef"
pub const stone = "#b4ada0"
pub const daylight = "#ffd95a"
pub const midnight = "#1f2a63"
pub const foliage = "#9db383"

// The lit and the shaded slope of each kind of roof.
pub const roofs: List<(Text, Text)> = [
  ("#dba184", "#c08365"),
  ("#d6937b", "#b9765f"),
  ("#dfb08d", "#c4916d"),
  ("#cc9a88", "#b07c6b"),
  ("#b3b2b4", "#96969c"),
]
