import codec
import sha256
import ./layout { TownSize, lay_out }

// The first few seeds, and a positive and a negative one of every length.
fn pinned_seeds() -> List<Int> {
  long = List.filled_by(19, digits => Int.max_value() / 10.pow(digits))
  List.filled_by(60, seed => seed) + long + long.map(seed => -1 - seed)
}

// A town with no gates is quick to make, so this tries many more looks than test/same_pictures.py
// can. It leaves out the page's words, so it holds even if those are reworded.
//
// If it fails, a puzzle that's already in print no longer looks like its key. Mend the code, not
// the fingerprint.
test "a seed gives the roofs, trees and bends that it always has" {
  set_time_limit(120s)
  size = each(TownSize.all)
  var maps = ""
  for seed in pinned_seeds() {
    var rng = random.new(seed)
    maps.add(draw_map(lay_out(size, edit rng), none, seed).text())
  }

  expect codec.hex(sha256.sha256(maps)[..8]) == match size {
    :small => "47aa272cfe90d6db"
    :medium => "179fbb87698823e8"
    :large => "33959de0a49ca77f"
  }
}
