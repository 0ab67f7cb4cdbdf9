// A made-up scanner. It places each pixel by trigonometry, and shares nothing with the strips that
// are fitted to its scans, so tests can use it as the truth about where things are.
import random { Rng }
import ../bitmap { Bitmap, Side }
import ./canvas { floor }

pub data Scanner {
  degrees: F64 = 0.0,
  shift_x: F64 = 0.0,  // in pixels
  shift_y: F64 = 0.0,
  stretch: F64 = 0.0,    // how much faster than it should the paper is fed, as a fraction
  roughness: F64 = 0.0,  // how far an edge wanders, in pixels
  speck_chance: F64 = 0.0,
  percent: F64 = 100.0,  // how large the sheet was printed, about its middle
}

// Returns a scanner that's up to 1.5 degrees and 2% of the page's height off.
pub fn random_scanner(edit rng: Rng, height: Side) -> Scanner {
  Scanner {
    degrees: up_to(edit rng, 1.5),
    shift_x: up_to(edit rng, 0.02 * F64(height)),
    shift_y: up_to(edit rng, 0.02 * F64(height)),
    stretch: up_to(edit rng, 0.002),
    roughness: 0.6,
    speck_chance: 0.000_02,
  }
}

fn up_to(edit rng: Rng, limit: F64) -> F64 { limit * (2.0 * rng.float() - 1.0) }

// Scans a sheet, given a way to tell which of its pixels are ink.
pub fn Scanner.scan(
  self,
  width: Side,
  height: Side,
  edit rng: Rng,
  is_ink: fn(Int, Int) -> Bool,
) -> Bitmap {
  (sin, cos) = (@degrees.to_radians().sin(), @degrees.to_radians().cos())
  (center_x, center_y) = (F64(width) / 2.0, F64(height) / 2.0)
  size = @percent / 100.0
  Bitmap.by_pixels(width, height, (x, y) => {
    across = (F64(x) + 0.5 - center_x - @shift_x) / size
    down = (F64(y) + 0.5 - center_y - @shift_y) * (1.0 + @stretch) / size
    sheet_x = center_x + across * cos + down * sin + up_to(edit rng, @roughness)
    sheet_y = center_y - across * sin + down * cos + up_to(edit rng, @roughness)
    rng.chance(@speck_chance) or is_ink(floor(sheet_x), floor(sheet_y))
  })
}
