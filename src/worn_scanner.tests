// A scanner with faults that the sample one lacks. It shares no code with that one or with the
// strips, so it's a second source of truth about where things are.
import random
import ./bitmap { Bitmap }
import ./pictures { has_ink_near }

pub type Tone =
  | true_to_life
  | dark       // each line is a pixel thicker on both sides
  | very_dark  // or two pixels
  | thin       // each line is a pixel thinner
  | patchy     // a third of the ink is missing

// From this row down, the paper is this many pixels further along.
pub data Slip { row: Int = 0, x: Int = 0, y: Int = 0 }

pub data WornScanner {
  tone: Tone = :true_to_life,
  slope: Int = 0,  // in pixels for each thousand
  shift_x: Int = 0,
  shift_y: Int = 0,
  slip: Slip = Slip {},
}

// Returns the pixel of the paper that a pixel of the scan shows.
pub fn WornScanner.on_paper(self, x: Int, y: Int) -> (Int, Int) {
  (slip_x, slip_y) = if y >= @slip.row { (@slip.x, @slip.y) } else { (0, 0) }
  (
    x + (y * @slope).floor_div(1000) + @shift_x + slip_x,
    y - (x * @slope).floor_div(1000) + @shift_y + slip_y,
  )
}

// Returns a picture as it lies on the scan, in its true tone.
pub fn WornScanner.place(self, sheet: Bitmap) -> Bitmap {
  Bitmap.by_pixels(sheet.width, sheet.height, (x, y) => {
    (paper_x, paper_y) = @on_paper(x, y)
    sheet.is_ink(paper_x, paper_y)
  })
}

pub fn WornScanner.scan(self, sheet: Bitmap, seed: Int) -> Bitmap {
  var rng = random.new(seed)
  placed = @place(sheet)
  Bitmap.by_pixels(sheet.width, sheet.height, (x, y) => match @tone {
    :true_to_life => placed.is_ink(x, y)
    :dark => has_ink_near(placed, x, y, 1)
    :very_dark => has_ink_near(placed, x, y, 2)
    :thin => placed.is_ink(x, y) and placed.is_ink(x + 1, y) and placed.is_ink(x, y + 1)
    :patchy => placed.is_ink(x, y) and rng.below(3) != 0
  })
}
