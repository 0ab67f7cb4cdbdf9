// How far each search shifts a blank on a scan.
//
// Users are promised a thirty-second of the scan's longer side. If the two sheets aren't one size,
// they may line up at either edge, so half of the difference is allowed on top of that. Each search
// rounds this in its own way, and changing any of them changes some page's stored bytes.
//
// A cell of the thumbnail at some `level` is `1 << level` pixels wide. `start` is the level of the
// smallest.
import ./bitmap { Side }
import ./overlay { Area }
import ./placement { Offset }

// How much wider and taller the blank is than the scan. Either can be negative.
pub data Spare { x: Int, y: Int }

// The offset that puts the blank's middle on the scan's.
pub fn Spare.centered(self) -> Offset { Offset { x: @x / 2, y: @y / 2 } }

// Returns how many cells a shift of this many pixels comes to, across and down.
fn Spare.in_cells(self, shift: Int, level: Int) -> (Int, Int) {
  ((shift + @x.abs() / 2) >> level, (shift + @y.abs() / 2) >> level)
}

// The smallest thumbnail is at most 256 cells long, so this many cover the promise. They can be up
// to twice as far, or more on a tiny page.
const shift_cells = 8

// The offsets within the radius of (x, y).
pub data Square { x: Int, y: Int, radius: Int }

// The shortlist compares a square of offsets on the smallest thumbnails, so both ways get what the
// further one needs. Here alone, `spare` is in cells and not pixels, so its half is rounded up.
pub fn for_shortlist(spare: Spare) -> Square {
  Offset { x, y } = spare.centered()
  Square { x, y, radius: shift_cells + (max(spare.x.abs(), spare.y.abs()) + 1) / 2 }
}

// Refining can take a guess nearly a cell of the smallest thumbnail beyond the shortlist's square.
// A search by missing print may replace that guess, so it goes a cell further too.
pub fn for_missing_print(spare: Spare, start: Int, level: Int) -> Area {
  (across, down) = spare.in_cells((shift_cells + 1) << start, level)
  Area { middle: Offset { x: spare.x >> (level + 1), y: spare.y >> (level + 1) }, across, down }
}

// Probes are counted from the middles of the sheets, so they only need how far to go across and
// down. They get no extra cell, since the ink that they land on is thickened by one.
pub fn for_probes(spare: Spare, start: Int, level: Int) -> (Int, Int) {
  spare.in_cells(shift_cells << start, level)
}

// Any rival that settling finds costs a page its tolerance, so it keeps to the promise itself, and
// two cells for rounding. Its offsets are on top of the strips', which are `shift` pixels.
pub fn for_settling(spare: Spare, width: Side, height: Side, level: Int, shift: Offset) -> Area {
  (cell, middle) = (1 << level, spare.centered())
  (across, down) = spare.in_cells(max(width, height) / 32 + 2 * cell, level)
  Area {
    middle: Offset { x: (middle.x - shift.x) / cell, y: (middle.y - shift.y) / cell },

    // All of the print could be shifted off a very narrow scan, and none would be missing.
    across: min(across, width.ceil_div(cell) / 4),
    down: min(down, height.ceil_div(cell) / 4),
  }
}
