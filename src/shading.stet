// Finds the shaded areas of a blank. A mark only shows where it crosses paper that's beyond the
// tolerance from the print. Shading leaves next to none, so a whole stamp would pass for noise.
import ./answer_boxes { AnswerBox }
import ./bitmap { Bitmap }
import ./marks { Tolerance }
import ./nearness
import ./tiles { Ring, tile_rows }

// How many pixels in each square cell of a blank are near its print, a row of cells at a time.
type Cells { side: Int, across: Int, down: Int, near_print: List<u16> }

// Returns rectangles that cover the shading. They reach a cell further, since its edge may be
// partway through one.
pub fn areas(print: Bitmap, tolerance: Tolerance) -> List<AnswerBox> {
  cells = Cells(print, tolerance)
  var found = List<AnswerBox>(), above = Map<(Int, Int), Int>()
  for y in 1..cells.down - 1 {
    (top, bottom) = (max(y - 2, 0) * cells.side, min((y + 3) * cells.side, print.height))
    var here = Map<(Int, Int), Int>()
    for (first, end) in cells.shaded_runs(y) {
      (left, right) = (max(first - 2, 0) * cells.side, min((end + 2) * cells.side, print.width))

      // A run that's just like the one above it adds to that one's rectangle.
      index = above.get((first, end)) else found.size
      if index == found.size {
        found.push(AnswerBox { left, top, width: right - left, height: 1 })
      }

      found[index].height = bottom - found[index].top
      here[(first, end)] = index
    }

    above = here
  }

  found
}

// Three cells are about twelve times the tolerance, which is much wider than a printed line and the
// noise on both sides of it. A cell is a whole number of bytes wide.
simd fn Cells.new(print: Bitmap, tolerance: Tolerance) -> Cells {
  side = 8 * max(tolerance.ceil_div(2), 1)
  (across, down) = (print.width.ceil_div(side), print.height.ceil_div(side))
  var near_print = List.filled(across * down, u16(0)), ring = Ring(print.height, 3)
  ring.load(print, 0)
  for column in 0..print.columns() {
    ring.load(print, column + 1)
    printed = nearness.beside(ring, column)
    for top in 0..print.height by tile_rows {
      if not printed.may_be_near(top, tolerance) { continue }
      near = printed.near(top, tolerance)
      for y in top..min(top + tile_rows, print.height) by 8 {
        for x in 64 * column..min(64 * column + 64, print.width) by 8 {
          near_print[y / side * across + x / side] += ink_in_block(near[y - top..], x % 64)
        }
      }
    }
  }

  Cells { side, across, down, near_print }
}

// Counts 8 pixels from `x` in each of the first 8 rows.
inline fn ink_in_block(rows: [u64], x: Int) -> u16 {
  var block = u64(0)
  for row in rows[..8] { block = block <<% 8 | ((row >> (56 - x)) & 0xff) }
  u16(block.count_ones())
}

// Whether under a sixteenth of this cell and the eight around it is away from the print.
fn Cells.is_shaded(self, x: Int, y: Int) -> Bool {
  var near = 0
  for row in y - 1..=y + 1 {
    for count in @near_print[row * @across + x - 1..row * @across + x + 2] { near += Int(count) }
  }

  16 * near > 15 * 9 * @side * @side
}

// Returns the first cell and the end of each run of shaded cells in a row.
fn Cells.shaded_runs(self, y: Int) -> List<(Int, Int)> {
  var runs = List<(Int, Int)>()
  for x in 1..@across - 1 {
    if not @is_shaded(x, y) { continue }
    if runs.last()?.1 == x { runs[runs.size - 1].1 += 1 } else { runs.push((x, x + 1)) }
  }

  runs
}
