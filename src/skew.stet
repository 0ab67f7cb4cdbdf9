// Measures the skew of a scan, or of a blank, which may be a skewed scan itself. It goes by that
// picture alone, so it's done once for each, and not for each pair of them.
//
// Skew is given as a fall: how many rows a printed line drops from the picture's first column of
// words to its last. It's positive if the page is skewed clockwise.
import ./bitmap { Bitmap, Side }
import ./placement { Offset, Strip, strip_rows }

// The steepest line that's looked for drops one row in this many pixels, which is 2.4 degrees.
const steepest = 24

// Rules and lines of text have level edges, so the right fall is the one along which they add up
// most sharply.
pub fn measure(picture: Bitmap) -> Int {
  if picture.height <= 2 { return 0 }  // No word has a word two rows above it.
  limit = (picture.columns() - 1) * 64 / steepest
  step = max(picture.columns() / 10, 1)
  counts = count_ink(picture, limit + step)
  counts.sharpest(counts.sharpest(0, limit / step, step), step - 1, 1)
}

// The ink of each word, a column at a time. A word's level edge is how much more ink it has than
// the word two rows above. Each column goes on for `margin` rows at both ends, where it repeats
// its outer two rows, and so has no edges.
type Counts { columns: Int, height: Side, margin: Int, ink: List<u8> }

// This many rows are added up at once, and give two fewer edges.
const block_rows = 256

simd fn count_ink(picture: Bitmap, most_fall: Int) -> Counts {
  margin = 2 * most_fall + block_rows
  stride = margin + picture.height + margin
  var ink = List.filled(picture.columns() * stride, u8(0))
  for column in 0..picture.columns() {
    words = picture.column(column)
    edit counts = ink[column * stride..(column + 1) * stride]
    edit inside = counts[margin..margin + words.size]
    for y in 0..words.size { inside[y] = u8(words[y].count_ones()) }
    repeat_pair(edit counts[..margin], counts[margin..margin + 2])
    end = margin + words.size
    repeat_pair(edit counts[end..], counts[end - 2..end])
  }

  Counts { columns: picture.columns(), height: picture.height, margin, ink }
}

inline fn repeat_pair(edit counts: [u8], pair: [u8]) {
  (even, odd) = (pair[0], pair[1])
  for y in 0..counts.size {
    counts[y] = if y & 1 == 0 { even } else { odd }
  }
}

// Tries `count` falls on each side of the middle one. In a tie, the nearest to it wins.
fn Counts.sharpest(self, middle: Int, count: Int, step: Int) -> Int {
  falls =
    List.filled_by(2 * count + 1, i => middle + (i + 1) / 2 * if i % 2 == 1 { -step } else { step })
  sharpness = @sharpness(falls)
  var best = 0
  for i in 1..falls.size {
    if sharpness[i] > sharpness[best] { best = i }
  }

  falls[best]
}

// For each fall, adds up the edges along each line, and then the squares of those totals. All the
// falls are tried on a block of rows while it's in the cache.
simd fn Counts.sharpness(self, falls: [Int]) -> List<u64> {
  starts = falls.map(fall => @line_starts(fall))
  var sharpness = List.filled(falls.size, u64(0))
  most_fall = (@margin - block_rows) / 2
  for top in -most_fall - 2..@height + most_fall by block_rows - 2 {
    for i, fall in falls {
      if top + block_rows <= -fall.abs() / 2 - 1 or top > @height + fall.abs() / 2 { continue }
      sharpness[i] += block_sharpness(@ink, starts[i], top)
    }
  }

  sharpness
}

// Where in `ink` each column meets the line with this fall whose middle is at row 0.
fn Counts.line_starts(self, fall: Int) -> List<Int> {
  stride = @ink.size / @columns
  List.filled_by(@columns, column => {
    dropped = (2 * fall * column + @columns - 1).floor_div(2 * max(@columns - 1, 1))
    column * stride + @margin + dropped - fall / 2
  })
}

// A total is at most the page's width, and three words have at most 192 pixels, so nothing wraps.
inline fn block_sharpness(ink: [u8], starts: [Int], top: Int) -> u64 {
  var totals = [u16(0); block_rows + 2]
  for at in 0..starts.size - 2 by 3 {
    (a, b, c) = (
      block(ink, starts[at] + top),
      block(ink, starts[at + 1] + top),
      block(ink, starts[at + 2] + top),
    )
    for y in 0..block_rows { totals[y] +%= u16(a[y] +% b[y] +% c[y]) }
  }

  for start in starts[starts.size / 3 * 3..] {
    a = block(ink, start + top)
    for y in 0..block_rows { totals[y] +%= u16(a[y]) }
  }

  // The last two edges belong to the next block, so they're made 0 here.
  totals[block_rows] = totals[block_rows - 2]
  totals[block_rows + 1] = totals[block_rows - 1]
  var sums = [u64(0); 32]
  for part in 0..block_rows / 32 {
    for k in 0..32 {
      (above, below) = (totals[32 * part + k], totals[32 * part + k + 2])
      edge = u64(max(above, below) -% min(above, below))
      sums[k] +%= edge * edge
    }
  }

  var sum = u64(0)
  for k in 0..32 { sum +%= sums[k] }
  sum
}

inline fn block(ink: [u8], at: Int) -> [u8] { ink[at..at + block_rows] }

// Returns the strips that skew a straight picture about its middle, so that its lines have this
// fall.
pub fn strips_with_fall(fall: Int, width: Side, height: Side) -> List<Strip> {
  span = max(bitmap.columns_for(width) - 1, 1) * 64
  List.filled_by(placement.strips_for(height), i => {
    below_middle = i * strip_rows + strip_rows / 2 - height / 2
    x = (2 * fall * below_middle + span).floor_div(2 * span)
    Strip { left: Offset { x, y: fall / 2 }, right: Offset { x, y: fall / 2 - fall } }
  })
}

// Returns the strips that undo a picture's fall.
pub fn straighten(picture: Bitmap, fall: Int) -> List<Strip> {
  strips_with_fall(-fall, picture.width, picture.height)
}

// Returns a picture with its fall undone.
pub fn straightened(take picture: Bitmap, fall: Int) -> Bitmap {
  if fall == 0 { return picture }
  placement.place(picture, straighten(picture, fall), picture.width, picture.height)
}
