// Measures the skew of a scan, or of a blank, which may be a skewed scan itself. It goes by that
// picture alone, so it's done once for each, and not for each pair of them.
//
// Skew is given as a fall: how many rows a printed line drops from the picture's first column of
// words to its last. It's positive if the page is skewed clockwise.
import ../bitmap { Bitmap, Side }
import ../placement { Offset, Strip, strip_rows }

// The steepest line that's looked for drops one row in this many pixels, which is 2.4 degrees.
const steepest = 24

// Rules and lines of text have level edges, so the right fall is the one along which they add up
// most sharply.
pub fn measure(picture: Bitmap) -> Int {
  edges = level_edges(picture)
  limit = (picture.columns() - 1) * 64 / steepest
  step = max(picture.columns() / 10, 1)
  rough = sharpest(edges, picture.height, 0, limit / step, step)
  sharpest(edges, picture.height, rough, step - 1, 1)
}

// For each word, how much more ink it has than the word two rows above it.
fn level_edges(picture: Bitmap) -> List<i8> {
  var edges = List.filled(picture.words.size, i8(0))
  for i, word in picture.words { edges[i] = i8(word.count_ones()) }
  var counts = List.filled(picture.height, i8(0))
  for top in 0..edges.size by picture.height {
    edit column = edges[top..top + picture.height]
    counts[..].copy_from(column)
    column[..min(2, column.size)].fill(0)
    for y in 2..column.size { column[y] = counts[y] -% counts[y - 2] }
  }

  edges
}

// Tries `count` falls on each side of the middle one. In a tie, the nearest to it wins.
fn sharpest(edges: [i8], height: Side, middle: Int, count: Int, step: Int) -> Int {
  var best = middle, best_sharpness = sharpness(edges, height, middle)
  for away in 1..=count {
    for fall in [middle - away * step, middle + away * step] {
      tried = sharpness(edges, height, fall)
      if tried > best_sharpness { (best, best_sharpness) = (fall, tried) }
    }
  }

  best
}

fn sharpness(edges: [i8], height: Side, fall: Int) -> Int {
  columns = edges.size / height
  var totals = List.filled(height + fall.abs(), i32(0))
  for column in 0..columns {
    top = max(fall, 0) - (2 * fall * column + columns - 1).floor_div(2 * max(columns - 1, 1))
    add_to(edit totals[top..top + height], edges[column * height..(column + 1) * height])
  }

  // A total is at most the page's width, so neither it nor this sum can wrap.
  var sum = 0
  for total in totals { sum +%= Int(total) * Int(total) }
  sum
}

inline fn add_to(edit totals: [i32], edges: [i8]) {
  require totals.size == edges.size

  for y in 0..totals.size { totals[y] +%= i32(edges[y]) }
}

// Returns the strips that skew a straight picture about its middle, so that its lines have this
// fall.
pub fn strips_with_fall(fall: Int, width: Side, height: Side) -> List<Strip> {
  span = max(bitmap.columns_for(width) - 1, 1) * 64
  List.filled_by(placement.strips_for(height), i => {
    below_middle = i * strip_rows + strip_rows / 2 - height / 2
    x = (2 * fall * below_middle + span).floor_div(2 * span)
    Strip { left: Offset { x, y: fall / 2 }, right: Offset { x, y: fall / 2 - fall } }
  })
}

pub fn straighten(picture: Bitmap, fall: Int) -> Bitmap {
  placement.place(
    picture,
    strips_with_fall(-fall, picture.width, picture.height),
    picture.width,
    picture.height,
  )
}
