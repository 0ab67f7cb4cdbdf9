// Black-and-white pictures, packed 64 pixels to a word.
//
// A word holds part of one row, with its leftmost pixel in the highest bit, and 1 for ink. The
// words are stored a column at a time. So the rows above and below a word are its neighbors in
// memory, and a loop that shifts, compares or thickens rows runs over plain slices, which
// vectorizes.

pub const max_side = 65_535

pub type Side = Int where 1 <= it <= max_side

pub type Bitmap {
  pub readonly width: Side,
  pub readonly height: Side,
  pub readonly words: List<u64>,
} where words.size == columns_for(width) * height
  // The bits past the right edge are 0, so they never count as ink or as a difference.
  claim every i in @words.size - @height..@words.size { @words[i] & ~last_word_mask(@width) == 0 }

fn last_word_mask(width: Side) -> u64 { u64.max_value() <<% (63 - (width - 1) % 64) }

pub fn columns_for(width: Side) -> Int { (width + 63) / 64 }

pub fn Bitmap.white(width: Side, height: Side) -> Bitmap {
  Bitmap { width, height, words: List.filled(columns_for(width) * height, u64(0)) }
}

// Calls fill with each column of words, from left to right. The column starts out white.
pub inline fn Bitmap.by_columns(width: Side, height: Side, fill: fn(Int, edit [u64])) -> Bitmap {
  claim result.width == width and result.height == height

  columns = columns_for(width)
  var words = List.filled(columns * height, u64(0))
  for column in 0..columns {
    fill(column, edit words[column * height..(column + 1) * height])
  }

  inside = last_word_mask(width)
  for i in words.size - height..words.size { words[i] &= inside }
  Bitmap { width, height, words }
}

pub fn Bitmap.by_pixels(width: Side, height: Side, is_ink: fn(Int, Int) -> Bool) -> Bitmap {
  Bitmap.by_columns(width, height, (column, edit words) => {
    for y, edit word in words {
      for bit in 0..min(64, width - column * 64) {
        word |= u64(is_ink(column * 64 + bit, y)) << (63 - bit)
      }
    }
  })
}

pub fn Bitmap.columns(self) -> Int { columns_for(@width) }

pub fn Bitmap.column(self, column: Int) -> [u64] {
  require 0 <= column < @columns()
  claim result.size == @height

  @words[column * @height..(column + 1) * @height]
}

// Everything outside the picture is white.
pub fn Bitmap.is_ink(self, x: Int, y: Int) -> Bool {
  0 <= x < @width and 0 <= y < @height and (@words[x / 64 * @height + y] >> (63 - x % 64)) & 1 == 1
}

pub simd fn Bitmap.ink(self) -> Int {
  var count = u64(0)
  for word in @words { count +%= u64(word.count_ones()) }
  Int(count)
}

// Combines two pictures of one size, a word at a time.
pub inline fn Bitmap.combined(self, other: Bitmap, combine: fn(u64, u64) -> u64) -> Bitmap {
  require other.width == @width, other.height == @height

  Bitmap.by_columns(@width, @height, (column, edit words) => {
    mine = @column(column)
    theirs = other.column(column)
    for y in 0..words.size { words[y] = combine(mine[y], theirs[y]) }
  })
}

// A distance is counted in steps up, down, left or right. It's never less than the straight line.
pub type Distance = Int where 0 <= it < 64

// Returns the picture with every pixel inked that's within the distance of ink.
pub simd fn Bitmap.grown(self, distance: Distance) -> Bitmap {
  claim result.width == @width and result.height == @height

  white = List.filled(@height, u64(0))
  var padded = List.filled(@height + 2, u64(0))
  Bitmap.by_columns(@width, @height, (column, edit words) => {
    left = if column > 0 { @column(column - 1) } else { white[..] }
    here = @column(column)
    right = if column + 1 < @columns() { @column(column + 1) } else { white[..] }

    // Ink that's moved `sideways` joins in that pass, so the passes that are left spread it up and
    // down by the rest of the distance.
    words.copy_from(here)
    for sideways in 1..=distance {
      padded[1..=@height].copy_from(words)
      for y in 0..words.size {
        from_left = (here[y] >> sideways) | (left[y] <<% (64 - sideways))
        from_right = (here[y] <<% sideways) | (right[y] >> (64 - sideways))
        words[y] = padded[y] | padded[y + 1] | padded[y + 2] | from_left | from_right
      }
    }
  })
}

// Fills each word of `rows` with 64 pixels, starting at (x, y) and going down. Those outside the
// picture are white.
pub inline fn Bitmap.read(self, x: Int, y: Int, edit rows: [u64]) {
  column = x >> 6
  shift = x & 63
  if 0 <= column < @columns() - 1 and 0 <= y <= @height - rows.size {
    first = column * @height + y
    left = @words[first..first + rows.size]
    right = @words[first + @height..first + @height + rows.size]
    for i in 0..rows.size {
      rows[i] = (left[i] <<% shift) | ((right[i] >> 1) >> (63 - shift))
    }
  } else {
    @read_at_edge(column, shift, y, edit rows)
  }
}

simd fn Bitmap.read_at_edge(self, column: Int, shift: Distance, y: Int, edit rows: [u64]) {
  rows.fill(0)
  top = max(y, 0)
  bottom = min(y + rows.size, @height)
  if top >= bottom { return }

  edit inside = rows[top - y..bottom - y]
  if 0 <= column < @columns() {
    left = @column(column)[top..bottom]
    for i in 0..inside.size { inside[i] = left[i] <<% shift }
  }

  if 0 <= column + 1 < @columns() {
    right = @column(column + 1)[top..bottom]
    for i in 0..inside.size { inside[i] |= (right[i] >> 1) >> (63 - shift) }
  }
}

// Counts the pixels that are ink in both.
pub inline fn shared_ink(a: [u64], b: [u64]) -> Int {
  require a.size == b.size

  var count = u64(0)
  for i in 0..a.size { count +%= u64((a[i] & b[i]).count_ones()) }
  Int(count)
}
