// Black-and-white pictures, packed 64 pixels to a word.
//
// A word holds part of one row, with its leftmost pixel in the highest bit, and 1 for ink. The
// words are stored a column at a time. So the rows above and below a word are its neighbors in
// memory, and a loop that shifts, compares or thickens rows runs over plain slices, which
// vectorizes.

pub const max_side = 65_535

pub type Side = Int where 1 <= it <= max_side

pub type Bitmap {
  pub readonly width: Side,
  pub readonly height: Side,
  pub readonly words: List<u64>,
} where words.size == columns_for(width) * height
  // The bits past the right edge are 0, so they never count as ink or as a difference.
  claim every i in @words.size - @height..@words.size { @words[i] & ~last_word_mask(@width) == 0 }

fn last_word_mask(width: Side) -> u64 { u64.max_value() <<% (63 - (width - 1) % 64) }

pub fn columns_for(width: Side) -> Int { (width + 63) / 64 }

// The pixels of a column's words that are left of the right edge.
pub fn column_mask(width: Side, column: Int) -> u64 {
  if column == columns_for(width) - 1 { last_word_mask(width) } else { u64.max_value() }
}

pub fn Bitmap.white(width: Side, height: Side) -> Bitmap {
  Bitmap { width, height, words: List.filled(columns_for(width) * height, u64(0)) }
}

pub fn white_words(width: Side, height: Side) -> List<u64> {
  claim result.size == columns_for(width) * height

  List.filled(columns_for(width) * height, u64(0))
}

// Drops any ink that's past the right edge.
pub inline fn Bitmap.of_words(width: Side, height: Side, take words: List<u64>) -> Bitmap {
  require words.size == columns_for(width) * height
  claim result.width == width and result.height == height

  inside = last_word_mask(width)
  for i in words.size - height..words.size { words[i] &= inside }
  Bitmap { width, height, words }
}

// Calls fill with each column of words, from left to right. The column starts out white.
pub inline fn Bitmap.by_columns(width: Side, height: Side, fill: fn(Int, edit [u64])) -> Bitmap {
  claim result.width == width and result.height == height

  var words = white_words(width, height)
  for column in 0..columns_for(width) {
    fill(column, edit words[column * height..(column + 1) * height])
  }

  Bitmap.of_words(width, height, words)
}

pub fn Bitmap.by_pixels(width: Side, height: Side, is_ink: fn(Int, Int) -> Bool) -> Bitmap {
  Bitmap.by_columns(width, height, (column, edit words) => {
    for y, edit word in words {
      for bit in 0..min(64, width - column * 64) {
        word |= u64(is_ink(column * 64 + bit, y)) << (63 - bit)
      }
    }
  })
}

pub fn Bitmap.columns(self) -> Int { columns_for(@width) }

pub fn Bitmap.column(self, column: Int) -> [u64] {
  require 0 <= column < @columns()
  claim result.size == @height

  @words[column * @height..(column + 1) * @height]
}

// Everything outside the picture is white.
pub fn Bitmap.is_ink(self, x: Int, y: Int) -> Bool {
  0 <= x < @width and 0 <= y < @height and (@words[x / 64 * @height + y] >> (63 - x % 64)) & 1 == 1
}

pub simd fn Bitmap.ink(self) -> Int {
  var count = u64(0)
  for word in @words { count +%= u64(word.count_ones()) }
  Int(count)
}

// Returns the pixels where two pictures differ.
pub simd fn Bitmap.xor(self, other: Bitmap) -> Bitmap {
  require other.width == @width, other.height == @height
  claim result.width == @width and result.height == @height
  claim every i in 0..@words.size { result.words[i] == @words[i] ^ other.words[i] }

  Bitmap {
    width: @width,
    height: @height,
    words: List.filled_by(@words.size, i => @words[i] ^ other.words[i]),
  }
}

// Keeps only the ink that's under the mask, which is asked for by a word's index.
pub inline fn Bitmap.masked(self, mask: fn(Int) -> u64) -> Bitmap {
  Bitmap {
    width: @width,
    height: @height,
    words: List.filled_by(@words.size, i => @words[i] & mask(i)),
  }
}

pub simd fn Bitmap.without(self, other: Bitmap) -> Bitmap {
  require other.width == @width, other.height == @height

  @masked(i => ~other.words[i])
}

// A distance is counted in steps up, down, left or right. It's never less than the straight line.
pub type Distance = Int where 0 <= it < 64

// Returns the picture with every pixel inked that's within the distance of ink.
pub simd fn Bitmap.grown(self, distance: Distance) -> Bitmap {
  claim result.width == @width and result.height == @height

  if distance == 0 { return self }
  white = List.filled(@height, u64(0))
  var spare = List.filled(@height, u64(0))
  Bitmap.by_columns(@width, @height, (column, edit words) => {
    beside = Beside {
      left: if column > 0 { @column(column - 1) } else { white[..] },
      here: @column(column),
      right: if column + 1 < @columns() { @column(column + 1) } else { white[..] },
    }

    // The passes go back and forth between two buffers, so that the last one ends in `words`.
    if distance % 2 == 1 {
      beside.spread(1, beside.here, edit words)
    } else {
      beside.spread(1, beside.here, edit spare)
    }

    for step in 2..=distance {
      if (distance - step) % 2 == 0 {
        beside.spread(step, spare, edit words)
      } else {
        beside.spread(step, words, edit spare)
      }
    }
  })
}

// A column of words, and the columns on each side of it.
type Beside { left: [u64], here: [u64], right: [u64] }

// Spreads the ink so far by one row up and down, and adds the ink that's `step` pixels to each
// side. The passes that are left then spread that by the rest of the distance.
inline fn Beside.spread(self, step: Distance, so_far: [u64], edit next: [u64]) {
  require step >= 1, next.size >= 1, so_far.size == next.size
  require @left.size == next.size, @here.size == next.size, @right.size == next.size

  last = next.size - 1
  next[0] = @sideways(step, 0) | so_far[0] | so_far[min(1, last)]
  for y in 1..last {
    next[y] = @sideways(step, y) | so_far[y - 1] | so_far[y] | so_far[y + 1]
  }

  next[last] = @sideways(step, last) | so_far[max(last - 1, 0)] | so_far[last]
}

inline fn Beside.sideways(self, step: Distance, y: Int) -> u64 {
  (@here[y] >> step) | (@left[y] <<% (64 - step)) | (@here[y] <<% step) | (@right[y] >> (64 - step))
}

// A position that may be far off the picture.
pub type Coordinate = Int where -(1 << 48) <= it <= 1 << 48

// Fills each word of `rows` with 64 pixels, starting at (x, y) and going down. Those outside the
// picture are white.
pub inline fn Bitmap.read(self, x: Coordinate, y: Coordinate, edit rows: [u64]) {
  column = x >> 6
  shift = x & 63
  if 0 <= column < @columns() - 1 and 0 <= y <= @height - rows.size {
    first = column * @height + y
    left = @words[first..first + rows.size]
    right = @words[first + @height..first + @height + rows.size]
    for i in 0..rows.size {
      rows[i] = (left[i] <<% shift) | ((right[i] >> 1) >> (63 - shift))
    }
  } else {
    @read_at_edge(column, shift, y, edit rows)
  }
}

simd fn Bitmap.read_at_edge(
  self,
  column: Coordinate,
  shift: Distance,
  y: Coordinate,
  edit rows: [u64],
) {
  rows.fill(0)
  top = max(y, 0)
  bottom = min(y + rows.size, @height)
  if top >= bottom { return }

  edit inside = rows[top - y..bottom - y]
  if 0 <= column < @columns() {
    left = @column(column)[top..bottom]
    for i in 0..inside.size { inside[i] = left[i] <<% shift }
  }

  if 0 <= column + 1 < @columns() {
    right = @column(column + 1)[top..bottom]
    for i in 0..inside.size { inside[i] |= (right[i] >> 1) >> (63 - shift) }
  }
}

// Counts the pixels that are ink in both.
pub inline fn shared_ink(a: [u64], b: [u64]) -> Int {
  require a.size == b.size

  var count = u64(0)
  for i in 0..a.size { count +%= u64((a[i] & b[i]).count_ones()) }
  Int(count)
}
