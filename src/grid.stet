// Pictures as the claims see them. None of this is compiled.

// Whether a word has ink at this pixel, counting from its left.
pub spec fn has_pixel(word: u64, x: Int) -> Bool { has_bit(word, 63 - x) }

// The words of a picture, a column at a time. Everything outside it is white.
pub spec data Grid { height: Int, columns: List<List<u64>> }

pub spec fn Grid.word(self, column: Int, y: Int) -> u64 {
  if 0 <= column < @columns.size and 0 <= y < min(@height, @columns[column].size) {
    @columns[column][y]
  } else {
    0
  }
}

pub spec fn Grid.column(self, column: Int) -> List<u64> {
  opaque

  claim result.size == max(@height, 0) and every y in 0..@height { result[y] == @word(column, y) }

  range_list(0, @height).map(y => @word(column, y))
}

pub spec fn white(height: Int) -> Grid { Grid { height, columns: [] } }

// One word of a column, or white if it's above or below.
pub spec fn row(words: [u64], y: Int) -> u64 {
  if 0 <= y < words.size { words[y] } else { 0 }
}

pub spec fn Grid.is_ink(self, x: Int, y: Int) -> Bool {
  x >= 0 and has_pixel(@word(x / 64, y), x % 64)
}

// A distance is counted in steps up, down, left or right.
pub spec fn Grid.has_ink_near(self, x: Int, y: Int, distance: Int) -> Bool {
  any ink_x in x - distance..=x + distance {
    any ink_y in y - distance..=y + distance {
      @is_ink(ink_x, ink_y) and (ink_x - x).abs() + (ink_y - y).abs() <= distance
    }
  }
}

pub proof fn either_pixel(a: u64, b: u64, x: Int) {
  claim has_pixel(a | b, x) == (has_pixel(a, x) or has_pixel(b, x))
}

pub proof fn same_word(a: u64, b: u64) {
  claim if every x in 0..64 { has_pixel(a, x) == has_pixel(b, x) } { a == b } by bits
}
