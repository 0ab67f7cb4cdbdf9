// Turns pictures by right angles, which moves each pixel and changes none.
import ./bitmap { Bitmap, Shift, Side }
import ./grid { has_pixel }

must not panic

// Turns are clockwise. After a quarter, the top is at the right.
pub table Turn   | degrees: Int | cos: Int | sin: Int {
  upright        | 0            | 1        | 0
  quarter        | 90           | 0        | 1
  half           | 180          | -1       | 0
  three_quarters | 270          | 0        | -1
}

// The turn that undoes this one.
pub fn Turn.back(self) -> Turn { Turn.all[(4 - Int(self)) % 4] }

pub fn Turn.minus(self, other: Turn) -> Turn { Turn.all[(4 + Int(self) - Int(other)) % 4] }

// The width and height of a picture after this turn, or before it.
pub fn Turn.sides(self, width: Side, height: Side) -> (Side, Side) {
  if self is :upright | :half { (width, height) } else { (height, width) }
}

// Returns the pixel that this turn brings to (x, y), from a picture of this size.
pub spec fn Turn.origin(self, width: Side, height: Side, x: Int, y: Int) -> (Int, Int) {
  match self {
    :upright => (x, y)
    :quarter => (y, height - 1 - x)
    :half => (width - 1 - x, height - 1 - y)
    :three_quarters => (width - 1 - y, x)
  }
}

pub spec fn is_turned(moved: Bitmap, picture: Bitmap, turn: Turn) -> Bool {
  (moved.width, moved.height) == turn.sides(picture.width, picture.height)
    and every x in 0..moved.width {
      every y in 0..moved.height {
        from = turn.origin(picture.width, picture.height, x, y)
        moved.is_ink(x, y) == picture.is_ink(from.0, from.1)
      }
    }
}

pub fn turned(picture: Bitmap, turn: Turn) -> Bitmap {
  claim is_turned(result, picture, turn)

  match turn {
    :upright => picture
    :quarter => quarter_turned(picture)
    :half => quarter_turned(quarter_turned(picture))
    :three_quarters => quarter_turned(quarter_turned(quarter_turned(picture)))
  }
}

pub proof fn turns_back(picture: Bitmap, turn: Turn) {
  claim turned(turned(picture, turn), turn.back()) == picture

  bitmap.same_pixels(turned(turned(picture, turn), turn.back()), picture)
}

fn quarter_turned(picture: Bitmap) -> Bitmap {
  claim is_turned(result, picture, :quarter)

  (width, height) = (picture.height, picture.width)
  var words = bitmap.white_words(width, height)
  for column in 0..bitmap.columns_for(width) {
    invariant every at in 0..column {
      every y in 0..height { is_turned_word(words[at * height + y], picture, at, y) }
    }

    turn_column(picture, column, edit words[column * height..(column + 1) * height])
  }

  spec all = words
  moved = Bitmap.of_words(width, height, words)
  prove every x in 0..width {
    every y in 0..height { moved.is_ink(x, y) == picture.is_ink(y, width - 1 - x) }
  } by {
    prove is_turned_word(all[x / 64 * height + y], picture, x / 64, y)
    bitmap.words_have_pixels(width, height, all, x, y)
  }

  moved
}

// Each column of words is made from 64 of the picture's rows, starting at its foot.
spec fn is_turned_word(word: u64, picture: Bitmap, column: Int, y: Int) -> Bool {
  0 <= column < 1024 and 0 <= y < picture.width and every i in 0..64 {
    has_pixel(word, i) == picture.is_ink(y, picture.height - 1 - (64 * column + i))
  }
}

simd fn turn_column(picture: Bitmap, column: Int, edit words: [u64]) {
  require 0 <= column < 1024, words.size == picture.width
  claim every y in 0..words.size { is_turned_word(words[y], picture, column, y) }

  top = picture.height - 64 * (column + 1)
  var block = [u64(0); 64]
  for left in 0..words.size by 64 {
    picture.read(left, top, edit block)
    rows = turned_block(block)
    count = min(64, words.size - left)
    prove every k in 0..count { is_turned_word(rows[k], picture, column, left + k) } by {
      prove every i in 0..64 {
        has_pixel(rows[k], i) == picture.is_ink(left + k, top + 63 - i)
      } by {
        bitmap.window_has_pixels(picture, left, top + 63 - i, k)
      }
    }

    words[left..left + count].copy_from(rows[..count])
  }
}

inline fn turned_block(block: [u64; 64]) -> [u64; 64] {
  claim every x in 0..64 {
    every i in 0..64 { has_pixel(result[x], i) == has_pixel(block[63 - i], x) }
  }

  var rows = [u64(0); 64]
  for y, word in block {
    invariant every x in 0..64 {
      every i in 0..64 {
        has_pixel(rows[x], i) == (63 - i < y and has_pixel(block[63 - i], x))
      }
    }

    if word == 0 { continue }
    for x in 0..64 { rows[x] = with_pixel(rows[x], 63 - y, word, x) }
  }

  rows
}

// Adds one of a word's pixels to a row.
inline fn with_pixel(row: u64, at: Shift, word: u64, from: Shift) -> u64 {
  claim every i in 0..64 {
    has_pixel(result, i) == (has_pixel(row, i) or i == at and has_pixel(word, from))
  }

  row | ((word >> (63 - from)) & 1) << (63 - at)
}
