// Turns pictures by right angles, which moves each pixel and changes none.
import ./bitmap { Bitmap, Side }

must not panic

// Turns are clockwise. After a quarter, the top is at the right.
pub table Turn   | degrees: Int | cos: Int | sin: Int {
  upright        | 0            | 1        | 0
  quarter        | 90           | 0        | 1
  half           | 180          | -1       | 0
  three_quarters | 270          | 0        | -1
}

// The turn that undoes this one.
pub fn Turn.back(self) -> Turn { Turn.all[(4 - Int(self)) % 4] }

pub fn Turn.minus(self, other: Turn) -> Turn { Turn.all[(4 + Int(self) - Int(other)) % 4] }

// The width and height of a picture after this turn, or before it.
pub fn Turn.sides(self, width: Side, height: Side) -> (Side, Side) {
  if self is :upright | :half { (width, height) } else { (height, width) }
}

pub fn turned(picture: Bitmap, turn: Turn) -> Bitmap {
  match turn {
    :upright => picture
    :quarter => quarter_turned(picture)
    :half => quarter_turned(quarter_turned(picture))
    :three_quarters => quarter_turned(quarter_turned(quarter_turned(picture)))
  }
}

// Each column of words is made from 64 of the picture's rows, starting at its foot.
simd fn quarter_turned(picture: Bitmap) -> Bitmap {
  Bitmap.by_columns(picture.height, picture.width, (column, edit words) => {
    var block = [u64(0); 64]
    for left in 0..words.size by 64 {
      picture.read(left, picture.height - 64 * (column + 1), edit block)
      rows = turned_block(block)
      for k in 0..min(64, words.size - left) { words[left + k] = rows[k] }
    }
  })
}

inline fn turned_block(block: [u64; 64]) -> [u64; 64] {
  var rows = [u64(0); 64]
  for y, word in block {
    if word == 0 { continue }
    for x in 0..64 { rows[x] |= ((word >> (63 - x)) & 1) << y }
  }

  rows
}
