// Pictures that are kept as runs of equal words down their columns. A form is mostly paper and
// upright lines, so that takes a small part of the room, and unpacking it is quicker than fetching
// the whole picture from memory would be.
import ./bitmap { Bitmap, Side }

// Each word is repeated as many times as its length says. No run goes on into the next column.
pub type Packed {
  pub readonly width: Side,
  pub readonly height: Side,
  words: List<u64>,
  lengths: List<u8>,
} where words.size == lengths.size

const longest_run = 255

pub fn Packed.new(picture: Bitmap) -> Packed {
  var words = List<u64>(), lengths = List<u8>()
  for column in 0..picture.columns() {
    rows = picture.column(column)
    var top = 0
    while top < rows.size {
      rest = rows[top..min(top + longest_run, rows.size)]
      length = rest.find_where(word => word != rest[0]) else rest.size
      words.push(rest[0])
      lengths.push(u8(length))
      top += length
    }
  }

  // A copy has no spare room.
  Packed {
    width: picture.width,
    height: picture.height,
    words: copy words[..],
    lengths: copy lengths[..],
  }
}

// Most runs are short, so each is written as if it were this long, and the next one mends that.
const stride = 8

pub simd fn Packed.unpack(self) -> Bitmap {
  claim result.width == @width and result.height == @height

  var run: Size = 0
  Bitmap.by_columns(@width, @height, (_, edit rows) => {
    var top: Size = 0
    while top < rows.size and run < @words.size {
      (word, end) = (@words[run], top + Int(@lengths[run]))
      if end <= rows.size - stride {
        put_stride(edit rows, top, word)
        if word != 0 {
          for y in top + stride..end by stride { put_stride(edit rows, y, word) }
        }
      } else {
        rows[top..].fill(word)
      }

      (top, run) = (end, run + 1)
    }
  })
}

inline fn put_stride(edit rows: [u64], top: Int, word: u64) {
  edit part = rows[top..top + stride]
  for k in 0..stride { part[k] = word }
}
