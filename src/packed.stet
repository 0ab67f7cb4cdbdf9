// Pictures that are kept as runs of equal words down their columns. A form is mostly paper and
// upright lines, so that takes a small part of the room, and unpacking it is quicker than fetching
// the whole picture from memory would be.
import ./bitmap { Bitmap, Side }

// Each word is repeated as many times as its length says. No run goes on into the next column.
pub type Packed {
  pub readonly width: Side,
  pub readonly height: Side,
  words: List<u64>,
  lengths: List<u8>,
  pub readonly original: ProofOnly<Bitmap>,
  starts: ProofOnly<List<Place>>,
} where words.size == lengths.size
  claim @width == @original.width and @height == @original.height
  claim are_runs(@original, @words, @lengths, @starts)
  claim @starts.last() == Place { column: @original.columns(), top: 0 }

spec data Place { column: Int, top: Int }

// Where a run starts, if the one before it ended above this row.
spec fn place_at(height: Int, column: Int, top: Int) -> Place {
  if top == height { Place { column: column + 1, top: 0 } } else { Place { column, top } }
}

// Whether these runs make up the picture, as far as they go. `starts` has where each one starts,
// and then where the next would.
spec fn are_runs(picture: Bitmap, words: [u64], lengths: [u8], starts: [Place]) -> Bool {
  words.size == lengths.size
    and starts.size == words.size + 1
    and starts[0] == Place { column: 0, top: 0 }
    and every run in 0..words.size {
      is_run(picture, words[run], Int(lengths[run]), starts[run], starts[run + 1])
    }
}

spec fn is_run(picture: Bitmap, word: u64, length: Int, start: Place, next: Place) -> Bool {
  end = start.top + length
  start.top < end <= picture.height
    and next == place_at(picture.height, start.column, end)
    and every y in start.top..end { picture.word(start.column, y) == word }
}

const longest_run = 255

pub fn Packed.new(picture: Bitmap) -> Packed {
  claim result.original == picture

  var words = List<u64>(), lengths = List<u8>()
  spec var starts: List<Place> = [Place { column: 0, top: 0 }]
  for column in 0..picture.columns() {
    invariant are_runs(picture, words, lengths, starts)
    invariant starts.last() == Place { column, top: 0 }

    rows = picture.column(column)
    var top = 0
    while top < rows.size {
      invariant starts.last() == place_at(picture.height, column, top)

      rest = rows[top..min(top + longest_run, rows.size)]
      length = rest.find_where(word => word != rest[0]) else rest.size

      words.push(rest[0])
      lengths.push(u8(length))
      top += length
      spec starts += [place_at(picture.height, column, top)]
    }
  }

  // A copy has no spare room.
  Packed {
    width: picture.width,
    height: picture.height,
    words: copy words[..],
    lengths: copy lengths[..],
    original: proof_only(picture),
    starts: proof_only(starts),
  }
}

// Most runs are short, so each is written as if it were this long, and the next one mends that.
const stride = 8

pub simd fn Packed.unpack(self) -> Bitmap {
  claim result.width == @width and result.height == @height
  claim result == @original

  var words = bitmap.white_words(@width, @height), run: Size = 0
  for column in 0..bitmap.columns_for(@width) {
    invariant run < @starts.size and @starts[run] == Place { column, top: 0 }
    invariant every i in 0..words.size {
      words[i] == if i < column * @height { @original.words[i] } else { 0 }
    }

    run = @unpack_column(column, run, edit words[column * @height..(column + 1) * @height])
    prove every i in column * @height..(column + 1) * @height {
      words[i] == @original.word(column, i - column * @height)
    }
  }

  Bitmap.of_words(@width, @height, words)
}

// Fills a white column from the runs that start with `first`, and returns the next column's first.
inline fn Packed.unpack_column(self, column: Int, first: Size, edit rows: [u64]) -> Size {
  proved require rows.size == @height and every y in 0..rows.size { rows[y] == 0 }
  proved require 0 <= column < @original.columns()
  proved require first < @starts.size and @starts[first] == Place { column, top: 0 }
  claim result < @starts.size and @starts[result] == Place { column: column + 1, top: 0 }
  claim every y in 0..rows.size { rows[y] == @original.word(column, y) }

  var top: Size = 0, run = first
  while top < rows.size and run < @words.size {
    invariant top <= rows.size
      and run < @starts.size
      and @starts[run] == place_at(@height, column, top)
    invariant every y in 0..top { rows[y] == @original.word(column, y) }
    invariant every y in top + stride..rows.size { rows[y] == 0 }

    (word, end) = (@words[run], top + Int(@lengths[run]))
    if end <= rows.size - stride {
      put_stride(edit rows, top, word)
      if word != 0 {
        for at in top + stride..end by stride {
          invariant every y in 0..top { rows[y] == @original.word(column, y) }
          invariant every y in top..at { rows[y] == word }

          put_stride(edit rows, at, word)
        }
      }
    } else {
      rows[top..].fill(word)
    }

    (top, run) = (end, run + 1)
  }

  run
}

inline fn put_stride(edit rows: [u64], top: Int, word: u64) {
  claim every y in 0..rows.size {
    rows[y] == if top <= y < top + stride { word } else { (old rows)[y] }
  }

  edit part = rows[top..top + stride]
  for k in 0..stride { part[k] = word }
}
