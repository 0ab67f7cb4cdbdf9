// Compresses marks, which are the pixels where a page differs from the print under it. For a page
// that's stored whole, the print is all white.
//
// Marks are sparse, so each level only says which parts of the next have any: a band of 32 words,
// a word, and a byte. Only the pixels of a marked byte are coded, each with odds that depend on the
// page above it and to its left, and on the print around it.
//
// Stored pages depend on the order of this walk, and on every context.
import ../bitmap { Bitmap }
import ./range_coder { Coder, Decoder, Encoder, Odds }

const band_rows = 32

pub fn encode(marks: Bitmap, print: Bitmap) -> List<u8> {
  require marks.width == print.width, marks.height == print.height

  var encoder = Encoder.new()
  _ = code_marks(edit encoder, marks, print)
  encoder.finish()
}

// Returns none if the input isn't as long as the marks that it describes.
pub fn decode(input: [u8], print: Bitmap) -> Bitmap? {
  var decoder = try Decoder.new(input)
  marks = code_marks(edit decoder, Bitmap.white(print.width, print.height), print)
  if decoder.is_at_end() { marks } else { none }
}

// The odds for each context at each level.
type Model {
  bands: [Odds; 4] = [Odds.new(); 4],
  words: [Odds; 16] = [Odds.new(); 16],
  bytes: [Odds; 128] = [Odds.new(); 128],
  pixels: List<Odds> = List.filled(1 << 15, Odds.new()),
}

// A word, and the word to its left.
type Row { left: u64, word: u64 }

// Returns the pixels of one byte, with 2 more on each side. Those right of the word count as white.
inline fn Row.around(self, byte: Int) -> u64 {
  require 0 <= byte < 8

  pixels = match byte {
    0 => (@left <<% 10) | (@word >> 54)
    7 => @word <<% 2
    else => @word >> (54 - 8 * byte)
  }

  pixels & 0xfff
}

// All that the Decoder knows around a word when it gets there.
type Surroundings {
  page_two_above: Row,
  page_above: Row,
  marks_two_above: Row,
  marks_above: Row,
  marks_left: u64,
  print_above: Row,
  print: Row,
  print_below: Row,
}

// Passes `source` through the coder, and returns the marks that come out.
fn code_marks<C: Coder>(edit coder: C, source: Bitmap, print: Bitmap) -> Bitmap {
  require source.width == print.width, source.height == print.height

  var model = Model {}
  white = List.filled(print.height, u64(0))
  var marks_left = copy white
  Bitmap.by_columns(print.width, print.height, (column, edit marks) => {
    given = source.column(column)
    print_here = print.column(column)
    print_left = if column > 0 { print.column(column - 1) } else { white[..] }
    var is_above_marked = false
    for top in 0..print.height by band_rows {
      bottom = min(top + band_rows, print.height)
      context = Int(is_above_marked) + 2 * Int(union(marks_left[top..bottom]) & 0xf != 0)
      is_above_marked = coder.code(edit model.bands[context], union(given[top..bottom]) != 0)
      if not is_above_marked { continue }

      for y in top..bottom {
        near = surroundings(marks_left, marks, print_left, print_here, y)
        marks[y] = code_word(edit coder, edit model, near, given[y])
      }
    }

    marks_left[..].copy_from(marks)
  })
}

inline fn union(words: [u64]) -> u64 {
  var all = u64(0)
  for word in words { all |= word }
  all
}

inline fn row_at(left: [u64], words: [u64], y: Int) -> Row {
  if 0 <= y < words.size { Row { left: left[y], word: words[y] } } else { Row { left: 0, word: 0 } }
}

inline fn Row.flipped_by(self, marks: Row) -> Row {
  Row { left: @left ^ marks.left, word: @word ^ marks.word }
}

inline fn surroundings(
  marks_left: [u64],
  marks: [u64],
  print_left: [u64],
  print: [u64],
  y: Int,
) -> Surroundings {
  marks_two_above = row_at(marks_left, marks, y - 2)
  marks_above = row_at(marks_left, marks, y - 1)
  print_above = row_at(print_left, print, y - 1)
  Surroundings {
    page_two_above: row_at(print_left, print, y - 2).flipped_by(marks_two_above),
    page_above: print_above.flipped_by(marks_above),
    marks_two_above,
    marks_above,
    marks_left: marks_left[y],
    print_above,
    print: row_at(print_left, print, y),
    print_below: row_at(print_left, print, y + 1),
  }
}

inline fn code_word<C: Coder>(
  edit coder: C,
  edit model: Model,
  near: Surroundings,
  given: u64,
) -> u64 {
  edges = (near.print.word ^ near.print_above.word) | (near.print.word ^ near.print_below.word)
  word_context = Int(near.marks_above.word != 0)
    + 2 * Int(near.marks_two_above.word != 0)
    + 4 * Int(near.marks_left & 1 != 0)
    + 8 * Int(edges != 0)
  if not coder.code(edit model.words[word_context], given != 0) { return 0 }

  var marks = Row { left: near.marks_left, word: 0 }
  for byte in 0..8 {
    shift = 56 - 8 * byte
    above = near.marks_above.around(byte)
    byte_context = Int(above & 0x3fc != 0)
      + 2 * Int(above & 0x402 != 0)
      + 4 * Int(near.marks_two_above.around(byte) & 0x3fc != 0)
      + 8 * Int(marks.around(byte) & 0x400 != 0)
      + 16 * Int(marks.word != 0)
      + 32 * Int((edges >> shift) & 0xff != 0)
      + 64 * Int(near.print.around(byte) != 0)
    wanted = (given >> shift) & 0xff
    if coder.code(edit model.bytes[byte_context], wanted != 0) {
      page_left = near.print.flipped_by(marks).around(byte) >> 10
      marks.word |= code_pixels(edit coder, edit model.pixels, near, byte, page_left, wanted)
        <<% shift
    }
  }

  marks.word
}

// Codes the page's pixels and not the marks, so that a stroke stays predictable where it crosses
// the print. `page_left` has the two pixels before the byte. Returns the byte's marks.
inline fn code_pixels<C: Coder>(
  edit coder: C,
  edit odds: [Odds],
  near: Surroundings,
  byte: Int,
  page_left: u64,
  given: u64,
) -> u64 {
  two_above = near.page_two_above.around(byte)
  above = near.page_above.around(byte)
  print_above = near.print_above.around(byte)
  print = near.print.around(byte)
  print_below = near.print_below.around(byte)
  wanted = given ^ (print >> 2)
  var page = page_left
  for bit in reverse 0..8 {
    context = (page & 3)
      | ((above >> bit) & 31) << 2
      | ((two_above >> (bit + 1)) & 7) << 7
      | ((print >> (bit + 1)) & 7) << 10
      | ((print_above >> (bit + 2)) & 1) << 13
      | ((print_below >> (bit + 2)) & 1) << 14
    page = (page <<% 1) | u64(coder.code(edit odds[Int(context)], (wanted >> bit) & 1 == 1))
  }

  (page ^ (print >> 2)) & 0xff
}
