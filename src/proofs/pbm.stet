// Why writing a word at a time gives the file's bytes, though a row's last word runs into the next
// row.
part of pbm

spec fn Draft.byte(self, across: Int, y: Int) -> u8 {
  raster_byte(@file, @start, @width, across, y)
}

spec fn raster_byte(file: [u8], start: Int, width: Side, across: Int, y: Int) -> u8 {
  file.get(start + y * row_size(width) + across) else 0
}

proof fn loaded_bytes(file: [u8], at: Int) {
  require 0 <= at <= file.size - 8
  claim every i in 0..8 { byte_in(file.load_be64(at), i) == file[at + i] }
}

// Whether the file is the one before, with these words inked from some row down.
spec fn is_inked(
  file: [u8],
  before: [u8],
  start: Int,
  width: Side,
  height: Side,
  column: Int,
  top: Int,
  words: [u64],
) -> Bool {
  every across in 0..row_size(width) {
    every y in 0..height {
      raster_byte(file, start, width, across, y)
        == raster_byte(before, start, width, across, y)
          | byte_in(grid.row(words, y - top), across - 8 * column)
    }
  }
}

proof fn past_the_row(word: u64, width: Side, column: Int, i: Int) {
  require 0 <= column < bitmap.columns_for(width), word & ~bitmap.column_mask(width, column) == 0
  require 8 * column + i >= row_size(width)
  claim byte_in(word, i) == 0
}

proof fn one_more_word(
  file: [u8],
  so_far: [u8],
  before: [u8],
  start: Int,
  width: Side,
  height: Side,
  column: Int,
  top: Int,
  words: [u64],
) {
  spec (step, last) = (row_size(width), top + words.size - 1)

  require words.size > 0, start >= 0, 0 <= column < bitmap.columns_for(width)
  require file.size == so_far.size, file.size >= start + step * height
  require words[words.size - 1] & ~bitmap.column_mask(width, column) == 0
  require is_inked(so_far, before, start, width, height, column, top, words[..words.size - 1])
  require every i in 0..file.size {
    file[i] == so_far[i] | byte_in(words[words.size - 1], i - (start + last * step + column * 8))
  }

  claim is_inked(file, before, start, width, height, column, top, words)

  word = words[words.size - 1]
  prove every across in 0..step {
    every y in 0..height {
      raster_byte(file, start, width, across, y)
        == raster_byte(so_far, start, width, across, y)
          | if y == last { byte_in(word, across - 8 * column) } else { 0 }
    }
  } by {
    if y > last {
      past_the_row(word, width, column, y * step + across - last * step - column * 8)
    }
  }
}

proof fn finished(draft: Draft, picture: Grid) {
  spec step = row_size(draft.width)
  claim if draft.shows(picture) {
    draft.file[..draft.file.size - 8] == file_of(draft.width, draft.height, picture)
  }

  if draft.shows(picture) {
    prove every i in 0..step * draft.height {
      draft.file[draft.start + i] == byte_at(picture, i % step, i / step)
    }
  }
}

pub proof fn same_file(a: Grid, b: Grid, width: Side, height: Side) {
  require every column in 0..bitmap.columns_for(width) {
    every y in 0..height { a.word(column, y) == b.word(column, y) }
  }

  claim file_of(width, height, a) == file_of(width, height, b)
}
