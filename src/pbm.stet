// Reads and writes PBM, the black-and-white format of Netpbm.
part proofs/pbm, proofs/pbm_reading

import ./bitmap { Bitmap, Side }
import ./grid { Grid, has_pixel }

must not panic

pub table Invalid | message: Str {
  not_pbm         | "it isn't a PBM picture"
  bad_size        | "its width and height have to be from 1 to 65,535"
  truncated       | "the picture is cut short"
  bad_pixel       | "a pixel is neither 0 nor 1"
  trailing_data   | "there's more after the picture, and a file can hold only one page"
}

Invalid is Shown {
  fn text(self) -> Text { @message }
}

const spaces = ascii_set(" \t\r\n\u{b}\u{c}")
const digits = ascii_set("0123456789")
const line_ends = ascii_set("\r\n")

pub spec fn shows(found: Bitmap, width: Side, height: Side, picture: Grid) -> Bool {
  found.width == width and found.height == height and every x in 0..width {
    every y in 0..height { found.is_ink(x, y) == picture.is_ink(x, y) }
  }
}

// Takes both the binary form, P4, and the plain one, P1.
pub fn parse(file: [u8]) -> Bitmap fails Invalid {
  // It reads back what the writer writes.
  claim every wide: Side {
    every high: Side {
      every picture: Grid {
        if file == file_of(wide, high, picture) { succeeds and shows(result, wide, high, picture) }
      }
    }
  }

  prove every wide: Side {
    every high: Side {
      every picture: Grid {
        if file == file_of(wide, high, picture) {
          file.starts_with("P4")
            and file.starts_with(header(wide, high))
            and is_raster_of(file[header(wide, high).size..], wide, high, picture)
        }
      }
    }
  }

  (width, height, rest) = parse_header(file)
  if file.starts_with("P4") {
    parse_binary(width, height, rest)
  } else {
    parse_plain(width, height, rest)
  }
}

// Returns the width, the height, and the bytes that have the pixels.
fn parse_header(file: [u8]) -> (Side, Side, [u8]) fails Invalid {
  claim every wide: Side {
    every high: Side {
      if file.starts_with(header(wide, high)) {
        succeeds
          and result.0 == wide
          and result.1 == high
          and result.2 == file[header(wide, high).size..]
      }
    }
  }

  is_binary = file.starts_with("P4")
  if not is_binary and not file.starts_with("P1") { fail :not_pbm }
  (width, after_width) = parse_side(file[2..])
  (height, rest) = parse_side(after_width)
  if not is_binary { return (width, height, rest) }

  // Just one space ends the header, since the first byte of pixels may look like another.
  ending = skip_comment(rest)
  if ending.is_empty() { fail :truncated }
  if not spaces.has(ending[0]) { fail :not_pbm }
  (width, height, ending[1..])
}

const header_room = 512
const piece_rows = 256

// Parses a file of this size a few rows at a time. `fetch` fills a buffer from some offset. Returns
// none, and leaves the file to `parse`, unless it's binary, has a short header, and ends with its
// last row.
pub inline fn parse_pieces<E>(size: Size, fetch: fn(Int, edit [u8]) fails E) -> Bitmap? fails E {
  var start = List.filled(min(size, header_room), u8(0))
  fetch(0, edit start)
  (width, height, rest) = parse_header(start) catch _ { return none }
  (header_size, step) = (start.size - rest.size, row_size(width))
  if not start.starts_with("P4") or size != header_size + step * height { return none }

  var buffer = List.filled(step * min(piece_rows, height), u8(0))
  var words = bitmap.white_words(width, height)
  for top in 0..height by piece_rows {
    bottom = min(top + piece_rows, height)
    edit piece = buffer[..step * (bottom - top)]
    fetch(header_size + step * top, edit piece)
    read_rows(piece, width, height, top, bottom, edit words)
  }

  Bitmap.of_words(width, height, words)
}

fn skip_comment(text: [u8]) -> [u8] {
  if text.starts_with("#") { text[text.find_in(line_ends) else text.size..] } else { text }
}

fn skip_filler(text: [u8]) -> [u8] {
  claim if is_spaced_number(text) { result == text[1..] }

  var rest = text[text.skip(0, spaces)..]
  while rest.starts_with("#") {
    rest = skip_comment(rest)
    rest = rest[rest.skip(0, spaces)..]
  }

  rest
}

// Returns the number, and what follows it.
fn parse_side(text: [u8]) -> (Side, [u8]) fails Invalid {
  claim every side: Side {
    if has_side(text, side) {
      succeeds and result.0 == side and result.1 == after_side(text, side)
    }
  }

  rest = skip_filler(text)
  prove every side: Side {
    if has_side(text, side) {
      is_spaced_number(text)
        and rest.skip(0, digits) == decimal(side).size
        and rest[..decimal(side).size].parse_digits(10) == side
    }
  }

  if rest.is_empty() { fail :truncated }
  end = rest.skip(0, digits)
  number = rest[..end].parse_digits(10) else fail :bad_size
  (Side.of(number) else fail :bad_size, rest[end..])
}

fn parse_binary(width: Side, height: Side, raster: [u8]) -> Bitmap fails Invalid {
  claim every picture: Grid {
    if is_raster_of(raster, width, height, picture) {
      succeeds and shows(result, width, height, picture)
    }
  }

  size = row_size(width) * height
  if raster.size < size { fail :truncated }
  if raster.skip(size, spaces) < raster.size { fail :trailing_data }

  var words = bitmap.white_words(width, height)
  read_rows(raster, width, height, 0, height, edit words)
  spec all = words
  found = Bitmap.of_words(width, height, words)
  prove every picture: Grid {
    if is_raster_of(raster, width, height, picture) { shows(found, width, height, picture) }
  } by {
    raster_is_read(found, all, raster, picture)
  }

  found
}

fn row_size(width: Side) -> Int { (width + 7) / 8 }

// Rows become columns, and back, in blocks that fit the cache.
const block_rows = 32

// Sets the rows of a picture's words from `first` up to `end`, given bytes that start with them. A
// row's last word may take in bytes of the next row. Those are past the right edge.
simd fn read_rows(
  raster: [u8],
  width: Side,
  height: Side,
  first: Int,
  end: Int,
  edit words: [u64],
) {
  require 0 <= first <= end <= height, words.size == bitmap.columns_for(width) * height
  claim every at in 0..bitmap.columns_for(width) {
    every y in 0..height {
      word_in(words, height, at, y)
        == if first <= y < end {
          raster_word(raster, width, at, y - first)
        } else {
          word_in(old words, height, at, y)
        }
    }
  }

  for top in first..end by block_rows {
    rows = min(block_rows, end - top)
    for column in 0..bitmap.columns_for(width) {
      invariant every at in 0..bitmap.columns_for(width) {
        every y in 0..height {
          word_in(words, height, at, y)
            == if first <= y < (if at < column { top + rows } else { top }) {
              raster_word(raster, width, at, y - first)
            } else {
              word_in(old words, height, at, y)
            }
        }
      }

      read_block(
        raster,
        width,
        column,
        top - first,
        edit words[column * height + top..column * height + top + rows],
      )
    }
  }
}

// Reads some of a column's words, from this row of the raster down.
inline fn read_block(raster: [u8], width: Side, column: Int, top: Int, edit part: [u64]) {
  require 0 <= column < 1024, 0 <= top <= bitmap.max_side, part.size <= block_rows
  claim every y in 0..part.size { part[y] == raster_word(raster, width, column, top + y) }

  step = row_size(width)
  at = top * step + column * 8
  if part.size == block_rows and at + (block_rows - 1) * step + 8 <= raster.size {
    for y in 0..block_rows { part[y] = raster.load_be64(at + y * step) }
  } else {
    for y in 0..part.size { part[y] = padded_word(raster, at + y * step) }
  }
}

inline fn padded_word(bytes: [u8], at: Int) -> u64 {
  require 0 <= at <= 1 << 40
  claim result == word_at(bytes, at)

  if bytes.be64(at) is some(word) { return word }
  var word = u64(0)
  for i in 0..8 { word = (word <<% 8) | u64(bytes.get(at + i) else 0) }

  word
}

fn parse_plain(width: Side, height: Side, text: [u8]) -> Bitmap fails Invalid {
  var pixels = List<Bool>(), rest = skip_filler(text)
  while not rest.is_empty() {
    if pixels.size == width * height { fail :trailing_data }
    if rest[0] is not '0' | '1' { fail :bad_pixel }
    pixels.push(rest[0] == '1')
    rest = skip_filler(rest[1..])
  }

  if pixels.size < width * height { fail :truncated }
  Bitmap.by_pixels(width, height, (x, y) => pixels[y * width + x])
}

// The binary form of a picture of this size.
pub spec fn file_of(width: Side, height: Side, picture: Grid) -> List<u8> {
  opaque

  step = row_size(width)
  header(width, height)
    + range_list(0, step * height).map(i => byte_at(picture, i % step, i / step))
}

spec fn header(width: Side, height: Side) -> [u8] { "P4\n{width} {height}\n".bytes }

// Eight pixels of a row, with the leftmost in the highest bit.
spec fn byte_at(picture: Grid, across: Int, y: Int) -> u8 {
  byte_in(picture.word(across / 8, y), across % 8)
}

spec fn byte_in(word: u64, i: Int) -> u8 {
  if 0 <= i < 8 { u8.wrap(word >> (56 - 8 * i)) } else { 0 }
}

// A binary PBM file that's being filled in. A row's last word may reach past the row, so the file
// has some spare bytes at its end.
pub type Draft { pub readonly width: Side, pub readonly height: Side, start: Size, file: List<u8> }
  where file.size == start + row_size(width) * height + 8
  claim @file[..@start] == header(@width, @height)

// Whether the file has these pixels where the word at this column and row goes.
pub spec fn Draft.has(self, column: Int, y: Int, word: u64) -> Bool {
  opaque

  every i in 0..8 {
    8 * column + i >= row_size(@width) or @byte(8 * column + i, y) == byte_in(word, i)
  }
}

pub fn Draft.white(width: Side, height: Side) -> Draft {
  claim result.width == width and result.height == height
  claim every column in 0..bitmap.columns_for(width) {
    every y in 0..height { result.has(column, y, 0) }
  }

  start = "P4\n{width} {height}\n"
  var file = List.filled(start.size + row_size(width) * height + 8, u8(0))
  file[..start.size].copy_from(start.bytes)
  Draft { width, height, start: start.size, file }
}

// Inks some of a column's words, from this row down. What's past the right edge has to be white.
pub inline fn Draft.add(edit self, column: Int, top: Int, words: [u64]) {
  require 0 <= column < bitmap.columns_for(@width), 0 <= top <= @height - words.size
  proved require every y in 0..words.size { words[y] & ~bitmap.column_mask(@width, column) == 0 }
  claim @width == old @width and @height == old @height
  claim every y in top..top + words.size {
    if (old self).has(column, y, 0) { @has(column, y, words[y - top]) }
  }

  claim every other in 0..bitmap.columns_for(@width) {
    every y in 0..@height {
      every word: u64 {
        if (old self).has(other, y, word)
            and not (other == column and top <= y < top + words.size) {
          @has(other, y, word)
        }
      }
    }
  }

  step = row_size(@width)
  first = @start + top * step + column * 8
  spec (start, width, height) = (@start, @width, @height)
  spec before = @file
  edit file = @file[..]
  for y, word in words {
    invariant is_inked(file, before, start, width, height, column, top, words[..y])

    spec so_far = file
    ink_word(edit file, first + y * step, word)
    proof one_more_word(file, so_far, before, start, width, height, column, top, words[..y + 1])
  }
}

inline fn ink_word(edit file: [u8], at: Int, word: u64) {
  require 0 <= at <= file.size - 8
  claim every i in 0..file.size { file[i] == (old file)[i] | byte_in(word, i - at) }

  had = file.load_be64(at)
  proof loaded_bytes(file, at)
  file.store_be64(at, had | word)
  proof loaded_bytes(file, at)
  prove every i in 0..8 { byte_in(had | word, i) == byte_in(had, i) | byte_in(word, i) }
}

pub fn Draft.finish(take self) -> List<u8> {
  claim every picture: Grid {
    if @shows(picture) { result == file_of(@width, @height, picture) }
  } by {
    finished(self, picture)
  }

  var file = take @file
  file.truncate(file.size - 8)
  file
}

pub spec fn Draft.shows(self, picture: Grid) -> Bool {
  every column in 0..bitmap.columns_for(@width) {
    every y in 0..@height { @has(column, y, picture.word(column, y)) }
  }
}

// Writes the binary form.
pub simd fn format(picture: Bitmap) -> List<u8> {
  claim result == file_of(picture.width, picture.height, picture.grid())

  var draft = Draft.white(picture.width, picture.height)
  for top in 0..picture.height by block_rows {
    invariant every at in 0..picture.columns() {
      every y in 0..picture.height {
        draft.has(at, y, if y < top { picture.word(at, y) } else { 0 })
      }
    }

    for column in 0..picture.columns() {
      invariant every at in 0..picture.columns() {
        every y in 0..picture.height {
          draft.has(
            at,
            y,
            if y < top or y < top + block_rows and at < column { picture.word(at, y) } else { 0 },
          )
        }
      }

      draft.add(column, top, picture.column(column)[top..min(top + block_rows, picture.height)])
    }
  }

  prove draft.shows(picture.grid())
  draft.finish()
}
