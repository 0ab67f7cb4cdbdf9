// Reads marks back. Each function claims that if the input has the decisions for some marks next,
// it finds those marks and moves past them.
part of mark_coding

// The print with the marks flipped.
pub spec fn rebuilt(marks: Grid, print: Grid, width: Side, height: Side) -> Grid {
  opaque

  claim result.height == height and result.columns.size == bitmap.columns_for(width)
  claim every column in 0..bitmap.columns_for(width) {
    every y in 0..height {
      result.word(column, y)
        == (marks.word(column, y) ^ print.word(column, y)) & bitmap.column_mask(width, column)
    }
  }

  Grid {
    height,
    columns: range_list(0, bitmap.columns_for(width)).map(
      column => range_list(0, height).map(
        y => (marks.word(column, y) ^ print.word(column, y)) & bitmap.column_mask(width, column)
      )
    ),
  }
}

pub spec fn print_of(blank: Bitmap?, strips: [Strip], width: Side, height: Side) -> Grid {
  if blank is some(picture) {
    placement.laid(picture, strips, width, height)
  } else {
    grid.white(height)
  }
}

// Lays the marks over the blank, if there is one, and returns the page as a PBM file. Returns none
// if the input isn't as long as the marks that it describes.
pub simd fn decode(
  input: [u8],
  width: Side,
  height: Side,
  blank: Bitmap?,
  strips: [Strip],
) -> List<u8>? {
  require blank is none or strips.size == placement.strips_for(height)

  // Any marks come back from their coding, over any print.
  spec laid = print_of(blank, strips, width, height)
  claim every wanted: Grid {
    if is_coding(input, wanted, laid, width) {
      result is some(file)
        and file == pbm.file_of(width, height, rebuilt(wanted, laid, width, height))
    }
  }

  var decoder = try Decoder.new(input), model = Model.new(), page = pbm.Draft.white(width, height)
  var marks_left = Column.white(height), marks = Column.white(height)
  var print_left = Column.white(height), print = Column.white(height)
  for column in 0..bitmap.columns_for(width) {
    // A few bytes can claim to be a huge page, so no column is begun once they've run out.
    invariant not decoder.ran_out
    invariant marks.height == height
      and marks_left.height == height
      and print.height == height
      and print_left.height == height
    invariant print.words() == laid.column(column - 1)
    invariant blank is not none or print_left.words() == print.words()
    invariant every wanted: Grid {
      if is_coding(input, wanted, laid, width) {
        decoder.is_in_step(model)
          and decoder.taken == decisions_for(wanted, laid, column)
          and marks.words() == wanted.column(column - 1)
          and is_drafted(page, rebuilt(wanted, laid, width, height), column)
      }
    }

    swap(edit marks_left, edit marks)
    swap(edit print_left, edit print)
    marks.rows().fill(0)
    if blank is some(picture) {
      placement.place_column(picture, strips, width, column, edit print.rows())
    }

    prove print.words() == laid.column(column)
    prove every wanted: Grid {
      if is_coding(input, wanted, laid, width) {
        decoder.awaits(model, tiles_from(band_at(wanted, laid, column), 0))
          and lies_on(band_at(wanted, laid, column), marks_left, print_left, print)
      }
    } by {
      column_is_next(input, wanted, laid, width, column)
    }

    read_column(edit decoder, edit model, marks_left, edit marks, print_left, print)
    prove every wanted: Grid {
      if is_coding(input, wanted, laid, width) {
        decoder.is_in_step(model)
          and decoder.taken == decisions_for(wanted, laid, column + 1)
          and marks.words() == wanted.column(column)
      }
    }

    prove every wanted: Grid {
      if is_coding(input, wanted, laid, width) { not decoder.ran_out }
    } by {
      first_columns_fit(wanted, laid, column + 1, bitmap.columns_for(width))
      range_coder.runs_out_when_short(decoder, model)
    }

    if decoder.ran_out { return none }

    prove every wanted: Grid {
      if is_coding(input, wanted, laid, width) {
        every y in 0..height {
          rebuilt(wanted, laid, width, height).word(column, y)
            == (marks.word(y) ^ print.word(y)) & bitmap.column_mask(width, column)
        }
      }
    }

    lay_over(marks, print, column, edit page)
  }

  if decoder.is_at_end() { page.finish() } else { none }
}

// Marks that no encoder wrote can be past the right edge, and are dropped.
simd fn lay_over(marks: Column, print: Column, column: Int, edit page: pbm.Draft) {
  require marks.height == page.height, print.height == page.height
  require 0 <= column < bitmap.columns_for(page.width)
  spec mask = bitmap.column_mask(old page.width, column)
  claim page.width == old page.width and page.height == old page.height
  claim every picture: Grid {
    if is_drafted(old page, picture, column) and every y in 0..page.height {
      picture.word(column, y) == (marks.word(y) ^ print.word(y)) & mask
    } {
      is_drafted(page, picture, column + 1)
    }
  }

  inside = [bitmap.column_mask(page.width, column); tile_rows]
  for top in 0..page.height by tile_rows {
    invariant page.width == old page.width and page.height == old page.height
    invariant every y in 0..page.height {
      if (old page).has(column, y, 0) {
        page.has(column, y, if y < top { (marks.word(y) ^ print.word(y)) & mask } else { 0 })
      }
    }

    invariant every other in 0..bitmap.columns_for(page.width) {
      every y in 0..page.height {
        every word: u64 {
          if other != column and (old page).has(other, y, word) { page.has(other, y, word) }
        }
      }
    }

    tile = tiles.both(tiles.xor(marks.tile(top), print.tile(top)), inside)
    prove every y in top..top + tile_rows {
      tile[y - top] == (marks.word(y) ^ print.word(y)) & mask
    }

    if tiles.union(tile) != 0 {
      page.add(column, top, tile[..min(tile_rows, page.height - top)])
    }
  }
}

// Reads a column's marks into a white one.
inline fn read_column(
  edit decoder: Decoder,
  edit model: Model,
  marks_left: Column,
  edit marks: Column,
  print_left: Column,
  print: Column,
) {
  require marks_left.height == marks.height,
    print_left.height == marks.height,
    print.height == marks.height
  proved require every y in 0..marks.height { marks.word(y) == 0 }
  claim decoder.input == old decoder.input and marks.height == old marks.height
  claim every band: Band {
    if (old decoder).awaits(old model, tiles_from(band, 0))
        and lies_on(band, marks_left, print_left, print) {
      decoder.is_in_step(model)
        and decoder.taken == old decoder.taken + tiles_from(band, 0)
        and marks.words() == band.marks
    }
  }

  var is_marked = false
  for top in 0..marks.height by tile_rows {
    invariant every band: Band {
      if (old decoder).awaits(old model, tiles_from(band, 0))
          and lies_on(band, marks_left, print_left, print) {
        decoder.awaits(model, tiles_from(band, top))
          and decoder.taken + tiles_from(band, top) == old decoder.taken + tiles_from(band, 0)
          and is_read_to(marks, band, top)
          and is_marked == is_tile_marked(band.marks, top - tile_rows)
      }
    }

    is_marked =
      read_tile(edit decoder, edit model, marks_left, edit marks, print_left, print, top, is_marked)
  }
}

// Returns whether the tile has any marks.
inline fn read_tile(
  edit decoder: Decoder,
  edit model: Model,
  marks_left: Column,
  edit marks: Column,
  print_left: Column,
  print: Column,
  top: Int,
  is_above_marked: Bool,
) -> Bool {
  require marks_left.height == marks.height,
    print_left.height == marks.height,
    print.height == marks.height
  require 0 <= top < marks.height
  claim decoder.input == old decoder.input and marks.height == old marks.height
  claim every band: Band {
    if (old decoder).awaits(old model, tiles_from(band, top))
        and lies_on(band, marks_left, print_left, print)
        and is_read_to(old marks, band, top)
        and is_above_marked == is_tile_marked(band.marks, top - tile_rows) {
      decoder.awaits(model, tiles_from(band, top + tile_rows))
        and decoder.taken + tiles_from(band, top + tile_rows)
          == old decoder.taken + tiles_from(band, top)
        and is_read_to(marks, band, top + tile_rows)
        and result == is_tile_marked(band.marks, top)
    }
  }

  layers = Layers { marks_left, marks, print_left, print }
  is_marked = decoder.read(edit model, layers.tile_context(top, is_above_marked))
  prove every band: Band {
    if (old decoder).awaits(old model, tiles_from(band, top))
        and lies_on(band, marks_left, print_left, print)
        and is_above_marked == is_tile_marked(band.marks, top - tile_rows) {
      is_marked == is_tile_marked(band.marks, top)
        and decoder.awaits(model, tile_words(band, top))
        and range_coder.gives(
          decoder.input,
          decoder.taken + tile_words(band, top),
          tiles_from(band, top + tile_rows),
        )
        and decoder.taken + tile_words(band, top) + tiles_from(band, top + tile_rows)
          == old decoder.taken + tiles_from(band, top)
    }
  } by {
    gives_three(
      decoder.input,
      old decoder.taken,
      tile_decision(band, top),
      tile_words(band, top),
      tiles_from(band, top + tile_rows),
    )
  }

  if is_marked {
    read_words(edit decoder, edit model, marks_left, edit marks, print_left, print, top)
  }

  is_marked
}

inline fn read_words(
  edit decoder: Decoder,
  edit model: Model,
  marks_left: Column,
  edit marks: Column,
  print_left: Column,
  print: Column,
  top: Int,
) {
  require marks_left.height == marks.height,
    print_left.height == marks.height,
    print.height == marks.height
  require 0 <= top < marks.height
  spec end = min(top + tile_rows, print.height)
  claim decoder.input == old decoder.input and marks.height == old marks.height
  claim every band: Band {
    if (old decoder).awaits(old model, words_from(band, top, end))
        and lies_on(band, marks_left, print_left, print)
        and is_read_to(old marks, band, top) {
      decoder.is_in_step(model)
        and decoder.taken == old decoder.taken + words_from(band, top, end)
        and is_read_to(marks, band, end)
    }
  }

  beside = Layers { marks_left, marks, print_left, print }.fixed_word_contexts(top)
  var above = u32(marks.at(top - 1) != 0) | u32(marks.at(top - 2) != 0) << 1
  for k in 0..min(tile_rows, marks.height - top) {
    invariant decoder.input == old decoder.input and marks.height == old marks.height and above < 4
    invariant every band: Band {
      if (old decoder).awaits(old model, words_from(band, top, end))
          and lies_on(band, marks_left, print_left, print)
          and is_read_to(old marks, band, top) {
        decoder.awaits(model, words_from(band, top + k, end))
          and decoder.taken + words_from(band, top + k, end)
            == old decoder.taken + words_from(band, top, end)
          and is_read_to(marks, band, top + k)
          and above
            == u32(row(band.marks, top + k - 1) != 0) + 2 * u32(row(band.marks, top + k - 2) != 0)
      }
    }

    context = word_contexts + (u32(beside[k] & 12) | above)
    prove context == word_contexts + beside[k] + above
    prove every band: Band {
      if lies_on(band, marks_left, print_left, print) {
        context == word_contexts + band.fixed_word_context(top + k) + above
      }
    }

    word = read_row(
      edit decoder,
      edit model,
      marks_left,
      edit marks,
      print_left,
      print,
      top + k,
      context,
      proof_only(end),
    )
    prove every band: Band {
      if (old decoder).awaits(old model, words_from(band, top, end))
          and lies_on(band, marks_left, print_left, print)
          and is_read_to(old marks, band, top) {
        word == row(band.marks, top + k)
      }
    }

    above = (above & 1) << 1 | u32(word != 0)
  }
}

// Reads the marks of one row of the column, and returns them.
inline fn read_row(
  edit decoder: Decoder,
  edit model: Model,
  marks_left: Column,
  edit marks: Column,
  print_left: Column,
  print: Column,
  y: Int,
  context: range_coder.Context,
  end: ProofOnly<Int>,
) -> u64 {
  require marks_left.height == marks.height,
    print_left.height == marks.height,
    print.height == marks.height
  require 0 <= y < marks.height
  proved require y < end
  claim decoder.input == old decoder.input and marks.height == old marks.height
  claim every band: Band {
    if (old decoder).awaits(old model, words_from(band, y, end))
        and lies_on(band, marks_left, print_left, print)
        and is_read_to(old marks, band, y)
        and context == band.word_context(y) {
      decoder.awaits(model, words_from(band, y + 1, end))
        and decoder.taken + words_from(band, y + 1, end)
          == old decoder.taken + words_from(band, y, end)
        and is_read_to(marks, band, y + 1)
        and result == row(band.marks, y)
    }
  }

  is_marked = decoder.read(edit model, context)
  prove every band: Band {
    if (old decoder).awaits(old model, words_from(band, y, end))
        and context == band.word_context(y) {
      is_marked == (row(band.marks, y) != 0)
        and decoder.awaits(model, word_bytes(band, y))
        and range_coder.gives(
          decoder.input,
          decoder.taken + word_bytes(band, y),
          words_from(band, y + 1, end),
        )
        and decoder.taken + word_bytes(band, y) + words_from(band, y + 1, end)
          == old decoder.taken + words_from(band, y, end)
    }
  } by {
    gives_three(
      decoder.input,
      old decoder.taken,
      word_decision(band, y),
      word_bytes(band, y),
      words_from(band, y + 1, end),
    )
  }

  if not is_marked { return 0 }
  near = Layers { marks_left, marks, print_left, print }.surroundings(y)
  prove every band: Band {
    if lies_on(band, marks_left, print_left, print) and is_read_to(marks, band, y) {
      band.surroundings(y) == with_marks(near, row(band.marks, y)) and near.marks.word == 0
    }
  } by {
    unfold band.surroundings(y)
  }

  word = read_word(edit decoder, edit model, near)
  marks.set(y, word)
  word
}

// `near` has no marks in the word yet, so those that contexts depend on are added as they're read.
inline fn read_word(edit decoder: Decoder, edit model: Model, near: Surroundings) -> u64 {
  claim decoder.input == old decoder.input
  claim every wanted: u64 {
    if near.marks.word == 0
        and (old decoder).awaits(old model, bytes_from(with_marks(near, wanted), 0)) {
      result == wanted
        and decoder.is_in_step(model)
        and decoder.taken == old decoder.taken + bytes_from(with_marks(near, wanted), 0)
    }
  }

  patches = near.patches()
  var contexts = near.fixed_byte_contexts().swap_bytes()
  var marks = near.marks.left & 3, is_any_marked = false
  for byte in 0..8 {
    invariant contexts == contexts_from(near, byte)
    invariant every wanted: u64 {
      if near.marks.word == 0
          and (old decoder).awaits(old model, bytes_from(with_marks(near, wanted), 0)) {
        decoder.awaits(model, bytes_from(with_marks(near, wanted), byte))
          and decoder.taken + bytes_from(with_marks(near, wanted), byte)
            == old decoder.taken + bytes_from(with_marks(near, wanted), 0)
          and marks == marks_before(near, wanted, byte)
          and is_any_marked == is_any_before(wanted, byte)
      }
    }

    context = byte_contexts | u32(contexts & 0x7f) | u32(marks & 1) | u32(is_any_marked) << 1
    proof next_contexts(near, byte)
    contexts >>= 8
    earlier = if byte == 0 { 0 } else { marks }
    prove patches[byte] == patch_of(near, byte)
    prove every wanted: u64 {
      if marks == marks_before(near, wanted, byte)
          and is_any_marked == is_any_before(wanted, byte) {
        context == byte_context(near, wanted, byte)
          and patches[byte] ^ (earlier & 3) << 8 == known_patch(near, wanted, byte)
      }
    }

    found =
      read_byte(edit decoder, edit model, context, patches[byte], earlier, proof_only((near, byte)))
    prove every wanted: u64 {
      if near.marks.word == 0
          and (old decoder).awaits(old model, bytes_from(with_marks(near, wanted), 0)) {
        found == byte_of_marks(wanted, byte)
          and marks_before(near, wanted, byte + 1) == marks <<% 8 | found
          and is_any_before(wanted, byte + 1) == (is_any_marked or found != 0)
      }
    } by {
      one_more_byte(near, wanted, byte)
    }

    marks = marks <<% 8 | found
    is_any_marked = is_any_marked | (found != 0)
  }

  marks
}

// Returns a byte's marks. `place` has its word's surroundings, and which of its bytes this is.
inline fn read_byte(
  edit decoder: Decoder,
  edit model: Model,
  context: range_coder.Context,
  patch: u64,
  earlier: u64,
  place: ProofOnly<(Surroundings, Int)>,
) -> u64 {
  spec near = place.0
  spec byte = place.1
  spec known = patch ^ (earlier & 3) << 8
  proved require 0 <= byte < 8
  claim decoder.input == old decoder.input
  claim every wanted: u64 {
    if near.marks.word == 0
        and (old decoder).awaits(old model, bytes_from(with_marks(near, wanted), byte))
        and context == byte_context(near, wanted, byte)
        and known == known_patch(near, wanted, byte) {
      result == byte_of_marks(wanted, byte)
        and decoder.awaits(model, bytes_from(with_marks(near, wanted), byte + 1))
        and decoder.taken + bytes_from(with_marks(near, wanted), byte + 1)
          == old decoder.taken + bytes_from(with_marks(near, wanted), byte)
    }
  }

  is_marked = decoder.read(edit model, context)
  prove every wanted: u64 {
    if near.marks.word == 0
        and (old decoder).awaits(old model, bytes_from(with_marks(near, wanted), byte))
        and context == byte_context(near, wanted, byte)
        and known == known_patch(near, wanted, byte) {
      is_marked == (byte_of_marks(wanted, byte) != 0)
        and decoder.awaits(model, byte_pixels(known, byte_of_marks(wanted, byte)))
        and range_coder.gives(
          decoder.input,
          decoder.taken + byte_pixels(known, byte_of_marks(wanted, byte)),
          bytes_from(with_marks(near, wanted), byte + 1),
        )
        and decoder.taken
            + byte_pixels(known, byte_of_marks(wanted, byte))
            + bytes_from(with_marks(near, wanted), byte + 1)
          == old decoder.taken + bytes_from(with_marks(near, wanted), byte)
    }
  } by {
    byte_is_next(decoder.input, old decoder.taken, near, wanted, byte)
  }

  if is_marked { read_pixels(edit decoder, edit model, patch, earlier) } else { 0 }
}

// Returns a marked byte's marks. `earlier` ends with the marks to its left that the patch doesn't
// have.
inline fn read_pixels(edit decoder: Decoder, edit model: Model, patch: u64, earlier: u64) -> u64 {
  spec known = patch ^ (earlier & 3) << 8
  claim decoder.input == old decoder.input
  claim every wanted: u64 {
    if 0 < wanted < 256 and (old decoder).awaits(old model, byte_pixels(known, wanted)) {
      result == wanted
        and decoder.is_in_step(model)
        and decoder.taken == old decoder.taken + byte_pixels(known, wanted)
    }
  }

  prove every wanted: u64 {
    if wanted > 0 { byte_pixels(known, wanted) == pixels_from(known ^ wanted, 0) }
  }

  var fixed = [u32(0); 8]
  for pixel in 0..8 {
    fixed[pixel] = (mark_contexts.pixel_decision(patch, pixel) >> 1) & 0x7ffc
  }

  var page = u32(((patch >> 8) ^ earlier) & 3)
  prove every pixel in 0..8 { fixed[pixel] == fixed_context(known, pixel) }

  prove every wanted: u64 {
    if wanted < 256 { page == page_before(known ^ wanted, 0) }
  }

  // These are written out, since the end of a loop would be one more branch to guess.
  page = read_pixel(edit decoder, edit model, fixed[0], page, proof_only((known, 0)))
  page = read_pixel(edit decoder, edit model, fixed[1], page, proof_only((known, 1)))
  page = read_pixel(edit decoder, edit model, fixed[2], page, proof_only((known, 2)))
  page = read_pixel(edit decoder, edit model, fixed[3], page, proof_only((known, 3)))
  page = read_pixel(edit decoder, edit model, fixed[4], page, proof_only((known, 4)))
  page = read_pixel(edit decoder, edit model, fixed[5], page, proof_only((known, 5)))
  page = read_pixel(edit decoder, edit model, fixed[6], page, proof_only((known, 6)))
  page = read_pixel(edit decoder, edit model, fixed[7], page, proof_only((known, 7)))
  prove every wanted: u64 {
    if wanted < 256 and page == page_before(known ^ wanted, 8) {
      (u64(page) ^ patch) & 0xff == wanted
    }
  }

  (u64(page) ^ patch) & 0xff
}

// Returns the page's pixels so far, with one more at the end. `place` has the patch without the
// byte's own marks, and which of its pixels this is.
inline fn read_pixel(
  edit decoder: Decoder,
  edit model: Model,
  fixed: u32,
  page: u32,
  place: ProofOnly<(u64, Int)>,
) -> u32 {
  require fixed < 1 << 15
  spec known = place.0
  spec pixel = place.1
  proved require 0 <= pixel < 8 and fixed == fixed_context(known, pixel)
  claim decoder.input == old decoder.input
  claim every wanted: u64 {
    if wanted < 256
        and (old decoder).awaits(old model, pixels_from(known ^ wanted, pixel))
        and page == page_before(known ^ wanted, pixel) {
      decoder.awaits(model, pixels_from(known ^ wanted, pixel + 1))
        and decoder.taken + pixels_from(known ^ wanted, pixel + 1)
          == old decoder.taken + pixels_from(known ^ wanted, pixel)
        and result == page_before(known ^ wanted, pixel + 1)
    }
  } by {
    pixel_is_next(decoder.input, old decoder.taken, known, wanted, pixel)
  }

  if decoder.read(edit model, fixed | (page & 3)) { page +% page +% 1 } else { page +% page }
}
