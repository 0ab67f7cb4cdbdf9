// Compresses marks, which are the pixels where a page differs from the print under it. For a page
// that's stored whole, the print is all white.
//
// Marks are sparse, so each level only says which parts of the next have any: a tile, a word, and a
// byte. Only the pixels of a marked byte are coded, each with odds that depend on the page above it
// and to its left, and on the print around it. They're the page's pixels and not the marks, so that
// a stroke stays predictable where it crosses the print.
//
// Stored pages depend on the order of this walk, and on every context. plain/mark_coding.tests
// spells them out a bit at a time.
part mark_decoding, proofs/mark_coding, proofs/mark_decoding

import ./bitmap { Bitmap, Side }
import ./grid { Grid, row }
import ./mark_contexts { Band, Layers, Surroundings, byte_contexts, word_contexts }
import ./pbm
import ./placement { Strip }
import ./range_coder { Decision, Decoder, Encoder, Model, decision_of }
import ./tiles { Column, tile_rows }

must not panic

// A word takes a decision for itself, and at most one for each of its bytes and pixels. They're
// written 8 at a time, so there's room for that many more.
const most_per_word = 1 + 8 + 64
const room = 1 + most_per_word * tile_rows + 8

pub spec fn band_at(marks: Grid, print: Grid, column: Int) -> Band {
  Band {
    marks_left: marks.column(column - 1),
    marks: marks.column(column),
    print_left: print.column(column - 1),
    print: print.column(column),
  }
}

// The decisions for the first few columns of some marks over some print.
pub spec fn decisions_for(marks: Grid, print: Grid, columns: Int) -> List<Decision> {
  opaque

  if columns <= 0 { return [] }
  decisions_for(marks, print, columns - 1) + tiles_from(band_at(marks, print, columns - 1), 0)
}

// Whether the input is what the encoder writes for these marks over this print.
pub spec fn is_coding(input: [u8], marks: Grid, print: Grid, width: Side) -> Bool {
  opaque

  marks.height == print.height
    and marks.columns.size == bitmap.columns_for(width)
    and input == range_coder.coded(decisions_for(marks, print, bitmap.columns_for(width)))
}

// Lists each tile's decisions and then codes them, since neither loop then has much to branch on.
pub simd fn add_column(edit encoder: Encoder, layers: Layers) {
  spec band = layers.band()
  claim encoder.added == old encoder.added + tiles_from(band, 0)

  var decisions = [Decision(0); room], is_above_marked = false
  for top in 0..layers.marks.height by tile_rows {
    invariant encoder.added + tiles_from(band, top) == old encoder.added + tiles_from(band, 0)
    invariant is_above_marked == is_tile_marked(band.marks, top - tile_rows)

    proof unfold tiles_from(band, top)
    is_marked = tiles.union(layers.marks.tile(top)) != 0
    prove is_marked == is_tile_marked(band.marks, top)
    decisions[0] = 2 * layers.tile_context(top, is_above_marked) + u32(is_marked)
    is_above_marked = is_marked
    count = if is_marked { list_words(layers, top, edit decisions) } else { 1 }
    prove decisions[..count] == [tile_decision(band, top)] + tile_words(band, top)
    encoder.add(decisions[..count])
  }
}

// Lists the decisions for a tile's words, after the tile's own. Returns how many there are in all.
inline fn list_words(layers: Layers, top: Int, edit decisions: [Decision; room]) -> Int {
  require 0 <= top < layers.marks.height
  spec band = layers.band()
  spec end = min(top + tile_rows, layers.marks.height)
  claim 1 <= result <= room
  claim decisions[..result] == [(old decisions)[0]] + words_from(band, top, end)

  words = layers.word_decisions(top)
  var bytes = [u64(0); tile_rows]
  for k in 0..tile_rows { bytes[k] = layers.surroundings(top + k).byte_decisions() }
  prove every k in 0..tile_rows {
    bytes[k].swap_bytes() == byte_decisions(band.surroundings(top + k))
  }

  var count = 1
  for k in 0..min(tile_rows, layers.marks.height - top) {
    // This is why `room` is enough.
    invariant 1 <= count <= 1 + most_per_word * k
    invariant decisions[..count] + words_from(band, top + k, end)
      == [(old decisions)[0]] + words_from(band, top, end)

    proof unfold words_from(band, top + k, end)
    spec before = decisions[..count]
    decisions[count] = word_contexts <<% 1 | u32(words[k] & 31)
    prove decisions[count] == word_decision(band, top + k)
    count += 1
    prove decisions[..count] == before + [word_decision(band, top + k)]
    if words[k] & 1 == 0 { continue }
    spec first = count
    prove row(band.marks, top + k) != 0
    prove layers.surroundings(top + k) == band.surroundings(top + k)
    prove word_bytes(band, top + k) == bytes_from(band.surroundings(top + k), 0)
    count += list_bytes(
      layers.surroundings(top + k),
      bytes[k].swap_bytes(),
      edit decisions[count..count + most_per_word + 7],
    )
    prove decisions[..first] == before + [word_decision(band, top + k)]
    prove decisions[first..first + most_per_word + 7][..count - first] == decisions[first..count]
    prove decisions[first..count] == word_bytes(band, top + k)
    prove decisions[..count] == decisions[..first] + decisions[first..count]
    prove decisions[..count] == before + [word_decision(band, top + k)] + word_bytes(band, top + k)
  }

  count
}

// Lists the decisions for a marked word's bytes and pixels, and returns how many there are. `bytes`
// has those for the bytes, with the first one lowest.
inline fn list_bytes(near: Surroundings, bytes: u64, edit decisions: [Decision]) -> Int {
  require decisions.size == most_per_word + 7
  proved require bytes == byte_decisions(near)
  claim 8 <= result < most_per_word
  claim decisions[..result] == bytes_from(near, 0)

  patches = near.patches()
  var marked = bytes & mark_contexts.low_bits, listed = 0, pixels = 0
  while marked != 0 {
    invariant marked == marked_from(bytes, listed)
    invariant decisions[..listed + pixels] + bytes_from(near, listed) == bytes_from(near, 0)

    byte = marked.trailing_zeros() >> 3
    proof {
      next_marked(bytes, listed)
      skip_bytes(near, listed, byte)
    }

    spec so_far = decisions[..listed + pixels] + listed_bytes(bytes, listed, byte + 1)
    list_eight(edit decisions, listed + pixels, i => byte_decision(bytes >> (8 * listed), i))
    listed = byte + 1
    list_eight(edit decisions, listed + pixels, i => mark_contexts.pixel_decision(patches[byte], i))
    pixels += 8
    prove patches[byte] == patch_of(near, byte)
    prove decisions[..listed + pixels] == so_far + pixels_from(patch_of(near, byte), 0)
    marked &= marked -% 1
  }

  proof {
    next_marked(bytes, listed)
    skip_bytes(near, listed, 8)
  }

  spec all = decisions[..listed + pixels] + listed_bytes(bytes, listed, 8)
  list_eight(edit decisions, listed + pixels, i => byte_decision(bytes >> (8 * (listed % 8)), i))
  prove decisions[..8 + pixels] == all
  8 + pixels
}

inline fn list_eight(edit decisions: [Decision], at: Int, decision: fn(Int) -> Decision) {
  claim every i in 0..decisions.size {
    decisions[i] == if at <= i < at + 8 { decision(i - at) } else { (old decisions)[i] }
  }

  edit eight = decisions[at..at + 8]
  for i in 0..8 { eight[i] = decision(i) }
}

inline fn byte_decision(bytes: u64, i: Int) -> Decision {
  require 0 <= i < 8

  (2 * byte_contexts) | u32((bytes >> (8 * i)) & 0xff)
}

// Codes a page that has no print under it, so that all of its ink is marks.
pub fn encode_whole(page: Bitmap) -> List<u8> {
  spec all_ink = page.grid()
  spec no_print = grid.white(page.height)
  claim is_coding(result, all_ink, no_print, page.width)

  var encoder = Encoder.new()
  var marks_left = Column.white(page.height), marks = Column.white(page.height)
  white = Column.white(page.height)
  for column in 0..page.columns() {
    invariant marks.words() == all_ink.column(column - 1)
    invariant encoder.added == decisions_for(all_ink, no_print, column)

    swap(edit marks_left, edit marks)
    marks.rows().copy_from(page.column(column))
    prove marks.words() == all_ink.column(column)
    prove white.words() == no_print.column(column) and white.words() == no_print.column(column - 1)
    add_column(edit encoder, Layers { marks_left, marks, print_left: white, print: white })
  }

  encoder.finish()
}
