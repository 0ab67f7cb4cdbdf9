// How the claims about a column add up to the rules for a page.
part of codec

spec fn print_of(scan: Bitmap, layout: Layout) -> Grid {
  best = layout.stencils.first()?.laid else return grid.white(scan.height)
  placement.laid(best.blank, best.strips, scan.width, scan.height)
}

// Whether every form and turn that fits lets noise be discarded at this pixel.
spec fn Layout.allows(self, tolerance: Int, width: Side, x: Int, y: Int) -> Bool {
  discarding.is_unboxed(@stencils, promised_margin(tolerance), width, x, y)
    and discarding.has_leeway(@leeway, x, y)
}

spec fn is_for(discardable: Discardable, layout: Layout, width: Side, tolerance: Int) -> Bool {
  identical(discardable.stencils, layout.stencils[..])
    and discardable.leeway == layout.leeway
    and discardable.width == width
    and discardable.margin == promised_margin(tolerance)
}

spec fn hugs_ink(scan: Grid, print: Grid, x: Int, y: Int, tolerance: Int) -> Bool {
  opaque

  print.has_ink_near(x, y, tolerance) and scan.has_ink_near(x, y, min(tolerance, 2))
}

// Whether the words have every difference in a column that doesn't hug the ink.
spec fn is_clear(words: [u64], scan: Grid, print: Grid, column: Int, tolerance: Int) -> Bool {
  every y in 0..words.size { is_clear_word(words[y], scan, print, column, y, tolerance) }
}

spec fn is_clear_word(
  word: u64,
  scan: Grid,
  print: Grid,
  column: Int,
  y: Int,
  tolerance: Int,
) -> Bool {
  opaque

  every i in 0..64 {
    if has_pixel(scan.word(column, y) ^ print.word(column, y), i) and not has_pixel(word, i) {
      hugs_ink(scan, print, 64 * column + i, y, tolerance)
    }
  }
}

proof fn clear_on_page(
  clear: tiles.Column,
  ink: nearness.Beside,
  print: nearness.Beside,
  scanned: Grid,
  laid: Grid,
  column: Int,
  tolerance: Tolerance,
) {
  require ink.shows(scanned, column),
    print.shows(laid, column),
    clear.height == ink.here.height,
    clear.height == print.here.height
  require every y in 0..clear.height {
    marks.is_clear_word(ink, print, y, tolerance, clear.word(y))
  }

  claim is_clear(clear.words(), scanned, laid, column, tolerance)

  prove every y in 0..clear.height {
    is_clear_word(clear.words()[y], scanned, laid, column, y, tolerance)
  } by {
    prove every i in 0..64 {
      if marks.hugs_ink(ink, print, i, y, tolerance) {
        hugs_ink(scanned, laid, 64 * column + i, y, tolerance)
      }
    } by {
      nearness.near_on_page(print, laid, column, i, y, tolerance)
      nearness.near_on_page(ink, scanned, column, i, y, min(tolerance, 2))
    }
  }
}

// Whether each mark in a word is a difference, and each other difference is noise outside the boxes
// of every match.
spec fn is_fair_word(
  word: u64,
  scan: Bitmap,
  layout: Layout,
  column: Int,
  y: Int,
  tolerance: Int,
) -> Bool {
  opaque

  print = print_of(scan, layout)
  differences = scan.grid().word(column, y) ^ print.word(column, y)
  every i in 0..64 {
    if has_pixel(word, i) != has_pixel(differences, i) {
      has_pixel(differences, i)
        and hugs_ink(scan.grid(), print, 64 * column + i, y, tolerance)
        and layout.allows(tolerance, scan.width, 64 * column + i, y)
    }
  }
}

spec fn is_fair_column(
  words: [u64],
  scan: Bitmap,
  layout: Layout,
  column: Int,
  tolerance: Int,
) -> Bool {
  every y in 0..words.size { is_fair_word(words[y], scan, layout, column, y, tolerance) }
}

spec fn are_fair(found: Grid, scan: Bitmap, layout: Layout, tolerance: Int) -> Bool {
  opaque

  every column in 0..found.columns.size {
    every y in 0..found.height {
      is_fair_word(found.word(column, y), scan, layout, column, y, tolerance)
    }
  }
}

spec fn has_marks(coded: [u8], found: Grid, scan: Bitmap, layout: Layout, tolerance: Int) -> Bool {
  mark_coding.is_coding(coded, found, print_of(scan, layout), scan.width)
    and are_fair(found, scan, layout, tolerance)
}

proof fn fair_word(
  word: u64,
  clear: u64,
  allowed: u64,
  scan: Bitmap,
  layout: Layout,
  column: Int,
  y: Int,
  tolerance: Int,
) {
  spec print = print_of(scan, layout)
  spec differences = scan.grid().word(column, y) ^ print.word(column, y)

  require marks.are_marks(word, differences, clear, allowed)
  require is_clear_word(clear, scan.grid(), print, column, y, tolerance)
  require every i in 0..64 {
    if has_pixel(allowed, i) { layout.allows(tolerance, scan.width, 64 * column + i, y) }
  }

  claim is_fair_word(word, scan, layout, column, y, tolerance)
}

proof fn one_more_column(so_far: Grid, words: [u64], scan: Bitmap, layout: Layout, tolerance: Int) {
  spec column = so_far.columns.size
  spec next = Grid { height: so_far.height, columns: so_far.columns + [words] }
  spec print = print_of(scan, layout)

  require words.size == so_far.height, are_fair(so_far, scan, layout, tolerance)
  require is_fair_column(words, scan, layout, column, tolerance)

  claim are_fair(next, scan, layout, tolerance)
  claim next.column(column) == words and next.column(column - 1) == so_far.column(column - 1)
  claim mark_coding.decisions_for(next, print, column)
    == mark_coding.decisions_for(so_far, print, column)

  prove every at in -1..column { next.column(at) == so_far.column(at) }
}

spec fn has_only_lost_noise(
  picture: Grid,
  scan: Bitmap,
  form: Form,
  size: PrintSize,
  strips: [Strip],
  tolerance: Int,
) -> Bool {
  every x in 0..scan.width {
    every y in 0..scan.height {
      if picture.is_ink(x, y) != scan.is_ink(x, y) {
        is_noise(scan, form, size, strips, tolerance, x, y)
      }
    }
  }
}

spec fn is_rebuilt(page: Stored, scan: Bitmap, form: Form, tolerance: Int) -> Bool {
  opaque

  page.underlay is some(underlay) and any picture: Grid {
    has_only_lost_noise(picture, scan, form, underlay.size, underlay.strips, tolerance)
      and holds_page(page, resized(form.blank.print.original, underlay.size), picture)
  }
}

proof fn faithful_pixel(
  found: Grid,
  scan: Bitmap,
  layout: Layout,
  form: Form,
  allowed: Int,
  tolerance: Int,
  x: Int,
  y: Int,
) {
  spec print = print_of(scan, layout)
  spec page = mark_coding.rebuilt(found, print, scan.width, scan.height)

  require layout.stencils.size > 0, layout.stencils[0].is_of(form)
  require are_fair(found, scan, layout, allowed),
    found.height == scan.height,
    found.columns.size == scan.columns()
  require allowed <= tolerance, 0 <= x < scan.width, 0 <= y < scan.height

  claim if page.is_ink(x, y) != scan.is_ink(x, y) {
    is_noise(
      scan,
      form,
      layout.stencils[0].laid.size,
      layout.stencils[0].laid.strips,
      tolerance,
      x,
      y,
    )
  }

  (column, i) = (x / 64, x % 64)
  bitmap.mask_has_pixels(scan.width, column, i)
  prove page.is_ink(x, y) == (found.is_ink(x, y) != print.is_ink(x, y))
  prove has_pixel(scan.grid().word(column, y) ^ print.word(column, y), i)
    == (scan.is_ink(x, y) != print.is_ink(x, y))
  prove is_fair_word(found.word(column, y), scan, layout, column, y, allowed)
}

proof fn marks_keep_the_rules(
  page: Stored,
  found: Grid,
  scan: Bitmap,
  layout: Layout,
  form: Form,
  allowed: Int,
  tolerance: Int,
) {
  require layout.stencils.size > 0, layout.stencils[0].is_of(form)
  require page.width == scan.width,
    page.height == scan.height,
    page.underlay?.strips == layout.stencils[0].laid.strips,
    page.underlay?.size == layout.stencils[0].laid.size
  require has_marks(page.coded_marks, found, scan, layout, allowed), allowed <= tolerance
  claim is_rebuilt(page, scan, form, tolerance)

  print = print_of(scan, layout)
  picture = mark_coding.rebuilt(found, print, scan.width, scan.height)
  unfold mark_coding.is_coding(page.coded_marks, found, print, scan.width)
  prove every x in 0..scan.width {
    every y in 0..scan.height {
      if picture.is_ink(x, y) != scan.is_ink(x, y) {
        is_noise(
          scan,
          form,
          layout.stencils[0].laid.size,
          layout.stencils[0].laid.strips,
          tolerance,
          x,
          y,
        )
      }
    }
  } by {
    faithful_pixel(found, scan, layout, form, allowed, tolerance, x, y)
  }
}

proof fn whole_page_comes_back(page: Stored, scan: Bitmap) {
  spec no_print = grid.white(scan.height)

  require page.width == scan.width, page.height == scan.height, page.underlay is none
  require mark_coding.is_coding(page.coded_marks, scan.grid(), no_print, scan.width)

  claim holds_page(page, none, scan.grid())

  picture = mark_coding.rebuilt(scan.grid(), no_print, scan.width, scan.height)
  prove every column in 0..scan.columns() {
    every y in 0..scan.height { picture.word(column, y) == scan.grid().word(column, y) }
  } by {
    bitmap.word_is_inside(scan, column, y)
  }
}

proof fn is_the_scan(page: Bitmap, scan: Bitmap) {
  require pbm.shows(page, scan.width, scan.height, scan.grid())
  claim page == scan

  prove every x in 0..scan.width {
    every y in 0..scan.height { page.is_ink(x, y) == scan.is_ink(x, y) }
  } by {
    bitmap.grid_has_pixels(scan, x, y)
  }

  bitmap.same_pixels(page, scan)
}

// With no tolerance there's no noise.
proof fn no_tolerance_is_exact(
  page: Bitmap,
  scan: Bitmap,
  form: Form,
  size: PrintSize,
  strips: [Strip],
) {
  claim if is_faithful(page, scan, form, size, strips, 0) { page == scan }

  if is_faithful(page, scan, form, size, strips, 0) { bitmap.same_pixels(page, scan) }
}
