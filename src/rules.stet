// What's proved of a page's whole trip: from the scan to a stored file, from that to a PBM file,
// and from that back to a picture. The claims hold for whatever forms and strips recognition finds.
part of codec

pub data Trip { underlay: Underlay?, page: Bitmap, upright: Bitmap }

// Makes the calls that the commands `encode` and `decode` do, with and without `--upright`, and
// reads the rebuilt files. The program doesn't call this, but the tests do.
pub fn round_trip(scan: Bitmap, forms: [Form], tolerance: Tolerance, blanks: [Blank]) -> Trip {
  spec has_blanks = every form in forms { has_blank(blanks, form.blank) }

  // A page can be rebuilt as long as the blanks are kept.
  claim if has_blanks { succeeds }

  // A page that's stored whole comes back exactly, and so does any page with no tolerance.
  claim if succeeds and result.underlay is none { result.page == scan }
  claim if succeeds and has_blanks and tolerance == 0 { result.page == scan }

  // Any other page is stored over one of the forms, and only noise is lost.
  claim if succeeds and has_blanks and result.underlay is some(underlay) {
    any form in forms {
      form.blank.edition == underlay.edition
        and is_faithful(
          result.upright,
          turned(scan, underlay.turn.back()),
          form,
          underlay.size,
          underlay.strips,
          tolerance,
        )
    }
  }

  // The upright page is the page as it was scanned, turned back.
  claim if succeeds {
    result.upright == turned(result.page, (result.underlay?.turn else :upright).back())
  }

  saved = stored.parse(stored.format(encode(scan, forms, tolerance)))
  (page, upright) = decode_both_ways(saved, blanks)
  proof if saved.underlay is some(underlay) {
    righted = turned(scan, underlay.turn.back())
    turning.turns_back(scan, underlay.turn.back())
    turning.turns_back(page, underlay.turn.back())
    prove every form in forms {
      if has_blanks
          and form.blank.edition == underlay.edition
          and is_rebuilt(saved, righted, form, tolerance) {
        is_faithful(upright, righted, form, underlay.size, underlay.strips, tolerance)
          and (tolerance > 0 or upright == righted)
      }
    } by {
      unfold is_rebuilt(saved, righted, form, tolerance)
      no_tolerance_is_exact(upright, righted, form, underlay.size, underlay.strips)
    }
  } else {
    is_the_scan(page, scan)
  }

  Trip { underlay: saved.underlay, page, upright }
}

// Returns the page as it was scanned, and upright.
fn decode_both_ways(saved: Stored, blanks: [Blank]) -> (Bitmap, Bitmap) {
  // For any stored page at all, `--upright` undoes the turn and does nothing else.
  claim if succeeds { result.1 == turned(result.0, saved.turn().back()) }

  upright = pbm.parse(decode_upright(saved, blanks))
  page = pbm.parse(decode(saved, blanks))
  proof if saved.turn() is not :upright {
    is_the_scan(page, turned(upright, saved.turn()))
    turning.turns_back(upright, saved.turn())
  }

  (page, upright)
}

// Whether the blank is there, and no other picture there has the same SHA-256.
pub spec fn has_blank(blanks: [Blank], wanted: Blank) -> Bool {
  blanks.any(each => each.edition == wanted.edition) and every each in blanks {
    if each.edition == wanted.edition { each.print.original == wanted.print.original }
  }
}

// Whether the page is the scan's size, and only differs from it by noise.
pub spec fn is_faithful(
  page: Bitmap,
  scan: Bitmap,
  form: Form,
  size: PrintSize,
  strips: [Strip],
  tolerance: Int,
) -> Bool {
  page.width == scan.width and page.height == scan.height and every x in 0..scan.width {
    every y in 0..scan.height {
      if page.is_ink(x, y) != scan.is_ink(x, y) {
        is_noise(scan, form, size, strips, tolerance, x, y)
      }
    }
  }
}

// Noise is a difference from the print that's near the print, near ink on the scan, and on the
// blank but more than 3 pixels from its answer boxes and other kept areas.
pub spec fn is_noise(
  scan: Bitmap,
  form: Form,
  size: PrintSize,
  strips: [Strip],
  tolerance: Int,
  x: Int,
  y: Int,
) -> Bool {
  opaque

  blank = resized(form.blank.print.original, size)
  print = placement.laid(blank, strips, scan.width, scan.height)
  (blank_x, blank_y) = placement.under(strips, scan.width, x, y)
  scan.grid().is_ink(x, y) != print.is_ink(x, y)
    and print.has_ink_near(x, y, tolerance)
    and scan.grid().has_ink_near(x, y, min(tolerance, 2))
    and answer_boxes.is_outside(
      form.kept_areas_at(size),
      3,
      blank.width,
      blank.height,
      blank_x,
      blank_y,
    )
}
