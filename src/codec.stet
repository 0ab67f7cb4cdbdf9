// Turns a scan into a stored page, and a stored page back into a picture.
part rules, proofs/codec

import ./answer_boxes
import ./bitmap { Bitmap, Side }
import ./blank { Blank }
import ./choosing { Findings, Identity }
import ./discarding { Discardable, Stencil, promised_margin }
import ./doubts
import ./grid { Grid, has_pixel }
import ./mark_coding
import ./mark_contexts { Layers }
import ./marks { Tolerance }
import ./nearness { beside }
import ./other_turns
import ./pbm
import ./placement { Strip }
import ./range_coder { Encoder }
import ./recognition { Form, Match }
import ./resizing { PrintSize, resized }
import ./stored { Stored, Underlay }
import ./tiles { Ring }
import ./turning { turned }

pub fn encode(scan: Bitmap, forms: [Form], tolerance: Tolerance) -> Stored {
  // `round_trip` in rules.stet builds on these, and says what they mean for a page.
  claim if result.underlay is some(underlay) {
    upright = turned(scan, underlay.turn.back())
    result.width == upright.width and result.height == upright.height and any form in forms {
      form.blank.edition == underlay.edition and is_rebuilt(result, upright, form, tolerance)
    }
  } else {
    result.width == scan.width
      and result.height == scan.height
      and holds_page(result, none, scan.grid())
  }

  // Identify and encode never disagree.
  claim identity(result) == choosing.identify(scan, forms)

  (width, height) = (scan.width, scan.height)
  findings = choosing.find(scan, forms)
  best = findings.matches.first() else {
    whole = Stored { width, height, underlay: none, coded_marks: mark_coding.encode_whole(scan) }
    proof whole_page_comes_back(whole, scan)
    return whole
  }

  turn = best.turn
  if turn is :upright { return encode_upright(scan, forms, findings, tolerance) }
  encode_upright(turned(scan, turn.back()), forms, findings, tolerance)
}

// What the report says of a stored page, or none if it's stored whole.
pub fn identity(page: Stored) -> Identity? {
  underlay = try page.underlay
  Identity { name: underlay.name, turn: underlay.turn, size: underlay.size }
}

// The scan has had the turn of the best match undone.
fn encode_upright(
  scan: Bitmap,
  forms: [Form],
  take findings: Findings,
  tolerance: Tolerance,
) -> Stored {
  proved require findings.matches.size > 0 and every each in findings.matches { each.is_of(forms) }
  spec first = (old findings).matches[0]
  spec own = forms[first.form]
  claim result.width == scan.width and result.height == scan.height
  claim result.underlay?.edition == own.blank.edition and is_rebuilt(result, scan, own, tolerance)
  claim identity(result) == Identity { name: own.blank.name, turn: first.turn, size: first.size }

  form = forms[findings.matches[0].form]
  allowed = doubts.allowed_tolerance(findings, form, tolerance)
  stencils = stencils_for(take findings.matches, forms, tolerance)
  layout = Layout(stencils, scan.width, scan.height, tolerance)
  (width, height, best, chosen) = (scan.width, scan.height, layout.stencils[0].laid, form.blank)
  underlay = Underlay {
    edition: chosen.edition,
    name: chosen.name,
    strips: best.strips,
    turn: best.turn,
    size: best.size,
  }

  page = Stored { width, height, underlay, coded_marks: encode_marks(scan, layout, allowed) }
  prove every found: Grid {
    if has_marks(page.coded_marks, found, scan, layout, allowed) {
      is_rebuilt(page, scan, form, tolerance)
    }
  } by {
    marks_keep_the_rules(page, found, scan, layout, form, allowed, tolerance)
  }

  page
}

fn stencils_for(take matches: List<Match>, forms: [Form], tolerance: Tolerance) -> List<Stencil> {
  proved require every each in matches { each.is_of(forms) }
  claim result.size == matches.size
  claim every i in 0..matches.size {
    result[i].laid == matches[i] and result[i].is_of(forms[matches[i].form])
  }

  // This moves each match, whose blank is as large as the page.
  var stencils = List<Stencil>()
  for laid in take matches { stencils.push(Stencil(laid, forms, tolerance)) }
  stencils
}

// The stencils in the best match's turn, with its own first. If any other turn fits, `leeway` is
// where those let noise be discarded.
type Layout { stencils: List<Stencil>, leeway: Bitmap? }

fn Layout.new(take all: List<Stencil>, width: Side, height: Side, tolerance: Tolerance) -> Layout {
  require all.size > 0
  claim result.stencils.size > 0 and result.stencils[0] == all[0]
  claim result.leeway == other_turns.leeway(all, width, height, tolerance)
  claim every each in all {
    each.laid.turn != all[0].laid.turn or result.stencils.has(each)
  }

  turn = all[0].laid.turn
  leeway = other_turns.leeway(all, width, height, tolerance)
  all.retain(each => each.laid.turn == turn)
  Layout { stencils: all, leeway }
}

// Finds and codes the marks over the best match, a column at a time. A column's marks depend on the
// clear differences of the next one, and those on the scan and the print one further on.
fn encode_marks(scan: Bitmap, layout: Layout, tolerance: Tolerance) -> List<u8> {
  require layout.stencils.size > 0

  // Each mark that's coded is a difference, and every other difference is noise that's outside the
  // kept areas of all the stencils, and within the leeway.
  claim any found: Grid { has_marks(result, found, scan, layout, tolerance) }

  (width, height, best) = (scan.width, scan.height, layout.stencils[0].laid)
  var ink = Ring(height, 3), print = Ring(height, 4), clear = Ring(height, 3)
  var found = Ring(height, 2)
  var discardable = Discardable(layout.stencils, layout.leeway, width, height, tolerance)
  var encoder = Encoder.new()
  spec (scanned, laid) = (scan.grid(), print_of(scan, layout))
  spec var so_far = grid.white(height)
  for column in -2..scan.columns() {
    invariant ink.height == height
      and ink.size() == 3
      and print.height == height
      and print.size() == 4
    invariant clear.height == height
      and clear.size() == 3
      and found.height == height
      and found.size() == 2
    invariant ink.words(column) == scanned.column(column)
      and ink.words(column + 1) == scanned.column(column + 1)
    invariant print.words(column - 1) == laid.column(column - 1)
      and print.words(column) == laid.column(column)
      and print.words(column + 1) == laid.column(column + 1)
    invariant column < 0 or is_clear(clear.words(column), scanned, laid, column, tolerance)
    invariant is_for(discardable, layout, width, tolerance)
      and discardable.column == max(column, 0) - 1
    invariant so_far.height == height and so_far.columns.size == max(column, 0)
    invariant found.words(max(column, 0) - 1) == so_far.column(max(column, 0) - 1)
    invariant are_fair(so_far, scan, layout, tolerance)
    invariant encoder.added == mark_coding.decisions_for(so_far, laid, max(column, 0))

    ink.load(scan, column + 2)
    load_print(edit print, best, width, column + 2)
    if column < -1 { continue }

    put_clear(edit clear, ink, print, column + 1, tolerance, proof_only((scanned, laid)))
    if column < 0 { continue }

    discardable.next_column()
    put_marks(
      edit found,
      ink,
      print,
      clear,
      discardable,
      tolerance,
      proof_only(scan),
      proof_only(layout),
    )
    spec next = Grid { height, columns: so_far.columns + [found.words(column)] }
    proof one_more_column(so_far, found.words(column), scan, layout, tolerance)
    mark_coding.add_column(edit encoder, Layers {
      marks_left: found.at(column - 1),
      marks: found.at(column),
      print_left: print.at(column - 1),
      print: print.at(column),
    })

    prove encoder.added == mark_coding.decisions_for(next, laid, column + 1) by {
      unfold mark_coding.decisions_for(next, laid, column + 1)
    }

    spec so_far = next
  }

  coded = encoder.finish()
  prove has_marks(coded, so_far, scan, layout, tolerance)
  coded
}

inline fn load_print(edit print: Ring, best: Match, width: Side, column: Int) {
  require column >= 0
  claim print.follows(old print, column)
  claim print.words(column)
    == placement.laid(best.blank, best.strips, width, print.height).column(column)

  recognition.lay_column(best.blank, best.strips, width, column, edit print.rows(column))
}

// `pages` has the scan and the print that the rings have some columns of.
inline fn put_clear(
  edit clear: Ring,
  ink: Ring,
  print: Ring,
  column: Int,
  tolerance: Tolerance,
  pages: ProofOnly<(Grid, Grid)>,
) {
  spec scanned = pages.0
  spec laid = pages.1
  require 0 <= column <= 1024, ink.height == clear.height, print.height == clear.height
  proved require beside(ink, column).shows(scanned, column)
    and beside(print, column).shows(laid, column)
  claim clear.follows(old clear, column)
    and is_clear(clear.words(column), scanned, laid, column, tolerance)

  clear.put(column, (edit next) => {
    marks.find_clear(beside(ink, column), beside(print, column), tolerance, edit next)
  })

  proof clear_on_page(
    clear.at(column),
    beside(ink, column),
    beside(print, column),
    scanned,
    laid,
    column,
    tolerance,
  )
}

// Finds the marks of the column that `discardable` has got to.
inline fn put_marks(
  edit found: Ring,
  ink: Ring,
  print: Ring,
  clear: Ring,
  discardable: Discardable,
  tolerance: Tolerance,
  scan: ProofOnly<Bitmap>,
  layout: ProofOnly<Layout>,
) {
  spec at = discardable.column
  spec laid = print_of(scan, layout)
  require discardable.column >= 0,
    ink.height == found.height,
    print.height == found.height,
    clear.height == found.height
  proved require is_for(discardable, layout, scan.width, tolerance) and found.height == scan.height
  proved require ink.words(at) == scan.grid().column(at) and print.words(at) == laid.column(at)
  proved require is_clear(clear.words(at), scan.grid(), laid, at, tolerance)
  claim found.follows(old found, at)
    and is_fair_column(found.words(at), scan, layout, at, tolerance)

  column = discardable.column
  found.put(column, (edit next) => {
    marks.find(
      ink.at(column),
      print.at(column),
      beside(clear, column),
      tolerance,
      top => discardable.tile(top),
      edit next,
    )
  })

  prove every y in 0..found.height {
    is_fair_word(found.at(column).word(y), scan, layout, column, y, tolerance)
  } by {
    allowed = discardable.tile(y - y % 32)[y % 32]

    fair_word(
      found.at(column).word(y),
      clear.at(column).word(y),
      allowed,
      scan,
      layout,
      column,
      y,
      tolerance,
    )
  }
}

// The page's own edition isn't among the blanks. `has_namesake` is whether another has its name.
pub data EditionMissing { name: Text, has_namesake: Bool }

EditionMissing is Shown {
  fn text(self) -> Text {
    if @has_namesake {
      "it was stored with a different edition of the blank {@name}"
    } else {
      "it needs the blank {@name}, which isn't among the blanks"
    }
  }
}

// Whether the stored page has the marks that make this picture, when they're laid over the blank.
pub spec fn holds_page(page: Stored, blank: Bitmap?, picture: Grid) -> Bool {
  print = mark_coding.print_of(blank, page.underlay?.strips else [], page.width, page.height)
  any found: Grid {
    mark_coding.is_coding(page.coded_marks, found, print, page.width)
      and pbm.file_of(page.width, page.height, picture) == pbm.file_of(
        page.width,
        page.height,
        mark_coding.rebuilt(found, print, page.width, page.height),
      )
  }
}

// Returns the page as it was scanned, as a PBM file.
pub fn decode(page: Stored, blanks: [Blank]) -> List<u8> {
  claim never panics
  claim terminates

  // Only the page's own edition is laid under it, and it's refused if that's missing.
  claim if page.underlay is some(underlay) and succeeds {
    blanks.any(each => each.edition == underlay.edition)
  }

  claim before placement.place_column(laid, _, _, _, _) {
    page.underlay is some(underlay)
      and blanks.any(
        each => each.edition == underlay.edition
          and resized(each.print.unpack(), underlay.size) == laid
      )
  }

  // It's the upright page, turned.
  claim if succeeds {
    file = decode_upright(page, blanks)
    result
      == if page.turn() is :upright {
        file
      } else {
        pbm.format(turned(pbm.parse(file), page.turn()))
      }
  }

  upright = decode_upright(page, blanks)
  turn = page.turn()
  if turn is :upright { upright } else { pbm.format(turned(pbm.parse(upright), turn)) }
}

// Returns the page with its turn undone, as a PBM file.
pub fn decode_upright(page: Stored, blanks: [Blank]) -> List<u8> {
  claim never panics
  claim terminates
  claim if page.underlay is some(underlay) and succeeds {
    blanks.any(each => each.edition == underlay.edition)
  }

  // Whatever other blanks there are, only the page's own edition is laid under it.
  claim before placement.place_column(laid, _, _, _, _) {
    page.underlay is some(underlay)
      and blanks.any(
        each => each.edition == underlay.edition
          and resized(each.print.unpack(), underlay.size) == laid
      )
  }

  // It gives the page whose marks were coded.
  claim every picture: Grid {
    if page.underlay is none and holds_page(page, none, picture) {
      succeeds and result == pbm.file_of(page.width, page.height, picture)
    }
  }

  claim every picture: Grid {
    if page.underlay is some(underlay)
        and blanks.first_where(each => each.edition == underlay.edition) is some(blank)
        and holds_page(page, resized(blank.print.original, underlay.size), picture) {
      succeeds and result == pbm.file_of(page.width, page.height, picture)
    }
  }

  underlay = page.underlay else return rebuild(page, none, [])
  print = resized(blank_for(underlay, blanks).print.unpack(), underlay.size)
  rebuild(page, print, underlay.strips)
}

fn rebuild(page: Stored, print: Bitmap?, strips: [Strip]) -> List<u8> {
  require print is none or strips.size == placement.strips_for(page.height)

  mark_coding.decode(page.coded_marks, page.width, page.height, print, strips)
    else fail stored.Unreadable.damaged
}

fn blank_for(underlay: Underlay, blanks: [Blank]) -> read Blank {
  claim succeeds == blanks.any(each => each.edition == underlay.edition)

  blanks.first_where(each => each.edition == underlay.edition) else fail EditionMissing {
    name: underlay.name,
    has_namesake: blanks.any(each => each.name == underlay.name),
  }
}
