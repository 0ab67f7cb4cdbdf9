// Checks that a scan shows which column and row of a form is which.
import ../bitmap { Bitmap }
import ./fitting { minus, plus }
import ./growing { grown }
import ../placement { Strip }
import ./recognition { ink_in }
import ./shortlist { thumbnail }

pub fn is_settled(scan: Bitmap, blank: Bitmap, strips: [Strip]) -> Bool {
  print = placement.place(blank, strips, scan.width, scan.height)
  not fits_far_off(scan, print, blank, strips)
    and not fits_better_nearby(scan, print)
    and not may_skip_a_rule(scan, blank, strips)
}

// Returns the paper that has no ink within a distance.
fn bare(scan: Bitmap, distance: Int) -> Bitmap {
  Bitmap.by_pixels(scan.width, scan.height, (_, _) => true).without(grown(scan, distance))
}

// Counts the print that's on bare paper, once (x, y) is added to its offset. The count may stop as
// soon as it's over `most`.
fn missing(print: Bitmap, paper: Bitmap, x: Int, y: Int, most: Int) -> Int {
  var count = 0, words = List.filled(print.height, u64(0))
  for column in 0..print.columns() {
    paper.read(64 * column - x, -y, edit words)
    count += bitmap.shared_ink(print.column(column), words)
    if count > most { break }
  }

  count
}

// Some allowed offset that's 4 cells or more away has at most a five-hundredth more print missing.
fn fits_far_off(scan: Bitmap, print: Bitmap, blank: Bitmap, strips: [Strip]) -> Bool {
  ((small, cell), paper) = (thumbnail(print), bare(thumbnail(scan).0, 1))
  most = missing(small, paper, 0, 0, small.ink()) + small.ink() / 500
  (shift, reach) = (fitting.usual_offset(strips), max(scan.width, scan.height) / 32 + 2 * cell)
  (spare_x, spare_y) = ((blank.width - scan.width) / 2, (blank.height - scan.height) / 2)
  across = min((reach + spare_x.abs()) / cell, small.width / 4)
  down = min((reach + spare_y.abs()) / cell, small.height / 4)
  for out_x in -across..=across {
    for out_y in -down..=down {
      (x, y) = ((spare_x - shift.x) / cell + out_x, (spare_y - shift.y) / cell + out_y)
      if max(x.abs(), y.abs()) >= 4 and missing(small, paper, x, y, most) <= most { return true }
    }
  }

  false
}

// Some offset that's from 4 pixels to 4 cells away has over a two-thousandth less print missing.
fn fits_better_nearby(scan: Bitmap, print: Bitmap) -> Bool {
  (paper, reach) = (bare(scan, 2), 4 * thumbnail(scan).1)
  most = print.both(paper).ink() - print.ink() / 2000 - 1
  for x in -reach..=reach {
    for y in -reach..=reach {
      if max(x.abs(), y.abs()) >= 4 and missing(print, paper, x, y, most) <= most { return true }
    }
  }

  false
}

// A strip lies over 4 pixels from the one above. But if the run of strips above or below is moved
// to close that gap, under a fiftieth more of its print is missing.
fn may_skip_a_rule(scan: Bitmap, blank: Bitmap, strips: [Strip]) -> Bool {
  var runs = List<List<Int>>()
  for i, strip in strips {
    if i == 0 or fitting.differ_by_over(strip, strips[i - 1], 4) { runs.push([]) }
    runs[runs.size - 1].push(i)
  }

  for i in 1..runs.size {
    (above, below) = (strips[runs[i][0] - 1], strips[runs[i][0]])
    for (run, change) in [(runs[i - 1], minus(below, above)), (runs[i], minus(above, below))] {
      print = placement.place(blank, strips, scan.width, scan.height)
      other =
        placement.place(blank, strips.map(strip => plus(strip, change)), scan.width, scan.height)
      (before, after) = (print.without(grown(scan, 2)), other.without(grown(scan, 2)))
      lost = run.sum(strip => ink_in(after, strip) - ink_in(before, strip))
      if 50 * lost < run.sum(strip => ink_in(print, strip)) { return true }
    }
  }

  false
}
