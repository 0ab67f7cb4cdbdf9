// Finds the few blanks that a straightened scan may show, and roughly where, by comparing the
// packed rows of their thumbnails. Every shift is tried on the smallest thumbnail, and only the
// promising ones on the larger.
import ../bitmap { Bitmap, Side }
import ./growing { grown }

// A picture at some of its halvings, from the largest to the smallest.
pub type Thumbnails { width: Side, height: Side, first_level: Int, levels: List<Level> }

type Level { picture: Bitmap, ink: Int }

// The search starts at the first halving whose sides are within this, so it takes about as long,
// and allows about as many millimeters of shift, at any resolution.
const smallest_side = 256
const shift_cells = 8
const refinements = 2
const shifts_per_blank = 4

fn start_level(width: Side, height: Side) -> Int {
  ((max(width, height) - 1) / smallest_side).bit_width()
}

// A blank's start level can be one off its scan's, so there's a spare level at each end.
pub fn Thumbnails.new(picture: Bitmap) -> Thumbnails {
  start = start_level(picture.width, picture.height)
  first_level = max(start - refinements - 1, 0)
  var levels = List<Level>(), smaller = halve(picture)
  if first_level == 0 { levels.push(Level { picture, ink: picture.ink() }) }
  for level in 1..=start + 1 {
    if level >= first_level { levels.push(Level { picture: smaller, ink: smaller.ink() }) }
    smaller = halve(smaller)
  }

  Thumbnails { width: picture.width, height: picture.height, first_level, levels }
}

fn Thumbnails.at(self, level: Int) -> read Level { @levels[level - @first_level] }

// Returns the largest thumbnail that a search uses, and how many pixels wide its cells are.
pub fn thumbnail(picture: Bitmap) -> (Bitmap, Int) {
  last = max(start_level(picture.width, picture.height) - refinements, 0)
  (Thumbnails(picture).at(last).picture, 1 << last)
}

// A pixel of the result is ink if any of its four were, so thin lines survive.
fn halve(picture: Bitmap) -> Bitmap {
  Bitmap.by_columns((picture.width + 1) / 2, (picture.height + 1) / 2, (column, edit words) => {
    for half in 0..min(2, picture.columns() - 2 * column) {
      rows = picture.column(2 * column + half)
      shift = 32 - 32 * half
      for y in 0..rows.size / 2 { words[y] |= squeeze(rows[2 * y] | rows[2 * y + 1]) <<% shift }
      if rows.size % 2 == 1 {
        words[rows.size / 2] |= squeeze(rows[rows.size - 1]) <<% shift
      }
    }
  })
}

// Merges each pair of bits into one.
inline fn squeeze(word: u64) -> u64 {
  var bits = (word | (word >> 1)) & 0x5555_5555_5555_5555
  bits = (bits | (bits >> 1)) & 0x3333_3333_3333_3333
  bits = (bits | (bits >> 2)) & 0x0f0f_0f0f_0f0f_0f0f
  bits = (bits | (bits >> 4)) & 0x00ff_00ff_00ff_00ff
  bits = (bits | (bits >> 8)) & 0x0000_ffff_0000_ffff
  (bits | (bits >> 16)) & 0xffff_ffff
}

// The scan looks like this blank at an offset of (x, y) cells, apart from `differences` cells.
pub data Guess { blank: Int, x: Int, y: Int, differences: Int }

// The best guess comes first, and no blank has two. A cell is `cell` pixels wide.
pub data Shortlist { guesses: List<Guess>, cell: Int }

pub fn make(scan: Thumbnails, blanks: [Frozen<Thumbnails>]) -> Shortlist {
  start = start_level(scan.width, scan.height)
  last = max(start - refinements, 0)
  var guesses = List<Guess>()
  for index, blank in blanks {
    if is_about(blank.width, scan.width) and is_about(blank.height, scan.height) {
      guesses.append(first_guesses(scan.at(start), blank.at(start), index))
    }
  }

  for level in reverse last..start {
    guesses =
      promising(guesses).map(guess => refine(guess, scan.at(level), blanks[guess.blank].at(level)))
  }

  var seen = Set<Int>()
  Shortlist { guesses: promising(guesses).filter(guess => seen.add(guess.blank)), cell: 1 << last }
}

// Scanners crop and pad a little, and A4 and Letter paper share a tray.
fn is_about(blank: Side, scan: Side) -> Bool { (blank - scan).abs() <= blank / 8 }

// Over half of the print has to be on ink, and the scan can't be both mostly ink and far darker.
pub fn Guess.is_plausible(self, scan: Thumbnails, blank: Thumbnails) -> Bool {
  last = max(start_level(scan.width, scan.height) - refinements, 0)
  (ink, print, picture) = (scan.at(last).ink, blank.at(last).ink, scan.at(last).picture)
  landed = (ink + print - @differences) / 2
  2 * landed > print and not (2 * ink > picture.width * picture.height and ink > 4 * print)
}

fn promising(guesses: [Guess]) -> List<Guess> {
  fewest = guesses.map(guess => guess.differences).min() else return []
  guesses.filter(guess => 2 * guess.differences <= 3 * fewest).sorted_by(guess => guess.differences)
}

// A form's rows repeat, so its right shift may not be the best one on so small a picture.
fn first_guesses(scan: Level, blank: Level, index: Int) -> List<Guess> {
  spare_x = blank.picture.width - scan.picture.width
  spare_y = blank.picture.height - scan.picture.height
  radius = shift_cells + (max(spare_x.abs(), spare_y.abs()) + 1) / 2
  grid = compare(scan, blank, index, spare_x / 2, spare_y / 2, radius)
  side = 2 * radius + 1
  var dips = List<Guess>()
  for i, guess in grid {
    is_dip = [i - 1, i + 1, i - side, i + side].all(next => {
      not (grid.get(next) is some(other) and other.differences < guess.differences)
    })

    if is_dip { dips.push(guess) }
  }

  dips.sort_by(guess => (guess.differences, guess.x.abs() + guess.y.abs()))
  dips.truncate(shifts_per_blank)
  dips
}

fn refine(guess: Guess, scan: Level, blank: Level) -> Guess {
  best_near(scan, blank, guess.blank, 2 * guess.x, 2 * guess.y)
}

fn best_near(scan: Level, blank: Level, index: Int, x: Int, y: Int) -> Guess {
  grid = compare(scan, blank, index, x, y, 1)
  grid.min_by(tried => (tried.differences, tried.x.abs() + tried.y.abs())) else panic("it has 9")
}

// Tries every offset, for the one that has the most print near ink. It's only taken if that's a
// four-hundredth of the print more, and nine tenths of it.
pub fn Guess.realigned(self, scan: Thumbnails, blank: Thumbnails) -> Guess {
  last = max(start_level(scan.width, scan.height) - refinements, 0)
  (ink, print) = (scan.at(last), blank.at(last))
  near = Level { picture: grown(ink.picture, 1), ink: 0 }
  missing = (best_near(near, print, @blank, @x, @y).differences + print.ink) / 2
  most = min(missing - print.ink / 400 - 1, print.ink / 10)
  middle = ((blank.width - scan.width) >> (last + 1), (blank.height - scan.height) >> (last + 1))
  best = least_missing(scan, blank, @blank, middle, most) else return self
  best_near(ink, print, @blank, best.x, best.y)
}

// Returns where a blank lies on a scan, in pixels, if nine tenths of its print is near ink there,
// and it has four fifths of the leader's print. The leader's offset is (x, y).
pub fn edition(
  scan: Thumbnails,
  blank: Thumbnails,
  index: Int,
  leader: Thumbnails,
  x: Int,
  y: Int,
) -> Guess? {
  if not (is_about(blank.width, scan.width) and is_about(blank.height, scan.height)) { return none }
  last = max(start_level(scan.width, scan.height) - refinements, 0)
  (print, own, theirs) = (blank.at(last), blank.middle_of_ink(), leader.middle_of_ink())
  aligned = ((x + own.0 - theirs.0) >> last, (y + own.1 - theirs.1) >> last)
  centered = (((blank.width - scan.width) / 2) >> last, ((blank.height - scan.height) / 2) >> last)
  rough = try (least_missing(scan, blank, index, aligned, print.ink / 10)
    else least_missing(scan, blank, index, centered, print.ink / 10))
  best = best_near(scan.at(last), print, index, rough.x, rough.y)
  (at_x, at_y) = (best.x * (1 << last), best.y * (1 << last))

  (near, leading) = (grown(print.picture, 2), leader.at(last))
  shared = Bitmap.by_pixels(leading.picture.width, leading.picture.height, (left, top) => {
    leading.picture.is_ink(left, top)
      and near.is_ink(left - ((x - at_x) >> last), top - ((y - at_y) >> last))
  })

  if 5 * shared.ink() < 4 * leading.ink { return none }
  Guess { ..rough, x: at_x, y: at_y }
}

fn Thumbnails.middle_of_ink(self) -> (Int, Int) {
  start = start_level(@width, @height)
  small = @at(start)
  var across = 0, down = 0
  for y in 0..small.picture.height {
    for x in 0..small.picture.width {
      if small.picture.is_ink(x, y) {
        (across, down) = (across + (x << start), down + (y << start))
      }
    }
  }

  (across / max(small.ink, 1), down / max(small.ink, 1))
}

// Returns the offset around the middle one at which the least print is away from ink, and how much
// is, unless that's over `most`. A tie goes to the middle, and then to the first in reading order.
fn least_missing(
  scan: Thumbnails,
  blank: Thumbnails,
  index: Int,
  middle: (Int, Int),
  most: Int,
) -> Guess? {
  start = start_level(scan.width, scan.height)
  last = max(start - refinements, 0)
  (near, print) = (grown(scan.at(last).picture, 1), blank.at(last).picture)
  across = (((shift_cells + 1) << start) + (blank.width - scan.width).abs() / 2) >> last
  down = (((shift_cells + 1) << start) + (blank.height - scan.height).abs() / 2) >> last
  var offsets: List<(Int, Int)> = [middle]
  for y in -down..=down {
    for x in -across..=across { offsets.push((middle.0 + x, middle.1 + y)) }
  }

  var best: Guess? = none, words = List.filled(print.height, u64(0))
  for (x, y) in offsets {
    limit = (best?.differences else most + 1) - 1
    var missing = 0
    for column in 0..print.columns() {
      if missing > limit { break }
      near.read(64 * column - x, -y, edit words)
      printed = print.column(column)
      missing += bitmap.shared_ink(printed, printed) - bitmap.shared_ink(printed, words)
    }

    if missing <= limit { best = Guess { blank: index, x, y, differences: missing } }
  }

  best
}

// Counts the cells that differ at each offset within the radius of (x, y), a column of offsets at a
// time. Ink that a shift pushes off the other picture still counts.
fn compare(scan: Level, blank: Level, index: Int, x: Int, y: Int, radius: Int) -> List<Guess> {
  side = 2 * radius + 1
  height = scan.picture.height
  var grid = List.filled_by(side * side, i => Guess {
    blank: index,
    x: x - radius + i / side,
    y: y - radius + i % side,
    differences: scan.ink + blank.ink,
  })

  var shifted = List.filled(height + side - 1, u64(0))
  for across in 0..side {
    for column in 0..scan.picture.columns() {
      blank.picture.read(column * 64 + x - radius + across, y - radius, edit shifted)
      for down in 0..side {
        grid[across * side + down].differences -= 2
          * bitmap.shared_ink(scan.picture.column(column), shifted[down..down + height])
      }
    }
  }

  grid
}
