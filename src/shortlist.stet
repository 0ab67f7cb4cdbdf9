// Finds the few blanks that a straightened scan may show, and roughly where, by comparing the
// packed rows of their thumbnails. Every shift is tried or ruled out on the smallest thumbnail, and
// only the promising ones are tried on the larger.
part size_search, missing_print

import ./allowed_shift { Spare, Square }
import ./bitmap { Bitmap, Side }
import ./overlay { Area, Overlay }
import ./placement { Offset, Strip }
import ./resizing { PrintSize, Scale, one_percent }
import ./sums

// A picture at some of its halvings, from the largest to the smallest. `middle` is about where the
// middle of its ink is, if it's a blank.
pub type Thumbnails {
  pub readonly width: Side,
  pub readonly height: Side,
  pub readonly first_level: Int,
  levels: List<Level>,
  middle: Offset = placement.still,
}

// `rows` has the ink of each row.
type Level { picture: Bitmap, ink: Int, rows: List<u16> }

simd fn Level.new(take picture: Bitmap) -> Level {
  var rows = List.filled(picture.height, u16(0))
  for column in 0..picture.columns() {
    words = picture.column(column)
    for y in 0..rows.size { rows[y] +%= u16(words[y].count_ones()) }
  }

  ink = rows.sum(row => Int(row))
  Level { picture, ink, rows }
}

// The search starts at the first halving whose sides are within this, so it takes about as long,
// and allows about as many millimeters of shift, at any resolution.
const smallest_side = 256
const refinements = 2
const shifts_per_blank = 4

pub fn start_level(width: Side, height: Side) -> Int {
  ((max(width, height) - 1) / smallest_side).bit_width()
}

// A scan's start level can be one off its blank's, if the size is near where that changes.
pub fn Thumbnails.of_blank(blank: Bitmap) -> Thumbnails {
  longer = max(blank.width, blank.height)
  (least, most) = (longer - longer / 8, min(longer + longer / 8, bitmap.max_side))
  thumbnails = build(
    blank.width,
    blank.height,
    start_level(least, least),
    start_level(most, most),
    (column, edit words) => words.copy_from(blank.column(column)),
  )

  level = start_level(blank.width, blank.height)
  middle = thumbnails.at(level).middle_of_ink(1 << level)
  Thumbnails { ..thumbnails, middle }
}

// It's in pixels, given how many wide a cell is.
fn Level.middle_of_ink(self, cell: Int) -> Offset {
  var across = 0, down = 0
  for y in 0..@picture.height {
    for x in 0..@picture.width {
      if @picture.is_ink(x, y) { (across, down) = (across + x, down + y) }
    }
  }

  Offset { x: across * cell / max(@ink, 1), y: down * cell / max(@ink, 1) }
}

// The thumbnails show the scan as these strips place it.
pub fn Thumbnails.of_scan(scan: Bitmap, strips: [Strip]) -> Thumbnails {
  start = start_level(scan.width, scan.height)
  build(scan.width, scan.height, start, start, (column, edit words) => {
    placement.place_column(scan, strips, scan.width, column, edit words)
  })
}

// Returns just the largest thumbnail that a scan of this size would have.
pub fn thumbnail(width: Side, height: Side, fill: fn(Int, edit [u64])) -> Bitmap {
  shrink(width, height, max(start_level(width, height) - refinements, 0), fill)
}

// Makes the levels for a search that starts anywhere from `lowest` to `highest`.
fn build(
  width: Side,
  height: Side,
  lowest: Int,
  highest: Int,
  fill: fn(Int, edit [u64]),
) -> Thumbnails {
  first_level = max(lowest - refinements, 0)
  var levels: List<Level> = [Level(shrink(width, height, first_level, fill))]
  for _ in first_level..highest { levels.push(Level(halve(levels[levels.size - 1].picture))) }
  Thumbnails { width, height, first_level, levels }
}

fn Thumbnails.at(self, level: Int) -> read Level { @levels[level - @first_level] }

pub fn Thumbnails.picture(self, level: Int) -> read Bitmap { @at(level).picture }

// How many pixels wide a cell of the largest level is.
pub fn Thumbnails.cell(self) -> Int { 1 << @first_level }

// About where the middle of a blank's ink is, at this size.
pub fn Thumbnails.middle_of_ink(self, size: PrintSize) -> Offset {
  Offset {
    x: @width / 2 + (@middle.x - @width / 2) * size / resizing.true_size,
    y: @height / 2 + (@middle.y - @height / 2) * size / resizing.true_size,
  }
}

// About how many pixels it is from the highest ink to the lowest.
pub fn Thumbnails.ink_height(self) -> Int {
  rows = @levels[0].rows
  top = rows.find_where(ink => ink > 0) else return 0
  ((rows.find_last_where(ink => ink > 0) else top) - top) * @cell()
}

fn halve(picture: Bitmap) -> Bitmap {
  shrink(
    picture.width,
    picture.height,
    1,
    (column, edit words) => words.copy_from(picture.column(column)),
  )
}

// Halves a picture several times, given a way to get each of its columns. A pixel of the result is
// ink if any that it stands for was, so thin lines survive.
fn shrink(width: Side, height: Side, halvings: Int, fill: fn(Int, edit [u64])) -> Bitmap {
  require 0 <= halvings <= 6

  scale = 1 << halvings
  (small_width, small_height) = (width.ceil_div(scale), height.ceil_div(scale))
  var words = bitmap.white_words(small_width, small_height)
  var rows = List.filled(height, u64(0)), spare = List.filled(height, u64(0))
  for column in 0..bitmap.columns_for(width) {
    fill(column, edit rows)
    for halving in 0..halvings {
      merge_rows(rows[..height.ceil_div(1 << halving)], edit spare)
      swap(edit rows, edit spare)
    }

    shift = 64 - (column % scale + 1) * (64 / scale)
    merge_pixels(
      edit rows[..small_height],
      halvings,
      shift,
      edit words.chunk(column / scale, small_height),
    )
  }

  Bitmap.of_words(small_width, small_height, words)
}

// Merges each pair of rows into one.
simd fn merge_rows(rows: [u64], edit merged: [u64]) {
  edit pairs = merged[..rows.size / 2]
  for y in 0..pairs.size { pairs[y] = rows[2 * y] | rows[2 * y + 1] }
  if rows.size % 2 == 1 { merged[rows.size / 2] = rows[rows.size - 1] }
}

// Halves the width of each row several times, and adds it to a word, this far from the right.
simd fn merge_pixels(edit rows: [u64], halvings: Int, shift: bitmap.Shift, edit words: [u64]) {
  require rows.size == words.size

  for _ in 0..halvings {
    for edit row in rows { row = squeeze(row) }
  }

  for y in 0..words.size { words[y] |= rows[y] <<% shift }
}

// Merges each pair of bits into one.
inline fn squeeze(word: u64) -> u64 {
  var bits = (word | (word >> 1)) & 0x5555_5555_5555_5555
  bits = (bits | (bits >> 1)) & 0x3333_3333_3333_3333
  bits = (bits | (bits >> 2)) & 0x0f0f_0f0f_0f0f_0f0f
  bits = (bits | (bits >> 4)) & 0x00ff_00ff_00ff_00ff
  bits = (bits | (bits >> 8)) & 0x0000_ffff_0000_ffff
  (bits | (bits >> 16)) & 0xffff_ffff
}

// A scan's thumbnail looks like this blank's at an offset of (x, y) cells, apart from `differences`
// cells.
pub data Guess { blank: Int, x: Int, y: Int, differences: Int }

fn Guess.offset(self) -> Offset { Offset { x: @x, y: @y } }

// About where a blank lies on a straightened scan, at this size. The offset is in pixels.
pub data Estimate { blank: Int, size: PrintSize, offset: Offset }

// The guess is of the blank at this size, and its cells are this many pixels wide.
pub fn Guess.in_pixels(self, cell: Int, size: PrintSize) -> Estimate {
  Estimate { blank: @blank, size, offset: sums.scaled(@offset(), cell) }
}

// The best guess comes first, and no blank has two. A cell is `cell` pixels wide.
pub data Shortlist { guesses: List<Guess>, cell: Int }

pub fn make(scan: Thumbnails, blanks: [Frozen<Thumbnails>]) -> Shortlist {
  start = start_level(scan.width, scan.height)
  last = max(start - refinements, 0)
  var guesses = first_guesses(scan, blanks, start)
  for level in reverse last..start {
    guesses =
      promising(guesses).map(guess => refine(guess, scan.at(level), blanks[guess.blank].at(level)))
  }

  var seen = Set<Int>()
  Shortlist { guesses: promising(guesses).filter(guess => seen.add(guess.blank)), cell: 1 << last }
}

// Scanners crop and pad a little, and A4 and Letter paper share a tray.
pub fn Thumbnails.is_about(self, width: Side, height: Side) -> Bool {
  (@width - width).abs() <= @width / 8 and (@height - height).abs() <= @height / 8
}

// Whether a guess from the shortlist looks like a form, and isn't just the best of a bad lot.
pub fn Guess.is_plausible(self, scan: Thumbnails, blank: Thumbnails) -> Bool {
  @is_half_on(scan.at(scan.first_level)) and not scan.swamps(blank)
}

// Whether a scan is mostly ink, and has far more than the blank. Any print would be on ink then.
fn Thumbnails.swamps(self, blank: Thumbnails) -> Bool {
  (scan, print) = (@at(@first_level), blank.at(@first_level))
  scan.ink > max(scan.picture.width * scan.picture.height / 2, 4 * print.ink)
}

// Whether over half of the print is on the scan's ink.
fn Guess.is_half_on(self, scan: Level) -> Bool { @differences < scan.ink }

fn is_promising(differences: Int, fewest: Int) -> Bool { 2 * differences <= 3 * fewest }

fn promising(guesses: [Guess]) -> List<Guess> {
  fewest = guesses.map(guess => guess.differences).min() else return []
  guesses
    .filter(guess => is_promising(guess.differences, fewest))
    .sorted_by(guess => guess.differences)
}

// Returns each blank's best few offsets, apart from those that can't be promising. The rows' ink
// alone rules out nearly all, once the likeliest has shown how few differences there can be.
fn first_guesses(scan: Thumbnails, blanks: [Frozen<Thumbnails>], level: Int) -> List<Guess> {
  var searches = List<Search>()
  for index, blank in blanks {
    if blank.is_about(scan.width, scan.height) {
      searches.push(Search(scan.at(level), blank.at(level), index))
    }
  }

  likeliest = searches.min_by(search => search.least()) else return []
  var fewest = likeliest.run(bound => bound == likeliest.least())[0].differences
  var guesses = List<Guess>()
  for search in searches {
    if not is_promising(search.least(), fewest) { continue }
    dips = search.run(bound => is_promising(bound, fewest))
    fewest = min(fewest, dips[0].differences)
    guesses.append(dips)
  }

  guesses
}

// The offsets to try for one blank. For each row of them, at least `bounds` cells differ.
type Search { scan: read Level, blank: read Level, index: Int, square: Square, bounds: List<Int> }

fn Search.new(scan: read Level, blank: read Level, index: Int) -> Search {
  square = allowed_shift.for_shortlist(Spare {
    x: blank.picture.width - scan.picture.width,
    y: blank.picture.height - scan.picture.height,
  })

  radius = square.radius
  bounds = List.filled_by(2 * radius + 1, down => {
    scan.ink + blank.ink - 2 * most_shared(scan.rows, blank.rows, square.y - radius + down)
  })

  Search { scan, blank, index, square, bounds }
}

// However two rows are shifted, they share no more ink than the lighter one has.
simd fn most_shared(scan: [u16], blank: [u16], y: Int) -> Int {
  (top, bottom) = (max(-y, 0), min(scan.size, blank.size - y))
  if top >= bottom { return 0 }
  (a, b) = (scan[top..bottom], blank[top + y..bottom + y])
  var shared = u32(0)
  for i in 0..a.size { shared +%= u32(min(a[i], b[i])) }
  Int(shared)
}

fn Search.least(self) -> Int { @bounds.min() else panic("a square has rows") }

// Compares the rows of offsets whose bounds are worth it, and returns the best few offsets that
// are no worse than their neighbors. A form's rows repeat, so its right shift may not be the best
// one on so small a picture.
fn Search.run(self, is_worth_it: fn(Int) -> Bool) -> List<Guess> {
  first = @bounds.find_where(is_worth_it) else panic("the least bound is worth it")
  last = @bounds.find_last_where(is_worth_it) else first
  grid = compare(@scan, @blank, @index, @square, first, last)
  side = @bounds.size
  var dips = List<Guess>()
  for across in 0..side {
    for i in across * side + first..=across * side + last {
      is_dip = [i - 1, i + 1, i - side, i + side].all(next => {
        not (grid.get(next) is some(other) and other.differences < grid[i].differences)
      })

      if is_dip { dips.push(grid[i]) }
    }
  }

  dips.sort_by(guess => (guess.differences, guess.x.abs() + guess.y.abs()))
  dips.truncate(shifts_per_blank)
  dips
}

fn refine(guess: Guess, scan: Level, blank: Level) -> Guess {
  best_near(sums.scaled(guess.offset(), 2), scan, blank, guess.blank)
}

// Returns the best guess that's within a cell of an offset.
fn best_near(at: Offset, scan: Level, blank: Level, index: Int) -> Guess {
  grid = compare(scan, blank, index, Square { x: at.x, y: at.y, radius: 1 }, 0, 2)
  grid.min_by(tried => (tried.differences, tried.x.abs() + tried.y.abs())) else panic("it has 9")
}

// Counts the cells that differ at each offset of the square, a column of offsets at a time. Ink
// that a shift pushes off the other picture still counts. Only the rows of offsets from `first` to
// `last` are compared, and the others are given the most differences that there can be.
simd fn compare(
  scan: Level,
  blank: Level,
  index: Int,
  square: Square,
  first: Int,
  last: Int,
) -> List<Guess> {
  side = 2 * square.radius + 1
  (left, top) = (square.x - square.radius, square.y - square.radius)
  height = scan.picture.height
  var grid = List<Guess>()
  grid.reserve(side * side)
  var shifted = List.filled(height + last - first, u64(0))
  for across in 0..side {
    for down in 0..side {
      grid.push(Guess {
        blank: index,
        x: left + across,
        y: top + down,
        differences: scan.ink + blank.ink,
      })
    }

    for column in 0..scan.picture.columns() {
      blank.picture.read(column * 64 + left + across, top + first, edit shifted)
      for down in 0..=last - first {
        grid[across * side + first + down].differences -= 2
          * bitmap.shared_ink(scan.picture.column(column), shifted[down..down + height])
      }
    }
  }

  grid
}
