// Corrects a rough placement of a blank, one strip at a time.
import ./bitmap { Bitmap, Coordinate }
import ./placement { Offset, Strip, shift_by, still, strip_rows }
import ./sums { strip_minus, strip_plus }
import ./tiles { Tally, Tile }

// Returns strips that are near the rough ones, and put more of the print on the scan's ink. `cell`
// is about how many pixels the rough ones may be off.
//
// Paper slips and stretches gradually, so each strip starts with the correction that the one above
// it needed. That also carries the placement across strips that have nothing to line up.
pub fn fit(scan: Bitmap, blank: Bitmap, rough: [Strip], cell: Int) -> List<Strip> {
  require rough.size == placement.strips_for(scan.height)
  claim result.size == rough.size

  var fitted = List<Trial>(), correction = shift_by(0, 0)
  var band = Band { scan, blank, top: 0, inked: [] }
  for i, guess in rough {
    band.move_to(i * strip_rows)
    var best = band.climb(strip_plus(guess, correction))
    if best.lands_poorly() {
      found = band.climb(band.search(best, cell).strip)
      if not found.lands_poorly() { best = found }
    }

    if not best.lands_poorly() { correction = strip_minus(best.strip, guess) }
    fitted.push(best)
  }

  // A strip with only a sliver of print can't tell that it's off, but the one below it could.
  for i in reverse 1..rough.size {
    strip = strip_plus(rough[i - 1], strip_minus(fitted[i].strip, rough[i]))
    if strip == fitted[i - 1].strip { continue }
    band.move_to((i - 1) * strip_rows)
    tried = band.trial(strip)
    if tried.errors() <= fitted[i - 1].errors() { fitted[i - 1] = tried }
  }

  fitted.map(trial => trial.strip)
}

// The rows of the scan that one strip covers. Print can only land on the tiles that have ink.
type Band { scan: read Bitmap, blank: read Bitmap, top: Int, inked: List<InkedTile> }

type InkedTile { column: Int, ink: Tile }

simd fn Band.move_to(edit self, top: Int) {
  @top = top
  @inked.clear()
  for column in 0..@scan.columns() {
    ink = tiles.at(@scan, column * 64, top)
    if tiles.union(ink) != 0 { @inked.push(InkedTile { column, ink }) }
  }
}

// How many pixels of print a strip lays down, and how many of those land on ink.
type Trial { strip: Strip, printed: Int, landed: Int }

fn Band.trial(self, strip: Strip) -> Trial {
  Trial { strip, printed: @printed(strip), landed: @survey(strip).landed }
}

simd fn Band.printed(self, strip: Strip) -> Int {
  columns = @scan.columns()
  on_scan = tiles.rectangle(u64.max_value(), 0, @scan.height - @top)
  var printed = Tally.new()
  for column in 0..columns {
    (x, y) = strip.source(column, @top, columns)
    printed.add_shared(tiles.at(@blank, x, y), on_scan)
  }

  printed.total()
}

// Each pixel that a strip moves has to land this many more, so that noise doesn't move it.
const stiffness = 6

// Landing more print isn't enough if still more of it misses. And missing less isn't enough, or a
// strip would slide away from print that was erased.
fn Trial.beats(self, other: Trial, pixels_moved: Int) -> Bool {
  @landed - other.landed > stiffness * pixels_moved and @errors() < other.errors()
}

// How many more pixels differ from the scan than would with no print at all.
fn Trial.errors(self) -> Int { @printed - 2 * @landed }

fn Trial.lands_poorly(self) -> Bool { 3 * @landed < 2 * @printed }

// A step of one pixel for the whole strip, and then for each of its ends.
const nudges: List<Strip> = [
  shift_by(0, 1),
  shift_by(1, 0),
  Strip { left: Offset { x: 0, y: 1 }, right: still },
  Strip { left: still, right: Offset { x: 0, y: 1 } },
  Strip { left: Offset { x: 1, y: 0 }, right: still },
  Strip { left: still, right: Offset { x: 1, y: 0 } },
]

// A climb has two moves for each nudge: forward, and then backward.
const move_count = 12

// Nudges a strip for as long as that helps. Most nudges land too little for their print to matter.
fn Band.climb(self, start: Strip) -> Trial {
  var near = @survey(start), failures = 0, move = 0
  var best = Trial { strip: start, printed: @printed(start), landed: near.landed }
  while failures < move_count {
    if near.gains[move] > stiffness {
      nudge = nudges[move / 2]
      strip = if move % 2 == 0 {
        strip_plus(best.strip, nudge)
      } else {
        strip_minus(best.strip, nudge)
      }

      tried = Trial { strip, printed: @printed(strip), landed: best.landed + near.gains[move] }
      if tried.beats(best, 1) {
        (best, near, failures) = (tried, @survey(strip), 0)
        continue
      }
    }

    failures += 1
    move = (move + 1) % move_count
  }

  best
}

// How much print a strip lands, and how much more it would after each move of a climb.
type Survey { landed: Int, gains: [Int; move_count] }

// A nudge moves each column by a pixel or not at all, so five counts for each column are enough for
// every nudge.
simd fn Band.survey(self, strip: Strip) -> Survey {
  columns = @scan.columns()
  corner = Strip { left: still, right: Offset { x: 1, y: 1 } }
  (ahead, behind) = (strip_plus(strip, corner), strip_minus(strip, corner))
  var landed = 0, across = Gains {}, down = Gains {}
  for tile in @inked {
    (x, y) = strip.source(tile.column, @top, columns)
    (x_ahead, y_ahead) = ahead.source(tile.column, @top, columns)
    (x_behind, y_behind) = behind.source(tile.column, @top, columns)
    counts = landings(@blank, x, y, tile.ink)
    here = count_in(counts, 0)
    landed +%= here
    across.add(count_in(counts, 1) - here, count_in(counts, 2) - here, x_ahead - x, x - x_behind)
    down.add(count_in(counts, 3) - here, count_in(counts, 4) - here, y_ahead - y, y - y_behind)
  }

  (x, y) = (across, down)
  Survey {
    landed,
    gains: [
      y.forward,
      y.backward,
      x.forward,
      x.backward,
      y.left_forward,
      y.left_backward,
      y.right_forward,
      y.right_backward,
      x.left_forward,
      x.left_backward,
      x.right_forward,
      x.right_backward,
    ],
  }
}

// What's gained along one axis by nudging a whole strip, or one of its ends.
type Gains {
  forward: Int = 0,
  backward: Int = 0,
  left_forward: Int = 0,
  left_backward: Int = 0,
  right_forward: Int = 0,
  right_backward: Int = 0,
}

// Adds a column that gains this much by moving each way. It moves by `ahead` or `behind`, which are
// 0 or 1, when the right end does. To nudge the left end is to nudge both, and the right one back.
inline fn Gains.add(edit self, forward: Int, backward: Int, ahead: Int, behind: Int) {
  @forward +%= forward
  @backward +%= backward
  @left_forward +%= forward *% (1 - behind)
  @left_backward +%= backward *% (1 - ahead)
  @right_forward +%= forward *% ahead
  @right_backward +%= backward *% behind
}

// A tile has 2,048 pixels, so five counts of them fit in a word.
const count_bits = 12

inline fn count_in(counts: u64, index: Int) -> Int {
  Int((counts >> (count_bits * index)) & ((1 << count_bits) - 1))
}

// Counts the print that lands on the ink from (x, y), and from right, left, below and above it.
inline fn landings(blank: Bitmap, x: Coordinate, y: Coordinate, ink: Tile) -> u64 {
  var counts = Tally.new()
  counts.add_shared(tiles.at(blank, x, y - 1), ink)
  counts.shift(count_bits)
  counts.add_shared(tiles.at(blank, x, y + 1), ink)
  counts.shift(count_bits)
  counts.add_shared(tiles.at(blank, x - 1, y), ink)
  counts.shift(count_bits)
  counts.add_shared(tiles.at(blank, x + 1, y), ink)
  counts.shift(count_bits)
  counts.add_shared(tiles.at(blank, x, y), ink)
  counts.sum()
}

// A search goes this many steps each way.
const reach = 8
const shifts = 2 * reach + 1

// Tries shifts of up to four cells each way, for a strip that's too far off to climb.
fn Band.search(self, start: Trial, cell: Int) -> Trial {
  step = max(cell / 2, 1)
  counts = List.filled_by(
    shifts,
    i => @count_down(strip_plus(start.strip, shift_by((i - reach) * step, -reach * step)), step),
  )
  var best = start, best_moved = 0
  for y in -reach..=reach {
    for x in -reach..=reach {
      (printed, landed) = counts[x + reach][y + reach]
      tried = Trial {
        strip: strip_plus(start.strip, shift_by(x * step, y * step)),
        printed,
        landed,
      }

      moved = (x.abs() + y.abs()) * step
      if tried.beats(best, moved - best_moved) { (best, best_moved) = (tried, moved) }
    }
  }

  best
}

// Returns what's printed and landed as a strip's offset goes down a step at a time. All of those
// trials share one reading of the blank.
simd fn Band.count_down(self, first: Strip, step: Int) -> [(Int, Int); shifts] {
  columns = @scan.columns()
  height = (strip_rows + 2 * reach * step).round_up(strip_rows)
  var prints = List.filled(@inked.size * height, u64(0)), kept = List<Int>()
  var row_ink = List.filled(height, u64(0)), next = 0
  for column in 0..columns {
    (x, y) = first.source(column, @top, columns)
    var all = u64(0)
    is_inked = next < @inked.size and @inked[next].column == column
    for top in 0..height by strip_rows {
      print = tiles.at(@blank, x, y + top)
      edit counts = row_ink[top..top + strip_rows]
      for k in 0..strip_rows { counts[k] +%= u64(print[k].count_ones()) }
      if is_inked {
        all |= tiles.union(print)
        edit rows = prints[kept.size * height + top..kept.size * height + top + strip_rows]
        for k in 0..strip_rows { rows[k] = print[k] }
      }
    }

    if all != 0 { kept.push(next) }
    next += Int(is_inked)
  }

  var landed = [Tally.new(); shifts]
  for place, index in kept {
    ink = @inked[index].ink
    print = prints[place * height..(place + 1) * height]
    for i in 0..shifts {
      landed[i].add_shared(print[i * step..i * step + strip_rows], ink)
    }
  }

  rows = min(strip_rows, @scan.height - @top)
  var counts = [(0, 0); shifts]
  for i in 0..shifts {
    var printed = u64(0)
    for ink in row_ink[i * step..i * step + rows] { printed +%= ink }
    counts[i] = (Int(printed), landed[i].total())
  }

  counts
}
