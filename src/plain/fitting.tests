// Corrects a rough placement of a blank, one strip at a time.
import ../bitmap { Bitmap }
import ../placement { Offset, Strip, shift_by, strip_rows }

// Returns strips that are near the rough ones, and put more of the print on the scan's ink. `cell`
// is about how many pixels the rough ones may be off.
//
// Paper slips and stretches gradually, so each strip starts with the correction that the one above
// it needed. That also carries the placement across strips that have nothing to line up.
pub fn fit(scan: Bitmap, blank: Bitmap, rough: [Strip], cell: Int) -> List<Strip> {
  require rough.size == placement.strips_for(scan.height)

  var fitted = List<Trial>(), correction = shift_by(0, 0)
  for i, guess in rough {
    band = Band { scan, blank, top: i * strip_rows }
    var best = band.climb(band.trial(plus(guess, correction)))
    if best.lands_poorly() {
      found = band.climb(band.search(best, cell))
      if not found.lands_poorly() { best = found }
    }

    if not best.lands_poorly() { correction = minus(best.strip, guess) }
    fitted.push(best)
  }

  // A strip with only a sliver of print can't tell that it's off, but the one below it could.
  for i in reverse 1..rough.size {
    band = Band { scan, blank, top: (i - 1) * strip_rows }
    tried = band.trial(plus(rough[i - 1], minus(fitted[i].strip, rough[i])))
    if tried.errors() <= fitted[i - 1].errors() { fitted[i - 1] = tried }
  }

  fitted.map(trial => trial.strip)
}

pub fn plus(a: Strip, b: Strip) -> Strip {
  Strip {
    left: Offset { x: a.left.x + b.left.x, y: a.left.y + b.left.y },
    right: Offset { x: a.right.x + b.right.x, y: a.right.y + b.right.y },
  }
}

pub fn minus(a: Strip, b: Strip) -> Strip {
  Strip {
    left: Offset { x: a.left.x - b.left.x, y: a.left.y - b.left.y },
    right: Offset { x: a.right.x - b.right.x, y: a.right.y - b.right.y },
  }
}

// Whether either end's offset differs by more than this, across or down.
pub fn differ_by_over(a: Strip, b: Strip, most: Int) -> Bool {
  apart = minus(a, b)
  [apart.left.x, apart.left.y, apart.right.x, apart.right.y].any(pixels => pixels.abs() > most)
}

// Returns the median of the offsets at the strips' middles.
pub fn usual_offset(strips: [Strip]) -> Offset {
  Offset {
    x: strips.map(strip => strip.left.x + strip.right.x).sorted()[strips.size / 2].floor_div(2),
    y: strips.map(strip => strip.left.y + strip.right.y).sorted()[strips.size / 2].floor_div(2),
  }
}

// The rows of the scan that one strip covers.
type Band { scan: read Bitmap, blank: read Bitmap, top: Int }

// How many pixels of print a strip lays down, and how many of those land on ink.
type Trial { strip: Strip, printed: Int, landed: Int }

fn Band.trial(self, strip: Strip) -> Trial {
  columns = @scan.columns()
  rows = min(strip_rows, @scan.height - @top)
  var print = [u64(0); strip_rows], printed = 0, landed = 0
  for column in 0..columns {
    (x, y) = strip.source(column, @top, columns)
    @blank.read(x, y, edit print)
    printed += bitmap.shared_ink(print[..rows], print[..rows])
    landed += bitmap.shared_ink(print[..rows], @scan.column(column)[@top..@top + rows])
  }

  Trial { strip, printed, landed }
}

// Each pixel that a strip moves has to land this many more, so that noise doesn't move it.
const stiffness = 6

// Landing more print isn't enough if still more of it misses. And missing less isn't enough, or a
// strip would slide away from print that was erased.
fn Trial.beats(self, other: Trial, pixels_moved: Int) -> Bool {
  @landed - other.landed > stiffness * pixels_moved and @errors() < other.errors()
}

// How many more pixels differ from the scan than would with no print at all.
fn Trial.errors(self) -> Int { @printed - 2 * @landed }

fn Trial.lands_poorly(self) -> Bool { 3 * @landed < 2 * @printed }

const still = Offset { x: 0, y: 0 }

// A step of one pixel for the whole strip, and then for each of its ends.
const nudges: List<Strip> = [
  shift_by(0, 1),
  shift_by(1, 0),
  Strip { left: Offset { x: 0, y: 1 }, right: still },
  Strip { left: still, right: Offset { x: 0, y: 1 } },
  Strip { left: Offset { x: 1, y: 0 }, right: still },
  Strip { left: still, right: Offset { x: 1, y: 0 } },
]

// Nudges a strip for as long as that helps.
fn Band.climb(self, start: Trial) -> Trial {
  var best = start, failures = 0, move = 0
  while failures < 2 * nudges.size {
    nudge = nudges[move / 2 % nudges.size]
    tried = @trial(if move % 2 == 0 { plus(best.strip, nudge) } else { minus(best.strip, nudge) })
    if tried.beats(best, 1) {
      best = tried
      failures = 0
    } else {
      failures += 1
      move += 1
    }
  }

  best
}

// Tries shifts of up to four cells each way, for a strip that's too far off to climb.
fn Band.search(self, start: Trial, cell: Int) -> Trial {
  step = max(cell / 2, 1)
  var best = start, best_moved = 0
  for y in -8..=8 {
    for x in -8..=8 {
      tried = @trial(plus(start.strip, shift_by(x * step, y * step)))
      moved = (x.abs() + y.abs()) * step
      if tried.beats(best, moved - best_moved) { (best, best_moved) = (tried, moved) }
    }
  }

  best
}
