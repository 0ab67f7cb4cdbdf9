// Quickly rules out turns and sizes of a blank, by seeing where a sample of its print would land.
// An ordinary page has to be checked against all of them, in far less time than one search takes.
//
// The shortlist can't do this. It only keeps what's nearly as good as the best, and a turn that
// fits much worse than the best one still has its boxes kept.
import ./allowed_shift { Spare }
import ./bitmap { Bitmap, Side }
import ./nearness
import ./placement { Offset, still }
import ./resizing { PrintSize, one_percent, true_size }
import ./shortlist { Thumbnails }
import ./turning { Turn }

// Some pixels of a blank's print, counted from its middle.
pub type Probes { width: Side, height: Side, batches: List<Batch> }

// A form that fits can miss a tenth of its print. It's ruled out once 8 probes of a batch miss.
const batch_size = 32
const batch_count = 8
const probe_count = batch_count * batch_size

type Batch { x: [i32; batch_size] = [0; batch_size], y: [i32; batch_size] = [0; batch_size] }

// The probes are dealt out in turn, so that each batch covers the whole blank.
pub simd fn Probes.new(print: Bitmap) -> Probes {
  ink = print.ink()
  var batches = List.filled(if ink == 0 { 0 } else { batch_count }, Batch {})
  var at = 0, passed = 0
  for dealt in 0..batches.size * batch_size {
    wanted = ink * (2 * dealt + 1) / (2 * probe_count)
    for stride in [64, 1] {
      while at + stride <= print.words.size {
        words = print.words[at..at + stride]
        count = bitmap.shared_ink(words, words)
        if passed + count > wanted { break }
        (at, passed) = (at + stride, passed + count)
      }
    }

    edit batch = batches[dealt % batch_count]
    x = at / print.height * 64 + nth_pixel(print.words[at], wanted - passed)
    batch.x[dealt / batch_count] = i32(x - print.width / 2)
    batch.y[dealt / batch_count] = i32(at % print.height - print.height / 2)
  }

  Probes { width: print.width, height: print.height, batches }
}

fn nth_pixel(word: u64, n: Int) -> Int {
  var rest = word
  for _ in 0..n { rest ^= u64(1) << (63 - rest.leading_zeros()) }
  rest.leading_zeros()
}

// A straightened scan for probes to land on, which has had `turn` undone. `start` is the level of
// its smallest thumbnail.
pub type Target { width: Side, height: Side, turn: Turn, start: Int, coarse: Cells, fine: Cells }

// Shifts are tried a square of this many each way at a time, with a bit for each.
const side = 32

type Square = [u32; side]

// The cells of a thumbnail that have ink or are next to some, which allows for rounding. They're
// stored in columns of narrow words, with a white square's width all around.
type Cells { level: bitmap.Shift, columns: Side, height: Side, words: List<u32> }

simd fn Cells.new(scan: Thumbnails, level: Int) -> Cells {
  near = nearness.near_ink(scan.picture(level), 1)
  (columns, height) = (2 * near.columns() + 3, near.height + 2 * side)
  var words = List.filled(columns * height, u32(0))
  for column in 0..2 * near.columns() {
    wide = near.column(column / 2)
    edit narrow = words.chunk(column + 1, height)[side..side + wide.size]
    for y in 0..wide.size { narrow[y] = u32.wrap(wide[y] >> (side - column % 2 * side)) }
  }

  Cells { level, columns, height, words }
}

// Returns the place in `words` of the cell that has this pixel, in bits. A square that's further
// off than the white border is just as white. A thumbnail is far too small for anything to wrap.
inline fn Cells.place_of(self, x: i32, y: i32) -> u32 {
  across = max(min((x >> (@level & 31)) +% side, i32((@columns - 2) * side)), 0)
  down = max(min((y >> (@level & 31)) +% side, i32(@height - side)), 0)
  u32.wrap((across & -side) *% i32(@height) +% down *% side +% (across & (side - 1)))
}

inline fn Cells.square_at(self, place: u32) -> Square {
  (first, shift) = (Int(place / side), Int(place % side))
  (left, right) = (@words[first..first + side], @words[first + @height..first + @height + side])
  var square = [u32(0); side]
  for k in 0..side {
    square[k] = left[k] <<% shift | (right[k] >> 1) >> (31 - shift)
  }

  square
}

pub fn Target.new(scan: Thumbnails, turn: Turn) -> Target {
  start = shortlist.start_level(scan.width, scan.height)
  Target {
    width: scan.width,
    height: scan.height,
    turn,
    start,
    coarse: Cells(scan, max(start - 1, 0)),
    fine: Cells(scan, max(start - 2, 0)),
  }
}

// The blank's middle is looked for around the scan's, or this far from it.
pub fn Target.may_show(
  self,
  blank: Probes,
  turn: Turn,
  size: PrintSize,
  off_center: Offset = still,
) -> Bool {
  @takes(@coarse, blank, turn, size, off_center) and @takes(@fine, blank, turn, size, off_center)
}

pub fn Target.may_show_resized(self, blank: Probes, turn: Turn) -> Bool {
  // Any size is within half a step of one that's tried, which is about a cell at the page's ends.
  step = min(((9 * true_size) << @coarse.level) / (2 * max(@width, @height)), 3 * one_percent)
  for low in resizing.smallest..resizing.largest by step {
    quarters = [quarter(low, step, 1), quarter(low, step, 2), quarter(low, step, 3)]
    if @takes(@coarse, blank, turn, quarters[1])
        and (@takes(@fine, blank, turn, quarters[0]) or @takes(@fine, blank, turn, quarters[2])) {
      return true
    }
  }

  false
}

// The last step can go past the largest size.
fn quarter(low: Int, step: Int, quarters: Int) -> PrintSize {
  min(low + quarters * step / 4, resizing.largest)
}

// Whether enough of the probes land at some shift.
fn Target.takes(
  self,
  cells: Cells,
  blank: Probes,
  turn: Turn,
  size: PrintSize,
  off_center: Offset = still,
) -> Bool {
  left_over = turn.minus(@turn)
  (width, height) = left_over.sides(blank.width, blank.height)
  spare = Spare { x: width - @width, y: height - @height }
  (across, down) = allowed_shift.for_probes(spare, @start, cells.level)
  for x in -across..across by side {
    for y in -down..down by side {
      middle = (
        @width / 2 + off_center.x + x * (1 << cells.level),
        @height / 2 + off_center.y + y * (1 << cells.level),
      )
      if cells.take_any(blank, left_over, size, i32(middle.0), i32(middle.1)) { return true }
    }
  }

  false
}

// Tries a square of shifts, the first of which has the blank's middle at this pixel. Each shift's
// count of misses has one bit in each of three squares.
simd fn Cells.take_any(
  self,
  blank: Probes,
  turn: Turn,
  size: PrintSize,
  left: i32,
  top: i32,
) -> Bool {
  // These are out of 2^14, and no probe is over 2^15 pixels from the middle.
  scale = (size << 14) / true_size
  (cos, sin) = (i32(turn.cos * scale), i32(turn.sin * scale))
  var possible = [u32.max_value(); side]
  for batch in blank.batches {
    var places = [u32(0); batch_size]
    for i in 0..batch_size {
      x = (batch.x[i] *% cos -% batch.y[i] *% sin) >> 14
      y = (batch.x[i] *% sin +% batch.y[i] *% cos) >> 14
      places[i] = @place_of(left +% x, top +% y)
    }

    var ones = [u32(0); side], twos = [u32(0); side], fours = [u32(0); side]
    for place in places {
      landed = @square_at(place)
      for k in 0..side { possible[k] &= landed[k] | ~(ones[k] & twos[k] & fours[k]) }
      for k in 0..side { fours[k] ^= ~landed[k] & ones[k] & twos[k] }
      for k in 0..side { twos[k] ^= ~landed[k] & ones[k] }
      for k in 0..side { ones[k] ^= ~landed[k] }
    }

    var left_over = u32(0)
    for k in 0..side { left_over |= possible[k] }
    if left_over == 0 { return false }
  }

  blank.batches.size > 0
}
