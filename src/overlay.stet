// Tries some print at every offset on a scan, and counts how much of it lands away from ink.
//
// Counting the cells that differ can't do this job on a thumbnail. A thin line fills one row of
// cells or two, depending on where it falls, and that can outweigh a whole line that's missing.
import ./bitmap { Bitmap }
import ./nearness { Distance }
import ./placement { Offset }
import ./tiles { Tally, Tile, tile_rows }

// `ink` is how much print there is. `paper` has what's near the scan's ink, or else all the rest.
// It reads as white off its edge, so that decides whether print that's there is missing.
pub type Overlay { pub readonly ink: Int, pieces: List<Piece>, paper: Bitmap, is_paper_bare: Bool }

type Piece { x: Int, y: Int, ink: Int, tile: Tile }

// Print is missing if the scan has no ink within `slack` of it.
pub fn Overlay.new(print: Bitmap, scan: Bitmap, slack: Distance) -> Overlay {
  pieces = pieces_of(print)
  paper = nearness.near_ink(scan, slack)
  Overlay { ink: pieces.sum(piece => piece.ink), pieces, paper, is_paper_bare: false }
}

// Returns one that doesn't count print that's off the scan as missing.
pub fn Overlay.within_scan(take self) -> Overlay {
  black = Bitmap.by_columns(@paper.width, @paper.height, (_, edit words) => {
    words.fill(u64.max_value())
  })

  @paper = black.without(@paper)
  @is_paper_bare = true
  self
}

// The heaviest come first, since they rule an offset out soonest.
simd fn pieces_of(print: Bitmap) -> List<Piece> {
  var pieces = List<Piece>()
  for column in 0..print.columns() {
    for y in 0..print.height by tile_rows {
      tile = tiles.at(print, 64 * column, y)
      ink = bitmap.shared_ink(tile, tile)
      if ink > 0 { pieces.push(Piece { x: 64 * column, y, ink, tile }) }
    }
  }

  pieces.sort_by_int(piece => -piece.ink)
  pieces
}

pub fn Overlay.missing(self, at: Offset) -> Int { @missing_up_to(at, @ink) }

// Stops counting once over `most` is missing.
inline fn Overlay.missing_up_to(self, at: Offset, most: Int) -> Int {
  var missing = 0
  for piece in @pieces {
    var shared = Tally.new()
    shared.add_shared(piece.tile, tiles.at(@paper, piece.x - at.x, piece.y - at.y))
    missing += if @is_paper_bare { shared.total() } else { piece.ink - shared.total() }
    if missing > most { break }
  }

  missing
}

// The offsets that are up to `across` and `down` from the middle one.
pub data Area { middle: Offset, across: Int, down: Int }

// Returns the offset at which least is missing, as long as that's at most `most`. A tie goes to the
// middle, and then to the first in reading order.
pub simd fn Overlay.best_in(self, area: Area, most: Int) -> Offset? {
  var least = min(@missing_up_to(area.middle, most), most + 1)
  var best: Offset? = if least <= most { area.middle } else { none }
  for y in area.middle.y - area.down..=area.middle.y + area.down {
    for x in area.middle.x - area.across..=area.middle.x + area.across {
      if least <= 0 { return best }
      missing = @missing_up_to(Offset { x, y }, least - 1)
      if missing < least { (best, least) = (Offset { x, y }, missing) }
    }
  }

  best
}

// Whether at most `most` is missing at some offset that's at least `apart` from (0, 0), across or
// down.
pub simd fn Overlay.fits_elsewhere(self, area: Area, apart: Int, most: Int) -> Bool {
  for y in area.middle.y - area.down..=area.middle.y + area.down {
    for x in area.middle.x - area.across..=area.middle.x + area.across {
      if max(x.abs(), y.abs()) >= apart and @missing_up_to(Offset { x, y }, most) <= most {
        return true
      }
    }
  }

  false
}
