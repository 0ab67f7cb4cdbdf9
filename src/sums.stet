// Sums on offsets and strips, for lining a blank up with a scan.
//
// These aren't methods in placement.stet, because decoding uses that module, and it must not panic
// on any offsets that a stored page has. A sum of two of those could be out of range. Encoding's
// offsets are never much larger than a page, so its sums aren't.
import ./placement { Offset, Strip, shift_by }

pub fn offset_plus(a: Offset, b: Offset) -> Offset { Offset { x: a.x + b.x, y: a.y + b.y } }

pub fn offset_minus(a: Offset, b: Offset) -> Offset { Offset { x: a.x - b.x, y: a.y - b.y } }

pub fn offset_negated(offset: Offset) -> Offset { Offset { x: -offset.x, y: -offset.y } }

pub fn scaled(offset: Offset, factor: Int) -> Offset {
  Offset { x: offset.x * factor, y: offset.y * factor }
}

pub fn strip_plus(a: Strip, b: Strip) -> Strip {
  Strip { left: offset_plus(a.left, b.left), right: offset_plus(a.right, b.right) }
}

pub fn strip_minus(a: Strip, b: Strip) -> Strip {
  Strip { left: offset_minus(a.left, b.left), right: offset_minus(a.right, b.right) }
}

pub fn strip_negated(strip: Strip) -> Strip {
  Strip { left: offset_negated(strip.left), right: offset_negated(strip.right) }
}

pub fn pairwise_plus(a: [Strip], b: [Strip]) -> List<Strip> {
  require a.size == b.size

  List.filled_by(a.size, i => strip_plus(a[i], b[i]))
}

pub fn pairwise_minus(a: [Strip], b: [Strip]) -> List<Strip> {
  require a.size == b.size

  List.filled_by(a.size, i => strip_minus(a[i], b[i]))
}

pub fn shifted(strips: [Strip], by: Offset) -> List<Strip> {
  strips.map(strip => strip_plus(strip, shift_by(by.x, by.y)))
}

// The most that either end's offset differs by, across or down.
pub fn distance(a: Strip, b: Strip) -> Int {
  claim never panics

  max(offset_distance(a.left, b.left), offset_distance(a.right, b.right))
}

fn offset_distance(a: Offset, b: Offset) -> Int { max((a.x - b.x).abs(), (a.y - b.y).abs()) }

// Returns the median of the offsets at the strips' middles.
pub fn usual_offset(strips: [Strip]) -> Offset {
  claim never panics

  across = strips.map(strip => (strip.left.x + strip.right.x) >> 1).sorted()
  down = strips.map(strip => (strip.left.y + strip.right.y) >> 1).sorted()
  Offset { x: across.get(strips.size / 2) else 0, y: down.get(strips.size / 2) else 0 }
}
