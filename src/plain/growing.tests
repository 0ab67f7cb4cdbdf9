// The plain way to find what's near ink, for a whole picture at once.
import ../bitmap { Bitmap }

// A distance is counted in steps up, down, left or right.
pub type Distance = Int where 0 <= it < 64

// Returns the picture with every pixel inked that's within the distance of ink.
pub fn grown(picture: Bitmap, distance: Distance) -> Bitmap {
  if distance == 0 { return picture }
  white = List.filled(picture.height, u64(0))
  var spare = List.filled(picture.height, u64(0))
  Bitmap.by_columns(picture.width, picture.height, (column, edit words) => {
    beside = Beside {
      left: if column > 0 { picture.column(column - 1) } else { white[..] },
      here: picture.column(column),
      right: if column + 1 < picture.columns() { picture.column(column + 1) } else { white[..] },
    }

    // The passes go back and forth between two buffers, so that the last one ends in `words`.
    if distance % 2 == 1 {
      beside.spread(1, beside.here, edit words)
    } else {
      beside.spread(1, beside.here, edit spare)
    }

    for step in 2..=distance {
      if (distance - step) % 2 == 0 {
        beside.spread(step, spare, edit words)
      } else {
        beside.spread(step, words, edit spare)
      }
    }
  })
}

// A column of words, and the columns on each side of it.
type Beside { left: [u64], here: [u64], right: [u64] }

// Spreads the ink so far by one row up and down, and adds the ink that's `step` pixels to each
// side. The passes that are left then spread that by the rest of the distance.
inline fn Beside.spread(self, step: Distance, so_far: [u64], edit next: [u64]) {
  require step >= 1, next.size >= 1, so_far.size == next.size
  require @left.size == next.size, @here.size == next.size, @right.size == next.size

  last = next.size - 1
  next[0] = @sideways(step, 0) | so_far[0] | so_far[min(1, last)]
  for y in 1..last {
    next[y] = @sideways(step, y) | so_far[y - 1] | so_far[y] | so_far[y + 1]
  }

  next[last] = @sideways(step, last) | so_far[max(last - 1, 0)] | so_far[last]
}

inline fn Beside.sideways(self, step: Distance, y: Int) -> u64 {
  (@here[y] >> step) | (@left[y] <<% (64 - step)) | (@here[y] <<% step) | (@right[y] >> (64 - step))
}
