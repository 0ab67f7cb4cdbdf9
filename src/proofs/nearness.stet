// What `Beside.near` works out for one word, and why that's the pixels that are near ink.
part of nearness

// The ink of the rows that are less than this many from `y`.
spec fn smear(column: Column, y: Int, rows: Int) -> u64 {
  if rows <= 0 { return 0 }
  smear(column, y, rows - 1) | (column.word(y - (rows - 1)) | column.word(y + (rows - 1)))
}

spec fn sideways(left: u64, here: u64, right: u64, step: Int) -> u64 {
  if not (1 <= step < 64) { return 0 }
  here >> step | left <<% (64 - step) | here <<% step | right >> (64 - step)
}

spec fn Beside.spread(self, y: Int, distance: Int, rows: Int) -> u64 {
  if rows <= 0 { return 0 }
  @spread(y, distance, rows - 1) | sideways(
    smear(@left, y, rows),
    smear(@here, y, rows),
    smear(@right, y, rows),
    distance - rows + 1,
  )
}

spec fn Beside.near_word(self, y: Int, distance: Int) -> u64 {
  @spread(y, distance, distance) | smear(@here, y, distance + 1)
}

proof fn smear_is_near(column: Column, y: Int, rows: Int, x: Int) {
  claim has_pixel(smear(column, y, rows), x)
    == any ink_y in y - rows + 1..y + rows { has_pixel(column.word(ink_y), x) }

  if rows > 0 {
    smear_is_near(column, y, rows - 1, x)
    grid.either_pixel(column.word(y - (rows - 1)), column.word(y + (rows - 1)), x)
    grid.either_pixel(
      smear(column, y, rows - 1),
      column.word(y - (rows - 1)) | column.word(y + (rows - 1)),
      x,
    )
  }
}

proof fn sideways_pixel(left: u64, here: u64, right: u64, step: Int, x: Int) {
  require 1 <= step < 64, 0 <= x < 64
  claim has_pixel(sideways(left, here, right, step), x)
    == (has_pixel(here, x - step)
      or has_pixel(left, x - step + 64)
      or has_pixel(here, x + step)
      or has_pixel(right, x + step - 64))
}

// After some steps, the spread has come from the ink that's furthest to the left and right.
proof fn spread_is_near(view: Beside, y: Int, distance: Distance, rows: Int, x: Int) {
  require rows <= distance, 0 <= x < 64
  claim has_pixel(view.spread(y, distance, rows), x) == any ink_x in x - distance..=x + distance {
    any ink_y in y - distance..=y + distance {
      view.is_ink(ink_x, ink_y)
        and (ink_x - x).abs() + (ink_y - y).abs() <= distance
        and (ink_x - x).abs() > distance - rows
    }
  }

  if rows > 0 {
    spread_is_near(view, y, distance, rows - 1, x)
    rest = distance - rows + 1
    (left, here, right) =
      (smear(view.left, y, rows), smear(view.here, y, rows), smear(view.right, y, rows))
    grid.either_pixel(view.spread(y, distance, rows - 1), sideways(left, here, right, rest), x)
    sideways_pixel(left, here, right, rest, x)
    smear_is_near(view.left, y, rows, x - rest + 64)
    smear_is_near(view.here, y, rows, x - rest)
    smear_is_near(view.here, y, rows, x + rest)
    smear_is_near(view.right, y, rows, x + rest - 64)

    // This step adds the ink that's just `rest` pixels to either side.
    prove has_pixel(sideways(left, here, right, rest), x) == any ink_y in y - rows + 1..y + rows {
      view.is_ink(x - rest, ink_y) or view.is_ink(x + rest, ink_y)
    }
  }
}

proof fn near_word_is_near(view: Beside, y: Int, distance: Distance, x: Int) {
  require 0 <= x < 64
  claim has_pixel(view.near_word(y, distance), x) == view.has_ink_near(x, y, distance)

  spread_is_near(view, y, distance, distance, x)
  smear_is_near(view.here, y, distance + 1, x)
  grid.either_pixel(view.spread(y, distance, distance), smear(view.here, y, distance + 1), x)
}
