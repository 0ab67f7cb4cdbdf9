// Works out where noise may be discarded, a column at a time.
//
// Two editions can look so alike that the wrong one is picked, and that mustn't lose an answer or
// change a word. So this leaves out the boxes of every form that fits, and wherever a close
// runner-up's print isn't the winner's.
import ./answer_boxes { AnswerBox }
import ./bitmap { Side }
import ./nearness
import ./placement { strip_rows }
import ./recognition { Match }
import ./tiles { Ring, Tile }

// How far around a pixel that two blanks disagree on the scan is kept.
const dispute_margin = 4

// `disputed` has the pixels where any of the close runners-up differs from the winner, and `boxes`
// has each match's boxes that may be in the column.
pub type Discardable {
  matches: [Match],
  width: Side,
  column: Int,
  disputed: Ring?,
  boxes: List<List<AnswerBox>>,
}

// The best match comes first. It starts just left of the page.
pub fn Discardable.new(matches: [Match], width: Side, height: Side) -> Discardable {
  is_close = matches[1..].any(rival => rival.is_close_behind(matches[0]))
  var discardable = Discardable {
    matches,
    width,
    column: -1,
    disputed: if is_close { Ring(height, 3) } else { none },
    boxes: [],
  }

  discardable.load_dispute(0)
  discardable
}

pub fn Discardable.next_column(edit self) {
  @column += 1
  @load_dispute(@column + 1)
  columns = bitmap.columns_for(@width)
  @boxes = @matches.map(each => {
    var least = Int.max_value(), most = Int.min_value()
    for strip in each.strips {
      x = strip.source(@column, 0, columns).0
      (least, most) = (min(least, x), max(most, x))
    }

    answer_boxes.within_reach(each.boxes, least, most)
  })
}

fn Discardable.load_dispute(edit self, column: Int) {
  edit disputed = @disputed else return
  height = disputed.height
  disputed.load(column, bitmap.columns_for(@width), (edit rows) => {
    var best = List.filled(height, u64(0)), other = List.filled(height, u64(0))
    @matches[0].place_column(@width, column, edit best)
    rows.fill(0)
    for rival in @matches[1..] {
      if not rival.is_close_behind(@matches[0]) { continue }
      rival.place_column(@width, column, edit other)
      for y in 0..height { rows[y] |= best[y] ^ other[y] }
    }
  })
}

// Returns where noise may be discarded in one of the column's tiles.
pub inline fn Discardable.tile(self, top: Int) -> Tile {
  var tile = [u64.max_value(); strip_rows]
  for i, each in @matches {
    (x, y) = each.strips[top / strip_rows].source(@column, top, bitmap.columns_for(@width))
    tile =
      tiles.both(tile, answer_boxes.outside(@boxes[i], each.blank.width, each.blank.height, x, y))
  }

  if @disputed is some(disputed) {
    tile = tiles.without(tile, nearness.beside(disputed, @column).near(top, dispute_margin))
  }

  tile
}
