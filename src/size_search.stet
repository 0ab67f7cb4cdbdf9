// Finds the few blanks that a scan may show at another size. Each whole percent is tried on the
// smallest thumbnails, and each larger level halves the step.
part of shortlist

// The guess is of the blank at this size.
pub data SizedGuess { guess: Guess, size: PrintSize }

// How many pairs of a blank and a size get a full search, and how many guesses go on to each level.
// Without these, a page that looks like no blank would look equally like all of them.
const most_searches = 16
const most_refined = 64

// Returns plausible guesses for the wanted blanks. The best comes first, and only the last can be a
// blank's second.
pub fn make_resized(
  scan: Thumbnails,
  blanks: [Frozen<Thumbnails>],
  wanted: [Int],
) -> List<SizedGuess> {
  start = start_level(scan.width, scan.height)
  visible = wanted.filter(blank => not scan.swamps(blanks[blank]))
  first = first_sized_guesses(scan, blanks, visible, start)
  var guesses = copy first, step = one_percent
  for level in reverse scan.first_level..start {
    step /= 2
    guesses = best_sized(guesses)
      .first_items(most_refined)
      .map(sized => sized.refined(scan.at(level), blanks[sized.guess.blank].at(level), step))
    guesses.retain(sized => sized.guess.is_half_on(scan.at(level)))
  }

  var seen = Set<Int>()
  var found = best_sized(guesses).filter(sized => seen.add(sized.guess.blank))
  if remeasured(scan, blanks, first, found) is some(second) { found.push(second) }
  found
}

fn best_sized(guesses: [SizedGuess]) -> List<SizedGuess> {
  sorted = guesses.sorted_by(sized => sized.guess.differences)
  sorted.filter(sized => is_promising(sized.guess.differences, sorted[0].guess.differences))
}

fn Level.stretched(self, across: Scale, down: Scale) -> Level {
  Level(resizing.stretched(@picture, across, down))
}

// Resizing drops or doubles whole lines of a thumbnail, so it's done on a larger one if there is
// one.
fn Thumbnails.resized(self, level: Int, scale: Scale) -> Level {
  if level == @first_level { return @at(level).stretched(scale, scale) }
  Level(halve(resizing.stretched(@at(level - 1).picture, scale, scale)))
}

// Going by the rows' ink alone, the blank at this size could explain `gain` cells of the scan.
type Lead { blank: Int, size: PrintSize, gain: Int }

// Returns the best lead first. It's the scan that's resized here, so that all the blanks share it.
fn leads(scan: Thumbnails, blanks: [Frozen<Thumbnails>], wanted: [Int], level: Int) -> List<Lead> {
  var found = List<Lead>()
  for size in resizing.smallest..=resizing.largest by one_percent {
    restored = scan.resized(level, resizing.inverse(size))
    for blank in wanted {
      gain = restored.ink - Search(restored, blanks[blank].at(level), blank).least()
      found.push(Lead { blank, size, gain })
    }
  }

  found.sorted_by(lead => -lead.gain)
}

// Each blank's best lead is followed too, if only along one row of offsets, since handwriting can
// make a sparse form's rows look like a dense one's.
fn first_sized_guesses(
  scan: Thumbnails,
  blanks: [Frozen<Thumbnails>],
  wanted: [Int],
  level: Int,
) -> List<SizedGuess> {
  var guesses = List<SizedGuess>(), seen = Set<Int>()
  for place, lead in leads(scan, blanks, wanted, level) {
    if not seen.add(lead.blank) and place >= most_searches { continue }
    print = blanks[lead.blank].resized(level, lead.size)
    search = Search(scan.at(level), print, lead.blank)
    for guess in search.run(bound => place < most_searches or bound == search.least()) {
      if guess.is_half_on(scan.at(level)) { guesses.push(SizedGuess { guess, size: lead.size }) }
    }
  }

  guesses
}

fn SizedGuess.refined(self, scan: Level, blank: Level, step: Int) -> SizedGuess {
  tried = [0, -step, step].filter_map(change => {
    size = try PrintSize.of(@size + change)
    SizedGuess { guess: refine(@guess, scan, blank.stretched(size, size)), size }
  })

  tried.min_by(sized => sized.guess.differences) else panic("its own size is one")
}

// Rounding to whole cells can make a step the right way look worse, so this many are tried.
const patience = 4

// Returns an estimate whose size is near enough for the strips to do the rest.
// `straightening` places the scan as it was for its thumbnails.
pub fn SizedGuess.polished(self, scan: Bitmap, straightening: [Strip], blank: Bitmap) -> Estimate {
  last = max(start_level(scan.width, scan.height) - refinements, 0)
  level = max(last - 2, 0)
  straight = shrink(scan.width, scan.height, level, (column, edit words) => {
    placement.place_column(scan, straightening, scan.width, column, edit words)
  })

  small = shrink(blank.width, blank.height, level, (column, edit words) => {
    words.copy_from(blank.column(column))
  })

  // A scanner's feed stretches the page down, so the size across has the last word, and only that
  // needs more detail than the thumbnails have.
  (ink, print) = (flattened(straight, last - level), flattened(small, last - level))
  (index, at) = (@guess.blank, Offset { x: @guess.x * (1 << (last - level)), y: @guess.y })
  var best = Stretch(ink, print, index, at, @size, @size)
  for _ in level..last {
    best = Stretch(ink, print, index, best.guess.offset(), @size, @size)
  }

  start = best
  for (step, is_both_ways) in [(10, true), (-10, true), (5, false), (-5, false)] {
    // A line can fall on its neighbor one way, so the other way is tried from the same start.
    var tried = if is_both_ways { start } else { best }, failures = 0
    while failures < patience and PrintSize.of(tried.across + step) is some(across) {
      down = if is_both_ways { across } else { tried.down }
      tried = Stretch(ink, print, index, tried.guess.offset(), across, down)
      failures += 1
      if tried.guess.differences < best.guess.differences { (best, failures) = (tried, 0) }
    }
  }

  offset = Offset { x: best.guess.x * (1 << level), y: best.guess.y * (1 << last) }
  Estimate { blank: index, size: best.across, offset }
}

// Halves just a picture's height, several times.
fn flattened(take picture: Bitmap, halvings: Int) -> Level {
  for _ in 0..halvings {
    height = picture.height.ceil_div(2)
    var words = bitmap.white_words(picture.width, height)
    for column in 0..picture.columns() {
      merge_rows(picture.column(column), edit words.chunk(column, height))
    }

    picture = Bitmap.of_words(picture.width, height, words)
  }

  Level(picture)
}

type Stretch { guess: Guess, across: PrintSize, down: PrintSize }

// Finds the best offset within a cell of this one down, and four across. With fewer, the lines at
// one side can hold it in place while those at the other are stretched onto their neighbors.
fn Stretch.new(
  scan: Level,
  blank: Level,
  index: Int,
  at: Offset,
  across: PrintSize,
  down: PrintSize,
) -> Stretch {
  print = blank.stretched(across, down)
  tried = [0, -3, 3].map(out => best_near(Offset { ..at, x: at.x + out }, scan, print, index))
  Stretch { guess: tried.min_by(each => each.differences) else panic("it has 3"), across, down }
}
