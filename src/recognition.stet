// Works out which blank a scan shows in one turn, and how it lies.
part editions, settling

import ./allowed_shift { Spare }
import ./answer_boxes { AnswerBox }
import ./bitmap { Bitmap, Side }
import ./blank { Blank }
import ./fitting
import ./nearness { Beside }
import ./overlay { Area, Overlay }
import ./placement { Offset, Strip, still }
import ./probes { Probes, Target }
import ./resizing { PrintSize, resized, true_size }
import ./shortlist { Estimate, Sighting, SizedGuess, Thumbnails }
import ./skew
import ./sums
import ./tiles { Ring, Tally, tile_rows }
import ./turning { Turn }

// A blank, with what's needed to recognize and store its scans. It may be a skewed scan itself, so
// its thumbnails and probes have its `fall` undone. `kept_areas` come back exactly, and are its
// answer boxes and the rest of what kept_areas.stet finds.
pub type Form {
  pub readonly blank: Blank,
  pub readonly kept_areas: List<AnswerBox>,
  pub readonly thumbnails: Frozen<Thumbnails>,
  pub readonly probes: Probes,
  ink: Int,
  fall: Int,
}

pub fn Form.new(take blank: Blank, take kept_areas: List<AnswerBox>) -> Form {
  // The rules for a page are about a form's own blank and areas, so it has to keep those it's
  // given.
  claim result.blank.edition == blank.edition and result.kept_areas == kept_areas
  claim result.blank.print.original == blank.print.original

  print = blank.print.unpack()
  (ink, fall) = (print.ink(), skew.measure(print))
  straight = skew.straightened(print, fall)
  thumbnails = Frozen.of(Thumbnails.of_blank(straight))
  Form { blank, kept_areas, thumbnails, probes: Probes(straight), ink, fall }
}

// Returns the strips that give straight print the blank's own skew, on a scan of this size.
fn Form.tilt(self, scan: Bitmap) -> List<Strip> {
  columns = bitmap.columns_for(@blank.print.width)
  skew.strips_with_fall(@fall * (scan.columns() - 1) / max(columns - 1, 1), scan.width, scan.height)
}

pub fn Form.kept_areas_at(self, size: PrintSize) -> List<AnswerBox> {
  resizing.boxes(@kept_areas, @blank.print.width, @blank.print.height, size)
}

// A form laid on the scan, once its turn is undone. `counts` are those of its blank and strips.
pub data Match {
  form: Int,
  turn: Turn,
  size: PrintSize,
  blank: Bitmap,
  strips: List<Strip>,
  counts: Counts,
}

// Whether it has the print of the form that it names, at its size.
pub spec fn Match.is_of(self, forms: [Form]) -> Bool {
  forms.get(@form) is some(form) and @blank == resized(form.blank.print.original, @size)
}

// Fills `words` with one column of a blank as it lies on a scan that's this wide, or with white if
// the scan has no more.
pub fn lay_column(blank: Bitmap, strips: [Strip], width: Side, column: Int, edit words: [u64]) {
  claim every y in 0..words.size {
    words[y] == placement.laid_word(blank, strips, width, column, y)
  }

  if column < bitmap.columns_for(width) {
    placement.place_column(blank, strips, width, column, edit words)
  } else {
    words.fill(0)
  }
}

// Whether the scanner's noise could have decided between the two.
pub fn Match.is_close_behind(self, best: Match) -> Bool {
  @counts.differences - best.counts.differences <= best.counts.differences / 32
}

// The shortlist is in order, so after this many forms that don't fit, the rest won't either.
const max_misses = 3

// A scan that has had a turn undone.
pub type View {
  pub readonly scan: read Bitmap,
  pub readonly turn: Turn,
  fall: Int,
  pub readonly thumbnails: Thumbnails,
}

pub fn View.new(scan: read Bitmap, turn: Turn) -> View {
  fall = skew.measure(scan)
  thumbnails = Thumbnails.of_scan(scan, skew.straighten(scan, fall))
  View { scan, turn, fall, thumbnails }
}

fn View.skewed(self) -> List<Strip> { skew.strips_with_fall(@fall, @scan.width, @scan.height) }

// Returns the forms that fit well enough, with the best one first.
pub fn View.at_true_size(self, forms: [Form]) -> List<Match> {
  claim every each in result { each.is_of(forms) }

  candidates = shortlist.make(@thumbnails, forms.map(form => form.thumbnails))
  var found = List<Match>(), misses = 0
  for guess in candidates.guesses {
    // A miss takes longer than a whole ordinary page, and most turns are wrong.
    blank = forms[guess.blank].thumbnails
    if misses > 0 and not guess.is_plausible(@thumbnails, blank) { break }
    aligned = guess.realigned(@thumbnails, blank, true_size)
    if @lay(forms, aligned.in_pixels(candidates.cell, true_size), @skewed()) is some(laid) {
      found.push(laid)
    } else {
      misses += 1
      if misses == max_misses { break }
    }
  }

  rank(@scan, edit found, proof_only(forms))
  found
}

// Whether most strips stretch the print across, by more than skew and rounding would.
fn Match.is_stretched(self) -> Bool {
  stretches = @strips.map(strip => strip.right.x - strip.left.x).sorted()
  stretches[stretches.size / 2].abs() > 2 + @blank.width / 1000
}

// How many pixels longer or shorter the strips make the print. A scanner's feed does a little of
// that.
pub fn Match.drift(self) -> Int {
  drops = @strips.map(strip => strip.left.y + strip.right.y).sorted()
  (drops[drops.size - 1] - drops[0]) / 2
}

// Whether the strips of a match at true size show that it's right to within half a percent.
pub fn Match.is_surely_true_size(self, forms: [Form]) -> Bool {
  not @counts.is_any_strip_astray
    and not @is_stretched()
    and 200 * (@drift() + 1) < forms[@form].thumbnails.ink_height()
}

// Strips can resize a blank by a percent or so, and with luck they then have fewer differences than
// the right size has. This is whether a match at true size only fits that way.
pub fn Match.imitates(self, other: Match, forms: [Form]) -> Bool {
  is_strained =
    @counts.is_any_strip_astray or 300 * (@drift() - 1) > forms[@form].thumbnails.ink_height()
  @form == other.form and (@is_stretched() or is_strained and not other.counts.is_any_strip_astray)
}

// Returns those of the wanted forms that fit well enough at another size, with the best one first.
// One may be there at two sizes.
pub fn View.at_other_sizes(self, forms: [Form], wanted: [Int]) -> List<Match> {
  claim every each in result { each.is_of(forms) }

  var found = List<Match>(), sizes = List<PrintSize>(), misses = 0
  for rough in shortlist.make_resized(@thumbnails, forms.map(form => form.thumbnails), wanted) {
    form = forms[rough.guess.blank]
    aligned = SizedGuess {
      ..rough,
      guess: rough.guess.realigned(@thumbnails, form.thumbnails, rough.size),
    }

    straight = skew.straightened(form.blank.print.unpack(), form.fall)
    fine = aligned.polished(@scan, skew.straighten(@scan, @fall), straight)

    // Close editions can only be told apart at one size.
    size = sizes.first_where(other => @is_same_size(other, fine.size)) else fine.size
    sizes.push(size)
    if not @is_same_size(size, true_size)
        and @lay(forms, Estimate { ..fine, size }, @skewed()) is some(laid) {
      found.push(laid)
    } else {
      misses += 1
      if misses == max_misses { break }
    }
  }

  rank(@scan, edit found, proof_only(forms))
  found
}

// Skew and noise can put a size this far off, and the strips take up that much.
const size_error = 15

// Sizes also look the same if the sheet's edges are less than a pixel apart.
fn View.is_same_size(self, a: PrintSize, b: PrintSize) -> Bool {
  (a - b).abs() <= size_error or (a - b).abs() * max(@scan.width, @scan.height) < 2 * true_size
}

// `bends` would lay straight print on the scan if it weren't shifted. Returns none if the form
// doesn't fit well enough.
fn View.lay(self, forms: [Form], estimate: Estimate, bends: [Strip]) -> Match? {
  claim if result is some(laid) { laid.is_of(forms) }

  (form, size) = (forms[estimate.blank], estimate.size)
  blank = resized(form.blank.print.unpack(), size)
  rough = sums.shifted(sums.pairwise_minus(bends, form.tilt(@scan)), estimate.offset)
  strips = fitting.fit(@scan, blank, rough, @thumbnails.cell())
  counts = count(@scan, blank, strips)
  if not counts.fit(if size == true_size { form.ink } else { blank.ink() }) { return none }
  Match { form: estimate.blank, turn: @turn, size, blank, strips, counts }
}

// Two editions may differ by one digit, which is less than a lucky strip is worth. So each of the
// others also gets to try the leader's strips, moved to where its own print lies.
fn rank(scan: Bitmap, edit found: List<Match>, forms: ProofOnly<List<Form>>) {
  proved require every each in found { each.is_of(forms) }
  claim every each in found { each.is_of(forms) }

  found.sort_by(each => each.counts.differences)
  for i in 1..found.size {
    apart = sums.usual_offset(sums.pairwise_minus(found[i].strips, found[0].strips))
    strips = sums.shifted(found[0].strips, apart)
    if strips == found[i].strips { continue }
    counts = count(scan, found[i].blank, strips)
    if counts.differences < found[i].counts.differences {
      (found[i].strips, found[i].counts) = (strips, counts)
    }
  }

  found.sort_by(each => each.counts.differences)
}

// How far print may be from ink and still count as found. It's not the tolerance, so that asking
// for exact pages doesn't stop them from being recognized.
pub const slack = 2

// How a blank lies on a scan, in pixels. Of what's `printed` on it, `found` is near ink, and
// `landed` is right on it. `around` is the paper just beyond the slack, of which `smudged` has ink
// on it. `open` is the paper beyond that in the tiles that have print, of which `busy` is near ink.
// A strip is astray if too much of its own print has no ink near it.
pub type Counts {
  pub readonly differences: Int = 0,
  printed: Int = 0,
  found: Int = 0,
  landed: Int = 0,
  around: Int = 0,
  smudged: Int = 0,
  open: Int = 0,
  busy: Int = 0,
  pub readonly is_any_strip_astray: Bool = false,
}

// A strip's print, and how much of that is near ink.
type StripTally { printed: Tally = Tally.new(), found: Tally = Tally.new() }

// Each strip has to have nine tenths of its print too, though any strip may miss a few specks.
fn StripTally.is_astray(self) -> Bool {
  printed = @printed.total()
  printed - @found.total() > max(printed / 10, 16)
}

// Nine tenths of the print has to be on the scan. Three quarters of the paper just around it has
// to be clean too, or a dark photograph would fit every form. A dithered one has ink near
// everything, so print also has to land on ink twice as often as open paper is near some.
fn Counts.fit(self, blank_ink: Int) -> Bool {
  blank_ink > 0
    and 10 * @found >= 9 * blank_ink
    and 4 * @smudged <= @around
    and i128(@landed) * i128(@open) >= 2 * i128(@busy) * i128(blank_ink)
}

fn count(scan: Bitmap, blank: Bitmap, strips: [Strip]) -> Counts {
  var scanned = Ring(scan.height, 3), print = Ring(scan.height, 3), counts = Counts {}
  var tallies = List.filled(strips.size, StripTally {})
  for next in 0..=scan.columns() {
    scanned.load(scan, next)
    lay_column(blank, strips, scan.width, next, edit print.rows(next))
    column = next - 1
    if column < 0 { continue }
    counts.add(
      nearness.beside(scanned, column),
      nearness.beside(print, column),
      bitmap.column_mask(scan.width, column),
      edit tallies,
    )
  }

  counts.printed = tallies.sum(strip => strip.printed.total())
  counts.found = tallies.sum(strip => strip.found.total())
  counts.is_any_strip_astray = tallies.any(strip => strip.is_astray())
  counts
}

// Adds a column, of which the pixels in `inside` are on the scan.
simd fn Counts.add(edit self, scan: Beside, print: Beside, inside: u64, edit strips: [StripTally]) {
  require scan.here.height == print.here.height

  var differences = Tally.new(), around = Tally.new(), smudged = Tally.new()
  var landed = Tally.new(), open = Tally.new(), busy = Tally.new()
  for top in 0..scan.here.height by tile_rows {
    (ink, printed) = (scan.here.tile(top), print.here.tile(top))
    differences.add(tiles.xor(ink, printed))
    if not print.may_be_near(top, slack + 1) { continue }

    edit strip = strips[top / tile_rows]
    strip.printed.add(printed)
    (near_ink, near_print) = (scan.near(top, slack), print.near(top, slack + 1))
    strip.found.add_shared(printed, near_ink)
    rim = tiles.xor(near_print, print.near(top, slack))
    on_scan = tiles.rectangle(inside, 0, scan.here.height - top)
    around.add_shared(rim, on_scan)
    smudged.add_shared(rim, ink)
    if tiles.union(printed) == 0 { continue }

    landed.add_shared(printed, ink)
    paper = tiles.without(on_scan, near_print)
    open.add(paper)
    busy.add_shared(paper, near_ink)
  }

  @differences += differences.total()
  @around += around.total()
  @smudged += smudged.total()
  @landed += landed.total()
  @open += open.total()
  @busy += busy.total()
}
