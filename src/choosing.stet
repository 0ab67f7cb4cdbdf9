// Looks at a scan in every turn and size, and chooses among all that fits.
import ./bitmap { Bitmap }
import ./other_turns
import ./probes { Target }
import ./recognition { Form, Match, View }
import ./resizing { PrintSize, percent, true_size }
import ./turning { Turn, turned }

// What the report says of a form.
pub data Identity { name: Text, turn: Turn, size: PrintSize = true_size }

pub Identity is Shown {
  fn text(self) -> Text {
    var text = copy @name
    if @turn is not :upright { text.add(", turned {@turn.degrees}") }
    if percent(@size) != 100 { text.add(", printed at {percent(@size)}%") }
    text
  }
}

pub fn identify(scan: Bitmap, forms: [Form]) -> Identity? {
  best = try find(scan, forms).matches.first()
  Identity { name: forms[best.form].blank.name, turn: best.turn, size: best.size }
}

// `matches` are the forms and turns that fit well enough, with the best one first. In the
// `unsettled` turns, the scan doesn't show which column or row is which for some match.
pub data Findings { matches: List<Match>, unsettled: List<Turn> }

pub fn find(scan: Bitmap, forms: [Form]) -> Findings {
  claim every each in result.matches { each.is_of(forms) }

  as_fed = View(scan, :upright)
  ordinary = as_fed.at_true_size(forms)
  var target = trusted_target(as_fed, ordinary, forms)
  var found = List<Match>(), unsettled = List<Turn>()
  for turn in Turn.all[1..] {
    prospects = Prospects(scan, turn, forms, target)
    if not prospects.has_true_size and prospects.resized.is_empty() { continue }

    // The scan is turned and not the blanks, so that it's stored just as it would be upright.
    upright = turned(scan, turn.back())
    view = View(upright, turn)
    fitting = all_in_turn(view, view.at_true_size(forms), forms, prospects.resized)
    if target is none { target = trusted_target(view, fitting, forms) }
    if not view.settles(fitting) { unsettled.push(turn) }
    found.append(fitting)
  }

  unturned = all_in_turn(as_fed, ordinary, forms, Prospects(scan, :upright, forms, target).resized)
  if not as_fed.settles(unturned) { unsettled.push(:upright) }
  found.append(unturned)

  found.sort_by(each => (each.counts.differences, each.size != true_size, Int(each.turn)))
  decide_close_calls(scan, edit found, forms)
  Findings { matches: found, unsettled }
}

// The leader of each other turn gets to challenge the best match.
fn decide_close_calls(scan: Bitmap, edit found: List<Match>, forms: [Form]) {
  proved require every each in found { each.is_of(forms) }
  claim every each in found { each.is_of(forms) }

  for i in 1..found.size {
    is_leader = found[..i].all(each => each.turn != found[i].turn)
    if is_leader and other_turns.beats(found[i], found[0], scan, forms) { found.swap(0, i) }
  }
}

// Probes don't follow paper that slips, so they're only trusted on a page where they find the form
// that's known to fit.
fn trusted_target(view: View, found: [Match], forms: [Form]) -> Target? {
  best = try found.first()
  target = Target(view.thumbnails, view.turn)
  if target.may_show(forms[best.form].probes, best.turn, best.size) { target } else { none }
}

// What's worth looking for in one turn: any form at true size, and these at other sizes.
type Prospects { has_true_size: Bool = false, resized: List<Int> = [] }

fn Prospects.new(scan: Bitmap, turn: Turn, forms: [Form], target: Target?) -> Prospects {
  (width, height) = turn.sides(scan.width, scan.height)
  all = List.filled_by(forms.size, i => i).filter(i => forms[i].thumbnails.is_about(width, height))
  probed = target else return Prospects { has_true_size: all.size > 0, resized: all }
  var prospects = Prospects {}
  for i in all {
    if probed.may_show(forms[i].probes, turn, true_size) {
      prospects.has_true_size = true
    } else if probed.may_show_resized(forms[i].probes, turn) {
      prospects.resized.push(i)
    }
  }

  prospects
}

// Returns all the matches in one turn, given those at true size.
fn all_in_turn(
  view: View,
  take at_true_size: List<Match>,
  forms: [Form],
  prospects: [Int],
) -> List<Match> {
  proved require every each in at_true_size { each.is_of(forms) }
  claim every each in result { each.is_of(forms) }

  var found = with_other_sizes(view, at_true_size, forms, prospects)
  view.add_editions(edit found, forms)
  found
}

// Adds to the matches at true size. Each form is given once, at its best size.
fn with_other_sizes(
  view: View,
  take found: List<Match>,
  forms: [Form],
  prospects: [Int],
) -> List<Match> {
  proved require every each in found { each.is_of(forms) }
  claim every each in result { each.is_of(forms) }

  var wanted = prospects.filter(i => not found.any(each => each.form == i))
  if not found.all(each => each.is_surely_true_size(forms)) {
    wanted.append(found.map(each => each.form))
  }

  if wanted.is_empty() { return found }

  resized = view.at_other_sizes(forms, wanted)
  found.retain(each => not resized.any(other => each.imitates(other, forms)))
  found.append(resized)
  found.sort_by(each => each.counts.differences)
  var seen = Set<Int>()
  found.retain(each => seen.add(each.form))
  found
}
