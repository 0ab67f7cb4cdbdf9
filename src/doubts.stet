// All of the reasons for a recognized page to get no tolerance.
//
// Noise is only discarded outside the answer boxes. If there's doubt that they're where the strips
// put them, nothing is discarded at all.
import ./choosing { Findings }
import ./discarding
import ./marks { Tolerance }
import ./probes { Target }
import ./recognition { Form, Match, View, slack }
import ./resizing { true_size }
import ./turning { Turn, turned }

// `form` is the best match's.
pub fn allowed_tolerance(findings: Findings, form: Form, asked: Tolerance) -> Tolerance {
  claim result == asked or result == 0

  if find(findings, form) is none { asked } else { 0 }
}

type Doubt =
  | strip_astray       // the best match's strips have lost track of the paper
  | unsettled          // some match may be whole columns or rows off
  | other_turn_astray  // the right turn may be another, which missed a slip that the best followed
  | other_turn_missed  // or one that didn't fit at all, though the form looks the same that way up

fn find(findings: Findings, form: Form) -> Doubt? {
  best = findings.matches[0]
  if best.counts.is_any_strip_astray { return :strip_astray }
  if not findings.unsettled.is_empty() { return :unsettled }
  if findings.matches.any(each => is_astray_in_other_turn(each, best)) { return :other_turn_astray }
  if may_have_missed_turn(findings.matches, form) { return :other_turn_missed }
  none
}

fn is_astray_in_other_turn(rival: Match, best: Match) -> Bool {
  rival.turn != best.turn
    and rival.counts.is_any_strip_astray
    and (rival.drift() - best.drift()).abs() > 2 * slack
}

fn may_have_missed_turn(matches: [Match], form: Form) -> Bool {
  best = matches[0]
  if best.turn is :upright
      and best.size == true_size
      and not discarding.may_have_slipped(best.strips) {
    return false
  }

  Turn.all[1..].any(turn => {
    not matches.any(each => each.form == best.form and each.turn.minus(best.turn) == turn)
      and fits_itself(form, turn)
  })
}

fn fits_itself(form: Form, turn: Turn) -> Bool {
  (width, height) = turn.sides(form.blank.print.width, form.blank.print.height)
  if not form.thumbnails.is_about(width, height) { return false }
  if not Target(form.thumbnails, :upright).may_show(form.probes, turn, true_size) { return false }

  print = turned(form.blank.print.unpack(), turn.back())
  View(print, turn).at_true_size([form]).size > 0
}
