// Finds the other editions of a form that fits.
//
// The shortlist only keeps the blanks whose thumbnails differ least from the scan's. Print that
// lies a pixel further along falls on other cells, which can count for far more than a word does.
// So the page's own edition may have been passed over.
part of recognition

// Adds the forms that have the best match's print anywhere on their sheets, and fit at its size.
// The best one comes first, before and after.
pub fn View.add_editions(self, edit found: List<Match>, forms: [Form]) {
  proved require every each in found { each.is_of(forms) }
  claim every each in found { each.is_of(forms) }

  if found.is_empty() { return }

  // The best match's strips say how the paper bends, even if it slips.
  (strips, tilt) = (found[0].strips, forms[found[0].form].tilt(@scan))
  shift = sums.usual_offset(strips)
  bends = sums.shifted(sums.pairwise_plus(strips, tilt), sums.offset_negated(shift))
  var misses = 0
  for estimate in @passed_over(found, forms, bends, shift) {
    // But they can be poor, if they're another edition's.
    if (@lay(forms, estimate, bends) else @lay(forms, estimate, @skewed())) is some(laid) {
      found.push(laid)
    } else {
      misses += 1
      if misses == max_misses { break }
    }
  }

  rank(@scan, edit found, proof_only(forms))
}

// The best match lies at `shift` on the scan, once that's unbent. The form with the least print
// missing comes first.
fn View.passed_over(
  self,
  found: [Match],
  forms: [Form],
  bends: [Strip],
  shift: Offset,
) -> List<Estimate> {
  (leader, size) = (forms[found[0].form].thumbnails, found[0].size)
  unbending = bends.map(strip => sums.strip_negated(strip))
  flat = Thumbnails.of_scan(@scan, unbending)
  target = Target(flat, @turn)
  var sightings = List<Sighting>()
  for index, form in forms {
    blank = form.thumbnails
    if not blank.is_about(flat.width, flat.height) or found.any(each => each.form == index) {
      continue
    }

    // It's looked for with the middle of its ink on the leader's, and then where any form may lie.
    ahead = sums.offset_minus(blank.middle_of_ink(size), leader.middle_of_ink(size))
    aligned = sums.offset_plus(shift, ahead)
    centered = Spare { x: blank.width - flat.width, y: blank.height - flat.height }.centered()
    for middle in [aligned, centered] {
      if not target.may_show(form.probes, @turn, size, sums.offset_minus(centered, middle)) {
        continue
      }

      sighting = shortlist.locate(flat, blank, index, size, middle) else continue
      apart = sums.offset_minus(sighting.estimate.offset, shift)
      if shortlist.has_print(flat, blank, leader, size, apart) { sightings.push(sighting) }
      break
    }
  }

  sightings.sorted_by(each => each.missing).map(each => each.estimate)
}
