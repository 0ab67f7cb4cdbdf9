import ./post { all_forms, editions, filled_scan, scanner_for }
import ./skew

fn target_of(scan: Bitmap) -> Target {
  Target(Thumbnails.of_scan(scan, skew.straighten(scan, skew.measure(scan))), :upright)
}

test "probes are on the print" {
  print = all_forms()[0].blank.print.unpack()
  probes = Probes(print)
  expect probes.batches.size == batch_count
  for batch in probes.batches {
    for i in 0..batch_size { expect print.is_ink(batch.x[i] + 300, batch.y[i] + 360) }
  }
}

test "a form that's there isn't ruled out" (turn: Turn, size: PrintSize) {
  form = all_forms()[size % 3]
  print = turning.turned(form.blank.print.unpack(), turn)
  expect target_of(print).may_show(form.probes, turn, true_size)
  expect target_of(resizing.resized(print, size)).may_show_resized(form.probes, turn)
}

test "an ordinary page rules out every other form and turn" {
  seed = each(1, 2, 4, 5)
  target = target_of(filled_scan(editions[seed % 3], scanner_for(seed), seed))
  for i, form in all_forms() {
    for turn in Turn.all {
      is_there = i == seed % 3 and turn is :upright
      expect target.may_show(form.probes, turn, true_size) == is_there
      expect is_there or not target.may_show_resized(form.probes, turn)
    }
  }
}

test "a blank with no ink is ruled out" {
  black = Bitmap.by_pixels(70, 70, (_, _) => true)
  expect not target_of(black).may_show(Probes(Bitmap.white(70, 70)), :upright, true_size)
}
