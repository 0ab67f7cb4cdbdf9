// The scan is A4 at 300 dpi, and its blank is narrower and taller.
test "each search rounds the allowed shift in its own way" {
  spare = Spare { x: -71, y: 208 }
  expect for_shortlist(Spare { x: -5, y: 13 }) == Square { x: -2, y: 6, radius: 15 }
  expect for_missing_print(spare, 4, 2)
    == Area { middle: Offset { x: -9, y: 26 }, across: 44, down: 62 }
  expect for_probes(spare, 4, 2) == (40, 58)
  expect for_settling(spare, 2480, 3508, 2, Offset { x: 10, y: -10 })
    == Area { middle: Offset { x: -11, y: 28 }, across: 38, down: 55 }
}
