#!/bin/sh
# Takes turned and resized A4 pages through the built program, $PROGRAM, and back. It runs in an
# empty folder.
set -eu

bytes() { cat "$1"/*-p*.marks | wc -c; }

# Checks what's said of three forms and a letter.
expect_identified() {
  "$PROGRAM" identify -b "$1/blanks" "$1"/scans/000[2346]-*.pbm > report
  {
    for n in 2 3 4; do echo "$1/scans/000$n-p$n-2026.pbm: p$n-2026, $2"; done
    echo "$1/scans/0006-letter.pbm: no blank"
  } | diff - report
}

"$PROGRAM" sample -o home --turn 180 --size 94
expect_identified home 'turned 180, printed at 94%'
"$PROGRAM" sample -o copy --dpi 200 --size 103
expect_identified copy 'printed at 103%'

"$PROGRAM" sample -o true --forms 8 --pages 10
"$PROGRAM" encode -b true/blanks -o true/stored true/scans/*.pbm
"$PROGRAM" decode -b true/blanks -o true/back true/stored/*-p*.marks

# A turned page takes no more room, and is the same page once it's upright.
"$PROGRAM" sample -o turned --forms 8 --pages 10 --turn 270
"$PROGRAM" encode -b true/blanks -o turned/stored turned/scans/*.pbm
test "$(bytes turned/stored)" = "$(bytes true/stored)"
"$PROGRAM" decode --upright -b true/blanks -o turned/back turned/stored/*-p*.marks
diff -r true/back turned/back

for size in 90 99 101 105; do
  "$PROGRAM" sample -o $size --forms 8 --pages 10 --turn 90 --size $size
  diff -r true/blanks $size/blanks

  "$PROGRAM" encode -b true/blanks -o $size/stored $size/scans/*.pbm > report
  said="stored over \1, turned 90, printed at $size%,"
  test "$(grep -c -- "-\(p[0-9]*-[0-9]*\)\.pbm: $said" report)" = 9
  test $((100 * $(bytes $size/stored))) -le $((140 * $(bytes true/stored)))

  "$PROGRAM" identify -b true/blanks $size/scans/*.pbm > identified
  sed 's/stored over //; s/stored whole/no blank/; s/, [0-9]* bytes$//' report | diff - identified

  "$PROGRAM" encode -b true/blanks -o $size/exact --tolerance 0 $size/scans/*.pbm
  "$PROGRAM" decode -b true/blanks -o $size/back $size/exact/*.marks
  diff -r $size/scans $size/back
done
