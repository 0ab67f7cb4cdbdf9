#!/bin/sh
# Takes made-up A4 pages at 300 dpi through the built program, $PROGRAM, and back. It runs in an
# empty folder.
set -eu

"$PROGRAM" sample -o demo --forms 8 --pages 20

# A scan's name says which blank it was made from.
"$PROGRAM" encode -b demo/blanks -o stored demo/scans/*.pbm > report
test "$(grep -c -- '-\(p[0-9]*-[0-9]*\)\.pbm: stored over \1,' report)" = 18
test "$(grep -c -- '-letter\.pbm: stored whole,' report)" = 2

"$PROGRAM" decode -b demo/blanks -o back stored/*.marks
cmp demo/scans/0010-letter.pbm back/0010-letter.pbm

# These are the very bytes that the plain version stores and rebuilds at full size.
test "$(cat stored/*.marks | cksum)" = '640529960 547476'
test "$(cat back/*.pbm | cksum)" = '3685340657 21813800'

# A scan can come from a pipe, which can only be read once.
mkfifo piped.pbm
cat demo/scans/0001-p1-2026.pbm > piped.pbm &
"$PROGRAM" encode -b demo/blanks -o piped piped.pbm
cmp piped/piped.marks stored/0001-p1-2026.marks

# Forms take less than a third of the room that they would if they were stored whole.
mkdir no-blanks
"$PROGRAM" encode -b no-blanks -o whole demo/scans/*.pbm
test $((3 * $(cat stored/*-p*.marks | wc -c))) -lt "$(cat whole/*-p*.marks | wc -c)"

"$PROGRAM" encode -b demo/blanks -o exact --tolerance 0 demo/scans/*.pbm
"$PROGRAM" decode -b demo/blanks -o exact-back exact/*.marks
diff -r demo/scans exact-back

mv demo/blanks/p1-2028.pbm demo/blanks/p1-2026.pbm
code=0
"$PROGRAM" decode -b demo/blanks -o refused stored/0001-p1-2026.marks 2> error || code=$?
test "$code" = 1
grep -q 'different edition' error
test ! -e refused/0001-p1-2026.pbm
