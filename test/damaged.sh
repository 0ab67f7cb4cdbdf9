#!/bin/sh
# Gives the built program, $PROGRAM, 18 bytes with a right checksum that claim to be the largest
# page. They have to be refused once they run out, and not after four billion pixels.
set -eu

mkdir no-blanks
printf 'DROP\001\377\377\377\377\000\000\000\000\000\054\005\366\335' > huge.marks
code=0
timeout 10 "$PROGRAM" decode -b no-blanks -o back huge.marks 2> error || code=$?
test "$code" = 1
test "$(cat error)" = "dropout: huge.marks: it's damaged"
