#!/bin/sh
# Takes pages through the built program, $PROGRAM, and back. It runs in an empty folder.
set -eu

printf 'P4\n8 2\nhi' > letter.pbm
"$PROGRAM" encode -o stored letter.pbm
"$PROGRAM" decode -o back stored/letter.marks
cmp letter.pbm back/letter.pbm
