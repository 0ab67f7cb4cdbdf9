#!/bin/sh
# Takes made-up pages through the built program, $PROGRAM, and back. It runs in an empty folder.
set -eu

"$PROGRAM" sample -o demo
"$PROGRAM" encode -o stored demo/scans/*.pbm
"$PROGRAM" decode -o back stored/*.marks
diff -r demo/scans back
