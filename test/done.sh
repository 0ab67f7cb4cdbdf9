#!/bin/sh
# Clears an in-tray of made-up A4 pages with the built program, $PROGRAM, on a real disk and under
# its limits. It runs in an empty folder.
set -eu

"$PROGRAM" sample -o demo --pages 20
cp -r demo/scans in
"$PROGRAM" encode -b demo/blanks -o plain in/*.pbm | sed 's/$/, moved/' > expected

encode() { "$PROGRAM" encode -b demo/blanks -o stored "$@"; }

encode --done done/jan in/*.pbm > report
cmp expected report
diff -r plain stored
diff -r demo/scans done/jan
test -z "$(ls -A in)"

# Scans that are already there stay, even if the folder goes by another name.
ln -s done/jan latest
encode --done latest done/jan/*.pbm > report
test "$(grep -c 'bytes$' report)" = 20

# A link and a pipe are stored, but stay.
ln -s ../demo/scans/0001-p1-2026.pbm in/link.pbm
mkfifo in/pipe.pbm
cat in/link.pbm > in/pipe.pbm &
code=0
encode --done done/jan in/link.pbm in/pipe.pbm > report 2> errors || code=$?
test "$code" = 1
test ! -s report
test "$(grep -c 'stored but not moved' errors)" = 2
test -L in/link.pbm
test -p in/pipe.pbm
cmp stored/link.marks plain/0001-p1-2026.marks
cmp stored/pipe.marks plain/0001-p1-2026.marks
diff -r demo/scans done/jan
