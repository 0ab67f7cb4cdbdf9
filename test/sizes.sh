#!/bin/sh
# Takes the widest and the tallest pages through the built program, $PROGRAM, and back, both whole
# and over a blank. Sizes can also be given as arguments, such as '65535 65535'.
set -eu

# Prints this many bytes of a pattern that has some ink and more paper.
row() { yes '<...~....8..' | tr -d '\n' | head -c "$1"; }

mkdir no-blanks

[ $# -gt 0 ] || set -- '1 1' '65535 1' '9 65535' '65535 130' '130 65535'
for size in "$@"; do
  set -- $size
  rm -rf blanks stored back moved
  mkdir blanks

  # Each row ends with a white byte, so that its unused bits are 0, as they'll be when it's rebuilt.
  { printf 'P4\n%s\n' "$size"; yes "$(row $((($1 + 7) / 8 - 1)))" | head -n "$2" | tr '.\n' '\0\0'; } > page.pbm
  cp page.pbm blanks/blank.pbm
  echo "0 0 $size" > blanks/blank.boxes

  for folder in no-blanks blanks; do
    "$PROGRAM" encode -b $folder -o stored/$folder page.pbm
    "$PROGRAM" decode -b $folder -o back/$folder stored/$folder/page.marks
    cmp page.pbm back/$folder/page.pbm
  done

  "$PROGRAM" encode -b blanks -o stored/blanks --done moved page.pbm
  test ! -e page.pbm
  cmp moved/page.pbm back/blanks/page.pbm
done
