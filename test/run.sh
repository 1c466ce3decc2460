#!/bin/sh
# Runs the built program, $PROGRAM, on a small example. It starts in an empty folder.
set -eu

"$PROGRAM" work data > answers <<'END'
batch 1
reading az.current 2027-01-09T03:00:00Z 41.5
reading el.bearing 2027-01-09T03:00:00Z 12.25
end
END
printf 'ready 0\nsaved 1\n' | diff - answers
"$PROGRAM" search data --sensor el.bearing > found
echo 'el.bearing 2027-01-09T03:00:00.000Z 12.25' | diff - found
test "$("$PROGRAM" files data | wc -l)" -eq 1
