#!/bin/sh
# Runs the built program, $PROGRAM, on the example in README.md. It starts in an empty folder.
set -eu

"$PROGRAM" work data > answers <<'END'
batch 1
reading az.current 2027-01-09T03:00:00Z 41.5
reading az.current 2027-01-09T03:00:10Z 999
reading el.bearing 2027-01-09T03:00:00Z 12.25
end
batch 2
reading el.bearing 2027-01-09T03:00:00Z 12.5
delete az.current 2027-01-09T03:00:05Z 2027-01-09T03:01:00Z
end
END
printf 'ready 0\nsaved 1\nsaved 2\n' | diff - answers

"$PROGRAM" search data --from 2027-01-09T00:00:00-03:00 > found
diff - found <<'END'
az.current 2027-01-09T03:00:00.000Z 41.5
el.bearing 2027-01-09T03:00:00.000Z 12.5
END

# A search holds more files than a low soft limit on open files would allow.
for number in $(seq 100); do
  printf 'batch %s\nreading s%s 2027-01-09T03:00:00Z 1\nend\n' "$number" "$number"
done | "$PROGRAM" work unmerged --file-size 1 > answers
test "$("$PROGRAM" files unmerged | wc -l)" -eq 100
test "$(ulimit -Sn 50 && "$PROGRAM" search unmerged | wc -l)" -eq 100
