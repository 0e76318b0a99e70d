#!/bin/sh
# Reuses a record of a million runs, with one run missing from the middle.
set -eu

options="--time-limit 60s --record runs.csv"
"$PROGRAM" "$BIN/cell" --from 1000 --to 1000 --seeds 1 $options > /dev/null
awk 'BEGIN {
  for (size = 1; size <= 1000; size++) for (seed = 1; seed <= 1000; seed++) {
    if (size != 500 || seed != 500) print size "," seed "," (size < 40 ? "starved" : "lasted") ",25"
  }
}' >> runs.csv

timeout 30 "$PROGRAM" "$BIN/cell" --from 1 --to 1000 --seeds 1000 $options > out
cat > expected <<'END'
  1000    1000        0        0          0           0        0

Reused 999999 of 1000000 runs.
Recommended buffer size: 40
END
tail -n 4 out | diff expected -
tail -n 1 runs.csv | grep -q '^500,500,lasted,'
