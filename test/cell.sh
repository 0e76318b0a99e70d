#!/bin/sh
# Sweeps the real cell simulator, and compares the answer with running it one seed at a time.
set -eu

"$PROGRAM" "$BIN/cell" --from 10 --to 60 --step 10 --seeds 20 --time-limit 30s > out

expected=none
for size in 60 50 40 30 20 10; do
  lasted=$(for seed in $(seq 20); do "$BIN/cell" $size "$seed"; done | grep -c '^lasted$' || true)
  grep -Eq "^ +$size +$lasted +$((20 - lasted)) +0 +0 +0 +0" out || { cat out; exit 1; }
  if [ "$lasted" -eq 20 ]; then expected=$size; fi
done

[ "$expected" != 10 ] || { echo "the smallest size should have starved"; exit 1; }
grep -qx "Recommended buffer size: $expected" out || { cat out; exit 1; }

# This is the README's example. Seeds that all gave the same night would pass the checks above.
cat > example <<'END'
buffer  lasted  starved  crashed  timed out  unreadable  aborted  first failure
    20       8       12        0          0           0        0  seed 1: starved
    30      14        6        0          0           0        0  seed 1: starved
    40      19        1        0          0           0        0  seed 13: starved
    50      20        0        0          0           0        0
    60      20        0        0          0           0        0

Recommended buffer size: 50
END
grep -v '^ *10 ' out | diff example -
