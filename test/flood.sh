#!/bin/sh
# Has real simulators write far more to standard error than the sweep keeps.
set -eu

# Sizes 1 and 2 write without end, to each stream. Size 3 has to get its own 5 MB past them.
echo 'exec yes >&2' > 1
echo 'exec yes' > 2
echo 'head -c 5000000 /dev/zero >&2; echo lasted' > 3
cat > expected <<'END'
buffer  lasted  starved  crashed  timed out  unreadable  aborted  first failure
     1       0        0        0          1           0        0  seed 1: timed out
     2       0        0        0          1           0        0  seed 1: timed out
     3       1        0        0          0           0        0

Recommended buffer size: 3
END

"$PROGRAM" sh --from 1 --to 3 --seeds 1 --time-limit 4s 2>&1 > out | { sleep 5; cat > err; }
diff expected out
kept=$(wc -c < err)
[ "$kept" -ge 4000000 ] && [ "$kept" -le 8000200 ] || { echo "$kept bytes were kept"; exit 1; }
tail -n 1 err | grep -q "^sweep: .* dropped" || { echo "nothing says that any was dropped"; exit 1; }

# An ordinary file gets it all, unchanged, and then the table.
echo 'seq 5000000 >&2; echo lasted' > 1
"$PROGRAM" sh --from 1 --to 1 --seeds 1 --time-limit 60s > both 2>&1
seq 5000000 > written
head -n 5000000 both | cmp - written
[ "$(tail -n 1 both)" = "Recommended buffer size: 1" ] || { tail both; exit 1; }
