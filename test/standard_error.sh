#!/bin/sh
# Gives the real sweep a standard error that's in trouble. The simulator is sh, so each size is a
# script.
set -eu
. "$(dirname "$0")/common.sh"

# Checks that every run lasted, so that the first size was recommended.
expect_all_to_last() {
  ! grep -q seed out && grep -qx "Recommended buffer size: 1" out && grep -qx "exit code 0" out ||
    { cat out; exit 1; }
}

each_size_runs() { for size in 1 2 3; do printf '%s\n' "$1" > $size; done; }

# It's closed before the sweep starts, or after three lines.
each_size_runs 'echo "seed $1" >&2; echo lasted'
{ sleep 0.5; sweep sh --from 1 --to 2 --seeds 3 --time-limit 2s 2>&1; } | true
expect_all_to_last
sweep sh --from 1 --to 3 --seeds 20 --time-limit 5s 2>&1 | head -3 > /dev/null
expect_all_to_last

# It's paused for longer than the time limit, and nothing is lost.
each_size_runs 'head -c 100000 /dev/zero | tr "\0" x >&2; echo lasted'
sweep sh --from 1 --to 2 --seeds 2 --jobs 2 --time-limit 1s 2>&1 | { sleep 2.5; cat > err; }
expect_all_to_last
[ "$(wc -c < err)" -eq 400000 ] || { wc -c err; exit 1; }

# What's written there is no verdict, and the last words of a run that hangs or crashes get through.
echo 'echo lasted >&2' > 1
echo 'printf deadlocked >&2; sleep 30' > 2
echo 'echo starved >&2; echo lasted' > 3
sweep sh --from 1 --to 3 --seeds 1 --time-limit 1s 2>&1 | cat > err
diff - out <<'END'
buffer  lasted  starved  crashed  timed out  unreadable  aborted  first failure
     1       0        0        0          0           1        0  seed 1: unreadable
     2       0        0        0          1           0        0  seed 1: timed out
     3       1        0        0          0           0        0

Recommended buffer size: 3
exit code 0
END
expect_text err deadlocked

each_size_runs 'head -c 500000 /dev/zero | tr "\0" x >&2; echo " overflow" >&2; exit 3'
sweep sh --from 1 --to 1 --seeds 1 --time-limit 5s 2>&1 | cat > err
diff - out <<'END'
buffer  lasted  starved  crashed  timed out  unreadable  aborted  first failure
     1       0        0        1          0           0        0  seed 1: exited with code 3

Recommended buffer size: none
exit code 1
END
[ "$(tr -s x < err)" = "x overflow" ] && [ "$(wc -c < err)" -eq 500010 ] || { wc -c err; exit 1; }

# After a signal, the sweep prints its table and ends, though nobody is reading.
each_size_runs 'head -c 200000 /dev/zero >&2; : > written; sleep 30'
mkfifo unread
exec 3<> unread
"$PROGRAM" sh --from 1 --to 1 --seeds 1 --time-limit 30s > out 2> unread &
timeout 20 sh -c 'until [ -e written ]; do sleep 0.1; done'
signaled_at=$(date +%s)
kill -TERM $!
code=0
wait $! 2> /dev/null || code=$?
[ $code -eq 143 ] && grep -q "seed 1: aborted" out || { echo "exit code $code"; cat out; exit 1; }
[ $(($(date +%s) - signaled_at)) -le 3 ] || { echo "the sweep was slow to end"; exit 1; }
