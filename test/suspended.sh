#!/bin/sh
# Suspends the real sweep while runs are going. The simulator is sh, so each size is a script.
set -eu
. "$(dirname "$0")/common.sh"

cat > pause <<'END'
kill -STOP "$(cat sweep.pid)"
: > paused
sleep "$1"
kill -CONT "$(cat sweep.pid)"
END

# One run ends in time but is seen late, and the other really is late. They look the same.
echo 'until [ -e paused ]; do sleep 0.05; done; echo lasted' > 1
echo 'sh pause 2; echo lasted' > 2
echo 'echo lasted' > 3
expect_sweep 2 sh --from 1 --to 3 --seeds 1 --jobs 2 --time-limit 1s <<'END'
buffer  lasted  starved  crashed  timed out  unreadable  aborted  first failure
     1       0        0        0          0           0        1  seed 1: aborted
     2       0        0        0          0           0        1  seed 1: aborted
END
expect_text err suspended

# A short suspension changes nothing, and a later run can still time out.
echo 'sh pause 0.3; sleep 0.3; echo starved' > 1
echo 'sleep 30; echo lasted' > 2
expect_sweep 0 sh --from 1 --to 3 --seeds 1 --jobs 1 --time-limit 2s <<'END'
buffer  lasted  starved  crashed  timed out  unreadable  aborted  first failure
     1       0        1        0          0           0        0  seed 1: starved
     2       0        0        0          1           0        0  seed 1: timed out
     3       1        0        0          0           0        0

Recommended buffer size: 3
END

# An earlier timeout stands, but a run that's still going after the suspension is aborted.
echo 'sleep 30; echo lasted' > 1
echo 'sh pause 1.5; sleep 30; echo lasted' > 2
expect_sweep 2 sh --from 1 --to 3 --seeds 1 --jobs 1 --time-limit 1s <<'END'
buffer  lasted  starved  crashed  timed out  unreadable  aborted  first failure
     1       0        0        0          1           0        0  seed 1: timed out
     2       0        0        0          0           0        1  seed 1: aborted
END
expect_text err suspended

# A run that has to wait for the sweep can miss a time limit of its own, which looks like a crash.
rm paused
echo 'sh pause 2 & until [ -e paused ]; do sleep 0.05; done; timeout 1 seq 100000 >&2 && echo lasted' > 1
echo 'echo lasted' > 2
expect_sweep 2 sh --from 1 --to 3 --seeds 1 --jobs 1 --time-limit 1m <<'END'
buffer  lasted  starved  crashed  timed out  unreadable  aborted  first failure
     1       0        0        0          0           0        1  seed 1: aborted
END
grep -q suspended err || { tail -n 1 err; exit 1; }

# An earlier crash stands, but unreadable output from a run that was in progress doesn't.
echo 'exit 3' > 1
echo 'sh pause 0.3; echo gave up' > 2
expect_sweep 2 sh --from 1 --to 3 --seeds 1 --jobs 1 --time-limit 1m <<'END'
buffer  lasted  starved  crashed  timed out  unreadable  aborted  first failure
     1       0        0        1          0           0        0  seed 1: exited with code 3
     2       0        0        0          0           0        1  seed 1: aborted
END
expect_text err suspended

# Verdicts stand, and later runs are judged as usual.
echo 'sh pause 0.3; sleep 0.3; echo starved' > 1
echo 'exit 124' > 2
echo 'echo gave up' > 3
echo 'sh pause 0.3; sleep 0.3; echo lasted' > 4
expect_sweep 0 sh --from 1 --to 4 --seeds 1 --jobs 1 --time-limit 1m <<'END'
buffer  lasted  starved  crashed  timed out  unreadable  aborted  first failure
     1       0        1        0          0           0        0  seed 1: starved
     2       0        0        1          0           0        0  seed 1: exited with code 124
     3       0        0        0          0           1        0  seed 1: unreadable
     4       1        0        0          0           0        0

Recommended buffer size: 4
END
