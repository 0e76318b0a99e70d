#!/bin/sh
# Suspends the real sweep while runs are going. The simulator is sh, so each size is a script.
set -eu

cat > pause <<'END'
until [ -s sweep.pid ]; do sleep 0.05; done
kill -STOP "$(cat sweep.pid)"
: > paused
sleep "$1"
kill -CONT "$(cat sweep.pid)"
END

# Sweeps the sizes 1 to 3 with these options, and saves the report and the exit code in out.
sweep() {
  rm -f paused sweep.pid
  "$PROGRAM" sh --from 1 --to 3 --seeds 1 "$@" > out 2> err &
  echo $! > sweep.pid
  code=0
  wait $! || code=$?
  echo "exit code $code" >> out
}

# One run ends in time but is seen late, and the other really is late. They look the same.
echo 'until [ -e paused ]; do sleep 0.05; done; echo lasted' > 1
echo 'sh pause 2; echo lasted' > 2
echo 'echo lasted' > 3
sweep --jobs 2 --time-limit 1s
diff - out <<'END'
buffer  lasted  starved  crashed  timed out  unreadable  aborted  first failure
     1       0        0        0          0           0        1  seed 1: aborted
     2       0        0        0          0           0        1  seed 1: aborted
exit code 2
END
grep -q suspended err || { cat err; exit 1; }

# A short suspension changes nothing, and a later run can still time out.
echo 'sh pause 0.3; sleep 0.3; echo starved' > 1
echo 'sleep 30; echo lasted' > 2
sweep --jobs 1 --time-limit 2s
diff - out <<'END'
buffer  lasted  starved  crashed  timed out  unreadable  aborted  first failure
     1       0        1        0          0           0        0  seed 1: starved
     2       0        0        0          1           0        0  seed 1: timed out
     3       1        0        0          0           0        0

Recommended buffer size: 3
exit code 0
END

# An earlier timeout stands, but a run that's still going after the suspension is aborted.
echo 'sleep 30; echo lasted' > 1
echo 'sh pause 1.5; sleep 30; echo lasted' > 2
sweep --jobs 1 --time-limit 1s
diff - out <<'END'
buffer  lasted  starved  crashed  timed out  unreadable  aborted  first failure
     1       0        0        0          1           0        0  seed 1: timed out
     2       0        0        0          0           0        1  seed 1: aborted
exit code 2
END
grep -q suspended err || { cat err; exit 1; }
