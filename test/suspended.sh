#!/bin/sh
# Suspends the real sweep while runs are going. The simulator is sh, so each size is a script.
set -eu

cat > pause <<'END'
until [ -s sweep.pid ]; do sleep 0.05; done
kill -STOP "$(cat sweep.pid)"
: > paused
sleep "$1"
kill -CONT "$(cat sweep.pid)"
END

# Sweeps with these options, and saves the report and the exit code in out.
last_size=3
sweep() {
  rm -f paused sweep.pid
  "$PROGRAM" sh --from 1 --to $last_size --seeds 1 "$@" > out 2> err &
  echo $! > sweep.pid
  code=0
  wait $! || code=$?
  echo "exit code $code" >> out
}

# One run ends in time but is seen late, and the other really is late. They look the same.
echo 'until [ -e paused ]; do sleep 0.05; done; echo lasted' > 1
echo 'sh pause 2; echo lasted' > 2
echo 'echo lasted' > 3
sweep --jobs 2 --time-limit 1s
diff - out <<'END'
buffer  lasted  starved  crashed  timed out  unreadable  aborted  first failure
     1       0        0        0          0           0        1  seed 1: aborted
     2       0        0        0          0           0        1  seed 1: aborted
exit code 2
END
grep -q suspended err || { cat err; exit 1; }

# A short suspension changes nothing, and a later run can still time out.
echo 'sh pause 0.3; sleep 0.3; echo starved' > 1
echo 'sleep 30; echo lasted' > 2
sweep --jobs 1 --time-limit 2s
diff - out <<'END'
buffer  lasted  starved  crashed  timed out  unreadable  aborted  first failure
     1       0        1        0          0           0        0  seed 1: starved
     2       0        0        0          1           0        0  seed 1: timed out
     3       1        0        0          0           0        0

Recommended buffer size: 3
exit code 0
END

# An earlier timeout stands, but a run that's still going after the suspension is aborted.
echo 'sleep 30; echo lasted' > 1
echo 'sh pause 1.5; sleep 30; echo lasted' > 2
sweep --jobs 1 --time-limit 1s
diff - out <<'END'
buffer  lasted  starved  crashed  timed out  unreadable  aborted  first failure
     1       0        0        0          1           0        0  seed 1: timed out
     2       0        0        0          0           0        1  seed 1: aborted
exit code 2
END
grep -q suspended err || { cat err; exit 1; }

# A run that has to wait for the sweep can miss a time limit of its own, which looks like a crash.
echo 'sh pause 2 & until [ -e paused ]; do sleep 0.05; done; timeout 1 seq 100000 >&2 && echo lasted' > 1
echo 'echo lasted' > 2
sweep --jobs 1 --time-limit 1m
diff - out <<'END'
buffer  lasted  starved  crashed  timed out  unreadable  aborted  first failure
     1       0        0        0          0           0        1  seed 1: aborted
exit code 2
END
grep -q suspended err || { tail -n 1 err; exit 1; }

# An earlier crash stands, but unreadable output from a run that was in progress doesn't.
echo 'exit 3' > 1
echo 'sh pause 0.3; echo gave up' > 2
sweep --jobs 1 --time-limit 1m
diff - out <<'END'
buffer  lasted  starved  crashed  timed out  unreadable  aborted  first failure
     1       0        0        1          0           0        0  seed 1: exited with code 3
     2       0        0        0          0           0        1  seed 1: aborted
exit code 2
END
grep -q suspended err || { cat err; exit 1; }

# Verdicts stand, and later runs are judged as usual.
echo 'sh pause 0.3; sleep 0.3; echo starved' > 1
echo 'exit 124' > 2
echo 'echo gave up' > 3
echo 'sh pause 0.3; sleep 0.3; echo lasted' > 4
last_size=4
sweep --jobs 1 --time-limit 1m
diff - out <<'END'
buffer  lasted  starved  crashed  timed out  unreadable  aborted  first failure
     1       0        1        0          0           0        0  seed 1: starved
     2       0        0        1          0           0        0  seed 1: exited with code 124
     3       0        0        0          0           1        0  seed 1: unreadable
     4       1        0        0          0           0        0

Recommended buffer size: 4
exit code 0
END
