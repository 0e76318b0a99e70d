#!/bin/sh
# Points the built sweep at real processes that misbehave.
set -eu
. "$(dirname "$0")/common.sh"

expect_gone() {
  if kill -0 "$(cat "$1")" 2> /dev/null; then
    echo "the process in $1 is still running"
    exit 1
  fi
}

# Each size below 7 prints "lasted" and then goes wrong in its own way.
cat > unruly <<'END'
#!/bin/sh
echo lasted
case $1 in
  1) echo "spindle fault" >&2; exit 3 ;;
  2) kill -KILL $$ ;;
  3) trap '' TERM; sleep 60 & echo $! > hung.pid; wait ;;
  4) exec yes lasted ;;
  5) echo starved ;;
  6) sleep 60 & echo $! > left.pid ;;
esac
END
chmod +x unruly
cat > expected <<'END'
buffer  lasted  starved  crashed  timed out  unreadable  aborted  first failure
     1       0        0        1          0           0        0  seed 1: exited with code 3
     2       0        0        1          0           0        0  seed 1: killed by signal 9
     3       0        0        0          1           0        0  seed 1: timed out
     4       0        0        0          1           0        0  seed 1: timed out
     5       0        0        0          0           1        0  seed 1: unreadable
     6       0        0        0          1           0        0  seed 1: timed out
     7       1        0        0          0           0        0

Recommended buffer size: 7
END
expect_exit 0 "$PROGRAM" ./unruly --from 1 --to 7 --seeds 1 --time-limit 3s
diff expected out
expect_text err 'spindle fault'
expect_gone hung.pid
expect_gone left.pid

# A signal kills the run that's going, and the table still has it.
rm hung.pid
"$PROGRAM" ./unruly --from 3 --to 7 --seeds 1 --time-limit 30s --jobs 1 > stopped 2> /dev/null &
sweep=$!
timeout 20 sh -c 'until [ -s hung.pid ]; do sleep 0.1; done'
kill -TERM $sweep
expect_exit 143 wait $sweep
expect_text stopped 'seed 1: aborted'
expect_gone hung.pid

# This one freezes the sweep, so that it can run past its limit and still exit by itself.
cat > overrun <<'END'
#!/bin/sh
until [ -s sweep.pid ]; do sleep 0.1; done
kill -STOP "$(cat sweep.pid)"
sleep 3
echo lasted
touch overran
END
chmod +x overrun
"$PROGRAM" ./overrun --from 1 --to 1 --seeds 1 --time-limit 2s > late &
echo $! > sweep.pid
timeout 30 sh -c 'until [ -e overran ]; do sleep 0.1; done; sleep 1' || { kill -KILL $!; exit 1; }
kill -CONT $!
expect_exit 2 wait $!
expect_text late 'seed 1: aborted'

expect_exit 2 "$PROGRAM" ./missing --from 1 --to 7 --seeds 1 --time-limit 3s
expect_text err "couldn't be started"

expect_exit 0 "$PROGRAM" --help
expect_text out usage
