#!/bin/sh
# Has a run use the terminal in each way, from each place among its processes. That always halts the
# sweep, and a process that's stopped for another reason never does.
set -eu
. "$(dirname "$0")/common.sh"

need_python

cat > reads <<'END'
read -r password < /dev/tty
END
cat > hides_input <<'END'
stty -echo < /dev/tty
END
cat > writes <<'END'
echo Password: > /dev/tty
END
cat > is_paused <<'END'
kill -STOP $$
END

# Starts a command from a second thread, in a group of its own, and waits for it as $1 says.
cat > parent.py <<'END'
import os, sys, threading

def run():
    pid = os.posix_spawnp(sys.argv[2], sys.argv[2:], os.environ, setpgroup=0)
    while os.WIFSTOPPED(os.waitpid(pid, int(sys.argv[1]))[1]): pass

threading.Thread(target=run).start()
END
cp "$(command -v sh)" 'odd) S 1 (name'

one_run="--from 1 --to 1 --seeds 1"

# These take the shell line that the run begins with.
expect_halt() {
  on_terminal tostop "$PROGRAM" sh --arg=-c --arg "$1; echo lasted" $one_run --time-limit 20s
  grep -q "seed 1: aborted" screen && grep -q "stopped for using the terminal" screen &&
    grep -q "exit code 2" screen || { echo "$1"; cat screen; exit 1; }
}

expect_timeout() {
  on_terminal tostop "$PROGRAM" sh --arg=-c --arg "$1; echo lasted" $one_run --time-limit 1s
  grep -q "seed 1: timed out" screen && grep -q "exit code 1" screen ||
    { echo "$1"; cat screen; exit 1; }
}

for use in reads hides_input writes; do
  expect_halt "sh $use"
  expect_halt "exec timeout 60 sh $use"
  expect_halt "timeout 60 timeout 60 sh $use"
  expect_halt "timeout 60 './odd) S 1 (name' $use"
  expect_halt "{ sleep 0.2; sh $use; } &
    true"
  expect_halt "(timeout 60 sh $use > /dev/null &)"
  expect_halt "python3 parent.py 0 sh $use"

  # This parent collects the reason for the stop, as sudo does.
  expect_halt "python3 parent.py 2 sh $use"

  # Its own limit comes first, and would look like a crash.
  expect_halt "exec timeout 5 sh $use"
done

expect_timeout "sleep 60"
expect_timeout "exec sh is_paused"
expect_timeout "timeout 60 sh is_paused"
expect_timeout "(sh is_paused &)"
