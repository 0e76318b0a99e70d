#!/bin/sh
# Checks that a run that the terminal stops isn't held against its size.
set -eu
. "$(dirname "$0")/common.sh"

need_python

# Every run lasts, but size 2 has something to say on standard error.
cat > chatty <<'END'
#!/bin/sh
if [ "$1" -eq 2 ]; then echo "the buffer ran low" >&2; fi
echo lasted
END
chmod +x chatty
options="--from 1 --to 3 --seeds 1 -j 1"

# With tostop, the terminal stops any background process that writes to it, but a run doesn't.
for setting in -tostop tostop; do
  on_terminal $setting sweep ./chatty --time-limit 30s $options
  grep -q "the buffer ran low" screen || { cat screen; exit 1; }
  grep -Eq "^ +2 +1 " out && grep -qx "exit code 0" out || { cat out; exit 1; }
done

# It does stop one that asks for a password.
cat > chatty <<'END'
#!/bin/sh
if [ "$1" -eq 2 ]; then printf "Password: " >&2; read -r password < /dev/tty; fi
echo lasted
END
cat > expected <<'END'
buffer  lasted  starved  crashed  timed out  unreadable  aborted  first failure
     1       1        0        0          0           0        0
     2       0        0        0          0           0        1  seed 1: aborted
exit code 2
END
expect_halt() {
  on_terminal -tostop sweep $1 $options
  diff expected out && grep -q "Password: " screen &&
    grep -q "stopped for using the terminal" screen || { echo "$1"; cat screen; exit 1; }
}

expect_halt "./chatty --time-limit 30s"

# That's so under timeout, which isn't stopped itself, and if a helper asks after the simulator has
# exited.
expect_halt "timeout --arg 60 --arg ./chatty --time-limit 2s"
echo '{ sleep 0.2; ./chatty "$@" > /dev/null; } & echo lasted' > helped
expect_halt "sh --arg helped --time-limit 2s"
