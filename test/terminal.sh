#!/bin/sh
# Checks that a run that the terminal stops isn't held against its size.
set -eu

command -v python3 > /dev/null || { echo "python3 isn't installed" > "$SKIP_FILE"; exit 0; }

# Every run lasts, but size 2 has something to say on standard error.
cat > chatty <<'END'
#!/bin/sh
if [ "$1" -eq 2 ]; then echo "the buffer ran low" >&2; fi
echo lasted
END
chmod +x chatty

# Sweeps on a new terminal that has the setting $1, and saves the report and the exit code in out.
# It runs ./chatty with a limit of 30s, unless $2 says otherwise.
sweep_on_terminal() {
  python3 -c 'import pty, sys; pty.spawn(["sh", "-c", sys.argv[1]])' "stty $1
    \"\$PROGRAM\" ${2-./chatty --time-limit 30s} --from 1 --to 3 --seeds 1 -j 1 > out
    echo exit code \$? >> out" < /dev/null > screen
}

# With tostop, the terminal stops any background process that writes to it, but a run doesn't.
for setting in -tostop tostop; do
  sweep_on_terminal $setting
  grep -q "the buffer ran low" screen || { cat screen; exit 1; }
  grep -Eq "^ +2 +1 " out && grep -qx "exit code 0" out || { cat out; exit 1; }
done

# It does stop one that asks for a password.
cat > chatty <<'END'
#!/bin/sh
if [ "$1" -eq 2 ]; then printf "Password: " >&2; read -r password < /dev/tty; fi
echo lasted
END
cat > expected <<'END'
buffer  lasted  starved  crashed  timed out  unreadable  aborted  first failure
     1       1        0        0          0           0        0
     2       0        0        0          0           0        1  seed 1: aborted
exit code 2
END
expect_halt() {
  sweep_on_terminal -tostop "$1"
  diff expected out && grep -q "Password: " screen &&
    grep -q "stopped for using the terminal" screen || { echo "$1"; cat screen; exit 1; }
}

expect_halt "./chatty --time-limit 30s"

# That's so under timeout, which isn't stopped itself, and if a helper asks after the simulator has
# exited.
expect_halt "timeout --arg 60 --arg ./chatty --time-limit 2s"
echo '{ sleep 0.2; ./chatty "$@" > /dev/null; } & echo lasted' > helped
expect_halt "sh --arg helped --time-limit 2s"
