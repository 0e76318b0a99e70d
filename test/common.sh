# The helpers that the scripts share. Each script starts in an empty folder, with the built sweep in
# $PROGRAM. This file has no #! line, so that it isn't run as a test.

common=$(dirname "$0")/common.sh

# Sweeps with these arguments, and saves the report and then the exit code in out. Its process ID is
# in sweep.pid from the start, and its standard error is the caller's to redirect.
sweep() {
  code=0
  sh -c 'echo $$ > sweep.pid; exec "$@"' sh "$PROGRAM" "$@" > out || code=$?
  echo "exit code $code" >> out
}

# Takes the exit code and the sweep's arguments, and the expected report on standard input. Saves
# the sweep's standard error in err.
expect_sweep() {
  { cat; echo "exit code $1"; } > expected
  shift
  sweep "$@" 2> err
  diff expected out || { echo "$*"; tail err; exit 1; }
}

# Runs any command, saves what it prints in the files out and err, and checks its exit code.
expect_exit() {
  expected_code=$1
  shift
  code=0
  "$@" > out 2> err || code=$?
  if [ "$code" != "$expected_code" ]; then
    echo "$*: expected exit code $expected_code, but got $code: $(cat out err)"
    exit 1
  fi
}

# Checks that the file $1 contains the text $2.
expect_text() {
  grep -qF -- "$2" "$1" || { echo "expected '$2' in $1, but got: $(cat "$1")"; exit 1; }
}

# Skips the rest of the script if there's no Python.
need_python() {
  command -v python3 > /dev/null || { echo "python3 isn't installed" > "$SKIP_FILE"; exit 0; }
}

# Runs a command, which may be one of these helpers, on a new terminal that has the stty setting $1.
# Saves what the terminal shows, and then the command's exit code, in screen. It needs Python.
on_terminal() {
  python3 -c 'import pty, sys; pty.spawn(sys.argv[1:])' \
    sh -c '. "$0"; stty "$1"; shift; "$@"; echo "exit code $?"' "$common" "$@" < /dev/null > screen
}
