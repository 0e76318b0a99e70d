#!/bin/sh
# Checks that a process that outlives its run still counts toward --jobs.
set -eu
. "$(dirname "$0")/common.sh"

# Size 1 starts a process, and size 2 looks for it. Stet's watcher is the simulator's parent, so with
# that killed, as by a machine that's out of memory, nothing stops the process. The pause lets
# the watcher report the start first.
cat > survivor <<'END'
#!/bin/sh
if [ "$1" -eq 1 ]; then
  sleep "$LIFETIME" > /dev/null &
  echo $! > survivor.pid
  if [ "$FATE" = unwatched ]; then sleep 0.5; kill -KILL $PPID; fi
  wait
fi

if grep -qs '^State:.[^Z]' "/proc/$(cat survivor.pid)/status"; then touch overlapped; fi
echo lasted
END
chmod +x survivor

# Sweeps the two sizes one at a time, and checks that the second waited and then lasted.
expect_to_wait() {
  FATE=$1 LIFETIME=$2 "$PROGRAM" ./survivor --from 1 --to 2 --seeds 1 --time-limit 3s -j 1 > out
  [ ! -e overlapped ] || { echo "a run started beside the $1 process"; exit 1; }
  grep -qx "Recommended buffer size: 2" out || { cat out; exit 1; }
  rm survivor.pid
}

expect_to_wait unwatched 2

# A child that the sweep got from its shell isn't a simulation. It takes no slot, and is left alone.
sh -c 'sleep 60 > /dev/null & echo $! > inherited.pid; exec "$@"' sh \
  "$PROGRAM" "$BIN/cell" --from 480 --to 480 --seeds 2 --time-limit 30s -j 1 > out || touch failed
kill "$(cat inherited.pid)"
[ ! -e failed ] || { cat out; exit 1; }

# A debugger can hold a process that's been killed, as a dead disk does. This one does for 6 seconds.
cat > hold.py <<'END'
import ctypes, os, sys, time

PTRACE_SEIZE, PTRACE_O_TRACEEXIT = 0x4206, 0x40
pid = int(open("survivor.pid").read())
if ctypes.CDLL(None).ptrace(PTRACE_SEIZE, pid, None, ctypes.c_void_p(PTRACE_O_TRACEEXIT)) != 0:
    open(os.environ["SKIP_FILE"], "w").write("this machine doesn't allow ptrace")
    sys.exit()
time.sleep(6)
END
need_python
timeout 30 sh -c 'until [ -s survivor.pid ]; do sleep 0.1; done; exec python3 hold.py' &
expect_to_wait unkillable 60
wait $!
