#!/bin/sh
# Checks that what a run does to its standard error is no other run's concern. The simulator is sh,
# so each size is a script.
set -eu
. "$(dirname "$0")/common.sh"

# Size 1 makes its own non-blocking, and size 2 then writes more than a pipe holds.
cat > 1 <<'END'
until [ -e started ]; do sleep 0.05; done
dd oflag=nonblock count=0 status=none < /dev/null >&2
: > ready
until [ -e written ]; do sleep 0.05; done
echo starved
END
cat > 2 <<'END'
trap ': > written' EXIT
seq 300000 > lines
: > started
until [ -e ready ]; do sleep 0.05; done
dd if=lines bs=1M status=none >&2 || exit 3
echo lasted
END
"$PROGRAM" sh --from 1 --to 2 --seeds 1 --jobs 2 --time-limit 20s > out 2> err || true
diff - out <<'END'
buffer  lasted  starved  crashed  timed out  unreadable  aborted  first failure
     1       0        1        0          0           0        0  seed 1: starved
     2       1        0        0          0           0        0

Recommended buffer size: 2
END
cmp lines err

# Runs that don't overlap stay in order, and each one's pipe is closed when it's over.
echo 'seq -f "$1 %g" 20000 >&2; echo lasted' > 1
(ulimit -n 64; "$PROGRAM" sh --from 1 --to 1 --seeds 100 --jobs 1 --time-limit 20s > out 2> err)
for seed in $(seq 100); do seq -f "$seed %g" 20000; done | cmp - err

# Runs that do overlap each stay in order, and a line that's written at once isn't split.
echo 'for n in $(seq 3000); do printf "%s %s %0999d\n" $1 $n 0; done >&2; echo lasted' > 1
"$PROGRAM" sh --from 1 --to 1 --seeds 8 --jobs 8 --time-limit 60s > out 2> err
awk '$2 != ++count[$1] || length($3) != 999 { exit 1 } END { if (NR != 24000) exit 1 }' err

# So do runs that enlarge their pipes, and end with much still in them.
need_python
cat > roomy.py <<'END'
import fcntl, os, sys

F_SETPIPE_SZ = 1031
fcntl.fcntl(2, F_SETPIPE_SZ, 1 << 20)
os.write(1, b"lasted")
os.write(2, sys.argv[2].encode() * 1_000_000)
os._exit(0)
END
"$PROGRAM" python3 --arg roomy.py --from 1 --to 1 --seeds 9 --jobs 1 --time-limit 20s > out 2> err
[ "$(tr -s 1-9 < err)" = 123456789 ] && [ "$(wc -c < err)" -eq 9000000 ] || { wc -c err; exit 1; }
