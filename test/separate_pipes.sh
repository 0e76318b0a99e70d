#!/bin/sh
# Checks that what a run does to its standard error is no other run's concern. The simulator is sh,
# so each size is a script.
set -eu

# Size 1 makes its own non-blocking, and size 2 then writes more than a pipe holds.
cat > 1 <<'END'
until [ -e started ]; do sleep 0.05; done
dd oflag=nonblock count=0 status=none < /dev/null >&2
: > ready
until [ -e written ]; do sleep 0.05; done
echo starved
END
cat > 2 <<'END'
trap ': > written' EXIT
seq 300000 > lines
: > started
until [ -e ready ]; do sleep 0.05; done
dd if=lines bs=1M status=none >&2 || exit 3
echo lasted
END
"$PROGRAM" sh --from 1 --to 2 --seeds 1 --jobs 2 --time-limit 20s > out 2> err || true
diff - out <<'END'
buffer  lasted  starved  crashed  timed out  unreadable  aborted  first failure
     1       0        1        0          0           0        0  seed 1: starved
     2       1        0        0          0           0        0

Recommended buffer size: 2
END
cmp lines err
