#!/bin/sh
# Checks that all that a run started is gone before the next run takes its slot.
set -eu

# Each run first looks for the earlier runs' processes. Size 1 then hangs and size 2 exits. Both
# leave two that ignore SIGTERM, and one of those is in a session of its own, as a daemon would be.
cat > untidy <<'END'
#!/bin/sh
for pid in $(cat pids); do
  if kill -0 "$pid" 2> /dev/null; then echo "size $1 started beside process $pid" >> overlaps; fi
done

if [ "$1" -le 2 ]; then
  trap '' TERM
  sleep 60 > /dev/null &
  member=$!
  setsid sh -c 'echo $$ > daemon.pid; exec sleep 60' > /dev/null &
  until [ -s daemon.pid ]; do sleep 0.1; done
  echo $$ $member "$(cat daemon.pid)" >> pids
  rm daemon.pid
fi

echo lasted
if [ "$1" -eq 1 ]; then wait; fi
END
chmod +x untidy
cat > expected <<'END'
buffer  lasted  starved  crashed  timed out  unreadable  aborted  first failure
     1       0        0        0          1           0        0  seed 1: timed out
     2       0        0        0          1           0        0  seed 1: timed out
     3       1        0        0          0           0        0

Recommended buffer size: 3
END

: > pids
"$PROGRAM" ./untidy --from 1 --to 3 --seeds 1 --time-limit 4s --jobs 1 > out
[ ! -e overlaps ] || { cat overlaps; exit 1; }
[ "$(wc -w < pids)" -eq 6 ] || { echo "expected 6 processes, but got: $(cat pids)"; exit 1; }
diff expected out
