#!/bin/sh
# Checks that a recorded sweep is refused while a word names a real file that isn't accounted for.
set -eu

cat > cell.sh <<'END'
# usage: sh cell.sh LOG FOLDER BUFFER SEED
echo "$3 $4" >> "$1"
if [ "$3" -gt "$4" ]; then echo lasted; else echo starved; fi
END

# Sweeps with these options, and saves the report and the exit code in out.
sweep() {
  code=0
  "$PROGRAM" sh --arg cell.sh --arg "$log" --arg . --from 2 --to 4 --time-limit 20s \
    --record r.csv "$@" > out 2> err || code=$?
  echo "exit code $code" >> out
}

expect_refusal_of() {
  [ "$(cat out)" = "exit code 2" ] && grep -qF "$1" err && grep -q -- '--depends-on.*--ignore' err ||
    { cat out err; exit 1; }
}

log=run.log
sweep --seeds 2
expect_refusal_of cell.sh
[ ! -e r.csv ]

# The log isn't there until the first run.
sweep --seeds 2 --depends-on ./cell.sh
diff - out <<'END'
buffer  lasted  starved  crashed  timed out  unreadable  aborted  first failure
     2       1        1        0          0           0        0  seed 2: starved
     3       2        0        0          0           0        0
     4       2        0        0          0           0        0

Reused 0 of 6 runs.
Recommended buffer size: 3
exit code 0
END

cp r.csv before.csv
sweep --seeds 2 --depends-on ./cell.sh
expect_refusal_of run.log
cmp before.csv r.csv

sweep --seeds 3 --depends-on cell.sh --ignore ./run.log --ignore not-there.log
diff - out <<'END'
buffer  lasted  starved  crashed  timed out  unreadable  aborted  first failure
     2       1        2        0          0           0        0  seed 2: starved
     3       2        1        0          0           0        0  seed 3: starved
     4       3        0        0          0           0        0

Reused 6 of 9 runs.
Recommended buffer size: 4
exit code 0
END

# A name needn't be UTF-8.
rm r.csv
log=$(printf 'caf\351.log')
: > "$log"
sweep --seeds 1 --depends-on cell.sh
expect_refusal_of caf
sweep --seeds 1 --depends-on cell.sh --ignore "$PWD/$log"
grep -qx "exit code 0" out || { cat out err; exit 1; }
