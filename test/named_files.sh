#!/bin/sh
# Checks that a recorded sweep is refused while a word names a real file that isn't accounted for.
set -eu
. "$(dirname "$0")/common.sh"

cat > cell.sh <<'END'
# usage: sh cell.sh LOG FOLDER BUFFER SEED
echo "$3 $4" >> "$1"
if [ "$3" -gt "$4" ]; then echo lasted; else echo starved; fi
END

# Takes the file that the reason should name, and then the sweep's arguments.
expect_refusal_of() {
  named=$1
  shift
  expect_sweep 2 "$@" < /dev/null
  expect_text err "$named"
  grep -q -- '--depends-on.*--ignore' err || { cat err; exit 1; }
}

recorded="--from 2 --to 4 --time-limit 20s --record r.csv"
options="sh --arg cell.sh --arg run.log --arg . $recorded"
expect_refusal_of cell.sh $options --seeds 2
[ ! -e r.csv ]

# The log isn't there until the first run.
expect_sweep 0 $options --seeds 2 --depends-on ./cell.sh <<'END'
buffer  lasted  starved  crashed  timed out  unreadable  aborted  first failure
     2       1        1        0          0           0        0  seed 2: starved
     3       2        0        0          0           0        0
     4       2        0        0          0           0        0

Reused 0 of 6 runs.
Recommended buffer size: 3
END

cp r.csv before.csv
expect_refusal_of run.log $options --seeds 2 --depends-on ./cell.sh
cmp before.csv r.csv

expect_sweep 0 $options --seeds 3 --depends-on cell.sh --ignore ./run.log \
  --ignore not-there.log <<'END'
buffer  lasted  starved  crashed  timed out  unreadable  aborted  first failure
     2       1        2        0          0           0        0  seed 2: starved
     3       2        1        0          0           0        0  seed 3: starved
     4       3        0        0          0           0        0

Reused 6 of 9 runs.
Recommended buffer size: 4
END

# A name needn't be UTF-8.
rm r.csv
log=$(printf 'caf\351.log')
: > "$log"
options="sh --arg cell.sh --arg $log --arg . $recorded"
expect_refusal_of caf $options --seeds 1 --depends-on cell.sh
expect_exit 0 "$PROGRAM" $options --seeds 1 --depends-on cell.sh --ignore "$PWD/$log"

# To ignore a folder isn't to ignore what's in it, and there's nothing to ignore without a record.
rm r.csv
mkdir models
echo 'echo lasted' > models/cell.sh
one_run="--from 1 --to 1 --seeds 1 --time-limit 5s"
expect_refusal_of models/cell.sh sh --arg models/cell.sh $one_run --record r.csv --ignore models
expect_sweep 2 sh $one_run --ignore run.log < /dev/null
expect_text err --record
