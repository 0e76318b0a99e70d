#!/bin/sh
# Runs real sweeps that build on their records. The simulator is sh, so each size is a script.
set -eu
. "$(dirname "$0")/common.sh"

recorded="--record runs.csv --depends-on rates.txt"

# A first sweep reuses nothing.
echo 'cycle 60' > rates.txt
echo 'echo starved' > 1
echo 'if [ $1 = 2 ]; then exit 3; fi; echo lasted' > 2
echo 'echo lasted' > 3
expect_sweep 0 sh --from 1 --to 3 --seeds 2 --time-limit 5s $recorded <<'END'
buffer  lasted  starved  crashed  timed out  unreadable  aborted  first failure
     1       0        2        0          0           0        0  seed 1: starved
     2       1        0        1          0           0        0  seed 2: exited with code 3
     3       2        0        0          0           0        0

Reused 0 of 6 runs.
Recommended buffer size: 3
END

# More seeds. A run that should have been reused exits with 9, and the crash gets another try.
echo 'if [ $1 -le 2 ]; then exit 9; fi; echo starved' > 1
echo 'if [ $1 = 1 ]; then exit 9; fi; echo lasted' > 2
echo 'if [ $1 -le 2 ]; then exit 9; fi; echo starved' > 3
expect_sweep 0 sh --from 1 --to 3 --seeds 3 --time-limit 5s $recorded <<'END'
buffer  lasted  starved  crashed  timed out  unreadable  aborted  first failure
     1       0        3        0          0           0        0  seed 1: starved
     2       3        0        0          0           0        0
     3       2        1        0          0           0        0  seed 3: starved

Reused 5 of 9 runs.
Warning: a run failed at the larger size 3.
Recommended buffer size: 2
END

# The record knows of a seed that this sweep leaves out.
echo 'exit 9' > 3
echo 'sleep 1.2; echo lasted' > 4
expect_sweep 0 sh --from 3 --to 4 --seeds 2 --time-limit 5s $recorded <<'END'
buffer  lasted  starved  crashed  timed out  unreadable  aborted  first failure
     3       2        0        0          0           0        0
     4       2        0        0          0           0        0

Reused 2 of 4 runs.
Warning: size 3 starved with seed 3 in an earlier sweep.
Recommended buffer size: 3
END

# Size 4 took longer than this sweep allows.
expect_sweep 1 sh --from 4 --to 4 --seeds 2 --time-limit 500ms $recorded <<'END'
buffer  lasted  starved  crashed  timed out  unreadable  aborted  first failure
     4       0        0        0          2           0        0  seed 1: timed out

Reused 0 of 2 runs.
Recommended buffer size: none
END

# With no record, nothing is said of reuse. This run leaves a line that was cut off.
echo 'printf 4,1,lasted,1 >> runs.csv; echo lasted' > 5
expect_sweep 0 sh --from 5 --to 5 --seeds 1 --time-limit 5s <<'END'
buffer  lasted  starved  crashed  timed out  unreadable  aborted  first failure
     5       1        0        0          0           0        0

Recommended buffer size: 5
END

# That line isn't reused.
echo 'echo starved' > 4
expect_sweep 1 sh --from 4 --to 4 --seeds 2 --time-limit 5s $recorded <<'END'
buffer  lasted  starved  crashed  timed out  unreadable  aborted  first failure
     4       0        2        0          0           0        0  seed 1: starved

Reused 0 of 2 runs.
Recommended buffer size: none
END

# The simulator depends on something else now.
echo 'cycle 55' > rates.txt
expect_sweep 2 sh --from 1 --to 3 --seeds 3 --time-limit 5s $recorded < /dev/null
grep -q changed err

# This isn't a record.
echo 'echo lasted' > 1
printf 'call the supplier' > notes.txt
expect_sweep 2 sh --from 1 --to 1 --seeds 1 --time-limit 5s --record notes.txt < /dev/null
grep -q 'line 1' err
[ "$(cat notes.txt)" = "call the supplier" ]

# In a new record, size 2 changes a file that's depended on. That it's ignored too is no excuse.
options="sh --from 1 --to 3 --seeds 1 -j 1 --time-limit 5s --record r.csv --depends-on rates.txt"
echo 'cycle 60' > rates.txt
echo 'echo starved' > 1
echo 'echo cycle 5 > rates.txt; echo lasted' > 2
echo 'echo lasted' > 3
expect_sweep 2 $options --ignore rates.txt <<'END'
buffer  lasted  starved  crashed  timed out  unreadable  aborted  first failure
     1       0        1        0          0           0        0  seed 1: starved
     2       0        0        0          0           0        1  seed 1: aborted
END
expect_text err changed

# Once the file is put back, the run from before the change is reused.
echo 'cycle 60' > rates.txt
echo 'exit 9' > 1
echo 'echo starved' > 2
expect_sweep 0 $options --ignore rates.txt <<'END'
buffer  lasted  starved  crashed  timed out  unreadable  aborted  first failure
     1       0        1        0          0           0        0  seed 1: starved
     2       0        1        0          0           0        0  seed 1: starved
     3       1        0        0          0           0        0

Reused 1 of 3 runs.
Recommended buffer size: 3
END

# That record was begun with no words.
expect_sweep 2 $options --ignore rates.txt --arg=-e < /dev/null
expect_text err --arg
