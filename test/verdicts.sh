#!/bin/sh
# Checks how real runs are judged when it's a close call. The simulator is sh, so each size is a
# script.
set -eu
. "$(dirname "$0")/common.sh"

# A verdict may end with CR LF or nothing, but it needs lower case and a clean exit. No step lands
# on 14.
printf '%s\n' 'printf "starved\r\n"' > 0
echo 'echo Lasted' > 4
echo 'echo lasted; kill -KILL $$' > 8
echo 'printf lasted' > 12
echo 'echo starved' > 14
expect_sweep 0 sh --from 0 --to 14 --step 4 --seeds 1 --time-limit 5s <<'END'
buffer  lasted  starved  crashed  timed out  unreadable  aborted  first failure
     0       0        1        0          0           0        0  seed 1: starved
     4       0        0        0          0           1        0  seed 1: unreadable
     8       0        0        1          0           0        0  seed 1: killed by signal 9
    12       1        0        0          0           0        0

Recommended buffer size: 12
END

# Size 1 crashes at once, but leaves a process past the limit. At size 2 the lower seed fails later,
# and at size 3 a helper gives the verdict in time.
echo 'sleep 20 > /dev/null & exit 3' > 1
echo 'if [ $1 = 1 ]; then sleep 0.5; echo starved; else exit 4; fi' > 2
echo '{ sleep 0.3; echo lasted; } &' > 3
expect_sweep 0 sh --from 1 --to 3 --seeds 2 -j 6 --time-limit 3s <<'END'
buffer  lasted  starved  crashed  timed out  unreadable  aborted  first failure
     1       0        0        0          2           0        0  seed 1: timed out
     2       0        1        1          0           0        0  seed 1: starved
     3       2        0        0          0           0        0

Recommended buffer size: 3
END

# A run that can't be started says nothing about its size, and no other is tried.
expect_sweep 2 ./missing --from 5 --to 9 --seeds 2 -j 1 --time-limit 5s <<'END'
buffer  lasted  starved  crashed  timed out  unreadable  aborted  first failure
     5       0        0        0          0           0        1  seed 1: aborted
END
expect_text err started
