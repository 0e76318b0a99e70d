#!/bin/sh
# Gives real simulators words of their own.
set -eu
. "$(dirname "$0")/common.sh"

limit="--time-limit 20s"

cat > cell.sh <<'END'
# usage: sh cell.sh [--hours N] BUFFER SEED
hours=8
if [ "$1" = --hours ]; then hours=$2; shift 2; fi
if [ $# != 2 ]; then echo "cell.sh: bad arguments" >&2; exit 2; fi
if [ "$1" -ge $((hours * 5 + $2)) ]; then echo lasted; else echo starved; fi
END

expect_sweep 0 $limit sh --arg cell.sh --from 40 --to 60 --step 10 --seeds 2 <<'END'
buffer  lasted  starved  crashed  timed out  unreadable  aborted  first failure
    40       0        2        0          0           0        0  seed 1: starved
    50       2        0        0          0           0        0
    60       2        0        0          0           0        0

Recommended buffer size: 50
END

# The words may be anywhere, even before the simulator.
expect_sweep 0 $limit --arg cell.sh --from 50 --to 53 --arg=--hours sh --seeds 2 --arg 10 -j 1 <<'END'
buffer  lasted  starved  crashed  timed out  unreadable  aborted  first failure
    50       0        2        0          0           0        0  seed 1: starved
    51       1        1        0          0           0        0  seed 2: starved
    52       2        0        0          0           0        0
    53       2        0        0          0           0        0

Recommended buffer size: 52
END

script='if [ "$1" -gt "$2" ]; then echo lasted; else echo starved; fi'
expect_sweep 0 $limit sh --arg=-c --arg "$script" --arg cell --from 2 --to 4 --seeds 3 <<'END'
buffer  lasted  starved  crashed  timed out  unreadable  aborted  first failure
     2       1        2        0          0           0        0  seed 2: starved
     3       2        1        0          0           0        0  seed 3: starved
     4       3        0        0          0           0        0

Recommended buffer size: 4
END

# This --help is the simulator's, which rejects it.
expect_sweep 1 $limit sh --arg cell.sh --arg=--help --from 60 --to 60 --seeds 2 <<'END'
buffer  lasted  starved  crashed  timed out  unreadable  aborted  first failure
    60       0        0        2          0           0        0  seed 1: exited with code 2

Recommended buffer size: none
END
grep -q 'bad arguments' err

expect_sweep 2 $limit sh --arg cell.sh --from 40 --to 60 --seeds 2 --arg < /dev/null
grep -q -- --arg err
expect_sweep 2 $limit sh --arg cell.sh --arg --jobs=2 --from 40 --to 60 --seeds 2 < /dev/null
grep -q -- --arg err
"$PROGRAM" --help | grep -q -- '--arg WORD'

cat > words.sh <<'END'
printf '<%s>' "$@" > got
echo lasted
END

# Takes what size 7 should get before its size and seed, and then the options.
expect_words() {
  printf '%s<7><1>' "$1" > wanted
  shift
  rm -f got
  "$PROGRAM" sh --arg words.sh "$@" --from 7 --to 7 --seeds 1 --time-limit 20s > out
  cmp wanted got
}

expect_words '<two words><><*><$HOME><"x"><a=b><a=b>< ><-3>' --arg 'two words' --arg '' \
  --arg '*' --arg '$HOME' --arg '"x"' --arg a=b --arg=a=b --arg ' ' --arg=-3
expect_words '<><--><-><-3><+x><--record=x>' --arg= --arg=-- --arg - --arg -3 --arg +x \
  --arg=--record=x

# A word needn't be UTF-8, or one line.
odd=$(printf 'caf\351\n\364\217\273\277')
expect_words "<$odd>" --arg "$odd"

# These are near the most that the system allows: one long word, and many short ones.
long=$(printf '%0131000d' 0)
expect_words "<$long>" --arg "$long"
expect_words "<$long><>" --arg "$long" --arg '' --record long.csv --depends-on words.sh
expect_words "$(printf '<%s>' $(seq 50000))" $(seq -f --arg=%g 50000) --record many.csv \
  --depends-on words.sh

# Words don't make a run look in PATH's relative folders, which a record's simulator is never in.
mkdir decoy
printf '#!/bin/sh\necho starved\n' > decoy/sh
chmod +x decoy/sh
PATH=decoy:$PATH
expect_words '<x>' --arg x
