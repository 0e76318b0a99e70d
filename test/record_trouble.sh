#!/bin/sh
# Kills a real sweep, shares its record, fills its disk and changes its simulator.
set -eu
. "$(dirname "$0")/common.sh"

cat > cell <<'END'
#!/bin/sh
if [ "$2" = 3 ] && [ -e hang ]; then touch hung; sleep 60; fi
if [ "$1" = 9 ]; then echo 'cycle 55' > rates; fi
echo lasted
END
chmod +x cell
options="--from 1 --to 1 --seeds 4 --jobs 1 --time-limit 60s"

# The record is in use until the moment that its sweep is killed.
touch hang
"$PROGRAM" ./cell $options --record runs.csv > /dev/null &
sweep=$!
timeout 20 sh -c 'until [ -e hung ]; do sleep 0.1; done' || { kill -KILL $sweep; exit 1; }
rm hang
ln -s runs.csv link.csv
second_code=0
"$PROGRAM" ./cell $options --record link.csv 2> refusal || second_code=$?
kill -KILL $sweep
expect_exit 137 wait $sweep
[ $second_code = 2 ]
expect_text refusal 'in use'
expect_exit 0 "$PROGRAM" ./cell $options --record link.csv
expect_text out 'Reused 2 of 4 runs.'

# A copy is the same simulator. The one in a relative folder of PATH isn't the one that's run.
mkdir tools decoy
cp cell tools/renamed
echo '#!/bin/sh' > decoy/renamed
chmod +x decoy/renamed
expect_exit 0 env PATH="decoy:$PWD/tools:$PATH" "$PROGRAM" renamed $options --record runs.csv
expect_text out 'Reused 4 of 4 runs.'

# A pipe is refused, and not waited for.
mkfifo pipe
expect_exit 2 timeout 20 "$PROGRAM" ./cell $options --record pipe
expect_exit 2 timeout 20 "$PROGRAM" ./cell $options --record new.csv --depends-on pipe
[ ! -e new.csv ]

# A limit on the size of files stands in for a full disk.
many="--from 1 --to 1 --seeds 200 --time-limit 60s --record full.csv"
expect_exit 2 sh -c 'ulimit -f 1; exec "$@"' - "$PROGRAM" ./cell $many
expect_text err "the record couldn't be written"
kept=$(grep -c ',lasted,' full.csv)
expect_exit 0 "$PROGRAM" ./cell $many
expect_text out "Reused $kept of 200 runs."

# This run changes what it depends on, keeping its size.
echo 'cycle 60' > rates
expect_exit 2 "$PROGRAM" ./cell --from 9 --to 9 --seeds 1 --time-limit 60s --record changed.csv \
  --depends-on rates
expect_text err changed
expect_text changed.csv 9,1,aborted,
