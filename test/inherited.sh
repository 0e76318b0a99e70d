#!/bin/sh
# Checks what a real simulator gets from the sweep, and that a sweep under nohup survives a hangup.
set -eu

mkdir tools work
cat > tools/probe <<'END'
#!/bin/sh
{
  echo "arguments: $*"
  echo "folder: $(pwd -P)"
  echo "CELL_MODEL: ${CELL_MODEL-unset}"
  echo "STET_EXAMPLE: ${STET_EXAMPLE-unset}"
  echo "input: [$(cat)]"
} > seen
echo lasted
END
chmod +x tools/probe
tools=$PWD/tools
cd work
cat > expected <<END
arguments: 12 1
folder: $(pwd -P)
CELL_MODEL: line 4
STET_EXAMPLE: unset
input: []
END

# The simulator is found by PATH. Its input has to end at once, or it would time out.
echo "not for the simulator" | PATH=$tools:$PATH CELL_MODEL="line 4" STET_EXAMPLE=1 \
  "$PROGRAM" probe --from 12 --to 12 --seeds 1 --time-limit 20s > out || { cat out; exit 1; }
diff expected seen

# The first run is still going when the hangup comes, and the second starts after it.
cat > patient <<'END'
#!/bin/sh
touch started
until [ -e hung-up ]; do sleep 0.1; done
echo lasted
END
chmod +x patient
nohup "$PROGRAM" ./patient --from 1 --to 1 --seeds 2 --time-limit 30s --jobs 1 > out &
timeout 20 sh -c 'until [ -e started ]; do sleep 0.1; done'
kill -HUP $!
touch hung-up
wait $! || { echo "the sweep exited with $?"; exit 1; }
grep -qx "Recommended buffer size: 1" out || { cat out; exit 1; }
