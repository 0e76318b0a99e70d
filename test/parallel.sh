#!/bin/sh
# Has real simulators log when they start and end, to see how many run at once, and how often.
set -eu

cat > logged <<'END'
#!/bin/sh
echo "start $1 $2" >> log
sleep "$NAP"
echo "end $1 $2" >> log
echo lasted
END
chmod +x logged

# Sweeps the sizes 1 to $1 with $2 seeds and $3 jobs, and prints the most that ran at once.
peak_of_sweep() {
  : > log
  "$PROGRAM" ./logged --from 1 --to "$1" --seeds "$2" --jobs "$3" --time-limit 60s > out || return
  awk -v sizes="$1" -v seeds="$2" 'BEGIN {
    for (size = 1; size <= sizes; size++) for (seed = 1; seed <= seeds; seed++) print size, seed
  }' | sort > planned
  sed -n 's/^start //p' log | sort | diff planned - >&2 || return
  [ "$(awk -v seeds="$2" '$2 == seeds { rows++ } END { print rows }' out)" = "$1" ] || return
  awk '{ running += $1 == "start" ? 1 : -1; if (running > peak) peak = running } END { print peak }' log
}

# Slow runs fill every slot.
peak=$(NAP=1 peak_of_sweep 3 3 3)
[ "$peak" -eq 3 ] || { echo "expected 3 at once, but saw $peak"; exit 1; }

# Thousands of quick ones never overfill them.
peak=$(NAP=0 peak_of_sweep 40 50 8)
[ "$peak" -le 8 ] || { echo "expected at most 8 at once, but saw $peak"; exit 1; }
