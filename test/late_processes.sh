#!/bin/sh
# Checks that a run isn't failed for a helper that ends after it, within the time limit.
set -eu

# Size 1 has a helper that tidies up, as Python's multiprocessing does. At size 2 the helper is in a
# session of its own, and at size 3 it relays the verdict, as tee does. Size 4's helper spoils it.
cat > helped <<'END'
#!/bin/sh
case $1 in
  1) { sleep 1; touch tidied-1; } > /dev/null & echo lasted ;;
  2) setsid sh -c 'sleep 1; touch tidied-2' > /dev/null & echo lasted ;;
  3) { sleep 1; echo lasted; } & ;;
  4) { sleep 1; echo starved; } & echo lasted ;;
esac
END
chmod +x helped
cat > expected <<'END'
buffer  lasted  starved  crashed  timed out  unreadable  aborted  first failure
     1       1        0        0          0           0        0
     2       1        0        0          0           0        0
     3       1        0        0          0           0        0
     4       0        0        0          0           1        0  seed 1: unreadable

Warning: a run failed at the larger size 4.
Recommended buffer size: 1
END

"$PROGRAM" ./helped --from 1 --to 4 --seeds 1 --time-limit 30s > out || { cat out; exit 1; }
diff expected out
ls tidied-1 tidied-2 > /dev/null
