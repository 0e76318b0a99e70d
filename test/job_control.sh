#!/bin/sh
# Suspends the real sweep's job thousands of times while it starts quick runs. About one time in 300
# lands just as a run is leaving the job's process group.
set -eu

command -v python3 > /dev/null || { echo "python3 isn't installed" > "$SKIP_FILE"; exit 0; }

python3 - <<'END'
import os, random, signal, subprocess, sys, time

options = "--from 480 --to 480 --seeds 100000000 --time-limit 10m".split()
sweep = subprocess.Popen(
    [os.environ["PROGRAM"], os.environ["BIN"] + "/cell"] + options,
    stdout=subprocess.PIPE, stderr=subprocess.STDOUT, text=True, preexec_fn=os.setpgrp)
try:
    time.sleep(0.5)
    for _ in range(2000):
        time.sleep(random.uniform(0.001, 0.003))
        os.killpg(sweep.pid, signal.SIGSTOP)
        time.sleep(0.001)
        os.killpg(sweep.pid, signal.SIGCONT)

    os.killpg(sweep.pid, signal.SIGTERM)
    report = sweep.communicate(timeout=30)[0]
finally:
    sweep.kill()

if not report.startswith("buffer") or "was interrupted" not in report: sys.exit(report)
END
