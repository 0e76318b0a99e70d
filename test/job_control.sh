#!/bin/sh
# Suspends the real sweep thousands of times, in each way, while it starts quick runs. About one
# SIGSTOP to its job in 300 lands just as a run is leaving the job's process group.
set -eu
. "$(dirname "$0")/common.sh"

need_python

python3 - <<'END'
import os, random, subprocess, sys, time
from signal import SIGCONT, SIGSTOP, SIGTERM, SIGTSTP

def suspend(send, signal):
    time.sleep(random.uniform(0, 0.002))
    send(sweep.pid, signal)
    time.sleep(0.001)

def expect_another_run():
    size, deadline = os.path.getsize("log"), time.monotonic() + 20
    while os.path.getsize("log") == size:
        if time.monotonic() > deadline: sys.exit("the sweep didn't carry on")
        time.sleep(0.001)

def state(pid):
    return open(f"/proc/{pid}/stat").read().rsplit(")")[-1].split()[0]

def is_held_in_a_start():
    if state(sweep.pid) != "D": return False
    children = open(f"/proc/{sweep.pid}/task/{sweep.pid}/children").read().split()
    try:
        return any(state(child) == "T" and os.getpgid(int(child)) != sweep.pid for child in children)
    except OSError:
        return False

options = "--from 1 --to 1 --seeds 100000000 --time-limit 10m".split()
sweep = subprocess.Popen(
    [os.environ["PROGRAM"], "sh", "--arg=-c", "--arg", "echo >&2; echo lasted"] + options,
    stdout=subprocess.PIPE, stderr=open("log", "w"), text=True, preexec_fn=os.setpgrp)
try:
    expect_another_run()
    others = [(os.killpg, SIGTSTP), (os.kill, SIGSTOP), (os.kill, SIGTSTP)]
    for send, signal in [(os.killpg, SIGSTOP)] * 1500 + others * 200:
        suspend(send, signal)
        send(sweep.pid, SIGCONT)
        expect_another_run()

    # `kill %1` still gets a table, even if the job was suspended at that moment.
    for _ in range(2000):
        os.killpg(sweep.pid, SIGCONT)
        suspend(os.killpg, SIGSTOP)
        if is_held_in_a_start(): break

    os.killpg(sweep.pid, SIGTERM)
    os.killpg(sweep.pid, SIGCONT)
    table = sweep.communicate(timeout=30)[0].splitlines()
finally:
    sweep.kill()

# No run starved, crashed, timed out or was unreadable.
if len(table) != 2 or table[1].split()[2:6] != ["0"] * 4: sys.exit(f"the table was {table}")
if "was interrupted" not in open("log").read(): sys.exit("the sweep gave another reason")
END
