# Reviews

## 2027-01-07, at 92ac778
I found four bugs, all in the release build. None is in `--arg` itself.

### Bugs
**1. A password prompt under `timeout` rules out a good size.** On a terminal, with this as ./pw:

    #!/bin/bash
    if [ "$1" = 1 ]; then printf "Password: " >&2; read -r p < /dev/tty; fi; echo lasted

    $ out/main timeout --arg 60 --arg ./pw --from 1 --to 2 --seeds 1 --time-limit 2s -j 1

- Right: the run is aborted, and the sweep halts with exit code 2. NOTES.md says so of "a run that
  the terminal stops", and that's what happens with ./pw alone, or under `env` or `nohup`.
- Seen: size 1 "timed out", and `Recommended buffer size: 2`, with exit code 0. A wrapper script
  that runs `timeout 60 ./pw "$@"` does the same.

**2. One run can crash the others through standard error.** It only has to make its own standard
error non-blocking, as Python's `asyncio` does in `connect_write_pipe`. With this as ./nb:

    #!/bin/sh -e
    if [ $1 = 1 ]; then python3 -c 'import os; os.set_blocking(2, False)'; sleep 1; echo starved
    else sleep 0.3; seq 500000 >&2; echo lasted; fi

    $ out/main ./nb --from 1 --to 3 --seeds 1 --time-limit 5s -j 4 2> log

- Right: 2, which `-j 1` gave 5 times of 5. README.md says that a simulator "can write what it likes
  to standard error", and sizes 2 and 3 do nothing else.
- Seen: "none" 3 times of 5, and with `-j 2`, size 3 once in 5. The runs that write count as
  crashed, after `seq: write error: Resource temporarily unavailable`. A simulator that really uses
  `asyncio` gave such answers too.

**3. SIGSTOP to the sweep's job can hang it for good.** Start this in a process group of its own, as
a shell does. Send the group SIGSTOP, as `kill -STOP %1` does, and SIGCONT 5 ms later.

    $ out/main out/cell --from 20 --to 60 --seeds 100000 --time-limit 5s

- Right: it carries on. README.md names SIGSTOP, and says that a suspension that leaves every run
  within its limit changes nothing. Its limit about a start is for a suspension of over 30 seconds.
- Seen: 22 of 4,263 such suspensions hung the sweep, with one child left stopped. One was still hung
  after 8 minutes, with no message. SIGINT or SIGTERM then ends it after 16 seconds, **with no
  table**, and "stopped: the grace period after a signal ran out".
- It never hung in 7,519 tries with Ctrl-Z's signal, or 3,775 with SIGSTOP to the sweep alone. The
  build from before `--arg` hangs too.

**4. A change made through a memory map isn't noticed, and its runs are reused.** The file w holds
`starved`, and the simulator ./rw sleeps for 0.3 s and then prints w without its spaces.

    f = open('w', 'r+b'); m = mmap.mmap(f.fileno(), 0); m[:] = b'starved'; time.sleep(.1)
    sweep = subprocess.Popen('out/main ./rw --from 1 --to 3 --seeds 1 -j 1 --time-limit 5s'
                             ' --record w.csv --depends-on w'.split())
    time.sleep(.45); m[:] = b'lasted '; sweep.wait(); m[:] = b'starved'

- Right: the sweep halts as "changed" when size 2's run ends, since w's contents differ then
  (NOTES.md, The record). README.md's limit is only for a change that's undone before a run ends.
- Seen: it finishes and recommends 2. The same sweep again says `Reused 3 of 3 runs.` and recommends
  2, though every size starves with w as it is. That breaks rule 8. It needs a program that had
  already written to its map before the sweep, and keeps it open.

### For the owner to decide
These gaps are known, but each gave a wrong size or "none" when I tried it.
- **An edit to the script in `python3 --arg cell.py --record …`.** I changed cell.py to print
  `starved`, and got `Reused 4 of 4 runs.` and size 1, with no warning. README.md says to add
  `--depends-on`, but this is the ticket's own way of running a simulator, and the size is too
  small. It's an open question in NOTES.md.
- **A change that's undone while a run is going.** The run read the changed file and `lasted`, and
  the next sweep reused it, though the file as it is starves.
- **Touching a large `--depends-on` file.** With a 4 GB file and a limit of 2 s, a run that takes
  0.6 s was "timed out" at 4,168 ms, and the sweep recommended 3 in place of 2. A suspension that
  does the same harm halts the sweep.
- **A relative folder in PATH.** With `PATH=venv/bin:$PATH`, `python3` is the system's, and not the
  one that the shell runs. The only sign is one line from Stet on standard error, and only NOTES.md
  mentions the rule, under The record.

One more isn't written down: `--arg <(…)` gives each run a /dev/fd name that it can't open, so all
of them crash.

### What I tried, and found nothing
- 2,000 command lines with odd words in any order, with and without a record, and every Unicode
  character as a word. All arrived intact. Other words, or another order, are refused by a record.
- A run's environment, limits and signals, and the search of PATH, against the build before `--arg`.
- The largest sizes, steps and `--jobs`, time limits from 1 microsecond to centuries, 1,000 runs at
  once, too few file descriptors, and a record of a million sizes, which took 1 second.
- 1,200 recorded sweeps sent SIGINT, SIGTERM, SIGHUP or SIGKILL at random moments and carried on
  from, and 200 races of four sweeps for one new record.
- A record cut at every byte, with LF and CR LF, replaced while in use, reached through links, and
  named as its own simulator or `--depends-on` file.
- Closed and full standard streams, an ignored SIGCHLD, blocked signals, a run that kills its own
  process group, and the sweep as its own simulator.

I didn't try a stalled disk, a real power cut, `docker pause` or another user's terminal.
