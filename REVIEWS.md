# Reviews

## 2027-01-07, at 92ac778
I found four bugs, all in the release build. None is in `--arg` itself.

### Bugs
**1. A password prompt under `timeout` rules out a good size.** On a terminal, with this as ./pw:

    #!/bin/bash
    if [ "$1" = 1 ]; then printf "Password: " >&2; read -r p < /dev/tty; fi; echo lasted

    $ out/main timeout --arg 60 --arg ./pw --from 1 --to 2 --seeds 1 --time-limit 2s -j 1

- Right: the run is aborted, and the sweep halts with exit code 2. NOTES.md says so of "a run that
  the terminal stops", and that's what happens with ./pw alone, or under `env` or `nohup`.
- Seen: size 1 "timed out", and `Recommended buffer size: 2`, with exit code 0. A wrapper script
  that runs `timeout 60 ./pw "$@"` does the same.

**2. One run can crash the others through standard error.** It only has to make its own standard
error non-blocking, as Python's `asyncio` does in `connect_write_pipe`. With this as ./nb:

    #!/bin/sh -e
    if [ $1 = 1 ]; then python3 -c 'import os; os.set_blocking(2, False)'; sleep 1; echo starved
    else sleep 0.3; seq 500000 >&2; echo lasted; fi

    $ out/main ./nb --from 1 --to 3 --seeds 1 --time-limit 5s -j 4 2> log

- Right: 2, which `-j 1` gave 5 times of 5. README.md says that a simulator "can write what it likes
  to standard error", and sizes 2 and 3 do nothing else.
- Seen: "none" 3 times of 5, and with `-j 2`, size 3 once in 5. The runs that write count as
  crashed, after `seq: write error: Resource temporarily unavailable`. A simulator that really uses
  `asyncio` gave such answers too.

**3. SIGSTOP to the sweep's job can hang it for good.** Start this in a process group of its own, as
a shell does. Send the group SIGSTOP, as `kill -STOP %1` does, and SIGCONT 5 ms later.

    $ out/main out/cell --from 20 --to 60 --seeds 100000 --time-limit 5s

- Right: it carries on. README.md names SIGSTOP, and says that a suspension that leaves every run
  within its limit changes nothing. Its limit about a start is for a suspension of over 30 seconds.
- Seen: 22 of 4,263 such suspensions hung the sweep, with one child left stopped. One was still hung
  after 8 minutes, with no message. SIGINT or SIGTERM then ends it after 16 seconds, **with no
  table**, and "stopped: the grace period after a signal ran out".
- It never hung in 7,519 tries with Ctrl-Z's signal, or 3,775 with SIGSTOP to the sweep alone. The
  build from before `--arg` hangs too.

**4. A change made through a memory map isn't noticed, and its runs are reused.** The file w holds
`starved`, and the simulator ./rw sleeps for 0.3 s and then prints w without its spaces.

    f = open('w', 'r+b'); m = mmap.mmap(f.fileno(), 0); m[:] = b'starved'; time.sleep(.1)
    sweep = subprocess.Popen('out/main ./rw --from 1 --to 3 --seeds 1 -j 1 --time-limit 5s'
                             ' --record w.csv --depends-on w'.split())
    time.sleep(.45); m[:] = b'lasted '; sweep.wait(); m[:] = b'starved'

- Right: the sweep halts as "changed" when size 2's run ends, since w's contents differ then
  (NOTES.md, The record). README.md's limit is only for a change that's undone before a run ends.
- Seen: it finishes and recommends 2. The same sweep again says `Reused 3 of 3 runs.` and recommends
  2, though every size starves with w as it is. That breaks rule 8. It needs a program that had
  already written to its map before the sweep, and keeps it open.

### For the owner to decide
These gaps are known, but each gave a wrong size or "none" when I tried it.
- **An edit to the script in `python3 --arg cell.py --record …`.** I changed cell.py to print
  `starved`, and got `Reused 4 of 4 runs.` and size 1, with no warning. README.md says to add
  `--depends-on`, but this is the ticket's own way of running a simulator, and the size is too
  small. It's an open question in NOTES.md.
- **A change that's undone while a run is going.** The run read the changed file and `lasted`, and
  the next sweep reused it, though the file as it is starves.
- **Touching a large `--depends-on` file.** With a 4 GB file and a limit of 2 s, a run that takes
  0.6 s was "timed out" at 4,168 ms, and the sweep recommended 3 in place of 2. A suspension that
  does the same harm halts the sweep.
- **A relative folder in PATH.** With `PATH=venv/bin:$PATH`, `python3` is the system's, and not the
  one that the shell runs. The only sign is one line from Stet on standard error, and only NOTES.md
  mentions the rule, under The record.

One more isn't written down: `--arg <(…)` gives each run a /dev/fd name that it can't open, so all
of them crash.

### What I tried, and found nothing
- 2,000 command lines with odd words in any order, with and without a record, and every Unicode
  character as a word. All arrived intact. Other words, or another order, are refused by a record.
- A run's environment, limits and signals, and the search of PATH, against the build before `--arg`.
- The largest sizes, steps and `--jobs`, time limits from 1 microsecond to centuries, 1,000 runs at
  once, too few file descriptors, and a record of a million sizes, which took 1 second.
- 1,200 recorded sweeps sent SIGINT, SIGTERM, SIGHUP or SIGKILL at random moments and carried on
  from, and 200 races of four sweeps for one new record.
- A record cut at every byte, with LF and CR LF, replaced while in use, reached through links, and
  named as its own simulator or `--depends-on` file.
- Closed and full standard streams, an ignored SIGCHLD, blocked signals, a run that kills its own
  process group, and the sweep as its own simulator.

I didn't try a stalled disk, a real power cut, `docker pause` or another user's terminal.

## 2027-01-07, at f5c6a8b
The code is the same as in the review above, so I looked where that one didn't, and didn't retry its
bugs. I found one bug that gives a wrong size and two small ones, all in the release build.

### Bugs
**1. Suspending the sweep rules out a good size, if the simulator has a time limit of its own.**
With this as ./chatty, press Ctrl-Z 0.1 s after the start, and resume 3 s later:

    #!/bin/sh
    sleep 0.3; seq 100000 >&2; echo lasted

    $ out/main timeout --arg 2 --arg ./chatty \
        --from 1 --to 2 --seeds 1 -j 1 --time-limit 1m 2> log

- Right: 1, or else a halt as "suspended". Rule 7 of NOTES.md says that suspending the sweep never
  gets a larger size, and README.md that one that leaves every run within its limit changes nothing.
- Seen: size 1 "exited with code 124", and `Recommended buffer size: 2`, with exit code 0 and no
  warning. That was 5 times of 5 with Ctrl-Z's signal, and the same with SIGSTOP. A Python simulator
  that logs as much and guards itself with `signal.alarm(2)` did so too, "killed by signal 14".
- It gave 1 each time with no suspension, with no `timeout`, or with `seq 100`. README.md does say
  that a run that writes a lot has to wait for a suspended sweep, but not that this can cost a size.

**2. A report that's sent to the record's own file is lost, or spoils the record.** It takes a slip
by the user, but nothing tells them of it. Here ./ok prints `lasted`.

    $ out/main ./ok --from 1 --to 1 --seeds 1 --time-limit 5s --record r.csv > r.csv

- Right: a refusal, or exit code 3, which README.md gives for a report that couldn't be written.
- Seen: exit code 0, no message, and the report is nowhere. With `>> r.csv` on a record that has
  runs, the exit code is 0 too, and the next sweep refuses it: "line 4 isn't the line of a run".

**3. Some bad last lines are dropped, and not refused.** End a record with `,,,`, `40,13,,`,
`40,0,lasted,5` or `1,2,las,5`, with no line end, and sweep again.

- Right: it's refused and left as it was. None of these "could be the start of a run's line"
  (NOTES.md, The record).
- Seen: the line is cut from the file, and the sweep goes on. No answer was wrong.

### For the owner to decide
- **A `--jobs` that's too large does rule out good sizes.** NOTES.md says that one "that's more than
  the machine allows" can't, but that's only so if a start fails. On 4 cores, with a run that
  computes for 0.3 s and a limit of 2 s, `-j 4` gave 1 and `-j 64` gave "none", 3 times of 3.
- **A tighter time limit wipes out the warning about an earlier sweep.** Seed 2 starved in 1 s, and
  `--seeds 1` warned of it. After a sweep of both seeds with a limit of 0.5 s, in which it timed
  out, `--seeds 1` recommended that size with no warning. The `starved` line is still in the record.
  NOTES.md says that the last line decides, but the record's ticket said "starved, in any time".
- **Two more password prompts that don't halt the sweep,** like the first review's bug 1. Both gave
  2 for 1, with exit code 0. Inside `$(out/main ./pw …)` in an interactive bash, the run isn't
  stopped: its read fails, and it has "crashed". And if a helper reads the terminal after the
  simulator itself has exited, the run has "timed out".
- **A large file that's named as the record by mistake is read whole** before line 1 is refused. One
  of 4 GB took 12 seconds and 4 GB of memory.

### What I tried, and found nothing
- 3,000 sweeps against a model of the report, exit code, launches and record, with every kind of
  failure, and records that were edited by hand between sweeps.
- 4,000 sweeps suspended for longer than the limit, at random moments. None blamed a run.
- Standard error as a pipe, socket or terminal, each paused or closed, and under Ctrl-S. Stet's own
  `Exec:` line with each of those, `> file 2>&1`, a limit on file size, and a non-blocking output.
- Bad runs among good ones: floods on either stream, one that holds 4 GB, one that can't be killed,
  and ones that keep the record's disk busy. Also runs that are stopped and continued.
- Odd names for the simulator, the record and `--depends-on`, `..` after a link, and a broken
  simulator ahead of a good one in PATH. The file that was hashed was always the one that ran.
- A run's environment and limits against a direct start, 100,000 words, odd spellings of numbers and
  times, a helper that lasts 75 s, and what's left running after SIGTERM, SIGKILL and SIGUSR1.
- 200,000 runs, which took 10 minutes and 25 MB, 2,500 runs at once, and replacing out/main and
  renaming its folder during a sweep.

I didn't try a stalled disk, a real power cut, `docker pause`, or anything as a user other than
root, such as unreadable files or a limit on processes.
