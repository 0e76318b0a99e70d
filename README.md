# Unattended Buffer Sweep

Sizes the parts buffer in front of a work cell that runs through the night without an operator. It
runs a cell simulator for each buffer size and seed, a few runs at a time, and recommends the
smallest size for which every seed lasted the shift. A run that crashes, takes too long or prints
something unreadable counts as a failure.

## Running it
`stet release` builds the sweep as out/main, and a cell simulator as out/cell. This command tries
five sizes with 20 random seeds each, four runs at a time:

    $ out/main out/cell --from 20 --to 60 --step 10 --seeds 20 --time-limit 5s --jobs 4
    buffer  lasted  starved  crashed  timed out  unreadable  aborted  first failure
        20       8       12        0          0           0        0  seed 1: starved
        30      14        6        0          0           0        0  seed 1: starved
        40      19        1        0          0           0        0  seed 13: starved
        50      20        0        0          0           0        0
        60      20        0        0          0           0        0

    Recommended buffer size: 50

`--step` is 1 and `--jobs` is 4 unless you give them. Every size gets the seeds 1 to `--seeds`, and
the time limit is for each run. Ctrl-C prints the table so far, with the runs that it killed as
aborted.

The exit code is 0 if a size is recommended, 1 if none qualifies, 2 for a bad option, a refused
record or a sweep that had to halt, as when the simulator can't be started, and 3 if the report
couldn't be written.

### Suspending it
Ctrl-Z or SIGSTOP suspends the sweep, but not the runs in progress or their clocks, though one that
writes a lot has to wait for it. Nobody can tell afterwards when such a run ended, or whether the
wait made it fail. So if one would count as timed out, crashed or unreadable, it's aborted instead,
and the sweep halts: it prints the table so far, recommends nothing and exits with 2. A verdict that
came in time stands, and earlier and later runs are judged as usual.

## The simulator
Any program will do that's run as `SIMULATOR WORD... BUFFER SEED`, prints just the line `lasted` or
`starved`, and exits with 0. Anything else is a failure. It can write what it likes to standard
error. It gets the sweep's folder and environment, and no input. Any processes that it starts have
to end within the time limit too. One that outlives its run even so is a *stray*, and counts toward
`--jobs` until it's gone.

To look into a failure, run it by hand:

    $ out/cell 40 13
    starved

out/cell models an 8-hour shift that starts with a full buffer. The cell takes a part every 60
seconds. The feeder adds one every 50 seconds, but jams about once an hour, for 1 to 15 minutes.
Those figures are made up, and are at the top of src/cell/shift.stet.

### Its own arguments
Each `--arg WORD` gives the simulator one argument, ahead of the size and seed, in the order given.
If your own simulator is a script called cell.py, you might write:

    $ out/main python3 --arg cell.py --arg=--hours --arg 10 \
        --from 20 --to 60 --step 10 --seeds 20 --time-limit 5s

For size 40 and seed 13, that runs `python3 cell.py --hours 10 40 13`. A word is passed as it is. It
may be empty, and spaces, quotes, `*` and `$` mean nothing to the sweep. Join one that looks like an
option on with `=`, even `--arg=--help`. A simulator that rejects its arguments and exits with 2 has
crashed, like any other.

### The terminal
Runs are in the background, so the terminal stops one that asks for a password. It's then aborted,
and the sweep halts and says why. That's so whichever of the run's processes asks, and whatever
the run would have gone on to say.

### Its standard error
Each run's standard error is a pipe of its own, so what it does to that can't upset another run. The
sweep passes on what's written there as it comes, unchanged. What each run writes stays in order, as
do runs that don't overlap. If the sweep's own is slow, paused or closed, that makes no difference
to any run, the table, the recommendation or the exit code.
- While it's slow or paused, the runs go on. At least 4 MB of what's waiting is kept, and at most
  8 MB. The rest is dropped, and a line in its place says so. Nothing is dropped on the way to an
  ordinary file.
- Once the runs are over, the sweep waits to pass on what it kept, so that the table comes last.
  After Ctrl-C, SIGTERM or SIGHUP it waits for half a second at most, and drops the rest.
- Once it's closed, what's written there is dropped.

## Keeping your runs
With `--record FILE`, each run adds a line to FILE as soon as it's judged or aborted, and later
sweeps reuse those runs. So you can add seeds, take a finer step, or carry on after Ctrl-C.

    $ out/main out/cell --from 40 --to 50 --step 10 --seeds 20 --time-limit 5s --record runs.csv
    ...
    $ out/main out/cell --from 40 --to 50 --step 10 --seeds 10 --time-limit 5s --record runs.csv
    buffer  lasted  starved  crashed  timed out  unreadable  aborted  first failure
        40      10        0        0          0           0        0
        50      10        0        0          0           0        0

    Reused 20 of 20 runs.
    Warning: size 40 starved with seed 13 in an earlier sweep.
    Recommended buffer size: 40

A missing or empty FILE starts a new record, which a spreadsheet can read. Times are rounded up.

    # Buffer sweep record for simulator 2e9b010d...
    buffer,seed,outcome,milliseconds
    40,13,starved,2

Only the last line for a size and seed counts. The run is reused if that says `lasted` or `starved`,
with a time within this sweep's limit. Any other is launched again. Sizes and seeds that you didn't
ask for stay out of the table, but you're warned if the recommended size starved with a higher seed.
A halted sweep's table has all of its reused runs.

You may delete runs' lines by hand between sweeps, and CR LF is accepted. A last run's line with no
line end was cut off, and is dropped.

### The same simulator
A record belongs to the contents of the simulator's file, and of each file named by
`--depends-on PATH`, in the order given. Repeat that option for each model or script that the
simulator reads. Names and dates don't matter. **No other change is noticed,** such as one to a
library, an interpreter, an environment variable or a file that you didn't name. Start a new record
after one of those.

A record also belongs to the `--arg` words, exactly and in order, so keep one for each question that
you ask.

### Files that words name
A word may name a script or a log, and the sweep doesn't guess which. With `--record`, it's refused
if a whole word names an ordinary file, or a link to one, that isn't the simulator and isn't named
by one of these, however the path is spelled:
- `--depends-on PATH`, if the simulator reads it, as with `python3 --arg cell.py`.
- `--ignore PATH`, if a change to it doesn't matter. This can be repeated, and PATH needn't exist.
  It's no part of what a record belongs to, so you can add it later and carry on. A file that's
  named by both is depended on.

Words are checked once, before any run. **No other file is noticed,** such as the one in
`--model=a.txt`, one inside a folder that a word names, or one that a script imports.

### Trouble
A sweep is refused before any run, and FILE is left as it was, if:
- the simulator, its words or what it depends on has changed
- a word names a file that you haven't accounted for
- another sweep is using the record
- FILE isn't a record, or has a bad line, which the reason names
- one of these files can't be read, or FILE can't be written

If a write fails later, or the simulator or what it depends on changes during the sweep, it halts
and says why.

## Limits
**Good runs can be timed out.**
- A `--jobs` far above the number of cores can slow good runs past their time limit.
- The sweep waits while it reads a recorded simulator's files again, which it does if one is
  touched. So touching a very large `--depends-on` file during a sweep can time good runs out.
- So can a stalled disk that holds the record or standard error, since the sweep waits for its
  writes. Another user's terminal, as after `su`, may hold up standard error in the same way.

**Runs from a changed file can be reused.**
- A change through an open memory map may not be noticed.
- A change that's made and undone again, with no run ending in between, looks like a mere touch,
  which doesn't halt the sweep. A run that read the changed file in that time is recorded.

**A record needs some care.**
- A report that's sent to the record's own file is lost (with `>`), or spoils the record (`>>`).
- A large file that's named as the record by mistake is read whole before it's refused.
- A record is refused if its first line gains `,,,` or a byte order mark, as a spreadsheet may add
  on saving.
- A record that was begun with words, and is opened with none, is refused as "changed".
- The warning about an earlier sweep is only for the recommended size, and is lost if that seed
  later times out.

**Starting a run has its limits.**
- Relative folders in PATH are skipped, so the simulator may not be the one that your shell finds.
- A run can't open `--arg <(…)`, so give it an ordinary file.
- Each run in progress takes about six file descriptors. A `--jobs` that needs more than the hard
  limit on open files halts the sweep.
- A start takes a millisecond or two. If the sweep is suspended just then, for over 30 seconds, that
  run is aborted and the sweep halts as "suspended", even if the time limit is longer.
- SIGSTOP to the whole job can also catch a start so that the job's SIGCONT misses it. A second
  thread then resumes it within a tenth of a second. That needs Linux's /proc, and without it or the
  thread, the sweep can hang. Ctrl-Z is safe either way.

**A password prompt can be missed.**
- One from a process that the simulator started is only noticed on Linux. The sweep looks ten times
  a second, or less often if there are hundreds of processes, and just before the time limit. A run
  that gives up on its prompt between two looks is judged as usual.
- Inside `$(…)` in an interactive shell, the terminal stops nothing. A prompt there fails at once,
  and the run is judged by what it does next.

## What's proved
`stet prove` shows that these promises hold for every input.
- **The answer.** A finished sweep recommends the smallest size at which every seed passed, or
  "none" if there's no such size, and its exit code matches. A halted sweep recommends nothing.
- **Each run.** A run passes exactly when it's seen to exit with 0 in time, leaves no process to be
  killed, and prints just `lasted`. It's judged by its own exit and output, or else aborted. If it's
  known to have overlapped a suspension, it either gives a verdict in time or is aborted.
- **The table.** Each run that was launched or reused is counted exactly once, even after Ctrl-C. A
  finished sweep has just the sizes and seeds that you asked for, with none aborted. Unless it was
  suspended, a sweep is never halted by a crash, a timeout or unreadable output alone.
- **The processes.** A run starts only while the runs in progress and the strays that were found
  number fewer than `--jobs`. It's started with your simulator, your words, its own size and seed,
  your time limit and no input.
- **The record.** Of the lines that were read, a run is reused only if its last says `lasted` or
  `starved` within the time limit. If the record has another simulator's hash, or a word was found
  to name a file that isn't accounted for, nothing starts. Each launched run adds one line to an
  open record, or the sweep halts. That line says `aborted` unless a check after the run found no
  change to the simulator.
- **Standard error.** Each run has a new pipe for it. What's waiting to be passed on is held in
  order and takes at most 8 MB, apart from notices. None is dropped for lack of room below 4 MB.

The proofs take the word of Stet's libraries for what a process printed and how it ended. They don't
show that a sweep ends, or that it never fails one of its own internal checks. One that does fail,
or that's still stuck about 15 seconds after Ctrl-C, ends with no table.

## What's only tested
`stet test --scripts` tries the rest, on a simulated machine and with real processes.
- **The answer.** Tests cover reading the options, the warnings, the count of reused runs, and
  ending by a signal.
- **Each run.** They cover timing it, killing it at its limit, and noticing a suspension or a
  password prompt. They also show that the sweep carries on when it's resumed.
- **The table.** They cover its text and order, which column counts each outcome, and the first
  failure.
- **The processes.** They cover finding strays, refilling a free slot at once, that all that a run
  started is gone first, and that a real simulator gets your words, folder and environment intact.
- **The record.** They cover opening the file that you named, its text and times, finding the words
  that name files, and noticing a changed simulator. They also show that all the runs that can be
  reused are, that older records still open, that a record outlasts a kill, a power cut or a failing
  disk, that two sweeps can't share one, and that a refused one is left as it was.
- **Standard error.** They cover passing it on, and that a slow or closed one changes no report.
- **The cell simulator.** They cover its model of the shift, and the first example above.
