# Unattended Buffer Sweep

Sizes the parts buffer in front of a work cell that runs through the night without an operator. It
runs a cell simulator for each buffer size and seed, a few runs at a time, and recommends the
smallest size for which every seed lasted the shift.

## Running it
`stet release` builds the sweep as out/main, and a cell simulator as out/cell.

    $ out/main out/cell --from 20 --to 60 --step 10 --seeds 20 --time-limit 5s --jobs 4
    buffer  lasted  starved  crashed  timed out  unreadable  aborted  first failure
        20       8       12        0          0           0        0  seed 1: starved
        30      14        6        0          0           0        0  seed 1: starved
        40      19        1        0          0           0        0  seed 13: starved
        50      20        0        0          0           0        0
        60      20        0        0          0           0        0

    Recommended buffer size: 50

`--step` is 1 and `--jobs` is 4 unless you give them. Every size gets the seeds 1 to `--seeds`, and
the time limit is for each run. Ctrl-C prints the table so far, with the runs that it killed as
aborted.

The exit code is 0 if a size is recommended, 1 if none qualifies, 2 for a bad option, a refused
record or a sweep that had to halt, as when the simulator can't be started, and 3 if the report
couldn't be written.

### The simulator's own arguments
Each `--arg WORD` gives the simulator one argument, ahead of the size and seed, in the order given.

    $ out/main python3 --arg cell.py --arg=--hours --arg 10 \
        --from 20 --to 60 --step 10 --seeds 20 --time-limit 5s

For size 40 and seed 13, that runs `python3 cell.py --hours 10 40 13`. A word is passed as it is. It
may be empty, and spaces, quotes, `*` and `$` mean nothing to the sweep. Join one that looks like an
option on with `=`, even `--arg=--help`. A simulator that rejects its arguments and exits with 2 has
crashed, like any other.

### Suspending it
Ctrl-Z or SIGSTOP suspends the sweep, but not the runs in progress or their clocks, though one that
writes a lot has to wait for it. Nobody can tell afterwards when such a run ended, or whether the
wait made it fail. So if one would count as timed out, crashed or unreadable, it's aborted instead,
and the sweep halts: it prints the table so far, recommends nothing and exits with 2. A verdict that
came in time stands, and earlier and later runs are judged as usual.

## Keeping your runs
With `--record FILE`, each run adds a line to FILE as soon as it's judged or aborted, and later
sweeps reuse those runs. So you can add seeds, take a finer step, or carry on after Ctrl-C.

    $ out/main out/cell --from 40 --to 50 --step 10 --seeds 20 --time-limit 5s --record runs.csv
    ...
    $ out/main out/cell --from 40 --to 50 --step 10 --seeds 10 --time-limit 5s --record runs.csv
    buffer  lasted  starved  crashed  timed out  unreadable  aborted  first failure
        40      10        0        0          0           0        0
        50      10        0        0          0           0        0

    Reused 20 of 20 runs.
    Warning: size 40 starved with seed 13 in an earlier sweep.
    Recommended buffer size: 40

A missing or empty FILE starts a new record, which a spreadsheet can read. Times are rounded up.

    # Buffer sweep record for simulator 2e9b010d...
    buffer,seed,outcome,milliseconds
    40,13,starved,2

Only the last line for a size and seed counts. The run is reused if that says `lasted` or `starved`,
with a time within this sweep's limit. Any other is launched again. Sizes and seeds that you didn't
ask for stay out of the table, but you're warned if the recommended size starved with a higher seed.
A halted sweep's table has all of its reused runs.

You may delete runs' lines by hand between sweeps, and CR LF is accepted. A last run's line with no
line end was cut off, and is dropped.

### The same simulator
A record belongs to the contents of the simulator's file, and of each file named by
`--depends-on PATH`, in the order given. Repeat that option for each model or script that the
simulator reads. Names and dates don't matter. **No other change is noticed,** such as one to a
library, an interpreter, an environment variable or a file that you didn't name. Start a new record
after one of those.

A record also belongs to the `--arg` words, exactly and in order, so keep one for each question that
you ask.

### Files that words name
A word may name a script or a log, and the sweep doesn't guess which. With `--record`, it's refused
if a whole word names an ordinary file, or a link to one, that isn't the simulator and isn't named
by one of these, however the path is spelled:
- `--depends-on PATH`, if the simulator reads it, as with `python3 --arg cell.py`.
- `--ignore PATH`, if a change to it doesn't matter. This can be repeated, and PATH needn't exist.
  It's no part of what a record belongs to, so you can add it later and carry on. A file that's
  named by both is depended on.

Words are checked once, before any run. **No other file is noticed,** such as the one in
`--model=a.txt`, one inside a folder that a word names, or one that a script imports.

### Trouble
A sweep is refused before any run, and FILE is left as it was, if:
- the simulator, its words or what it depends on has changed
- a word names a file that you haven't accounted for
- another sweep is using the record
- FILE isn't a record, or has a bad line, which the reason names
- one of these files can't be read, or FILE can't be written

If a write fails later, or the simulator or what it depends on changes during the sweep, it halts
and says why.

## The simulator
Any program will do that's run as `SIMULATOR WORD... BUFFER SEED`, prints just the line `lasted` or
`starved`, and exits with 0. Anything else is a failure. It can write what it likes to standard
error. Any processes that it starts have to end within the time limit too.
To look into a failure, run it by hand:

    $ out/cell 40 13
    starved

out/cell models an 8-hour shift that starts with a full buffer. The cell takes a part every 60
seconds. The feeder adds one every 50 seconds, but jams about once an hour, for 1 to 15 minutes.
Those figures are made up, and are at the top of src/cell/shift.stet.

### The terminal
Runs are in the background, so the terminal stops one that asks for a password. It's then aborted,
and the sweep halts and says why. That's so whichever of the run's processes asks.

### Its standard error
Each run's standard error is a pipe of its own, so what it does to that can't upset another run. The
sweep passes on what's written there as it comes, unchanged. What each run writes stays in order, as
do runs that don't overlap. If the sweep's own is slow, paused or closed, that makes no difference
to any run, the table, the recommendation or the exit code.
- While it's slow or paused, the runs go on. At least 4 MB of what's waiting is kept, and at most
  8 MB. The rest is dropped, and a line in its place says so. Nothing is dropped on the way to an
  ordinary file.
- Once the runs are over, the sweep waits to pass on what it kept, so that the table comes last.
  After Ctrl-C, SIGTERM or SIGHUP it waits for half a second at most, and drops the rest.
- Once it's closed, what's written there is dropped.

## Limits
- A start takes a millisecond or two. If the sweep is suspended just then, for over 30 seconds, that
  run is aborted and the sweep halts as "suspended", even if the time limit is longer.
- SIGSTOP to the whole job can also catch a start so that the job's SIGCONT misses it. A second
  thread then resumes it within a tenth of a second. That needs Linux's /proc, and without it or the
  thread, the sweep can hang. Ctrl-Z is safe either way.
- A password prompt from a process that the simulator started is only noticed on Linux. The sweep
  looks ten times a second, or less often if there are hundreds of processes, and just before the
  time limit. A run that gives up on its prompt between two looks is judged as usual.
- Inside `$(…)` in an interactive shell, the terminal stops nothing. A prompt there fails at once,
  and the run is judged by what it does next.
- Each run in progress takes about six file descriptors. A `--jobs` that needs more than the hard
  limit on open files halts the sweep.
- A write to standard error blocks if it goes to a file on a stalled disk, and may if it goes to
  another user's terminal, as after `su`. The sweep and any run that writes are held up meanwhile,
  so a stall as long as the time limit can time a run out.
- The same goes for the record, since the sweep waits for its lines to reach the disk. It also waits
  while it reads the simulator's files again, which it does if one is touched during the sweep.
- Touching the simulator, or what it depends on, doesn't halt a recorded sweep. A change that's made
  and undone again, with no run ending in between, looks just like a touch. A run that read the
  changed file in that time is recorded, and can be reused.

## What's proved
**The answer**
- For any table of outcomes, the size that's selected is the smallest for which every seed passed,
  and none is selected only if there's no such size. A missing seed isn't a pass.
- Unless the options or the record are refused, there's one sweep and one report, for those options.
- If a finished sweep's report can be written, its last line names the selected size, or says
  "none". The exit code is 0 or 1 to match, unless a signal ends the sweep.
- A recommended size is in the range. For each seed at that size, either the record has it as
  `lasted` within the time limit, or its process exited with 0, left no process that had to be
  killed, and printed just the line `lasted`.
- A halted sweep prints nothing but its table on standard output, so it recommends nothing.

**The table**
- A run is judged a pass exactly when it exited with 0 within its time limit, left no process
  that had to be killed, and printed just the line `lasted`. Measuring its time is only tested.
- A run has crashed only if it exited with a code other than 0, or was killed by a signal. It's
  unreadable only if it exited with 0 or printed too much.
- A run has timed out only if it was killed at its limit, or the sweep saw it end after that. If
  the sweep is held up, a run that was really in time can look late (see Limits).
- A run that's known to have been in progress during a suspension keeps a verdict that came in time,
  and is otherwise aborted. Knowing which runs those are is only tested.
- A launched run is judged by its own exit and its own output, or else is aborted. A sweep that
  finishes has none aborted.
- Each run that was launched or reused is counted in the table exactly once, even after Ctrl-C, and
  no other run is. Its outcome is never changed.
- A sweep that finishes has an outcome for each size and seed that you asked for, and no other.
- A sweep halts only if it's interrupted or was suspended, a run can't be started or is found to be
  stopped by the terminal, *strays* (processes that outlive their runs) take every slot or can't be
  counted, the record can't be written, or a recorded simulator is found to have changed. A crash, a
  timeout or unreadable output never halts it, unless it has been suspended.

**The record**

These are about a record that the sweep has open. That `--record` opens the file that you named, and
keeps it open to the end, is only tested.
- A run is reused only if it was asked for, and its last line says `lasted` or `starved` within the
  time limit. It then has that verdict, and isn't launched. Reading the lines is only tested.
- A record is accepted only if its first line has the hash of the simulator and words that the runs
  get. That the hash changes with the simulator's contents, its words and its `--depends-on` files
  is only tested.
- A record is opened only after those words have been checked, and none was found to name a file
  that isn't accounted for. Finding such a word is only tested.
- If a record is refused, nothing is started and there's no report.
- Until a write fails, each launched run adds one line, with its own size, seed and outcome, before
  it goes in the table. If a write fails, the sweep halts.
- A line says `aborted` unless the simulator was checked after that run had ended, and no change was
  found. Noticing a change is only tested.

**The processes**
- A run starts only while the runs in progress and the strays number fewer than `--jobs`. The strays
  are counted again after any run has ended. Finding them is only tested.
- A run's command is the simulator that was named, the `--arg` words as they were read, unchanged
  and in order, and then that run's own size and seed. The only exception is a command that Stet
  rejects, which starts nothing. That it rejects none that you can type is only tested.
- Each run is given the time limit that you asked for, and so are the processes that it starts.
- A run goes in the table only after it has ended, or after the sweep has stopped all of its runs.

**Standard error**
- A run gets no input, and its standard error is a new pipe, never the sweep's own or another run's.
  That each pipe is always read, and the order of what's passed on, are only tested.
- The sweep's own code writes no messages while it times the runs. Stet itself may write one, which
  begins with `Exec:`.
- What's waiting to be passed on is held in order, and takes at most 8 MB, apart from notices. None
  is dropped for lack of room unless 4 MB has been kept, and then a notice follows it. Passing it on
  is only tested.

Each run also needs a *ticket* to start, and the compiler refuses any code that drops a ticket
without recording an outcome.

## Where the proofs stop
- They take the word of Stet's `exec` and `children` libraries for what a process printed, how it
  ended, whether the terminal stopped it, and that once a run has ended, all that it started is gone
  or is a stray.
- They don't show that a sweep ends. One that's still stuck about 15 seconds after Ctrl-C, SIGTERM
  or SIGHUP ends with no table.
- They don't show that it never panics. These are checked at run time, and would end it with no
  table: that no run has two tickets or two processes at once, that a free slot has a ticket, that
  the record is handed to the sweep once, and that all that `children` reports is the standard
  output or the end of a run in progress.

## What's only tested
- What a real simulator gets: its words, byte for byte, its size and seed, the sweep's folder and
  environment, and no input.
- Timing a run, killing it at its limit, and that all that it started is gone before the next run
  takes its slot. Also that a free slot is refilled at once, and the wait for strays.
- Noticing that the terminal has stopped any of a run's processes.
- Noticing a suspension, and that one in which every run gives a verdict in time changes nothing.
- That the sweep carries on when it's resumed, whenever it was suspended.
- That a slow, paused or closed standard error changes no report, what reaches it, and when.
- Which signals halt the sweep, and that it then ends by that signal.
- The record's text, the time in each line, and that every run that can be reused is.
- That a record can be carried on from after a kill, a power cut or a failing disk, that two sweeps
  can't share one, and that one that's refused is left as it was.
- The count of reused runs, and the warning about an earlier sweep.
- Which column counts each outcome.
- Turning the rows into text, their order, the first failure, and the warning about a larger size.
- Reading the options, their defaults, and the exit code for a bad one.
- The cell simulator.
