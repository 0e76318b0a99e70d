# Unattended Buffer Sweep

Sizes the parts buffer in front of a work cell that runs through the night without an operator. It
runs a cell simulator for each buffer size and seed, a few runs at a time, and recommends the
smallest size for which every seed lasted the shift.

## Running it
`stet release` builds the sweep as out/main, and a cell simulator as out/cell.

    $ out/main out/cell --from 20 --to 60 --step 10 --seeds 20 --time-limit 5s --jobs 4
    buffer  lasted  starved  crashed  timed out  unreadable  aborted  first failure
        20       8       12        0          0           0        0  seed 1: starved
        30      14        6        0          0           0        0  seed 1: starved
        40      19        1        0          0           0        0  seed 13: starved
        50      20        0        0          0           0        0
        60      20        0        0          0           0        0

    Recommended buffer size: 50

`--step` is 1 and `--jobs` is 4 unless you give them. Every size gets the seeds 1 to `--seeds`, and
the time limit is for each run. Ctrl-C prints the table so far, with the runs that it killed as
aborted.

The exit code is 0 if a size is recommended, 1 if none qualifies, 2 for a bad option or a simulator
that can't be started, and 3 if the report couldn't be written.

## The simulator
Any program will do that's run as `SIMULATOR BUFFER SEED`, prints just the line `lasted` or
`starved`, and exits with 0. Anything else is a failure. It can write what it likes to standard
error, which is passed through. To look into a failure, run it by hand:

    $ out/cell 40 13
    starved

out/cell models an 8-hour shift that starts with a full buffer. The cell takes a part every 60
seconds. The feeder adds one every 50 seconds, but jams about once an hour, for 1 to 15 minutes.
Those figures are made up, and are at the top of src/cell/shift.stet.

## What's proved
- For any table of outcomes, the size that's selected is the smallest for which every seed passed,
  and none is selected only if there's no such size. A missing seed isn't a pass.
- A run is judged a pass exactly when it exited with 0 within its time limit, left no process behind,
  and printed just the line `lasted`. Gathering those facts is only tested.
- The runs that have been launched and aren't yet in the table never number more than the limit.
- The table has as many entries as runs were launched, even after Ctrl-C. No run is in it twice, and
  no entry is ever changed.
- A sweep that finishes has an entry for every seed at every size in the range, and no others.

The compiler also refuses any code that drops a run's ticket without recording an outcome. That the
ticket belongs to a run in progress is checked on every call.

## What's only tested
- Handling the processes: passing each its size and seed, timing it, matching its output to its run,
  killing it and all that it started, and recording it only once it's gone.
- Reading the options, printing the table and the recommendation, and the exit codes.
- The cell simulator.
