# Notes

## Open questions
None.

## Rules that must always hold
1. A run that crashes, exceeds its time limit or prints an unreadable result is never a pass,
   whether or not the sweep was suspended.
2. I'm never told to use a size unless every seed passed at that size.
3. I'm told the smallest size that held up, and "none" only if no size did.
4. No more simulations run at once than I allowed.
5. Every run that was launched or reused is in the table exactly once.
6. A finished sweep's table has every seed at every size that I asked for, and nothing else.
7. Suspending the sweep, or pausing or closing its standard error, never gets me a larger size, or
   "none", in place of the right one.
8. A run is reused only if this same simulator, with the same words, gave that verdict for that size
   and seed, within this sweep's time limit.
9. However a sweep ends, even by SIGKILL, I can carry on from its record, and lose only the runs
   that were in progress.
10. Every run gets exactly my words, unchanged and in order, followed by its own size and seed.
11. No recorded sweep starts with a word that names a file that I haven't accounted for.
12. My existing records still open, with `--ignore` if need be.
13. What a run does to its standard error changes no other run's outcome.

## Other rules
- A run that leaves a process running past its limit has timed out, even if the simulator itself
  exited or crashed at once. It keeps its slot until then.
- A size is recommended even if a larger one failed. The report warns of the larger size.
- A sweep that was cut short recommends nothing.
- A run that can't be started halts the sweep, and the runs in progress are killed. They're all in
  the table as aborted. So a `--jobs` that's more than the machine allows can't rule out good sizes.
- So does a run that the terminal stops, as it does one that asks for a password. That goes for
  any of its processes, whatever the run would have gone on to say.
- Linux doesn't always say why a process was stopped, as under sudo. On a terminal, such a stop is
  put down to the terminal once it has been seen twice running.
- The sweep knows that it was suspended by the SIGCONT that resumes it. So any SIGCONT counts as a
  suspension, and a freeze that sends none, such as `docker pause`, doesn't.
- SIGTERM and SIGHUP act as Ctrl-C does. After printing its table, the sweep ends by that signal.
  Under nohup, SIGHUP is ignored. Any other fatal signal, such as Ctrl-\, ends it with no table.
- A signal that comes once the runs are over, while the sweep waits for standard error, doesn't cut
  the sweep short. It prints its whole report, and then ends by that signal.
- A halted sweep gives its reason after the table, and a paused standard error can hold that up.
  After a signal, it's for a few seconds at most.
- What two runs write to standard error at nearly the same time may be passed on in either order.
- A standard error that refuses a write, as a full disk does, counts as closed.
- Under `stty tostop`, a sweep in the background is suspended when it passes on what a run wrote.
- A run that times out is killed at once, with every process that it started.
- A *stray* is a process that outlives its run, because it can't be killed or because Stet's watcher
  of that run was killed. The sweep leaves it alone, and it takes up a slot until it's gone. If
  strays hold every slot for 10 seconds while runs are waiting, the sweep halts.
- Any other process that the sweep adopts, as it may when it's a container's first process, counts
  as a stray too. Children that it had from the start don't. Strays can only be seen on Linux.
- A verdict is in lower case with no spaces, and may end with LF, CR LF or nothing.
- A simulator gets the sweep's folder and environment, and no input. A name without a slash is
  looked up in PATH. Stet holds back its own variables, whose names begin with `STET_`.
- A negative number or a lone `-` doesn't look like an option, so `--arg -3` needs no `=`.
- Sizes start at 0 or more. `--to` is swept only if a step lands on it.
- A size's "first failure" is the one with the lowest seed.

### The record
- A record holds the runs of one set of `--arg` words. Other words are refused, as another simulator
  is, since reusing an 8-hour shift's runs for a 10-hour one would break rule 8.
- A hard link is another spelling of the same file. `--ignore` of a folder covers nothing inside it.
- If several words name files that aren't accounted for, the reason gives the first. A word in a
  folder that I can't search names no file, but one that a failing disk can't look up is refused.
- A sweep halts if the simulator changes while it's being recorded, since a verdict from the new one
  would go in the old one's record. It and what it depends on are looked at again as each run ends.
  If their contents have changed or can't be read, that run is aborted.
- They and the record have to be ordinary files, or links to them. A simulator that isn't found in
  PATH counts as a file that can't be read. PATH's relative folders are skipped, as they are for a
  run.
- A last line with no line end is dropped only if it could be the start of a run's line. Otherwise
  it's a bad line, and so is a blank one.
- A line that starts as a run's would, and then has zero bytes, was cut off by a power cut. It
  counts for nothing, and isn't refused, since that would break rule 9.
- The two first lines have to be whole, but the second may have lost its line end. So that they
  can't be cut off, a new record replaces an empty FILE, which needs a folder that can be written.
- The warning about an earlier sweep also goes by the last line for each size and seed. It comes
  after any warning about a larger size.
- Lines are synced to the disk before the next run starts, so they survive a power cut too.
- A write fails if another program has moved, replaced, cut or added to the record during the sweep.
- Once a write has failed, no more lines are added. The run whose line was lost keeps its outcome in
  the table. The sweep halts even if that was its last run, and gives this reason before any other.
