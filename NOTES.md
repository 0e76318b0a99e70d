# Notes

## Rules that must always hold
1. A run that crashes, exceeds its time limit or prints an unreadable result is never a pass,
   whether or not the sweep was suspended.
2. I'm told to use the smallest size at which every seed passed, and never any other. I'm told
   "none" only if there's no such size.
3. No more simulations run at once than I allowed.
4. Every run that was launched or reused is in the table exactly once. In a finished sweep, that's
   every seed at every size that I asked for, and nothing else.
5. Suspending the sweep, or pausing or closing its standard error, never gets me a larger size, or
   "none", in place of the right one.
6. What a run does to its standard error changes no other run's outcome.
7. Every run gets exactly my words, unchanged and in order, followed by its own size and seed.
8. A run is reused only if this same simulator, with the same words, gave that verdict for that size
   and seed, within this sweep's time limit.
9. However a sweep ends, even by SIGKILL, I can carry on from its record, and lose only the runs
   that were in progress.
10. No recorded sweep starts with a word that names a file that I haven't accounted for.

## Other rules

### The options and the report
- Sizes start at 0 or more. `--to` is swept only if a step lands on it.
- A negative number or a lone `-` doesn't look like an option, so `--arg -3` needs no `=`.
- A size's "first failure" is the one with the lowest seed.
- A size is recommended even if a larger one failed. The report warns of the larger size, ahead of
  any warning about an earlier sweep.

### The runs
- A simulator's name is looked up in PATH if it has no slash. Of the sweep's environment, Stet holds
  back its own variables, whose names begin with `STET_`.
- A verdict is in lower case with no spaces, and may end with LF, CR LF or nothing.
- A run that has any process left at its limit has timed out, even if the simulator itself exited or
  crashed long before. It keeps its slot until then, and all that it started is then killed at once.
- A run that can't be started halts the sweep, and it and the runs in progress are aborted. So a
  `--jobs` that's too large for the runs to start rules out no size. One that only slows them down
  can, since they may time out.
- A process becomes a stray if it can't be killed, or if Stet's watcher of its run was killed. The
  sweep leaves it alone. If strays hold every slot for 10 seconds while runs are waiting, it halts.
- Any other process that the sweep adopts, as it may when it's a container's first process, counts
  as a stray too. Children that it had from the start don't. Strays can only be seen on Linux.

### Signals, the terminal and standard error
- SIGTERM and SIGHUP act as Ctrl-C does. After printing its table, the sweep ends by that signal.
  Under nohup, SIGHUP is ignored. Any other fatal signal, such as Ctrl-\, ends it with no table.
- A signal that comes once the runs are over, while the sweep waits for standard error, doesn't cut
  the sweep short. It prints its whole report, and then ends by that signal.
- The sweep knows that it was suspended by the SIGCONT that resumes it. So any SIGCONT counts as a
  suspension, and a freeze that sends none, such as `docker pause`, doesn't.
- Linux doesn't always say why a process was stopped, as under sudo. On a terminal, such a stop is
  put down to the terminal once it has been seen twice running.
- Under `stty tostop`, a sweep in the background is suspended when it passes on what a run wrote.
- A halted sweep gives its reason after the table, and a paused standard error can hold that up.
  After a signal, it's for a few seconds at most.
- What two runs write to standard error at nearly the same time may be passed on in either order.
- A standard error that refuses a write, as a full disk does, counts as closed.

### The record
- A hard link is another spelling of the same file. `--ignore` of a folder covers nothing inside it.
- If several words name files that aren't accounted for, the reason gives the first. A word in a
  folder that I can't search names no file, but one that a failing disk can't look up is refused.
- The simulator, what it depends on and the record have to be ordinary files, or links to them. A
  simulator that isn't found in PATH counts as a file that can't be read.
- The simulator and what it depends on are looked at again as each run ends. If their contents have
  changed or can't be read, that run is aborted, since its verdict may be another simulator's.
- A last line with no line end is dropped if it has at most four fields, of which the third is the
  start of an outcome and the others are digits. Any field may be empty, so `,,,`, `40,13,,` and
  `1,2,las,5` are dropped, though no run's line starts that way. Otherwise it's a bad line.
- A line that has that shape up to a zero byte was cut off by a power cut. Wherever it is, it counts
  for nothing, and isn't refused, since that would break rule 9. A blank line is a bad line.
- The two first lines have to be whole, but the second may have lost its line end. So that they
  can't be cut off, a new record replaces an empty FILE, which needs a folder that can be written.
- Lines are synced to the disk before the next run starts, so they survive a power cut too.
- A write fails if another program has moved, replaced, cut or added to the record during the sweep.
- Once a write has failed, no more lines are added. The run whose line was lost keeps its outcome in
  the table. The sweep halts even if that was its last run, and gives this reason before any other.
