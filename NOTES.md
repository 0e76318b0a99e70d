# Notes

## Open questions
- **Should a start that's cut off by a long suspension be tried again?** A start takes a millisecond
  or two. If the sweep is suspended just then, for over 30 seconds, Stet gives up on that start and
  kills it. The run may have begun, so it's aborted and the sweep halts as "suspended", even if the
  time limit is longer and the suspension should have changed nothing.
- **What should happen if a write to standard error can't help blocking?** A write to a file blocks
  while its disk is stalled, and nothing may be dropped on the way there. A write to another user's
  terminal, as after `su`, may block too, since Stet can't reopen it. The sweep and any run that
  writes are held up meanwhile, so a stall as long as the time limit can still time a run out. It
  could instead be treated as a suspension.

## Rules that must always hold
1. A run that crashes, exceeds its time limit or prints an unreadable result is never a pass,
   whether or not the sweep was suspended.
2. I'm never told to use a size unless every seed passed at that size.
3. I'm told the smallest size that held up, and "none" only if no size did.
4. No more simulations run at once than I allowed.
5. Every run that was launched is in the table exactly once.
6. A finished sweep has tried every seed at every size that I asked for, and nothing else.
7. Suspending the sweep, or pausing or closing its standard error, never gets me a larger size, or
   "none", in place of the right one.

## Other rules
- A run that leaves a process running past its limit has timed out, even if the simulator itself
  exited or crashed at once. It keeps its slot until then.
- A size is recommended even if a larger one failed. The report warns of the larger size.
- A sweep that was cut short recommends nothing.
- A run that can't be started halts the sweep, and the runs in progress are killed. They're all in
  the table as aborted. So a `--jobs` that's more than the machine allows can't rule out good sizes.
- So does a run that the terminal stops, as it does one that asks for a password.
- The sweep knows that it was suspended by the SIGCONT that resumes it. So any SIGCONT counts as a
  suspension, and a freeze that sends none, such as `docker pause`, doesn't.
- SIGTERM and SIGHUP act as Ctrl-C does. After printing its table, the sweep ends by that signal.
  Under nohup, SIGHUP is ignored. Any other fatal signal, such as Ctrl-\, ends it with no table.
- A signal that comes once the runs are over, while the sweep waits for standard error, doesn't cut
  the sweep short. It prints its whole report, and then ends by that signal.
- A halted sweep gives its reason after the table, and a paused standard error can hold that up.
  After a signal, it's for a few seconds at most.
- A standard error that refuses a write, as a full disk does, counts as closed.
- Under `stty tostop`, a sweep in the background is suspended when it passes on what a run wrote.
- A run that times out is killed at once, with every process that it started.
- A *stray* is a process that outlives its run, because it can't be killed or because Stet's watcher
  of that run was killed. The sweep leaves it alone, and it takes up a slot until it's gone. If
  strays hold every slot for 10 seconds while runs are waiting, the sweep halts.
- Any other process that the sweep adopts, as it may when it's a container's first process, counts
  as a stray too. Children that it had from the start don't. Strays can only be seen on Linux.
- A verdict is in lower case with no spaces, and may end with LF, CR LF or nothing.
- A simulator gets the sweep's folder and environment, and no input. A name without a slash is
  looked up in PATH. Stet holds back its own variables, whose names begin with `STET_`.
- Sizes start at 0 or more. `--to` is swept only if a step lands on it.
- A size's "first failure" is the one with the lowest seed.
