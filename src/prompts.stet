// Notices when the terminal stops one of a run's processes, as it does one that asks for a
// password. Stet only notices if that's the simulator itself.
import unix { Process, SignalKind }
import ./plan { Run }
import ./processes

// A run that's quicker than this is never looked at.
const min_interval = 100ms

// A run is killed at its limit, so the last look comes this long before.
const last_look_lead = 20ms

pub type Lookout {
  terminal: Int?,  // The sweep's own. Without one, there's nothing to look for.
  watched: Map<Run, Watched> = Map(),
}

type Watched {
  pid: Int,  // The process that the run started.
  next_look: MonotonicTime,
  last_look: MonotonicTime,
  was_unexplained: Bool = false,
}

type Stop = by_terminal | unexplained

pub fn Lookout.new() -> Lookout {
  terminal = processes.status(Process.pid())?.terminal
  Lookout { terminal: if terminal == 0 { none } else { terminal } }
}

pub fn Lookout.watch(edit self, run: Run, pid: Int, deadline: MonotonicTime) {
  if @terminal is none { return }
  last_look = deadline - last_look_lead
  next_look = min(Clock.monotonic() + min_interval, last_look)
  @watched[run] = Watched { pid, next_look, last_look }
}

pub fn Lookout.forget(edit self, run: Run) { _ = @watched.swap_remove(run) }

pub fn Lookout.time_to_next_look(self) -> Duration {
  next_look = @watched.map((_, watched) => watched.next_look).min() else return forever
  max(next_look - Clock.monotonic(), 0s)
}

// Looks at the runs that are due. It can't leave that until their limits, since a wrapper may have
// a shorter one of its own, and the run would then seem to have crashed.
pub fn Lookout.finds_prompt(edit self) -> Bool {
  terminal = @terminal else return false
  now = Clock.monotonic()
  count = @watched.size
  for _, edit watched in @watched {
    if now < watched.next_look { continue }
    began = Clock.monotonic()
    stop = find_stop(watched.pid, terminal)

    // Any stop has no reason for a moment, as it begins and as it ends.
    if stop == :by_terminal or (stop == :unexplained and watched.was_unexplained) { return true }
    watched.was_unexplained = stop == :unexplained

    // However many processes there are, looking takes about a tenth of the sweep's time at most.
    interval = max(min_interval, (Clock.monotonic() - began) * count * 10)
    watched.next_look = min(now + interval, watched.last_look)
  }

  @watched.retain((_, watched) => now < watched.last_look)
  false
}

// The simulator's parent is Stet's watcher of the run, which adopts what the run leaves. It doesn't
// reap the simulator until all of that is gone.
fn find_stop(simulator_pid: Int, terminal: Int) -> Stop? {
  watcher = (try processes.status(simulator_pid)).parent
  if processes.status(watcher)?.parent != Process.pid() { return none }

  var found: Stop? = none
  for pid in processes.descendants(watcher) {
    status = processes.status(pid) else continue
    if pid == simulator_pid or not status.is_stopped or status.terminal != terminal { continue }
    if SignalKind.of_number(status.stop_signal) is some(:ttin | :ttou) { return :by_terminal }
    if status.stop_signal == 0 { found = :unexplained }
  }

  found
}
