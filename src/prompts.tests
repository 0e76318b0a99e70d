import sim
import system { FakeDisk }
import tasks
import unix { FakeProcess }
import ./fake_proc { Stat }

with Fs, Disk, FileInfo, FileControl = FakeDisk.new(), Process = FakeProcess.new()

const own_terminal = 34_816

fn set_process(pid: Int, parent: Int, stop_signal: Int? = none, terminal: Int = own_terminal) {
  state = if stop_signal is none { "S" } else { "T" }
  Fs.files["/proc/{pid}/stat"] =
    Stat { pid, state, parent, terminal, stop_signal: stop_signal else 0 }.line()
  Fs.files["/proc/{parent}/task/{parent}/children"] = concat(["{pid} "])
}

// Process 10 is the watcher and 11 the simulator. Its helper is stopped after `delay`. Returns how
// long after that it's noticed, if it is before the run's limit of a minute.
fn time_to_notice(delay: Duration, stop_signal: Int, terminal: Int = own_terminal) -> Duration? {
  sim.set_max_delay(0ms)
  set_process(Process.pid(), 1)
  set_process(10, Process.pid())
  set_process(11, 10)
  set_process(12, 11)
  began = Clock.monotonic()
  var lookout = Lookout.new()
  lookout.watch(Run { buffer: 1, seed: 1 }, 11, began + 1m)
  loop {
    _ = tasks.sleep(min(lookout.time_to_next_look(), 1m))
    elapsed = Clock.monotonic() - began
    if elapsed >= 1m { return none }
    if elapsed >= delay { set_process(12, 11, stop_signal, terminal) }
    if lookout.finds_prompt() { return elapsed - delay }
  }
}

test "a prompt is noticed soon, even just before the limit" {
  (delay, signal) = (each(0s, 150ms, 1m - 30ms), each(21, 22))
  expect time_to_notice(delay, signal) is some(time) and time <= 100ms
}

test "a stop with no reason has to be seen twice" { expect time_to_notice(50ms, 0) == 150ms }

test "a stop by another signal, or on another terminal, is no prompt" {
  (signal, terminal) = each((19, own_terminal), (20, own_terminal), (21, 34_817), (0, 0))
  expect time_to_notice(0s, signal, terminal) is none
}
