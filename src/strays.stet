// Counts the processes that have outlived their runs. Stet reports a run as ended if it gives up on
// killing it, or if the process that watches it is killed. The sweep then adopts what's left.
import exec { Exec }
import tasks

// It never kills them, since it can't be sure whose they are. Nor does it reap them, so no process
// ID is used twice.
pub type Strays {
  // The children that the sweep had from the start, such as the tee in `2> >(tee log)`. This is
  // none on a system that can't adopt.
  inherited: Set<Int>?,
}

const check_interval = 50ms

// Call this before the first run starts.
pub fn Strays.watch() -> Strays {
  match Exec.adopt_orphans() {
    :done => Strays { inherited: Set.of(running_orphans()) }
    :failed(:unsupported) => Strays { inherited: none }
    :failed(cause) => fail cause
  }
}

pub fn Strays.count(self) -> Size {
  inherited = @inherited else return 0
  running_orphans().count(pid => not inherited.has(pid))
}

// Returns early if the task is canceled.
pub fn Strays.wait_for_fewer_than(self, limit: Int, patience: Duration) {
  claim if fails { Strays.count failed _ }

  deadline = Clock.monotonic() + patience
  while @count() >= limit and Clock.monotonic() < deadline {
    if tasks.sleep(check_interval) is not :woke { return }
  }
}

// One that exits while they're being listed may leave children that the list has missed.
fn running_orphans() -> List<Int> {
  loop {
    exited_before = exited_count()
    running = match Exec.adopted() {
      :ok(pids) => pids
      :failed(cause) => fail cause
    }

    if exited_count() == exited_before { return running }
  }
}

fn exited_count() -> Size {
  match Exec.unreaped() {
    :ok(pids) => pids.size
    :failed(cause) => fail cause
  }
}
