// Frees the sweep if SIGSTOP catches it starting a run.
//
// Stet starts a run by vfork, which holds the sweep's thread until the child execs. The child first
// leaves the job's process group. A SIGSTOP to the job can stop it just as it does, and the job's
// SIGCONT then misses it. Only another thread can send it one.
import cores
import tasks
import unix { Process, ProcessControl }
import ./processes

const check_interval = 100ms
const sweep_ended = tasks.Notify.new()

locked port Rescuers = cores.Crew<Int>
locked port Progress = EndFlag { end, has_ended }

type EndFlag { is_set: Bool = false }

fn EndFlag.end(edit self) {
  @is_set = true
  sweep_ended.wake_all()
}

fn EndFlag.has_ended(self) -> Bool { @is_set }

// Runs `body` on this thread. It does so even if the other can't be had, or couldn't see anything.
pub fn during<R: Copy + Owned>(body: concurrent fn() -> R) -> R {
  with Rescuers = cores.Crew<Int>.new(1), Progress = EndFlag {} {
    cores.with_threads(
      Rescuers,
      () => {
        if processes.status(Process.pid()) is not none { _ = Rescuers.start(Process.pid()) }
        answer = body()
        Progress.end()
        answer
      },
      sweep_pid => stand_by(sweep_pid),
    )
  }
}

// This goes on after a cancel, since `kill %1` both resumes a sweep and interrupts it.
fn stand_by(sweep_pid: Int) {
  tasks.uncanceled(forever, () => {
    while not sweep_ended.wait_until(check_interval, () => Progress.has_ended()) {
      resume_stopped_start(sweep_pid)
    }
  })
}

// Until it execs, the child has the sweep's name. Any other, such as a stray, is left alone.
fn resume_stopped_start(sweep_pid: Int) {
  own = processes.status(sweep_pid) else return
  if not own.is_held { return }

  for pid in processes.children(sweep_pid) {
    child = processes.status(pid) else continue
    if child.is_stopped and not child.has_execed and child.name == own.name {
      _ = ProcessControl.signal(pid, :cont)
    }
  }
}
