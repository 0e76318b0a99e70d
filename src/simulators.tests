import exec { FakeExec, FakeStreams, Script, Scripts }
import sockets { FakeSignals }
import system { FakeDisk }
import unix { FakeProcess }
import ./ledger { Ledger }
import ./plan { Plan }

with Exec, Scripts = FakeExec.new(), Net = FakeStreams.new(), Signals = FakeSignals.new()
with Fs, Disk, FileInfo, FileControl = FakeDisk.new(), Process = FakeProcess.new()

// Launches a run that lasts, with a limit of a minute, and doesn't look at it until after `pause`.
fn outcome_when_seen_after(pause: Duration) -> Outcome? {
  sockets.receive_signals([:cont], resumes => {
    Exec.register("cell", Script { steps: [:sleep(1s), :stdout("lasted\n")] })
    :ok(_read_end, write_end) = Exec.pipe() else panic("a fake pipe can be made")
    var book = Ledger.new(Plan { from: 1, to: 1, step: 1, seeds: 1 }, 1)
    var pool = Simulators.new(1m)
    ticket = book.issue() else panic("the plan has a run")
    simulator = Simulator { program: "cell", words: [], depends_on: [] }
    pool.launch(simulator, ticket, resumes, write_end.id())
    _ = tasks.sleep(pause)
    while not book.is_complete() {
      pool.wait()
      if pool.next_ended(resumes) is some(ended) { book.enter(take ended.ticket, ended.outcome) }
    }

    for _ in take pool.stop() { panic("the run has ended") }
    book.outcomes.get(Run { buffer: 1, seed: 1 })
  })
}

test "a run is timed from its launch until it's seen to end" {
  expect outcome_when_seen_after(1m - 10ms) == :lasted
  expect outcome_when_seen_after(1m + 10ms) == :timed_out
}

test "a suspension only matters to a run that lasts if it's seen to end late" {
  Signals.after(30s, :cont)
  expect outcome_when_seen_after(50s) == :lasted

  Signals.after(30s, :cont)
  expect outcome_when_seen_after(70s) == :aborted
}

test "a suspension that's over before the launch doesn't excuse a run" {
  Signals.scheduled.push(:cont)
  expect outcome_when_seen_after(70s) == :timed_out
}
