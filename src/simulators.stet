// The simulator processes that are running. Each holds its ticket until it has ended.
import children { Children }
import exec
import system
import tasks
import ./ledger { Ticket }
import ./outcome { Outcome, Output }
import ./plan { Run }

pub type Simulators { time_limit: Duration, processes: Children<Run>, running: Map<Run, Running> }

type Running { ticket: Ticket, started_at: MonotonicTime, output: Output }

pub data Ended { ticket: Ticket, outcome: Outcome, status: exec.ExitStatus }

pub fn Simulators.new(time_limit: Duration) -> Simulators {
  // A simulator isn't sent any input, so there's no need for room to queue it.
  Simulators { time_limit, processes: Children<Run>.new(0), running: Map() }
}

pub spec fn Simulators.ticket_count(self) -> Int { @running.size }

// How many processes `children` has reported as ended, or as having failed to start.
pub spec fn exit_count() -> Int {
  Children<Run>.next.calls.count(call => call.result is some(some(:exited(_, _))))
}

// If the program can't be started, `next_ended` says so.
pub fn Simulators.launch(edit self, program: Setting, take ticket: Ticket) {
  run = ticket.run
  running = Running { ticket, started_at: Clock.monotonic(), output: Output.new() }
  if @running.put(run, running) is not none { panic("a run has only one ticket") }

  // In a tree, a run hasn't ended until all that it started is gone. So a wrapper script that times
  // out can't leave its simulation running beside the next one.
  options = exec.Start { output: :pipe, error: :inherit, group: :tree(0s) }
  started = exec.start("{program} {run.buffer} {run.seed}", options)
  if not @processes.add(run, started, @time_limit) { panic("a run has only one process") }
}

// Waits until some process prints or ends, and kills any that are past the time limit.
pub fn Simulators.wait(edit self) { @processes.wait() }

// Does the same work as `wait`, but returns at once.
pub fn Simulators.poll(edit self) { tasks.limit_waits(0s, () => @processes.wait()) }

// Returns the next of the runs that `wait` or `poll` found to have ended.
pub fn Simulators.next_ended(edit self) -> Ended? {
  claim @ticket_count() == (old self).ticket_count() - if result is none { 0 } else { 1 }
  claim exit_count() == if result is none { 0 } else { 1 }

  loop {
    invariant exit_count() == 0

    match try @processes.next() {
      :output(run, chunk) => {
        edit running = @running.get(run) else panic("every process has a ticket")
        running.output.add(chunk)
      }
      :exited(run, end) => {
        running = @running.swap_remove(run) else panic("every process has a ticket")
        elapsed = Clock.monotonic() - running.started_at
        verdict = outcome.judge(end, running.output.bytes, elapsed, @time_limit)
        return Ended { ticket: take running.ticket, outcome: verdict, status: end.status }
      }
      :error(_, _) | :writable(_) => panic("only standard output is a pipe")
    }
  }
}

// Kills whatever is still running, and returns the tickets that haven't been given back.
pub fn Simulators.stop(take self) -> List<Ticket> {
  claim result.size == (old self).ticket_count()

  @processes.stop_all()
  var tickets = List<Ticket>()
  for _, running in take @running { tickets.push(take running.ticket) }
  tickets
}
