// Runs a plan's simulations, a few at a time.
import exec
import system
import tasks
import ./ledger { Ledger }
import ./plan { Count, Plan, Run }
import ./selection { Table }
import ./simulators { Ended, Simulators }

pub data Limits { max_running: Count, time_limit: Duration }

// Why a sweep ended early.
pub type Halt = interrupted | not_runnable | cannot_start(system.FsError)

pub data Sweep { outcomes: Table, halt: Halt? }

// If the task is canceled, this kills the runs that are going, and records them as aborted.
pub fn run(program: Setting, plan: Plan, limits: Limits) -> Sweep {
  // The processes that have been started and not yet recorded never number more than the limit.
  claim before exec.start(_, _) {
    exec.start.calls.size - Ledger.record.calls.size < limits.max_running
  }

  // Nor do those that haven't yet been reported as ended. Each is a tree, and a tree only ends
  // once all that it started is gone.
  claim before exec.start(_, options) {
    exec.start.calls.size - simulators.exit_count() < limits.max_running
      and options.group is :tree(grace)
      and grace == 0s
  }

  // The table has as many entries as there were starts, even if the sweep was halted.
  claim result.outcomes.size == exec.start.calls.size

  // A sweep that wasn't halted has an outcome for each run of the plan, and for no other.
  claim if result.halt is none {
    every each_run: Run { result.outcomes.has(each_run) == plan.has(each_run) }
  }

  var book = Ledger.new(plan, limits.max_running), pool = Simulators.new(limits.time_limit)
  var halt: Halt? = none
  while halt is none and not book.is_complete() {
    invariant exec.start.calls.size == book.outcomes.size + book.running.size
    invariant Ledger.record.calls.size == book.outcomes.size
    invariant simulators.exit_count() == book.outcomes.size
    invariant pool.ticket_count() == book.running.size

    if book.issue() is some(ticket) {
      pool.launch(program, ticket)

      // Each start takes a moment. Polling between them keeps the earlier runs' times accurate.
      pool.poll()
    } else {
      pool.wait()
    }

    while pool.next_ended() is some(ended) {
      invariant exec.start.calls.size == book.outcomes.size + book.running.size
      invariant Ledger.record.calls.size == book.outcomes.size
      invariant simulators.exit_count() == book.outcomes.size
      invariant pool.ticket_count() == book.running.size

      halt = halt else halt_for(ended.status)
      book.record(take ended.ticket, ended.outcome)
    }

    if tasks.is_canceled() { halt = :interrupted }
  }

  spec unrecorded = pool.ticket_count()
  for at, ticket in take pool.stop() {
    invariant exec.start.calls.size == book.outcomes.size + unrecorded - at

    book.record(ticket, :aborted)
  }

  Sweep { outcomes: book.outcomes, halt }
}

// A failure to start says nothing about the buffer size. Carrying on would rule out good sizes.
fn halt_for(status: exec.ExitStatus) -> Halt? {
  match status {
    :not_runnable => :not_runnable
    :failed(cause) => :cannot_start(cause)
    :canceled => :interrupted
    :exited(_) | :killed(_) | :timed_out | :needs_terminal | :too_large => none
  }
}

pub Halt is Shown {
  fn text(self) -> LogLine {
    match self {
      :interrupted => "the sweep was interrupted"
      :not_runnable => "the simulator isn't a program that can be run"
      :cannot_start(cause) => "the simulator couldn't be started ({cause})"
    }
  }
}
