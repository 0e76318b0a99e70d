// Runs a plan's simulations, a few at a time.
import children { Children }
import exec { Exec }
import net { Conn }
import sockets { SignalQueue }
import system
import tasks
import ./ledger { Ledger }
import ./outcome { Outcome, column_of, kept, says, was_aborted }
import ./plan { Count, Plan, Run }
import ./record { Line }
import ./recorder { Recorder }
import ./relay { Relay }
import ./selection { Table }
import ./simulators {
  Ended, Simulator, Simulators, exited_cleanly, is_judgment, printed_by, was_launched,
}
import ./strays { Strays }

pub data Limits { max_running: Count, time_limit: Duration }

// The runs that were asked for. Those that are reused go in the table without being launched.
pub type Work { pub readonly plan: Plan, pub readonly reused: Table }
  claim every each_run, entry in @reused { @plan.has(each_run) and entry is :lasted | :starved }

pub fn Work.new(plan: Plan, take reused: Table) -> Work {
  proved require every each_run, entry in reused {
    plan.has(each_run) and entry is :lasted | :starved
  }

  Work { plan, reused }
}

// Why a sweep ended early.
pub type Halt =
  | interrupted
  | not_runnable
  | cannot_start(system.FsError)
  | no_free_slot
  | needs_terminal
  | suspended
  | simulator_changed
  | cannot_record(system.FsError)

pub data Sweep { outcomes: Table, halt: Halt? }

// What the sweep does next. A launch has the pipe for its run's standard error.
type Step = launch(read_end: Conn, write_end: Conn) | wait | halt(Halt)

// How long strays may hold every slot before the sweep halts. A large process takes a while to die.
const stray_patience = 10s

spec fn are_judged(outcomes: Table, reused: Table, limit: Duration) -> Bool {
  every each_run, entry in outcomes {
    reused.has(each_run)
      or entry is :aborted
      or is_judgment(entry, each_run, kept(printed_by(each_run)), limit)
  }
}

pub spec fn keeps_reused(outcomes: Table, reused: Table) -> Bool {
  every each_run, entry in reused { outcomes.get(each_run) == entry }
}

spec fn none_aborted(outcomes: Table) -> Bool {
  every _, entry in outcomes { entry is not :aborted }
}

spec fn is_blocked(max_running: Count) -> Bool {
  Simulators.has_prompt returned true
    or relay.new_pipe failed _
    or Strays.count failed _
    or any Strays.count returned stray_count { stray_count >= max_running }
}

spec fn has_cause_to_halt(limits: Limits) -> Bool {
  is_interrupted returned true
    or simulators.any_was_aborted()
    or simulators.was_resumed returned true
    or Recorder.simulator_has_changed returned true
    or Strays.watch failed _
    or is_blocked(limits.max_running)
}

spec fn holds_launched_runs(book: Ledger, reused: Table) -> Bool {
  every each_run: Run {
    if reused.has(each_run) {
      book.outcomes.get(each_run) == reused.get(each_run) and not was_launched(each_run)
    } else {
      was_launched(each_run) == (book.outcomes.has(each_run) or book.running.has(each_run))
    }
  }
}

// The ledger and the pool agree with each other, and with what the processes have done so far.
spec fn are_in_step(book: Ledger, pool: Simulators, reused: Table, limit: Duration) -> Bool {
  entered = book.outcomes.size - reused.size
  exec.start.calls.size == entered + book.running.size
    and Ledger.enter.calls.size == entered
    and Recorder.add.calls.size == entered
    and simulators.exit_count() == entered
    and pool.ticket_count() == book.running.size
    and pool.time_limit == limit
    and (pool.suspensions > 0) == (simulators.was_resumed returned true)
    and every each_run: Run { pool.has(each_run) == book.running.has(each_run) }
    and every each_run: Run {
      book.outcomes.has(each_run) or pool.output_of(each_run) == kept(printed_by(each_run))
    }
}

// What holds between a sweep's steps, and between the entries that follow each.
spec fn is_consistent(
  book: Ledger,
  pool: Simulators,
  halt: Halt?,
  reused: Table,
  limits: Limits,
) -> Bool {
  are_in_step(book, pool, reused, limits.time_limit)
    and holds_launched_runs(book, reused)
    and keeps_reused(book.outcomes, reused)
    and are_judged(book.outcomes, reused, limits.time_limit)
    and if halt is none { none_aborted(book.outcomes) } else { has_cause_to_halt(limits) }
}

// If the task is canceled, this kills the runs that are going, and enters them as aborted.
// `resumes` is a queue of SIGCONT. Call this inside `relay.during`.
pub fn run(
  simulator: Simulator,
  work: Work,
  limits: Limits,
  resumes: SignalQueue,
  edit recorder: Recorder,
) -> Sweep {
  // The processes that have been started and not yet entered never number more than the limit.
  claim before exec.start(_, _) {
    exec.start.calls.size - Ledger.enter.calls.size < limits.max_running
  }

  // Nor do those that haven't yet been reported as ended. Each is a tree, and a tree only ends
  // once all that it started is gone.
  claim before exec.start(_, options) {
    exec.start.calls.size - simulators.exit_count() < limits.max_running
      and options.group is :tree(_)
  }

  // Nor do those together with the strays, which are counted afresh after any run has ended.
  claim before exec.start(_, _) {
    last Strays.count returned stray_count
      and exec.start.calls.size - simulators.exit_count() + stray_count < limits.max_running
  }

  claim before exec.start(_, _) {
    after Children<Run>.next returned some(:exited(_, _)) { Strays.count called }
  }

  // The process that's filed under a run was started with that run's own command.
  claim before Children<Run>.add(key: each_run, started: filed) {
    last exec.start(command, _) returned started
      and identical(filed, started)
      and identical(command, simulators.command_for(simulator, each_run))
  }

  // No run is entered until it has ended, or all the processes have been stopped.
  claim before Ledger.enter(_, ticket, _) {
    simulators.has_ended(ticket.run) or Children<Run>.stop_all returned _
  }

  // Every run is given the time limit that was asked for. Until then, nothing that it started is
  // killed, except by the call that stops them all.
  claim before Children<Run>.add(timeout: timeout) { timeout == limits.time_limit }
  claim before exec.start(_, options) {
    options.group is :tree(helper_time) and helper_time >= limits.time_limit
  }

  claim never uses Children.set_time_limit
  claim never uses Children.stop except [Children.wait, Children.stop_all]
  claim never uses exec.Exec.signal except [Children.add, Children.wait, Children.stop_all]

  // A run shares no stream with the sweep, so whoever is at the other end can't stall or kill it.
  claim before exec.start(_, options) { options.input is :default and options.output is :pipe }

  // Its standard error is a new pipe, so nothing that it does to that can reach another run either.
  claim before exec.start(_, options) {
    last Exec.pipe returned :ok(_, write_end)
      and options.error is :conn(given)
      and identical(given, write_end.id())
      and after exec.start returned _ { Exec.pipe called }
  }

  // Nobody can stall the timing of the runs, as they could if this wrote anything itself.
  claim never uses Log
  claim never uses Stdout

  // The processes are looked at between starts. Otherwise, during a long burst of them, a run could
  // end in time and be seen too late.
  claim before exec.start(_, _) {
    after exec.start returned _ { Children<Run>.wait called }
  }

  // The table has one entry for each run that was launched or reused, even if the sweep was halted.
  claim result.outcomes.size == exec.start.calls.size + work.reused.size
  claim every each_run: Run {
    result.outcomes.has(each_run) == (was_launched(each_run) or work.reused.has(each_run))
  }

  // A reused run isn't launched, and its entry is as it was.
  claim keeps_reused(result.outcomes, work.reused)
  claim every each_run, _ in work.reused { not was_launched(each_run) }

  // A sweep that wasn't halted has an outcome for each run of the plan, and for no other.
  claim if result.halt is none {
    every each_run: Run { result.outcomes.has(each_run) == work.plan.has(each_run) }
  }

  // Any other run's entry is the judgment of that run, or else aborted.
  claim are_judged(result.outcomes, work.reused, limits.time_limit)

  // No launched run is entered as a pass unless its own process exited with 0, left nothing behind,
  // and printed the verdict and nothing else.
  claim every each_run, entry in result.outcomes {
    if entry is :lasted and not work.reused.has(each_run) {
      exited_cleanly(each_run) and says(printed_by(each_run), "lasted")
    }
  }

  // Each launched run gives the recorder one line, which agrees with its entry. A kill can't lose a
  // run that's in the table, since the line comes first.
  claim Recorder.add.calls.size == exec.start.calls.size
  claim before Ledger.enter(_, ticket, entry) {
    last Recorder.add(_, line) returned _
      and line.run == ticket.run
      and line.outcome == column_of(entry)
  }

  // Only an aborted run gets a line unless the simulator was found unchanged after it had ended.
  claim before Recorder.add(_, line) {
    line.outcome is :aborted
      or (last Recorder.simulator_has_changed returned false
        and after Children<Run>.next returned some(:exited(_, _)) {
          Recorder.simulator_has_changed called
        })
  }

  // A sweep that wasn't halted aborted nothing and lost no line. No crash, timeout or bad output
  // itself halts one.
  claim if result.halt is none {
    none_aborted(result.outcomes) and recorder.failure is none
  } else {
    has_cause_to_halt(limits) or recorder.failure is not none
  }

  strays = Strays.watch() catch cause {
    return Sweep { outcomes: work.reused, halt: :cannot_start(cause) }
  }

  var book = Ledger.new(work.plan, limits.max_running, work.reused)
  var pool = Simulators.new(limits.time_limit)
  var halt: Halt? = none
  while halt is none and recorder.failure is none and not book.is_complete() {
    invariant is_consistent(book, pool, halt, work.reused, limits)

    match next_step(book, edit pool, strays) {
      :launch(read_end, write_end) => {
        ticket = book.issue() else panic("a run is waiting, and a slot is free")
        Relay.add(ticket.run, read_end)
        pool.launch(simulator, ticket, resumes, write_end.id())

        // Each start takes a moment. Polling between them keeps the earlier runs' times accurate.
        pool.poll()
      }
      :wait => pool.wait()
      :halt(reason) => halt = reason
    }

    while pool.next_ended(resumes) is some(ended) {
      invariant is_consistent(book, pool, halt, work.reused, limits)

      spec ended_run = ended.ticket.run
      prove is_judgment(ended.outcome, ended_run, kept(printed_by(ended_run)), limits.time_limit)
      prove are_judged(book.outcomes, work.reused, limits.time_limit)
      Relay.drain(ended.ticket.run)
      (entry, reason) = settle(ended, edit recorder)
      if halt is none { halt = reason }
      recorder.add(Line.of(ended.ticket.run, entry, ended.timing.elapsed))
      book.enter(take ended.ticket, entry)
    }

    // This waits for the disk, so it comes after all the runs that have ended have been timed.
    recorder.sync()
    if is_interrupted() { halt = :interrupted }
  }

  abort_running(edit book, edit recorder, pool)
  recorder.sync()
  if recorder.failure is some(cause) { halt = :cannot_record(cause) }
  Sweep { outcomes: book.outcomes, halt }
}

// It's inline for the sake of `run`'s proof, which a fresh search doesn't find otherwise.
inline fn next_step(book: Ledger, edit pool: Simulators, strays: Strays) -> Step {
  claim if result is :launch(_, _) {
    last Strays.count returned stray_count and book.running.size + stray_count < book.max_running
  }

  claim if result is :halt(_) { is_blocked(book.max_running) }

  if pool.has_prompt() { return :halt(:needs_terminal) }

  free_slots = book.max_running - book.running.size
  if book.next is none or free_slots == 0 { return :wait }

  // It only waits for strays when there's no run to be timed.
  is_idle = book.running.is_empty()
  stray_count = {
    if is_idle { strays.wait_for_fewer_than(free_slots, stray_patience) }
    strays.count()
  } catch cause {
    return :halt(:cannot_start(cause))
  }

  // Each stray takes up a slot, since it may be a simulation.
  if stray_count >= free_slots {
    return if is_idle { :halt(:no_free_slot) } else { :wait }
  }

  (read_end, write_end) = relay.new_pipe() catch cause { return :halt(:cannot_start(cause)) }
  :launch(read_end, write_end)
}

// A run's entry, and the reason to halt if that's aborted.
fn settle(ended: Ended, edit recorder: Recorder) -> (Outcome, Halt?) {
  proved require if ended.outcome is :aborted { ended.had_cause_to_abort() }
  claim (result.0 is :aborted) == (result.1 is not none)
  claim result.0 == ended.outcome
    or (result.0 is :aborted and Recorder.simulator_has_changed returned true)
  claim result.0 is :aborted or last Recorder.simulator_has_changed returned false

  if ended.outcome is :aborted {
    return (:aborted, halt_for(ended.status, ended.timing.was_suspended))
  }

  // Nobody can tell which simulator such a run came from, so it mustn't ever be reused.
  if recorder.simulator_has_changed() { return (:aborted, :simulator_changed) }
  (ended.outcome, none)
}

fn abort_running(edit book: Ledger, edit recorder: Recorder, take pool: Simulators) {
  proved require every each_run: Run { pool.has(each_run) == book.running.has(each_run) }
  claim book.outcomes.size == old book.outcomes.size + (old pool).ticket_count()
  claim Recorder.add.calls.size == (old pool).ticket_count()
  claim if old recorder.failure is not none { recorder.failure is not none }
  claim every each_run: Run {
    book.outcomes.get(each_run)
      == if (old pool).has(each_run) { :aborted } else { (old book).outcomes.get(each_run) }
  }

  spec runs = pool.runs()
  for at, stopped in take pool.stop() {
    invariant book.outcomes.size == old book.outcomes.size + at and Recorder.add.calls.size == at
    invariant if old recorder.failure is not none { recorder.failure is not none }
    invariant every later in at..runs.size { book.running.has(runs[later]) }
    invariant every each_run: Run {
      book.outcomes.get(each_run)
        == if runs[..at].has(each_run) { :aborted } else { (old book).outcomes.get(each_run) }
    }

    recorder.add(Line.of(stopped.ticket.run, :aborted, stopped.elapsed))
    book.enter(take stopped.ticket, :aborted)
  }
}

// A claim can name this, though it can't name `tasks.is_canceled`.
fn is_interrupted() -> Bool { tasks.is_canceled() }

// Why a run was aborted. Such a run says nothing about the buffer size, so carrying on would rule
// out good sizes.
fn halt_for(status: exec.ExitStatus, was_suspended: Bool) -> Halt {
  proved require was_aborted(status) or was_suspended
  claim if result is :suspended { was_suspended }

  match status {
    :not_runnable => :not_runnable
    :failed(:busy) if was_suspended => :suspended  // Stet gives up on a start after 30 seconds.
    :failed(cause) => :cannot_start(cause)
    :canceled => :interrupted
    :needs_terminal => :needs_terminal
    // A run that ends in one of these ways is only aborted if it failed during a suspension.
    :exited(_) | :killed(_) | :timed_out | :too_large => :suspended
  }
}

pub Halt is Shown {
  fn text(self) -> LogLine {
    match self {
      :interrupted => "the sweep was interrupted"
      :not_runnable => "the simulator isn't a program that can be run"
      :cannot_start(cause) => "the simulator couldn't be started ({cause})"
      :no_free_slot => "every slot is taken by a process that outlived its run"
      :needs_terminal => "the simulator was stopped for using the terminal"
      :suspended => "the sweep was suspended and can't tell whether that's why a run failed"
      :simulator_changed => "the simulator, or what it depends on, changed during the sweep"
      :cannot_record(cause) => "the record couldn't be written ({cause})"
    }
  }
}
