// The simulator processes that are running. Each holds its ticket until it has ended.
import children { Children }
import exec { Exec }
import net { ConnId }
import sockets { SignalQueue }
import system
import tasks
import ./ledger { Ticket }
import ./outcome { Outcome, Output, Timing, kept, was_aborted }
import ./plan { Run }
import ./prompts { Lookout }

// What the user asked to run, and the files that they said it reads. Each run adds its own size and
// seed to the words.
pub data Simulator { program: Setting, words: List<Text>, depends_on: List<Path> }

pub type Simulators {
  pub readonly time_limit: Duration,
  pub readonly suspensions: Size = 0,  // How many times the sweep has been found to be resumed.
  processes: Children<Run>,
  running: Map<Run, Running>,
  lookout: Lookout,
}
  claim every run, running in @running { running.ticket.run == run }

type Running {
  ticket: Ticket,
  started_at: MonotonicTime,
  earlier_suspensions: Size,
  output: Output,
}

pub data Ended { ticket: Ticket, outcome: Outcome, status: exec.ExitStatus, timing: Timing }
pub data Stopped { ticket: Ticket, elapsed: Duration }

pub spec fn Ended.had_cause_to_abort(self) -> Bool { was_aborted(@status) or @timing.was_suspended }

pub fn Simulators.new(time_limit: Duration) -> Simulators {
  // A simulator isn't sent any input, so there's no need for room to queue it.
  Simulators { time_limit, processes: Children<Run>.new(0), running: Map(), lookout: Lookout.new() }
}

pub spec fn Simulators.runs(self) -> [Run] { @running.keys() }
pub spec fn Simulators.ticket_count(self) -> Int { @running.size }
pub spec fn Simulators.has(self, run: Run) -> Bool { @running.has(run) }

// What's been kept of a run's output. It's empty unless the run is going.
pub spec fn Simulators.output_of(self, run: Run) -> [u8] {
  if @running.get(run) is some(running) { running.output.bytes } else { [] }
}

// Whether a process was started for this run, or failed to start.
pub spec fn was_launched(run: Run) -> Bool { Children<Run>.add(key: run) called }

// All that `children` has reported this run's process to have printed.
pub spec fn printed_by(run: Run) -> [u8] {
  Children<Run>.next.calls.flat_map(call => {
    if call.result is some(some(:output(source, chunk))) and source == run { chunk } else { [] }
  })
}

// Whether `verdict` is what `judge` makes of this output, and of how this run's own process ended.
// It doesn't say that the run was timed correctly.
pub spec fn is_judgment(verdict: Outcome, run: Run, output: [u8], limit: Duration) -> Bool {
  any Children<Run>.next returned some(:exited(source, end)) {
    source == run and is_verdict_on(verdict, end, output, limit)
  }
}

// The sweep's proof is far quicker if it doesn't look inside `judge`.
spec fn is_verdict_on(
  verdict: Outcome,
  end: exec.RunResult,
  output: [u8],
  limit: Duration,
) -> Bool {
  opaque

  claim if result and verdict is :lasted {
    end.status is :exited(0) and end.complete and outcome.says(output, "lasted")
  }

  any timing: Timing { verdict == outcome.judge(end, output, timing, limit) }
}

pub spec fn has_ended(run: Run) -> Bool {
  any Children<Run>.next returned some(:exited(source, _)) { source == run }
}

// Whether this run's own process exited with 0, and left nothing behind.
pub spec fn exited_cleanly(run: Run) -> Bool {
  any Children<Run>.next returned some(:exited(source, end)) {
    source == run and end.status is :exited(0) and end.complete
  }
}

// Whether `children` has reported a process that couldn't be started, or that was stopped early.
pub spec fn any_was_aborted() -> Bool {
  any Children<Run>.next returned some(:exited(_, end)) { was_aborted(end.status) }
}

// How many processes `children` has reported as ended, or as having failed to start.
pub spec fn exit_count() -> Int {
  Children<Run>.next.calls.count(call => call.result is some(some(:exited(_, _))))
}

// A written command refuses words that look like options. `exec.any_program` would look in PATH's
// relative folders too, and so could start another file than the one that a record belongs to.
pub fn command_for(simulator: Simulator, run: Run) -> Command {
  // A command has no words if it was rejected, and then it never starts.
  claim result.words().is_empty()
    or result.words() == ["{simulator.program}"] + simulator.words + ["{run.buffer}", "{run.seed}"]

  exec.any_command(["{simulator.program}"] + simulator.words + ["{run.buffer}", "{run.seed}"])
}

// Whether SIGCONT has come since the last call, which is all that a program sees of SIGSTOP. It
// looks even in a canceled task, since `kill %1` both resumes a sweep and interrupts it.
pub fn was_resumed(resumes: SignalQueue) -> Bool {
  tasks.uncanceled(forever, () => resumes.next(wait: 0s)) is not none
}

// If the program can't be started, `next_ended` says so.
pub fn Simulators.launch(
  edit self,
  simulator: Simulator,
  take ticket: Ticket,
  resumes: SignalQueue,
  error_pipe: ConnId,
) {
  claim exec.start.calls.size == 1 and @ticket_count() == (old self).ticket_count() + 1
  claim every run: Run { @has(run) == ((old self).has(run) or run == old ticket.run) }
  claim every run: Run { was_launched(run) == (run == old ticket.run) }
  claim every run: Run { @output_of(run) == (old self).output_of(run) }

  // This comes before the clock is read, so that no suspension in the run's time counts as earlier.
  if was_resumed(resumes) { @suspensions += 1 }

  run = ticket.run
  started_at = Clock.monotonic()
  running = Running { ticket, started_at, earlier_suspensions: @suspensions, output: Output.new() }

  if @running.put(run, running) is not none { panic("a run has only one ticket") }

  // In a tree, a run hasn't ended until all that it started is gone. So a wrapper script that times
  // out can't leave its simulation running beside the next one. A helper such as `tee` ends just
  // after the simulator does, so only the run's own time limit cuts one short.
  options = exec.Start {
    output: :pipe,
    error: :conn(error_pipe),
    group: :tree(@time_limit),
    input_permit: exec.any_input(),  // Any `:conn` needs this, though a writing end can't be read.
  }

  started = exec.start(command_for(simulator, run), options)
  if not @processes.add(run, started, @time_limit) { panic("a run has only one process") }
  if @processes.child(run) is some(child) {
    @lookout.watch(run, Exec.pid(child), started_at + @time_limit)
  }
}

// Whether the terminal has stopped a process that a simulator started. Ask before each `wait` or
// `poll`, which might kill it.
pub fn Simulators.has_prompt(edit self) -> Bool {
  claim identical(self, Simulators { ..old self, lookout: @lookout })

  @lookout.finds_prompt()
}

// Waits until some process prints or ends, or it's time to ask `has_prompt` again. It kills any
// that are past the time limit.
pub fn Simulators.wait(edit self) {
  claim identical(self, Simulators { ..old self, processes: @processes })

  tasks.limit_waits(@lookout.time_to_next_look(), () => @processes.wait())
}

// Does the same work as `wait`, but returns at once.
pub fn Simulators.poll(edit self) { tasks.limit_waits(0s, () => @processes.wait()) }

// Returns the next of the runs that `wait` or `poll` found to have ended.
pub fn Simulators.next_ended(edit self, resumes: SignalQueue) -> Ended? {
  claim @ticket_count() == (old self).ticket_count() - if result is none { 0 } else { 1 }
  claim exit_count() == if result is none { 0 } else { 1 }
  claim @time_limit == old @time_limit
  claim if result is some(ended) and was_aborted(ended.status) {
    ended.outcome is :aborted and any_was_aborted()
  }

  // No other run is aborted unless the sweep was suspended.
  claim if result is some(ended) and ended.outcome is :aborted {
    ended.had_cause_to_abort() and (was_aborted(ended.status) or @suspensions > 0)
  }

  claim (@suspensions > 0) == (old @suspensions > 0 or was_resumed returned true)

  // Only the run that's returned leaves the pool.
  claim every run: Run {
    @has(run) == ((old self).has(run) and result?.ticket.run != run)
  }

  // Output goes to the run that printed it, and a run is judged by its own.
  claim every run: Run { (old self).has(run) or printed_by(run) == [] }
  claim every run: Run {
    if @has(run) {
      @output_of(run) == kept((old self).output_of(run) + printed_by(run))
    }
  }

  claim if result is some(ended) {
    run = ended.ticket.run
    output = kept((old self).output_of(run) + printed_by(run))
    (old self).has(run) and is_judgment(ended.outcome, run, output, @time_limit)
  }

  loop {
    invariant exit_count() == 0
    invariant every run: Run { @has(run) == (old self).has(run) }
    invariant every run: Run { @has(run) or printed_by(run) == [] }
    invariant every run: Run {
      @output_of(run) == kept((old self).output_of(run) + printed_by(run))
    }

    match try @processes.next() {
      :output(run, chunk) => {
        edit running = @running.get(run) else panic("every process has a ticket")
        running.output.add(chunk)
      }
      :exited(run, end) => {
        running = @running.swap_remove(run) else panic("every process has a ticket")
        elapsed = Clock.monotonic() - running.started_at
        @lookout.forget(run)

        // This comes after the clock is read, so that it finds any suspension in that time.
        if was_resumed(resumes) { @suspensions += 1 }
        was_suspended = @suspensions > running.earlier_suspensions
        timing = Timing { elapsed, was_suspended }
        verdict = outcome.judge(end, running.output.bytes, timing, @time_limit)
        return Ended { ticket: take running.ticket, outcome: verdict, status: end.status, timing }
      }
      :error(_, _) | :writable(_) => panic("`children` only has the standard output")
    }
  }
}

// Kills whatever is still running, and returns the tickets that haven't been given back.
pub fn Simulators.stop(take self) -> List<Stopped> {
  claim result.map(stopped => stopped.ticket.run) == (old self).runs()

  @processes.stop_all()
  now = Clock.monotonic()
  var stopped = List<Stopped>()
  for _, running in take @running {
    stopped.push(Stopped { ticket: take running.ticket, elapsed: now - running.started_at })
  }

  stopped
}
