// The sweep command. It reads the options, runs the sweep and prints the report.
import cli
import exec { Exec }
import io
import unix { ProcessControl }
import ./history { History }
import ./outcome { Outcome, column_of }
import ./plan { BufferSize, Count, Plan, Run }
import ./recorder { Recorder }
import ./report { Reuse }
import ./selection { Table }
import ./simulators { Simulator }
import ./supervisor
import ./sweep { Limits, Sweep, Work }

// Runs `SIMULATOR WORD... BUFFER SEED` for each buffer size and seed, and recommends the smallest
// size for which every run printed "lasted".
data Options {
  simulator: cli.Setting,
  words: List<Text>,           // an argument for the simulator, as in --arg=--hours --arg 10
  from: BufferSize,            // the smallest buffer size
  to: BufferSize,              // the largest buffer size
  step: Count = 1,             // the gap between sizes
  seeds: Count,                // try the seeds 1 to N at each size
  time_limit: TimeLimit,       // how long one run may take, such as 30s
  jobs: Count = 4,             // how many runs may go at once
  record: cli.File?,           // keep the runs in this file, and reuse those that it has
  depends_on: List<cli.File>,  // a file that the simulator reads, which the record also belongs to
  ignore: List<cli.File>,      // a file that a word names, which the record doesn't belong to
}
  where from <= to, "--from is above --to",
    record is not none or depends_on.is_empty(), "--depends-on needs --record",
    record is not none or ignore.is_empty(), "--ignore needs --record"

type TimeLimit = Duration where it > 0s, "has to be more than 0s"

Options is cli.Cli {
  simulator as "SIMULATOR",
  words as "--arg WORD",
  jobs as "-j --jobs",
  record as "--record FILE",
  depends_on as "--depends-on PATH",
  ignore as "--ignore PATH"
}

const exit_no_size: u8 = 1
const exit_halted: u8 = 2
const exit_refused: u8 = 2
const exit_output_lost: u8 = 3

fn print_report(swept: Sweep, seeds: Count, reuse: Reuse?) -> u8 {
  spec table_text = report.tabulate(swept.outcomes)
  spec selected = selection.recommend(swept.outcomes, seeds)

  // A halted sweep prints its table and nothing else, even if a write fails.
  claim before io.write_stdout(data) { swept.halt is none or data == table_text.bytes }
  claim if succeeds and swept.halt is not none { io.printed() == table_text.bytes and result == 2 }

  // A finished one follows it with the size that was selected.
  claim if succeeds and swept.halt is none {
    io.printed() == table_text.bytes + ['\n'] + report.advise(swept.outcomes, selected, reuse).bytes
      and result == if selected is none { 1 } else { 0 }
  }

  io.write_stdout(report.tabulate(swept.outcomes))
  if swept.halt is some(halt) {
    return io.report(exit_halted, "sweep: {halt}, so no size is recommended")
  }

  recommended = selection.recommend(swept.outcomes, seeds)
  io.write_stdout("\n" + report.advise(swept.outcomes, recommended, reuse))
  if recommended is none { exit_no_size } else { 0 }
}

fn open_record(options: Options, simulator: Simulator) -> (Recorder, History?) {
  file = options.record else return (Recorder.off(), none)
  (keeper, earlier) =
    recorder.open(file.path(), simulator, options.ignore.map(ignored => ignored.path()))
  (keeper, earlier)
}

spec fn Options.asks_for(self, simulator: Simulator, runs: Plan, limits: Limits) -> Bool {
  simulator.program == @simulator.setting()
    and simulator.words == @words
    and runs == Plan { from: @from, to: @to, step: @step, seeds: @seeds }
    and limits == Limits { max_running: @jobs, time_limit: @time_limit }
}

// Whether these are the runs that were picked from the record, or none if there's no record.
spec fn is_reused(runs: Table) -> Bool {
  (History.reusable never called and runs.is_empty())
    or any History.reusable returned picked { identical(runs, picked) }
}

spec fn is_on_record(run: Run, entry: Outcome, limit: Duration) -> Bool {
  any recorder.open returned (_, earlier) {
    earlier.latest.get(run) is some(line)
      and line.outcome == column_of(entry)
      and history.is_reusable(line, limit)
  }
}

// `sweep.run` claims that such a run exited cleanly and printed just "lasted". That can't be said
// here, since it has a task of its own.
spec fn was_run_and_lasted(run: Run) -> Bool {
  any sweep.run(_, work, _, _, _) returned swept {
    swept.outcomes.get(run) == :lasted and not work.reused.has(run)
  }
}

fn main() -> u8 {
  // There's one sweep, which is the one that was asked for, and nothing else starts a process.
  claim never uses programs except [sweep.run, Exec.standard_stream, ProcessControl.signal]
  claim before ProcessControl.signal(_, signal) { signal is :cont }
  claim if succeeds { sweep.run.calls.size <= 1 }
  claim before sweep.run(simulator, work, limits, _, _) {
    any cli.read<Options> returned options { options.asks_for(simulator, work.plan, limits) }
  }

  // A run is reused only if the record has that verdict within the limit.
  claim recorder.open.calls.size <= 1
  claim before sweep.run(_, work, limits, _, _) {
    is_reused(work.reused)
      and every run, entry in work.reused { is_on_record(run, entry, limits.time_limit) }
  }

  // The record has to belong to the simulator that's run.
  claim before sweep.run(simulator, _, _, _, _) {
    every recorder.open(_, owner, _) returned _ { identical(owner, simulator) }
  }

  // The sweep's lines go to the record that was opened. A recorder can't be copied, and there's no
  // other that the sweep could be given.
  claim recorder.open never called or Recorder.off never called
  claim before supervisor.run_sweep(_, _, _, given) {
    every recorder.open returned opened { identical(given, opened.0) }
  }

  // Nothing else adds a line, whether before the sweep or after it.
  claim never uses Recorder.add except [sweep.run]

  // A record that's refused starts nothing, and prints no report.
  claim if recorder.open failed _ {
    sweep.run never called and print_report never called and result == 2
  }

  // There's one report, which is of that sweep, for the seeds that were asked for.
  claim never uses Stdout except [cli.read, cli.report, print_report]
  claim print_report.calls.size <= 1
  claim cli.read<Options> failed _ or recorder.open failed _ or print_report called
  claim before print_report(_, seeds, _) {
    any cli.read<Options> returned options { seeds == options.seeds }
  }

  claim before print_report(reported, _, _) {
    any sweep.run returned swept { identical(reported, swept) }
  }

  // The exit code is the report's, or says that the report was lost.
  claim every print_report returned exit_code { result == exit_code }
  claim if print_report failed _ { result == 3 }

  // Nobody is told to use a size outside their range, or one at which any seed's process did
  // anything but say that it lasted and exit cleanly, unless the record has it as lasting in time.
  claim before report.advise(_, recommended, _) {
    if recommended is some(buffer) {
      any cli.read<Options> returned options {
        options.from <= buffer <= options.to and every seed in 1..=options.seeds {
          run = Run { buffer, seed }
          was_run_and_lasted(run) or is_on_record(run, :lasted, options.time_limit)
        }
      }
    }
  }

  options = cli.read<Options>("sweep") catch e { return cli.report(e) }
  depends_on = options.depends_on.map(source => source.path())
  simulator = Simulator { program: options.simulator.setting(), words: options.words, depends_on }
  runs = Plan { from: options.from, to: options.to, step: options.step, seeds: options.seeds }
  limits = Limits { max_running: options.jobs, time_limit: options.time_limit }
  (keeper, earlier) = open_record(options, simulator) catch refusal {
    return io.report(exit_refused, "sweep: {refusal}")
  }

  reused = if earlier is some(kept) { kept.reusable(runs, limits.time_limit) } else { Table() }
  work = Work.new(runs, reused)
  (swept, received) = supervisor.run_sweep(simulator, work, limits, keeper)

  prove every run, entry in swept.outcomes {
    if entry is :lasted and work.reused.has(run) { is_on_record(run, :lasted, options.time_limit) }
  }

  prove every run, entry in swept.outcomes {
    if entry is :lasted and not work.reused.has(run) { was_run_and_lasted(run) }
  }

  prove if swept.halt is none {
    every run, _ in swept.outcomes { runs.has(run) }
  }

  reuse: Reuse? = if take earlier is some(kept) {
    Reuse { count: work.reused.size, seeds: runs.seeds, earlier: kept }
  } else {
    none
  }

  exit_code = print_report(swept, runs.seeds, reuse) catch e {
    io.report(exit_output_lost, "sweep: the report was lost: {e}")
  }

  // Shells expect a program to end by the signal that it received.
  if received is some(signal) { Signals.exit_with_signal(signal) }
  exit_code
}
