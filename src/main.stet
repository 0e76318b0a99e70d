// The sweep command. It reads the options, runs the sweep and prints the report.
import cli
import io
import sockets
import ./plan { BufferSize, Count, Plan }
import ./report
import ./selection
import ./sweep { Limits, Sweep }

// Runs `SIMULATOR BUFFER SEED` for each buffer size and seed, and recommends the smallest size for
// which every run printed "lasted".
data Options {
  simulator: cli.Setting,
  from: BufferSize,       // the smallest buffer size
  to: BufferSize,         // the largest buffer size
  step: Count = 1,        // the gap between sizes
  seeds: Count,           // try the seeds 1 to N at each size
  time_limit: TimeLimit,  // how long one run may take, such as 30s
  jobs: Count = 4,        // how many runs may go at once
} where from <= to, "--from is above --to"

type TimeLimit = Duration where it > 0s, "has to be more than 0s"

Options is cli.Cli { simulator as "SIMULATOR", jobs as "-j --jobs" }

const exit_no_size: u8 = 1
const exit_halted: u8 = 2
const exit_output_lost: u8 = 3

// How long the simulators have to die after a signal, before the sweep ends without its table.
const stop_grace = 15s

fn print_report(swept: Sweep, seeds: Count) -> u8 {
  io.write_stdout(report.tabulate(swept.outcomes))
  if swept.halt is some(halt) {
    return io.report(exit_halted, "sweep: {halt}, so no size is recommended")
  }

  recommended = selection.recommend(swept.outcomes, seeds)
  io.write_stdout("\n" + report.advise(swept.outcomes, recommended))
  if recommended is none { exit_no_size } else { 0 }
}

fn main() -> u8 {
  options = cli.read<Options>("sweep") catch e { return cli.report(e) }
  runs = Plan { from: options.from, to: options.to, step: options.step, seeds: options.seeds }
  limits = Limits { max_running: options.jobs, time_limit: options.time_limit }
  (swept, received) = sockets.until_signal([:int, :term, :hup], stop_grace, () => {
    sweep.run(options.simulator.setting(), runs, limits)
  })

  exit_code = print_report(swept, runs.seeds) catch e {
    io.report(exit_output_lost, "sweep: the report was lost: {e}")
  }

  // Shells expect a program to end by the signal that it received.
  if received is some(signal) { Signals.exit_with_signal(signal) }
  exit_code
}
