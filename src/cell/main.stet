// A cell simulator for the sweep to run.
import cli
import /src/plan { BufferSize }
import ./shift

// Simulates a night shift with a buffer of BUFFER parts, and prints "lasted" or "starved".
data Options { buffer: BufferSize, seed: Int }

Options is cli.Cli { buffer as "BUFFER", seed as "SEED" }

fn main() -> u8 {
  options = cli.read<Options>("cell") catch e { return cli.report(e) }
  Console.print(shift.run(options.buffer, shift.draw_jams(options.seed)).name)
  0
}
