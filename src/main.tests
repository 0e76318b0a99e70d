// The tests in end_to_end/ run the real main on a simulated machine, with fake simulators. Each
// subject has a file there, and these are the helpers that they share.
import exec { Script }
import server/scenarios { read_file, run_command, write_file }

pub const heading =
  "buffer  lasted  starved  crashed  timed out  unreadable  aborted  first failure\n"

pub const one_run = "--from 1 --to 1 --seeds 1 --time-limit 5s"

pub type Jobs = Int where 1 <= it <= 7

pub fn with_tool(scene: fn()) { scenarios.run(main, autostart: false, scene) }

pub fn says(verdict: Str) -> Script { Script { steps: [:sleep(1s), :stdout("{verdict}\n")] } }

// These are in the order of the table's columns.
pub table Behavior | failure: Str {
  lasts            | ""
  starves          | "starved"
  crashes          | "exited with code 9"
  hangs            | "timed out"
  garbles          | "unreadable"
}

// None stands for a run that lasts, so that whole sizes often do.
pub data FakeRun { behavior: Behavior?, delay_ms: u8 }

// The verdict comes in two pieces, so that the outputs of different runs interleave.
pub fn script_for(fake: FakeRun) -> Script {
  pause = Duration.from_ms(fake.delay_ms)
  lasted = Script { steps: [:stdout("las"), :sleep(pause), :stdout("ted\n")] }
  match fake.behavior else :lasts {
    :lasts => lasted
    :starves => Script { steps: [:stdout("star"), :sleep(pause), :stdout("ved\n")] }
    :crashes => Script { ..lasted, code: 9 }
    :hangs => Script { steps: lasted.steps + [:sleep(1h)] }
    :garbles => Script { steps: lasted.steps + [:stdout("or did it?\n")] }
  }
}

// The simulator has a file, as does what it depends on.
pub fn with_simulator(scene: fn()) {
  with_tool(() => {
    write_file("cell", "version 1")
    write_file("rates", "cycle 60")
    scene()
  })
}

pub fn recorded(options: Str) -> Text { "./cell --record runs.csv --depends-on rates {options}" }

pub fn record_text() -> Text { read_file("runs.csv") else panic("there's a record") }

// The runs' lines, without their times.
pub fn recorded_runs() -> List<Text> {
  record_text().lines()[2..].map(line => "{line.cut_last(',').0}")
}

pub fn expect_refusal(command: Str, reason: Str) {
  before = read_file("runs.csv")
  refusal = run_command(command)
  expect refusal.exit_code == 2 and refusal.stdout == "" and refusal.stderr.contains(reason)
  expect read_file("runs.csv") == before
}
