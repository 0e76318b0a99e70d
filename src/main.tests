// These tests run the real main on a simulated machine, with fake simulators.
import exec { Script }
import shlex
import unix { SignalKind }
import server/scenarios { CommandResult, read_file, run_command, start_command, wait, write_file }

pub const heading =
  "buffer  lasted  starved  crashed  timed out  unreadable  aborted  first failure\n"

pub const one_run = "--from 1 --to 1 --seeds 1 --time-limit 5s"

pub type Jobs = Int where 1 <= it <= 7

pub fn with_tool(scene: fn()) { scenarios.run(main, autostart: false, scene) }

pub fn says(verdict: Str) -> Script { Script { steps: [:sleep(1s), :stdout("{verdict}\n")] } }

// These are in the order of the table's columns.
pub table Behavior | failure: Str {
  lasts            | ""
  starves          | "starved"
  crashes          | "exited with code 9"
  hangs            | "timed out"
  garbles          | "unreadable"
}

// None stands for a run that lasts, so that whole sizes often do.
pub data FakeRun { behavior: Behavior?, delay_ms: u8 }

// The verdict comes in two pieces, so that the outputs of different runs interleave.
pub fn script_for(fake: FakeRun) -> Script {
  pause = Duration.from_ms(fake.delay_ms)
  lasted = Script { steps: [:stdout("las"), :sleep(pause), :stdout("ted\n")] }
  match fake.behavior else :lasts {
    :lasts => lasted
    :starves => Script { steps: [:stdout("star"), :sleep(pause), :stdout("ved\n")] }
    :crashes => Script { ..lasted, code: 9 }
    :hangs => Script { steps: lasted.steps + [:sleep(1h)] }
    :garbles => Script { steps: lasted.steps + [:stdout("or did it?\n")] }
  }
}

// The simulator has a file, as does what it depends on.
pub fn with_simulator(scene: fn()) {
  with_tool(() => {
    write_file("cell", "version 1")
    write_file("rates", "cycle 60")
    scene()
  })
}

pub fn recorded(options: Str) -> Text { "./cell --record runs.csv --depends-on rates {options}" }

pub fn record_text() -> Text { read_file("runs.csv") else panic("there's a record") }

// The runs' lines, without their times.
pub fn recorded_runs() -> List<Text> {
  record_text().lines()[2..].map(line => "{line.cut_last(',').0}")
}

pub fn expect_refusal(command: Str, reason: Str) {
  before = read_file("runs.csv")
  refusal = run_command(command)
  expect refusal.exit_code == 2 and refusal.stdout == "" and refusal.stderr.contains(reason)
  expect read_file("runs.csv") == before
}

test "the smallest size that lasts with every seed is recommended" with scenarios {
  with_tool(() => {
    Exec.register("cell", says("lasted"))
    Exec.register("cell", says("starved"), ["10"])
    Exec.register("cell", says("starved"), ["20", "3"])
    expect run_command("cell --from 10 --to 45 --step 10 --seeds 3 --time-limit 5s")
      == CommandResult {
        stdout: heading + """
              10       0        3        0          0           0        0  seed 1: starved
              20       2        1        0          0           0        0  seed 3: starved
              30       3        0        0          0           0        0
              40       3        0        0          0           0        0

          Recommended buffer size: 30

          """,
      }
  })
}

test "a run that crashes, hangs or garbles its verdict fails, even if it printed one"
    with scenarios {
  with_tool(() => {
    Exec.register("cell", Script { ..says("lasted"), code: 7 }, ["10"])
    Exec.register(
      "cell",
      Script { steps: [:stdout("lasted\n"), :sleep(1h)], ignores_signals: true },
      ["11"],
    )
    Exec.register("cell", says("lasted?"), ["12"])
    Exec.register("cell", Script {}, ["13"])
    expect run_command("cell --from 10 --to 13 --seeds 1 --time-limit 5s") == CommandResult {
      exit_code: 1,
      stdout: heading + """
            10       0        0        1          0           0        0  seed 1: exited with code 7
            11       0        0        0          1           0        0  seed 1: timed out
            12       0        0        0          0           1        0  seed 1: unreadable
            13       0        0        0          0           1        0  seed 1: unreadable

        Recommended buffer size: none

        """,
    }
  })
}

test "a run that can't be started halts the sweep" with scenarios {
  with_tool(() => {
    Exec.register("cell", says("lasted"))
    Exec.register("cell", Script { runnable: false }, ["11", "2"])
    expect run_command("cell --from 10 --to 99 --seeds 2 --time-limit 5s -j 2") == CommandResult {
      exit_code: 2,
      stdout: heading + """
            10       2        0        0          0           0        0
            11       0        0        0          0           0        2  seed 1: aborted

        """,
      stderr: "sweep: the simulator isn't a program that can be run, so no size is recommended\n",
    }

    expect Exec.calls.size == 4
  })
}

test "a signal prints every run that was launched, and recommends nothing" with scenarios {
  (signal, exit_code) = each((SignalKind.int, 130), (SignalKind.term, 143), (SignalKind.hup, 129))
  with_tool(() => {
    Exec.register("cell", Script { steps: [:stdout("lasted\n"), :sleep(1h)] })
    Exec.register("cell", says("lasted"), ["10"])
    process = start_command("cell --from 10 --to 99 --seeds 2 --time-limit 2h -j 3")
    wait(1m)
    process.signal(signal)
    expect process.wait_for_exit(1s) == exit_code
    expect process.stdout() == heading + """
          10       2        0        0          0           0        0
          11       0        0        0          0           0        2  seed 1: aborted
          12       0        0        0          0           0        1  seed 1: aborted

      """
    expect process.stderr() == "sweep: the sweep was interrupted, so no size is recommended\n"
    expect Exec.calls.size == 5
  })
}

test "a report that nobody can read isn't a success" with scenarios {
  with_tool(() => {
    Exec.register("cell", says("lasted"))
    process = start_command("cell --from 1 --to 1 --seeds 1 --time-limit 5s")
    process.close_output()
    expect process.wait_for_exit(1m) == 3
  })
}

test "bad options are refused before anything runs" with scenarios {
  (options, message) = each(
    ("--from 5 --to 4 --seeds 1 --time-limit 1s", "--from is above --to"),
    ("--from -1 --to 4 --seeds 1 --time-limit 1s", "can't be negative"),
    ("--from 1 --to 4 --seeds 0 --time-limit 1s", "at least 1"),
    ("--from 1 --to 4 --seeds 1 --time-limit 1s --step 0", "at least 1"),
    ("--from 1 --to 4 --seeds 1 --time-limit 1s --jobs 0", "at least 1"),
    ("--from 1 --to 4 --seeds 1 --time-limit 0s", "more than 0s"),
    ("--from 1 --to 4 --seeds 1", "--time-limit is needed"),
    ("--from 1 --to 4 --seeds 1 --time-limit 1s --depends-on rates", "needs --record"),
    ("--from 1 --to 4 --seeds 1 --time-limit 1s --ignore run.log", "--ignore needs --record"),
    ("--from 1 --to 4 --seeds 1 --time-limit 1s --arg", "--arg"),
    ("--arg --jobs=2 --from 1 --to 4 --seeds 1 --time-limit 1s", "--arg"),
    ("--arg --help --from 1 --to 4 --seeds 1 --time-limit 1s", "--arg"),
  )
  with_tool(() => {
    refusal = run_command("cell {options}")
    expect refusal.exit_code == 2 and refusal.stdout == ""
    expect refusal.stderr.contains(message)
    expect Exec.calls.is_empty()
  })
}

test "the words come in the order given, wherever they are among the options" with scenarios {
  with_tool(() => {
    Exec.register("python3", says("lasted"))
    command = "--arg cell.py --from 40 --arg=--hours python3 --to 40 --seeds 2 --arg 10 -j 1"
    expect run_command("{command} --time-limit 5s").exit_code == 0
    expect Exec.calls.map(words => words.join("|"))
      == ["python3|cell.py|--hours|10|40|1", "python3|cell.py|--hours|10|40|2"]
  })
}

test "every run gets exactly the words, and then its size and seed" (texts: List<Text>, jobs: Jobs)
    with scenarios {
  // No command line can hold a zero byte.
  words = texts.map(text => text.replace("\0", ""))
  with_tool(() => {
    Exec.register("cell", says("lasted"))
    given = words.map(word => "--arg={shlex.quote(word)}").join(" ")
    swept = run_command("cell {given} --from 10 --to 11 --seeds 2 --time-limit 5s -j {jobs}")
    expect swept.exit_code == 0
    expect Exec.calls
      == [words + ["10", "1"], words + ["10", "2"], words + ["11", "1"], words + ["11", "2"]].map(
        arguments => ["cell"] + arguments
      )
  })
}

test "the step is 1 and four runs go at once, unless the options say otherwise" with scenarios {
  with_tool(() => {
    Exec.register("cell", Script { steps: [:sleep(10s), :stdout("lasted\n")] })
    process = start_command("cell --from 0 --to 5 --seeds 1 --time-limit 1m")
    wait(5s)
    expect Exec.calls.map(words => words[1]) == ["0", "1", "2", "3"]
    expect process.wait_for_exit(1m) == 0
    expect Exec.calls.size == 6
  })
}

test "each run has the whole time limit, however long it waited for a slot" with scenarios {
  with_tool(() => {
    Exec.register("cell", Script { steps: [:sleep(59s), :stdout("lasted\n")] })
    Exec.register("cell", Script { steps: [:sleep(61s), :stdout("lasted\n")] }, ["11"])
    expect run_command("cell --from 10 --to 12 --seeds 1 --time-limit 1m -j 1") == CommandResult {
      stdout: heading + """
            10       1        0        0          0           0        0
            11       0        0        0          1           0        0  seed 1: timed out
            12       1        0        0          0           0        0

        Warning: a run failed at the larger size 11.
        Recommended buffer size: 10

        """,
    }
  })
}

test "a run that times out gets no grace period" with scenarios {
  with_tool(() => {
    Exec.register("cell", Script { steps: [:sleep(1h)], ignores_signals: true })
    process = start_command("cell --from 1 --to 1 --seeds 1 --time-limit 5s")
    expect process.wait_for_exit(5s + 100ms) == 1
  })
}

test "a slot is refilled as soon as it's free, and no sooner" with scenarios {
  with_tool(() => {
    Exec.register("cell", Script { steps: [:sleep(10s), :stdout("lasted\n")] })
    Exec.register("cell", Script { steps: [:sleep(1h)] }, ["10"])
    process = start_command("cell --from 10 --to 17 --seeds 1 --time-limit 18s -j 3")

    // Two slots turn over at 10s and 20s. The hung run's is freed at 18s.
    for (pause, started) in [(5s, 3), (10s, 5), (4s, 6), (2s, 8)] {
      wait(pause)
      expect Exec.calls.size == started
    }

    expect process.wait_for_exit(10s) == 0
  })
}

test "matches a simple model" (fakes: [[FakeRun; 2]; 3], jobs: Jobs) with scenarios {
  with_tool(() => {
    var commands = List<List<Text>>(), rows = List<Text>(), good_sizes = List<Int>()
    for size_index, row in fakes {
      size = 10 + size_index
      for index, fake in row {
        Exec.register("cell", script_for(fake), ["{size}", "{index + 1}"])
        commands.push(["cell", "{size}", "{index + 1}"])
      }

      behaviors = row.map(fake => fake.behavior else :lasts)
      counts = Behavior.all.map(kind => "{behaviors.count(other => other == kind)}").join(" ")
      if behaviors.find_where(kind => kind != :lasts) is some(index) {
        rows.push("{size} {counts} 0 seed {index + 1}: {behaviors[index].failure}")
      } else {
        rows.push("{size} {counts} 0")
        good_sizes.push(size)
      }
    }

    swept = run_command("cell --from 10 --to 12 --seeds 2 --time-limit 5s -j {jobs}")
    lines = swept.stdout.lines().map(line => line.words().list().join(" "))
    answer = good_sizes.first().map(size => "{size}") else "none"
    expect Exec.calls == commands
    expect lines[1..4] == rows
    expect lines.last() == "Recommended buffer size: {answer}"
    expect swept.exit_code == if good_sizes.is_empty() { 1 } else { 0 }
  })
}

test "whatever fails, a size that starves is never recommended" with scenarios {
  with_tool(() => {
    Exec.register("cell", says("lasted"))
    Exec.register("cell", says("starved"), ["10", "2"])
    swept = simulate(() => run_command("cell --from 10 --to 11 --seeds 2 --time-limit 5s -j 2"))
    expect not swept.stdout.contains("Recommended buffer size: 10")
    if swept.exit_code == 0 {
      expect swept.stdout.contains(
        "\n    11       2        0        0          0           0        0\n"
      )
      expect swept.stdout.ends_with("Recommended buffer size: 11\n")
    }
  })
}
