// These tests run the real main on a simulated machine, with fake simulators.
import exec { Script }
import shlex
import sim
import unix { SignalKind }
import server/scenarios {
  CommandResult, read_file, remove_file, run_command, set_disk_fault, start_command, wait,
  write_file,
}

pub const heading =
  "buffer  lasted  starved  crashed  timed out  unreadable  aborted  first failure\n"

pub const one_run = "--from 1 --to 1 --seeds 1 --time-limit 5s"

pub type Jobs = Int where 1 <= it <= 7

pub fn with_tool(scene: fn()) { scenarios.run(main, autostart: false, scene) }

pub fn says(verdict: Str) -> Script { Script { steps: [:sleep(1s), :stdout("{verdict}\n")] } }

// These are in the order of the table's columns.
pub table Behavior | failure: Str {
  lasts            | ""
  starves          | "starved"
  crashes          | "exited with code 9"
  hangs            | "timed out"
  garbles          | "unreadable"
}

// None stands for a run that lasts, so that whole sizes often do.
pub data FakeRun { behavior: Behavior?, delay_ms: u8 }

// The verdict comes in two pieces, so that the outputs of different runs interleave.
pub fn script_for(fake: FakeRun) -> Script {
  pause = Duration.from_ms(fake.delay_ms)
  lasted = Script { steps: [:stdout("las"), :sleep(pause), :stdout("ted\n")] }
  match fake.behavior else :lasts {
    :lasts => lasted
    :starves => Script { steps: [:stdout("star"), :sleep(pause), :stdout("ved\n")] }
    :crashes => Script { ..lasted, code: 9 }
    :hangs => Script { steps: lasted.steps + [:sleep(1h)] }
    :garbles => Script { steps: lasted.steps + [:stdout("or did it?\n")] }
  }
}

// The simulator has a file, as does what it depends on.
pub fn with_simulator(scene: fn()) {
  with_tool(() => {
    write_file("cell", "version 1")
    write_file("rates", "cycle 60")
    scene()
  })
}

pub fn recorded(options: Str) -> Text { "./cell --record runs.csv --depends-on rates {options}" }

pub fn record_text() -> Text { read_file("runs.csv") else panic("there's a record") }

// The runs' lines, without their times.
pub fn recorded_runs() -> List<Text> {
  record_text().lines()[2..].map(line => "{line.cut_last(',').0}")
}

pub fn expect_refusal(command: Str, reason: Str) {
  before = read_file("runs.csv")
  refusal = run_command(command)
  expect refusal.exit_code == 2 and refusal.stdout == "" and refusal.stderr.contains(reason)
  expect read_file("runs.csv") == before
}

test "the smallest size that lasts with every seed is recommended" with scenarios {
  with_tool(() => {
    Exec.register("cell", says("lasted"))
    Exec.register("cell", says("starved"), ["10"])
    Exec.register("cell", says("starved"), ["20", "3"])
    expect run_command("cell --from 10 --to 45 --step 10 --seeds 3 --time-limit 5s")
      == CommandResult {
        stdout: heading + """
              10       0        3        0          0           0        0  seed 1: starved
              20       2        1        0          0           0        0  seed 3: starved
              30       3        0        0          0           0        0
              40       3        0        0          0           0        0

          Recommended buffer size: 30

          """,
      }
  })
}

test "a run that crashes, hangs or garbles its verdict fails, even if it printed one"
    with scenarios {
  with_tool(() => {
    Exec.register("cell", Script { ..says("lasted"), code: 7 }, ["10"])
    Exec.register(
      "cell",
      Script { steps: [:stdout("lasted\n"), :sleep(1h)], ignores_signals: true },
      ["11"],
    )
    Exec.register("cell", says("lasted?"), ["12"])
    Exec.register("cell", Script {}, ["13"])
    expect run_command("cell --from 10 --to 13 --seeds 1 --time-limit 5s") == CommandResult {
      exit_code: 1,
      stdout: heading + """
            10       0        0        1          0           0        0  seed 1: exited with code 7
            11       0        0        0          1           0        0  seed 1: timed out
            12       0        0        0          0           1        0  seed 1: unreadable
            13       0        0        0          0           1        0  seed 1: unreadable

        Recommended buffer size: none

        """,
    }
  })
}

test "a run that can't be started halts the sweep" with scenarios {
  with_tool(() => {
    Exec.register("cell", says("lasted"))
    Exec.register("cell", Script { runnable: false }, ["11", "2"])
    expect run_command("cell --from 10 --to 99 --seeds 2 --time-limit 5s -j 2") == CommandResult {
      exit_code: 2,
      stdout: heading + """
            10       2        0        0          0           0        0
            11       0        0        0          0           0        2  seed 1: aborted

        """,
      stderr: "sweep: the simulator isn't a program that can be run, so no size is recommended\n",
    }

    expect Exec.calls.size == 4
  })
}

test "a signal prints every run that was launched, and recommends nothing" with scenarios {
  (signal, exit_code) = each((SignalKind.int, 130), (SignalKind.term, 143), (SignalKind.hup, 129))
  with_tool(() => {
    Exec.register("cell", Script { steps: [:stdout("lasted\n"), :sleep(1h)] })
    Exec.register("cell", says("lasted"), ["10"])
    process = start_command("cell --from 10 --to 99 --seeds 2 --time-limit 2h -j 3")
    wait(1m)
    process.signal(signal)
    expect process.wait_for_exit(1s) == exit_code
    expect process.stdout() == heading + """
          10       2        0        0          0           0        0
          11       0        0        0          0           0        2  seed 1: aborted
          12       0        0        0          0           0        1  seed 1: aborted

      """
    expect process.stderr() == "sweep: the sweep was interrupted, so no size is recommended\n"
    expect Exec.calls.size == 5
  })
}

test "a report that nobody can read isn't a success" with scenarios {
  with_tool(() => {
    Exec.register("cell", says("lasted"))
    process = start_command("cell --from 1 --to 1 --seeds 1 --time-limit 5s")
    process.close_output()
    expect process.wait_for_exit(1m) == 3
  })
}

test "bad options are refused before anything runs" with scenarios {
  (options, message) = each(
    ("--from 5 --to 4 --seeds 1 --time-limit 1s", "--from is above --to"),
    ("--from -1 --to 4 --seeds 1 --time-limit 1s", "can't be negative"),
    ("--from 1 --to 4 --seeds 0 --time-limit 1s", "at least 1"),
    ("--from 1 --to 4 --seeds 1 --time-limit 1s --step 0", "at least 1"),
    ("--from 1 --to 4 --seeds 1 --time-limit 1s --jobs 0", "at least 1"),
    ("--from 1 --to 4 --seeds 1 --time-limit 0s", "more than 0s"),
    ("--from 1 --to 4 --seeds 1", "--time-limit is needed"),
    ("--from 1 --to 4 --seeds 1 --time-limit 1s --depends-on rates", "needs --record"),
    ("--from 1 --to 4 --seeds 1 --time-limit 1s --ignore run.log", "--ignore needs --record"),
    ("--from 1 --to 4 --seeds 1 --time-limit 1s --arg", "--arg"),
    ("--arg --jobs=2 --from 1 --to 4 --seeds 1 --time-limit 1s", "--arg"),
    ("--arg --help --from 1 --to 4 --seeds 1 --time-limit 1s", "--arg"),
  )
  with_tool(() => {
    refusal = run_command("cell {options}")
    expect refusal.exit_code == 2 and refusal.stdout == ""
    expect refusal.stderr.contains(message)
    expect Exec.calls.is_empty()
  })
}

test "the words come in the order given, wherever they are among the options" with scenarios {
  with_tool(() => {
    Exec.register("python3", says("lasted"))
    command = "--arg cell.py --from 40 --arg=--hours python3 --to 40 --seeds 2 --arg 10 -j 1"
    expect run_command("{command} --time-limit 5s").exit_code == 0
    expect Exec.calls.map(words => words.join("|"))
      == ["python3|cell.py|--hours|10|40|1", "python3|cell.py|--hours|10|40|2"]
  })
}

test "every run gets exactly the words, and then its size and seed" (texts: List<Text>, jobs: Jobs)
    with scenarios {
  // No command line can hold a zero byte.
  words = texts.map(text => text.replace("\0", ""))
  with_tool(() => {
    Exec.register("cell", says("lasted"))
    given = words.map(word => "--arg={shlex.quote(word)}").join(" ")
    swept = run_command("cell {given} --from 10 --to 11 --seeds 2 --time-limit 5s -j {jobs}")
    expect swept.exit_code == 0
    expect Exec.calls
      == [words + ["10", "1"], words + ["10", "2"], words + ["11", "1"], words + ["11", "2"]].map(
        arguments => ["cell"] + arguments
      )
  })
}

test "the step is 1 and four runs go at once, unless the options say otherwise" with scenarios {
  with_tool(() => {
    Exec.register("cell", Script { steps: [:sleep(10s), :stdout("lasted\n")] })
    process = start_command("cell --from 0 --to 5 --seeds 1 --time-limit 1m")
    wait(5s)
    expect Exec.calls.map(words => words[1]) == ["0", "1", "2", "3"]
    expect process.wait_for_exit(1m) == 0
    expect Exec.calls.size == 6
  })
}

test "each run has the whole time limit, however long it waited for a slot" with scenarios {
  with_tool(() => {
    Exec.register("cell", Script { steps: [:sleep(59s), :stdout("lasted\n")] })
    Exec.register("cell", Script { steps: [:sleep(61s), :stdout("lasted\n")] }, ["11"])
    expect run_command("cell --from 10 --to 12 --seeds 1 --time-limit 1m -j 1") == CommandResult {
      stdout: heading + """
            10       1        0        0          0           0        0
            11       0        0        0          1           0        0  seed 1: timed out
            12       1        0        0          0           0        0

        Warning: a run failed at the larger size 11.
        Recommended buffer size: 10

        """,
    }
  })
}

test "a run that times out gets no grace period" with scenarios {
  with_tool(() => {
    Exec.register("cell", Script { steps: [:sleep(1h)], ignores_signals: true })
    process = start_command("cell --from 1 --to 1 --seeds 1 --time-limit 5s")
    expect process.wait_for_exit(5s + 100ms) == 1
  })
}

test "a slot is refilled as soon as it's free, and no sooner" with scenarios {
  with_tool(() => {
    Exec.register("cell", Script { steps: [:sleep(10s), :stdout("lasted\n")] })
    Exec.register("cell", Script { steps: [:sleep(1h)] }, ["10"])
    process = start_command("cell --from 10 --to 17 --seeds 1 --time-limit 18s -j 3")

    // Two slots turn over at 10s and 20s. The hung run's is freed at 18s.
    for (pause, started) in [(5s, 3), (10s, 5), (4s, 6), (2s, 8)] {
      wait(pause)
      expect Exec.calls.size == started
    }

    expect process.wait_for_exit(10s) == 0
  })
}

test "matches a simple model" (fakes: [[FakeRun; 2]; 3], jobs: Jobs) with scenarios {
  with_tool(() => {
    var commands = List<List<Text>>(), rows = List<Text>(), good_sizes = List<Int>()
    for size_index, row in fakes {
      size = 10 + size_index
      for index, fake in row {
        Exec.register("cell", script_for(fake), ["{size}", "{index + 1}"])
        commands.push(["cell", "{size}", "{index + 1}"])
      }

      behaviors = row.map(fake => fake.behavior else :lasts)
      counts = Behavior.all.map(kind => "{behaviors.count(other => other == kind)}").join(" ")
      if behaviors.find_where(kind => kind != :lasts) is some(index) {
        rows.push("{size} {counts} 0 seed {index + 1}: {behaviors[index].failure}")
      } else {
        rows.push("{size} {counts} 0")
        good_sizes.push(size)
      }
    }

    swept = run_command("cell --from 10 --to 12 --seeds 2 --time-limit 5s -j {jobs}")
    lines = swept.stdout.lines().map(line => line.words().list().join(" "))
    answer = good_sizes.first().map(size => "{size}") else "none"
    expect Exec.calls == commands
    expect lines[1..4] == rows
    expect lines.last() == "Recommended buffer size: {answer}"
    expect swept.exit_code == if good_sizes.is_empty() { 1 } else { 0 }
  })
}

test "whatever fails, a size that starves is never recommended" with scenarios {
  with_tool(() => {
    Exec.register("cell", says("lasted"))
    Exec.register("cell", says("starved"), ["10", "2"])
    swept = simulate(() => run_command("cell --from 10 --to 11 --seeds 2 --time-limit 5s -j 2"))
    expect not swept.stdout.contains("Recommended buffer size: 10")
    if swept.exit_code == 0 {
      expect swept.stdout.contains(
        "\n    11       2        0        0          0           0        0\n"
      )
      expect swept.stdout.ends_with("Recommended buffer size: 11\n")
    }
  })
}

test "each run adds a line as soon as it's judged or aborted" with scenarios {
  sim.set_max_delay(0ms)
  is_missing = each(true, false)
  with_simulator(() => {
    Exec.register("./cell", says("lasted"))
    if not is_missing { write_file("runs.csv", "") }
    Exec.register("./cell", says("starved"), ["11"])
    Exec.register("./cell", Script { ..says("lasted"), code: 3 }, ["12"])
    Exec.register("./cell", says("what?"), ["13"])
    Exec.register("./cell", Script { steps: [:sleep(1h)] }, ["14"])
    Exec.register("./cell", Script { steps: [:sleep(1h)] }, ["15"])
    process = start_command(recorded("--from 10 --to 16 --seeds 1 --time-limit 5s -j 1"))
    wait(1500ms)
    expect record_text().starts_with("#")
    expect record_text().lines()[1] == "buffer,seed,outcome,milliseconds"
    expect recorded_runs() == ["10,1,lasted"]

    wait(9500ms)
    process.signal(:int)
    expect process.wait_for_exit(1s) == 130
    expect recorded_runs() == [
      "10,1,lasted", "11,1,starved", "12,1,crashed", "13,1,unreadable", "14,1,timed out",
      "15,1,aborted",
    ]

    // A kill takes a moment, and so does each of the syncs that came before the last run began.
    times = record_text().lines()[2..].filter_map(line => line.cut_last(',').1?.to_int())
    expect times[..4] == [1000; 4] and 5000 <= times[4] <= 5002 and 1980 <= times[5] <= 2000
  })
}

test "a write that fails halts the sweep, even at its last run" with scenarios {
  fault: scenarios.DiskFault = each(:full, :error)
  (seeds, row) = each(
    (2, "     1       2        0        0          0           0        0\n"),
    (9, "     1       2        0        0          0           0        1  seed 3: aborted\n"),
  )
  with_simulator(() => {
    Exec.register("./cell", says("lasted"))
    Exec.register("./cell", Script { steps: [:sleep(1500ms), :stdout("lasted\n")] }, ["1", "2"])
    process = start_command(recorded("--from 1 --to 1 --seeds {seeds} --time-limit 5s -j 2"))
    wait(1200ms)
    set_disk_fault(fault)
    expect process.wait_for_exit(1m) == 2
    expect process.stdout() == heading + row
    expect process.stderr().contains("the record couldn't be written")
    expect recorded_runs() == ["1,1,lasted"]
  })
}

test "a record that's removed during a sweep halts it" with scenarios {
  with_simulator(() => {
    Exec.register("./cell", says("lasted"))
    process = start_command(recorded(one_run))
    wait(500ms)
    remove_file("runs.csv")
    expect process.wait_for_exit(1m) == 2
    expect process.stderr().contains("the record couldn't be written")
  })
}

// The sizes are above the seeds, since a fake is chosen by its arguments in any order.
test "sweeps build on each other's runs" with scenarios {
  with_simulator(() => {
    Exec.register("./cell", says("lasted"))
    Exec.register("./cell", says("starved"), ["11"])
    Exec.register_once("./cell", Script { code: 3 }, ["12", "2"])
    Exec.register("./cell", says("starved"), ["13", "3"])
    expect run_command(recorded("--from 11 --to 13 --seeds 2 --time-limit 5s")) == CommandResult {
      stdout: heading + """
            11       0        2        0          0           0        0  seed 1: starved
            12       1        0        1          0           0        0  seed 2: exited with code 3
            13       2        0        0          0           0        0

        Reused 0 of 6 runs.
        Recommended buffer size: 13

        """,
    }

    Exec.calls.clear()
    expect run_command(recorded("--from 11 --to 13 --seeds 3 --time-limit 5s")) == CommandResult {
      stdout: heading + """
            11       0        3        0          0           0        0  seed 1: starved
            12       3        0        0          0           0        0
            13       2        1        0          0           0        0  seed 3: starved

        Reused 5 of 9 runs.
        Warning: a run failed at the larger size 13.
        Recommended buffer size: 12

        """,
    }

    expect Exec.calls.map(words => words[1..].join(" ")) == ["11 3", "12 2", "12 3", "13 3"]
    expect recorded_runs().size == 10

    expect run_command(recorded("--from 13 --to 14 --seeds 2 --time-limit 5s")) == CommandResult {
      stdout: heading + """
            13       2        0        0          0           0        0
            14       2        0        0          0           0        0

        Reused 2 of 4 runs.
        Warning: size 13 starved with seed 3 in an earlier sweep.
        Recommended buffer size: 13

        """,
    }

    expect run_command(recorded("--from 14 --to 14 --seeds 2 --time-limit 500ms"))
      == CommandResult {
        exit_code: 1,
        stdout: heading + """
              14       0        0        0          2           0        0  seed 1: timed out

          Reused 0 of 2 runs.
          Recommended buffer size: none

          """,
      }

    expect run_command("./cell --from 15 --to 15 --seeds 1 --time-limit 5s") == CommandResult {
      stdout: heading + """
            15       1        0        0          0           0        0

        Recommended buffer size: 15

        """,
    }

    whole = record_text()
    write_file("runs.csv", whole + "14,1,lasted,1")
    Exec.register("./cell", says("starved"), ["14"])
    expect run_command(recorded("--from 14 --to 14 --seeds 2 --time-limit 5s")) == CommandResult {
      exit_code: 1,
      stdout: heading + """
            14       0        2        0          0           0        0  seed 1: starved

        Reused 0 of 2 runs.
        Recommended buffer size: none

        """,
    }

    expect record_text().starts_with(whole)
    expect recorded_runs()[14..].sorted() == ["14,1,starved", "14,2,starved"]

    write_file("rates", "cycle 55")
    expect_refusal(recorded("--from 11 --to 13 --seeds 3 --time-limit 5s"), "changed")
  })
}

test "a halted sweep's table has all of its reused runs" with scenarios {
  with_simulator(() => {
    Exec.register("./cell", says("lasted"))
    Exec.register("./cell", Script { runnable: false }, ["2"])
    expect run_command(recorded("--from 9 --to 9 --seeds 1 --time-limit 5s")).exit_code == 0

    command = recorded("--from 2 --to 9 --seeds 1 --time-limit 5s -j 1")
    reused = "     9       1        0        0          0           0        0\n"
    aborted = "     2       0        0        0          0           0        1  seed 1: aborted\n"
    expect run_command(command).stdout == heading + aborted + reused

    // These halt it before any run.
    Exec.pipe.answer_next(:failed(:too_many))
    expect run_command(command).stdout == heading + reused
    Exec.adopted.answer_next(:failed(:too_many))
    expect run_command(command).stdout == heading + reused
  })
}

test "a record that was edited by hand carries on" with scenarios {
  with_simulator(() => {
    Exec.register("./cell", says("lasted"))
    command = recorded("--from 1 --to 1 --seeds 2 --time-limit 5s -j 1")
    expect run_command(command).exit_code == 0
    lines = record_text().lines().map(line => "{line}")

    write_file("runs.csv", "{lines[0]}\r\n{lines[1]}\r\n{lines[3]}\r\n")
    expect run_command(command).stdout.contains("Reused 1 of 2 runs.")
    expect recorded_runs() == ["1,2,lasted", "1,1,lasted"]

    write_file("runs.csv", "{lines[0]}\n{lines[1]}")
    expect run_command(command).stdout.contains("Reused 0 of 2 runs.")
    expect run_command(command).stdout.contains("Reused 2 of 2 runs.")
  })
}

test "no verdict is kept from a simulator that changed during the sweep" with scenarios {
  (name, is_removed) = (each("cell", "rates"), each(true, false))
  with_simulator(() => {
    Exec.register("./cell", says("lasted"))
    original = read_file(name) else panic("it was just written")
    command = recorded("--from 1 --to 1 --seeds 3 --time-limit 5s -j 1")
    process = start_command(command)
    wait(1500ms)
    if is_removed { remove_file(name) } else { write_file(name, original.upper_ascii()) }
    expect process.wait_for_exit(1m) == 2
    expect process.stdout()
      == heading
        + "     1       1        0        0          0           0        1  seed 2: aborted\n"
    expect process.stderr().contains("changed")
    expect recorded_runs() == ["1,1,lasted", "1,2,aborted"]

    write_file(name, original)
    expect run_command(command).stdout.contains("Reused 1 of 3 runs.")
  })
}

test "saving the same contents during a sweep changes nothing" with scenarios {
  with_simulator(() => {
    Exec.register("./cell", says("lasted"))
    process = start_command(recorded(one_run))
    wait(500ms)
    remove_file("rates")
    write_file("rates", "cycle 60")
    expect process.wait_for_exit(1m) == 0
  })
}

type Few = Int where 1 <= it <= 2

data Round { from: Few, step: Few, seeds: Few, is_hasty: Bool, jobs: Jobs }

test "a record changes no table, and no verdict is paid for twice" (
  fakes: [[FakeRun; 2]; 3],
  rounds: [Round; 3],
) with scenarios {
  sim.set_max_delay(0ms)
  with_simulator(() => {
    // A run takes 100ms or 2s, and a hasty sweep has no time for the slow ones.
    var quick = Set<Text>(), conclusive = Set<Text>(), known = Set<Text>()
    for size_index, row in fakes {
      for index, fake in row {
        words: List<Text> = ["{11 + size_index}", "{index + 1}"]
        is_quick = fake.delay_ms % 2 == 0
        script = script_for(FakeRun { ..fake, delay_ms: 100 })
        delay = if is_quick { 0s } else { 2s }
        Exec.register("./cell", Script { ..script, steps: [:sleep(delay)] + script.steps }, words)
        if is_quick { quick.add(words.join(" ")) }
        if (fake.behavior else :lasts) is :lasts | :starves { conclusive.add(words.join(" ")) }
      }
    }

    for round in rounds {
      limit = if round.is_hasty { "1s" } else { "5s" }
      options = "--from {10 + round.from} --to 13 --step {round.step} --seeds {round.seeds} --time-limit {limit} -j {round.jobs}"
      Exec.calls.clear()
      plain = run_command("./cell {options}")
      asked = Exec.calls.map(words => words[1..].join(" "))
      in_time = asked.filter(run => quick.has(run) or not round.is_hasty)
      needed = asked.filter(run => not (known.has(run) and in_time.has(run)))

      Exec.calls.clear()
      swept = run_command(recorded(options))
      expect Exec.calls.map(words => words[1..].join(" ")) == needed
      expect swept.exit_code == plain.exit_code
      expect swept.stdout.lines().filter(line => not line.ends_with("in an earlier sweep."))
        == plain.stdout.replace(
          "\n\n",
          "\n\nReused {asked.size - needed.size} of {asked.size} runs.\n",
        ).lines()

      known.retain(run => not needed.has(run))
      known.extend(in_time.filter(run => conclusive.has(run)))
    }
  })
}

test "however a sweep is stopped, only the runs in progress are lost" (jobs: Jobs, hundredths: u8)
    with scenarios {
  signal: SignalKind? = each(:int, :kill, none)
  with_simulator(() => {
    Exec.register("./cell", says("lasted"))
    command = recorded("--from 1 --to 1 --seeds 9 --time-limit 5s -j {jobs}")
    process = start_command(command)
    wait(Duration.from_ms(hundredths) * 10)
    if signal is some(kind) { process.signal(kind) } else { scenarios.power_loss() }
    _ = process.wait_for_exit(1m)

    expect run_command(command).stdout
      .starts_with(heading + "     1       9        0        0          0           0        0\n")
    expect Exec.calls.size <= 9 + jobs
  })
}

test "whatever fails, the record can be carried on from" with scenarios {
  with_simulator(() => {
    Exec.register("./cell", says("lasted"))
    Exec.register("./cell", says("starved"), ["10", "2"])
    command = recorded("--from 10 --to 11 --seeds 2 --time-limit 5s -j 2")
    _ = simulate(() => run_command(command))

    swept = run_command(command)
    expect swept.exit_code == 0
    expect swept.stdout.starts_with(
      heading + """
            10       1        1        0          0           0        0  seed 2: starved
            11       2        0        0          0           0        0

        """
    )
  })
}
