// Sweeps that reuse a record's runs.
import exec { Exec, Script }
import sim
import server/scenarios { CommandResult, run_command, write_file }
import /src/main {
  FakeRun, Jobs, expect_refusal, heading, record_text, recorded, recorded_runs, says, script_for,
  with_simulator,
}

type Few = Int where 1 <= it <= 2

data Round { from: Few, step: Few, seeds: Few, is_hasty: Bool, jobs: Jobs }

// The sizes are above the seeds, since a fake is chosen by its arguments in any order.
test "sweeps build on each other's runs" with scenarios {
  with_simulator(() => {
    Exec.register("./cell", says("lasted"))
    Exec.register("./cell", says("starved"), ["11"])
    Exec.register_once("./cell", Script { code: 3 }, ["12", "2"])
    Exec.register("./cell", says("starved"), ["13", "3"])
    expect run_command(recorded("--from 11 --to 13 --seeds 2 --time-limit 5s")) == CommandResult {
      stdout: heading + """
            11       0        2        0          0           0        0  seed 1: starved
            12       1        0        1          0           0        0  seed 2: exited with code 3
            13       2        0        0          0           0        0

        Reused 0 of 6 runs.
        Recommended buffer size: 13

        """,
    }

    Exec.calls.clear()
    expect run_command(recorded("--from 11 --to 13 --seeds 3 --time-limit 5s")) == CommandResult {
      stdout: heading + """
            11       0        3        0          0           0        0  seed 1: starved
            12       3        0        0          0           0        0
            13       2        1        0          0           0        0  seed 3: starved

        Reused 5 of 9 runs.
        Warning: a run failed at the larger size 13.
        Recommended buffer size: 12

        """,
    }

    expect Exec.calls.map(words => words[1..].join(" ")) == ["11 3", "12 2", "12 3", "13 3"]
    expect recorded_runs().size == 10

    expect run_command(recorded("--from 13 --to 14 --seeds 2 --time-limit 5s")) == CommandResult {
      stdout: heading + """
            13       2        0        0          0           0        0
            14       2        0        0          0           0        0

        Reused 2 of 4 runs.
        Warning: size 13 starved with seed 3 in an earlier sweep.
        Recommended buffer size: 13

        """,
    }

    expect run_command(recorded("--from 14 --to 14 --seeds 2 --time-limit 500ms"))
      == CommandResult {
        exit_code: 1,
        stdout: heading + """
              14       0        0        0          2           0        0  seed 1: timed out

          Reused 0 of 2 runs.
          Recommended buffer size: none

          """,
      }

    expect run_command("./cell --from 15 --to 15 --seeds 1 --time-limit 5s") == CommandResult {
      stdout: heading + """
            15       1        0        0          0           0        0

        Recommended buffer size: 15

        """,
    }

    whole = record_text()
    write_file("runs.csv", whole + "14,1,lasted,1")
    Exec.register("./cell", says("starved"), ["14"])
    expect run_command(recorded("--from 14 --to 14 --seeds 2 --time-limit 5s")) == CommandResult {
      exit_code: 1,
      stdout: heading + """
            14       0        2        0          0           0        0  seed 1: starved

        Reused 0 of 2 runs.
        Recommended buffer size: none

        """,
    }

    expect record_text().starts_with(whole)
    expect recorded_runs()[14..].sorted() == ["14,1,starved", "14,2,starved"]

    write_file("rates", "cycle 55")
    expect_refusal(recorded("--from 11 --to 13 --seeds 3 --time-limit 5s"), "changed")
  })
}

test "a halted sweep's table has all of its reused runs" with scenarios {
  with_simulator(() => {
    Exec.register("./cell", says("lasted"))
    Exec.register("./cell", Script { runnable: false }, ["2"])
    expect run_command(recorded("--from 9 --to 9 --seeds 1 --time-limit 5s")).exit_code == 0

    command = recorded("--from 2 --to 9 --seeds 1 --time-limit 5s -j 1")
    reused = "     9       1        0        0          0           0        0\n"
    aborted = "     2       0        0        0          0           0        1  seed 1: aborted\n"
    expect run_command(command).stdout == heading + aborted + reused

    // These halt it before any run.
    Exec.pipe.answer_next(:failed(:too_many))
    expect run_command(command).stdout == heading + reused
    Exec.adopted.answer_next(:failed(:too_many))
    expect run_command(command).stdout == heading + reused
  })
}

test "a record that was edited by hand carries on" with scenarios {
  with_simulator(() => {
    Exec.register("./cell", says("lasted"))
    command = recorded("--from 1 --to 1 --seeds 2 --time-limit 5s -j 1")
    expect run_command(command).exit_code == 0
    lines = record_text().lines().map(line => "{line}")

    write_file("runs.csv", "{lines[0]}\r\n{lines[1]}\r\n{lines[3]}\r\n")
    expect run_command(command).stdout.contains("Reused 1 of 2 runs.")
    expect recorded_runs() == ["1,2,lasted", "1,1,lasted"]

    write_file("runs.csv", "{lines[0]}\n{lines[1]}")
    expect run_command(command).stdout.contains("Reused 0 of 2 runs.")
    expect run_command(command).stdout.contains("Reused 2 of 2 runs.")
  })
}

test "a record changes no table, and no verdict is paid for twice" (
  fakes: [[FakeRun; 2]; 3],
  rounds: [Round; 3],
) with scenarios {
  sim.set_max_delay(0ms)
  with_simulator(() => {
    // A run takes 100ms or 2s, and a hasty sweep has no time for the slow ones.
    var quick = Set<Text>(), conclusive = Set<Text>(), known = Set<Text>()
    for size_index, row in fakes {
      for index, fake in row {
        words: List<Text> = ["{11 + size_index}", "{index + 1}"]
        is_quick = fake.delay_ms % 2 == 0
        script = script_for(FakeRun { ..fake, delay_ms: 100 })
        delay = if is_quick { 0s } else { 2s }
        Exec.register("./cell", Script { ..script, steps: [:sleep(delay)] + script.steps }, words)
        if is_quick { quick.add(words.join(" ")) }
        if (fake.behavior else :lasts) is :lasts | :starves { conclusive.add(words.join(" ")) }
      }
    }

    for round in rounds {
      limit = if round.is_hasty { "1s" } else { "5s" }
      options = "--from {10 + round.from} --to 13 --step {round.step} --seeds {round.seeds} --time-limit {limit} -j {round.jobs}"
      Exec.calls.clear()
      plain = run_command("./cell {options}")
      asked = Exec.calls.map(words => words[1..].join(" "))
      in_time = asked.filter(run => quick.has(run) or not round.is_hasty)
      needed = asked.filter(run => not (known.has(run) and in_time.has(run)))

      Exec.calls.clear()
      swept = run_command(recorded(options))
      expect Exec.calls.map(words => words[1..].join(" ")) == needed
      expect swept.exit_code == plain.exit_code
      expect swept.stdout.lines().filter(line => not line.ends_with("in an earlier sweep."))
        == plain.stdout.replace(
          "\n\n",
          "\n\nReused {asked.size - needed.size} of {asked.size} runs.\n",
        ).lines()

      known.retain(run => not needed.has(run))
      known.extend(in_time.filter(run => conclusive.has(run)))
    }
  })
}
