// The table, the recommended size and the exit code, whether a sweep finishes or halts.
import exec { Exec, Script }
import unix { SignalKind }
import server/scenarios { CommandResult, run_command, start_command, wait }
import /src/main { Behavior, FakeRun, Jobs, heading, says, script_for, with_tool }

test "the smallest size that lasts with every seed is recommended" with scenarios {
  with_tool(() => {
    Exec.register("cell", says("lasted"))
    Exec.register("cell", says("starved"), ["10"])
    Exec.register("cell", says("starved"), ["20", "3"])
    expect run_command("cell --from 10 --to 45 --step 10 --seeds 3 --time-limit 5s")
      == CommandResult {
        stdout: heading + """
              10       0        3        0          0           0        0  seed 1: starved
              20       2        1        0          0           0        0  seed 3: starved
              30       3        0        0          0           0        0
              40       3        0        0          0           0        0

          Recommended buffer size: 30

          """,
      }
  })
}

test "a run that crashes, hangs or garbles its verdict fails, even if it printed one"
    with scenarios {
  with_tool(() => {
    Exec.register("cell", Script { ..says("lasted"), code: 7 }, ["10"])
    Exec.register(
      "cell",
      Script { steps: [:stdout("lasted\n"), :sleep(1h)], ignores_signals: true },
      ["11"],
    )
    Exec.register("cell", says("lasted?"), ["12"])
    Exec.register("cell", Script {}, ["13"])
    expect run_command("cell --from 10 --to 13 --seeds 1 --time-limit 5s") == CommandResult {
      exit_code: 1,
      stdout: heading + """
            10       0        0        1          0           0        0  seed 1: exited with code 7
            11       0        0        0          1           0        0  seed 1: timed out
            12       0        0        0          0           1        0  seed 1: unreadable
            13       0        0        0          0           1        0  seed 1: unreadable

        Recommended buffer size: none

        """,
    }
  })
}

test "matches a simple model" (fakes: [[FakeRun; 2]; 3], jobs: Jobs) with scenarios {
  with_tool(() => {
    var commands = List<List<Text>>(), rows = List<Text>(), good_sizes = List<Int>()
    for size_index, row in fakes {
      size = 10 + size_index
      for index, fake in row {
        Exec.register("cell", script_for(fake), ["{size}", "{index + 1}"])
        commands.push(["cell", "{size}", "{index + 1}"])
      }

      behaviors = row.map(fake => fake.behavior else :lasts)
      counts = Behavior.all.map(kind => "{behaviors.count(other => other == kind)}").join(" ")
      if behaviors.find_where(kind => kind != :lasts) is some(index) {
        rows.push("{size} {counts} 0 seed {index + 1}: {behaviors[index].failure}")
      } else {
        rows.push("{size} {counts} 0")
        good_sizes.push(size)
      }
    }

    swept = run_command("cell --from 10 --to 12 --seeds 2 --time-limit 5s -j {jobs}")
    lines = swept.stdout.lines().map(line => line.words().list().join(" "))
    answer = good_sizes.first().map(size => "{size}") else "none"
    expect Exec.calls == commands
    expect lines[1..4] == rows
    expect lines.last() == "Recommended buffer size: {answer}"
    expect swept.exit_code == if good_sizes.is_empty() { 1 } else { 0 }
  })
}

test "whatever fails, a size that starves is never recommended" with scenarios {
  with_tool(() => {
    Exec.register("cell", says("lasted"))
    Exec.register("cell", says("starved"), ["10", "2"])
    swept = simulate(() => run_command("cell --from 10 --to 11 --seeds 2 --time-limit 5s -j 2"))
    expect not swept.stdout.contains("Recommended buffer size: 10")
    if swept.exit_code == 0 {
      expect swept.stdout.contains(
        "\n    11       2        0        0          0           0        0\n"
      )
      expect swept.stdout.ends_with("Recommended buffer size: 11\n")
    }
  })
}

test "a run that can't be started halts the sweep" with scenarios {
  with_tool(() => {
    Exec.register("cell", says("lasted"))
    Exec.register("cell", Script { runnable: false }, ["11", "2"])
    expect run_command("cell --from 10 --to 99 --seeds 2 --time-limit 5s -j 2") == CommandResult {
      exit_code: 2,
      stdout: heading + """
            10       2        0        0          0           0        0
            11       0        0        0          0           0        2  seed 1: aborted

        """,
      stderr: "sweep: the simulator isn't a program that can be run, so no size is recommended\n",
    }

    expect Exec.calls.size == 4
  })
}

test "a signal prints every run that was launched, and recommends nothing" with scenarios {
  (signal, exit_code) = each((SignalKind.int, 130), (SignalKind.term, 143), (SignalKind.hup, 129))
  with_tool(() => {
    Exec.register("cell", Script { steps: [:stdout("lasted\n"), :sleep(1h)] })
    Exec.register("cell", says("lasted"), ["10"])
    process = start_command("cell --from 10 --to 99 --seeds 2 --time-limit 2h -j 3")
    wait(1m)
    process.signal(signal)
    expect process.wait_for_exit(1s) == exit_code
    expect process.stdout() == heading + """
          10       2        0        0          0           0        0
          11       0        0        0          0           0        2  seed 1: aborted
          12       0        0        0          0           0        1  seed 1: aborted

      """
    expect process.stderr() == "sweep: the sweep was interrupted, so no size is recommended\n"
    expect Exec.calls.size == 5
  })
}

test "a report that nobody can read isn't a success" with scenarios {
  with_tool(() => {
    Exec.register("cell", says("lasted"))
    process = start_command("cell --from 1 --to 1 --seeds 1 --time-limit 5s")
    process.close_output()
    expect process.wait_for_exit(1m) == 3
  })
}
