// These tests run the real main on a simulated machine, with fake simulators.
import exec { Script }
import server/scenarios { CommandResult, run_command, start_command, wait }

const heading = "buffer  lasted  starved  crashed  timed out  unreadable  aborted  first failure\n"

fn with_tool(scene: fn()) { scenarios.run(main, autostart: false, scene) }

fn says(verdict: Str) -> Script { Script { steps: [:sleep(1s), :stdout("{verdict}\n")] } }

test "the smallest size that lasts with every seed is recommended" with scenarios {
  with_tool(() => {
    Exec.register("cell", says("lasted"))
    Exec.register("cell", says("starved"), ["10"])
    Exec.register("cell", says("starved"), ["20", "3"])
    expect run_command("cell --from 10 --to 45 --step 10 --seeds 3 --time-limit 5s")
      == CommandResult {
        stdout: heading + """
              10       0        3        0          0           0        0  seed 1: starved
              20       2        1        0          0           0        0  seed 3: starved
              30       3        0        0          0           0        0
              40       3        0        0          0           0        0

          Recommended buffer size: 30

          """,
      }
  })
}

test "a run that crashes, hangs or garbles its verdict fails, even if it printed one"
    with scenarios {
  with_tool(() => {
    Exec.register("cell", Script { ..says("lasted"), code: 7 }, ["10"])
    Exec.register(
      "cell",
      Script { steps: [:stdout("lasted\n"), :sleep(1h)], ignores_signals: true },
      ["11"],
    )
    Exec.register("cell", says("lasted?"), ["12"])
    Exec.register("cell", Script {}, ["13"])
    expect run_command("cell --from 10 --to 13 --seeds 1 --time-limit 5s") == CommandResult {
      exit_code: 1,
      stdout: heading + """
            10       0        0        1          0           0        0  seed 1: exited with code 7
            11       0        0        0          1           0        0  seed 1: timed out
            12       0        0        0          0           1        0  seed 1: unreadable
            13       0        0        0          0           1        0  seed 1: unreadable

        Recommended buffer size: none

        """,
    }
  })
}

test "a run that can't be started halts the sweep" with scenarios {
  with_tool(() => {
    Exec.register("cell", says("lasted"))
    Exec.register("cell", Script { runnable: false }, ["11", "2"])
    expect run_command("cell --from 10 --to 99 --seeds 2 --time-limit 5s -j 2") == CommandResult {
      exit_code: 2,
      stdout: heading + """
            10       2        0        0          0           0        0
            11       0        0        0          0           0        2  seed 1: aborted

        """,
      stderr: "sweep: the simulator isn't a program that can be run, so no size is recommended\n",
    }

    expect Exec.calls.size == 4
  })
}

test "Ctrl-C prints every run that was launched, and recommends nothing" with scenarios {
  with_tool(() => {
    Exec.register("cell", Script { steps: [:stdout("lasted\n"), :sleep(1h)] })
    Exec.register("cell", says("lasted"), ["10"])
    process = start_command("cell --from 10 --to 99 --seeds 2 --time-limit 2h -j 3")
    wait(1m)
    process.signal(:int)
    expect process.wait_for_exit(1s) == 130
    expect process.stdout() == heading + """
          10       2        0        0          0           0        0
          11       0        0        0          0           0        2  seed 1: aborted
          12       0        0        0          0           0        1  seed 1: aborted

      """
    expect process.stderr() == "sweep: the sweep was interrupted, so no size is recommended\n"
    expect Exec.calls.size == 5
  })
}

test "a report that nobody can read isn't a success" with scenarios {
  with_tool(() => {
    Exec.register("cell", says("lasted"))
    process = start_command("cell --from 1 --to 1 --seeds 1 --time-limit 5s")
    process.close_output()
    expect process.wait_for_exit(1m) == 3
  })
}

test "bad options are refused before anything runs" with scenarios {
  (options, message) = each(
    ("--from 5 --to 4 --seeds 1 --time-limit 1s", "--from is above --to"),
    ("--from -1 --to 4 --seeds 1 --time-limit 1s", "can't be negative"),
    ("--from 1 --to 4 --seeds 0 --time-limit 1s", "at least 1"),
    ("--from 1 --to 4 --seeds 1 --time-limit 1s --step 0", "at least 1"),
    ("--from 1 --to 4 --seeds 1 --time-limit 1s --jobs 0", "at least 1"),
    ("--from 1 --to 4 --seeds 1 --time-limit 0s", "more than 0s"),
    ("--from 1 --to 4 --seeds 1", "--time-limit is needed"),
  )
  with_tool(() => {
    refusal = run_command("cell {options}")
    expect refusal.exit_code == 2 and refusal.stdout == ""
    expect refusal.stderr.contains(message)
    expect Exec.calls.is_empty()
  })
}
