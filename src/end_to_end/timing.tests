// Each run's time limit, and when the next takes its slot.
import exec { Exec, Script }
import server/scenarios { CommandResult, run_command, start_command, wait }
import /src/main { heading, with_tool }

test "each run has the whole time limit, however long it waited for a slot" with scenarios {
  with_tool(() => {
    Exec.register("cell", Script { steps: [:sleep(59s), :stdout("lasted\n")] })
    Exec.register("cell", Script { steps: [:sleep(61s), :stdout("lasted\n")] }, ["11"])
    expect run_command("cell --from 10 --to 12 --seeds 1 --time-limit 1m -j 1") == CommandResult {
      stdout: heading + """
            10       1        0        0          0           0        0
            11       0        0        0          1           0        0  seed 1: timed out
            12       1        0        0          0           0        0

        Warning: a run failed at the larger size 11.
        Recommended buffer size: 10

        """,
    }
  })
}

test "a run that times out gets no grace period" with scenarios {
  with_tool(() => {
    Exec.register("cell", Script { steps: [:sleep(1h)], ignores_signals: true })
    process = start_command("cell --from 1 --to 1 --seeds 1 --time-limit 5s")
    expect process.wait_for_exit(5s + 100ms) == 1
  })
}

test "a slot is refilled as soon as it's free, and no sooner" with scenarios {
  with_tool(() => {
    Exec.register("cell", Script { steps: [:sleep(10s), :stdout("lasted\n")] })
    Exec.register("cell", Script { steps: [:sleep(1h)] }, ["10"])
    process = start_command("cell --from 10 --to 17 --seeds 1 --time-limit 18s -j 3")

    // Two slots turn over at 10s and 20s. The hung run's is freed at 18s.
    for (pause, started) in [(5s, 3), (10s, 5), (4s, 6), (2s, 8)] {
      wait(pause)
      expect Exec.calls.size == started
    }

    expect process.wait_for_exit(10s) == 0
  })
}
