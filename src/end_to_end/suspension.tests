// A sweep that's suspended while runs are going.
import exec { Exec, Script }
import server/scenarios { HostProcess, run_command, start_command, wait }
import /src/main { Behavior, FakeRun, Jobs, heading, says, script_for, with_tool }

fn suspend(process: HostProcess, time: Duration) {
  process.signal(:stop)
  wait(time)
  process.signal(:cont)
}

test "runs that a suspension makes late are aborted, and the sweep halts" with scenarios {
  with_tool(() => {
    Exec.register("cell", Script { steps: [:sleep(300ms), :stdout("lasted\n")] })
    process = start_command("cell --from 1 --to 3 --seeds 2 --jobs 2 --time-limit 1s")
    wait(100ms)
    suspend(process, 2s)
    expect process.wait_for_exit(1m) == 2
    expect process.stdout() == heading + """
           1       0        0        0          0           0        2  seed 1: aborted

      """
    expect process.stderr().contains("suspended")
    expect Exec.calls.size == 2
  })
}

test "a suspension either changes nothing, or halts the sweep and says why" (
  fakes: [FakeRun; 4],
  jobs: Jobs,
  start_ms: u8,
  length_ms: u8,
) with scenarios {
  with_tool(() => {
    for index, fake in fakes { Exec.register("cell", script_for(fake), ["{10 + index}"]) }
    command = "cell --from 10 --to 13 --seeds 1 --time-limit 400ms -j {jobs}"
    undisturbed = run_command(command)
    Exec.calls.clear()

    process = start_command(command)
    length = Duration.from_ms(length_ms) * 2
    wait(Duration.from_ms(start_ms) * 2)
    suspend(process, length)
    exit_code = process.wait_for_exit(1m)
    report = process.stdout()
    if exit_code != 2 {
      expect exit_code == undisturbed.exit_code and report == undisturbed.stdout
      return
    }

    expect process.stderr().contains("suspended") and not report.contains("Recommended")

    // Each run that was launched has a row, which is as it would have been, or else aborted.
    expect report.lines().size == 1 + Exec.calls.size
    for row in report.lines() {
      expect undisturbed.stdout.lines().has(row) or row.ends_with("aborted")
    }

    // It takes a run that gives no verdict, or could have been seen late. The 50ms are for starting
    // and ending it.
    expect fakes.any(fake => {
      fake.behavior is some(:hangs | :crashes | :garbles)
        or Duration.from_ms(fake.delay_ms) + length + 50ms > 400ms
    })
  })
}

test "of the runs around a suspension, just the one in progress needs a verdict" with scenarios {
  (earlier, during, later) =
    (each(Behavior.all), each(Behavior.all), each(Behavior.crashes, Behavior.garbles))
  with_tool(() => {
    for index, behavior in [earlier, during, later] {
      Exec.register("cell", script_for(FakeRun { behavior, delay_ms: 250 }), ["{10 + index}"])
    }

    process = start_command("cell --from 10 --to 12 --seeds 1 --time-limit 1s -j 1")
    while Exec.calls.size < 2 { wait(10ms) }
    suspend(process, 50ms)
    exit_code = process.wait_for_exit(1m)
    rows = process.stdout().lines().map(line => "{line}")
    expect rows[1].ends_with(earlier.failure)
    if during is :lasts | :starves {
      expect exit_code != 2
        and rows[2].ends_with(during.failure)
        and rows[3].ends_with(later.failure)
    } else {
      expect exit_code == 2 and rows.size == 3 and rows[2].ends_with("aborted")
      expect process.stderr().contains("suspended")
    }
  })
}

test "a run that starts after a suspension can still time out" with scenarios {
  with_tool(() => {
    Exec.register("cell", says("lasted"))
    Exec.register("cell", Script { steps: [:sleep(1h)] }, ["11"])
    process = start_command("cell --from 10 --to 11 --seeds 1 --time-limit 5s -j 1")
    wait(500ms)
    suspend(process, 2s)
    expect process.wait_for_exit(1m) == 0
    expect process.stdout().contains("seed 1: timed out")
  })
}

test "a sweep that's killed while it's suspended shows no timeouts" with scenarios {
  with_tool(() => {
    Exec.register("cell", says("lasted"))
    process = start_command("cell --from 10 --to 11 --seeds 1 --time-limit 5s -j 1")
    wait(500ms)
    process.signal(:stop)
    wait(10s)
    process.signal(:term)
    process.signal(:cont)
    expect process.wait_for_exit(1s) == 143
    expect process.stdout() == heading + """
          10       0        0        0          0           0        1  seed 1: aborted

      """
  })
}
