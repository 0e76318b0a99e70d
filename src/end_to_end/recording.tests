// Adding lines to a record, and what may go wrong meanwhile.
import exec { Exec, Script }
import sim
import unix { SignalKind }
import server/scenarios {
  read_file, remove_file, run_command, set_disk_fault, start_command, wait, write_file,
}
import /src/main {
  Jobs, heading, one_run, record_text, recorded, recorded_runs, says, with_simulator,
}

test "each run adds a line as soon as it's judged or aborted" with scenarios {
  sim.set_max_delay(0ms)
  is_missing = each(true, false)
  with_simulator(() => {
    Exec.register("./cell", says("lasted"))
    if not is_missing { write_file("runs.csv", "") }
    Exec.register("./cell", says("starved"), ["11"])
    Exec.register("./cell", Script { ..says("lasted"), code: 3 }, ["12"])
    Exec.register("./cell", says("what?"), ["13"])
    Exec.register("./cell", Script { steps: [:sleep(1h)] }, ["14"])
    Exec.register("./cell", Script { steps: [:sleep(1h)] }, ["15"])
    process = start_command(recorded("--from 10 --to 16 --seeds 1 --time-limit 5s -j 1"))
    wait(1500ms)
    expect record_text().starts_with("#")
    expect record_text().lines()[1] == "buffer,seed,outcome,milliseconds"
    expect recorded_runs() == ["10,1,lasted"]

    wait(9500ms)
    process.signal(:int)
    expect process.wait_for_exit(1s) == 130
    expect recorded_runs() == [
      "10,1,lasted", "11,1,starved", "12,1,crashed", "13,1,unreadable", "14,1,timed out",
      "15,1,aborted",
    ]

    // A kill takes a moment, and so does each of the syncs that came before the last run began.
    times = record_text().lines()[2..].filter_map(line => line.cut_last(',').1?.to_int())
    expect times[..4] == [1000; 4] and 5000 <= times[4] <= 5002 and 1980 <= times[5] <= 2000
  })
}

test "a write that fails halts the sweep, even at its last run" with scenarios {
  fault: scenarios.DiskFault = each(:full, :error)
  (seeds, row) = each(
    (2, "     1       2        0        0          0           0        0\n"),
    (9, "     1       2        0        0          0           0        1  seed 3: aborted\n"),
  )
  with_simulator(() => {
    Exec.register("./cell", says("lasted"))
    Exec.register("./cell", Script { steps: [:sleep(1500ms), :stdout("lasted\n")] }, ["1", "2"])
    process = start_command(recorded("--from 1 --to 1 --seeds {seeds} --time-limit 5s -j 2"))
    wait(1200ms)
    set_disk_fault(fault)
    expect process.wait_for_exit(1m) == 2
    expect process.stdout() == heading + row
    expect process.stderr().contains("the record couldn't be written")
    expect recorded_runs() == ["1,1,lasted"]
  })
}

test "a record that's removed during a sweep halts it" with scenarios {
  with_simulator(() => {
    Exec.register("./cell", says("lasted"))
    process = start_command(recorded(one_run))
    wait(500ms)
    remove_file("runs.csv")
    expect process.wait_for_exit(1m) == 2
    expect process.stderr().contains("the record couldn't be written")
  })
}

test "no verdict is kept from a simulator that changed during the sweep" with scenarios {
  (name, is_removed) = (each("cell", "rates"), each(true, false))
  with_simulator(() => {
    Exec.register("./cell", says("lasted"))
    original = read_file(name) else panic("it was just written")
    command = recorded("--from 1 --to 1 --seeds 3 --time-limit 5s -j 1")
    process = start_command(command)
    wait(1500ms)
    if is_removed { remove_file(name) } else { write_file(name, original.upper_ascii()) }
    expect process.wait_for_exit(1m) == 2
    expect process.stdout()
      == heading
        + "     1       1        0        0          0           0        1  seed 2: aborted\n"
    expect process.stderr().contains("changed")
    expect recorded_runs() == ["1,1,lasted", "1,2,aborted"]

    write_file(name, original)
    expect run_command(command).stdout.contains("Reused 1 of 3 runs.")
  })
}

test "saving the same contents during a sweep changes nothing" with scenarios {
  with_simulator(() => {
    Exec.register("./cell", says("lasted"))
    process = start_command(recorded(one_run))
    wait(500ms)
    remove_file("rates")
    write_file("rates", "cycle 60")
    expect process.wait_for_exit(1m) == 0
  })
}

test "however a sweep is stopped, only the runs in progress are lost" (jobs: Jobs, hundredths: u8)
    with scenarios {
  signal: SignalKind? = each(:int, :kill, none)
  with_simulator(() => {
    Exec.register("./cell", says("lasted"))
    command = recorded("--from 1 --to 1 --seeds 9 --time-limit 5s -j {jobs}")
    process = start_command(command)
    wait(Duration.from_ms(hundredths) * 10)
    if signal is some(kind) { process.signal(kind) } else { scenarios.power_loss() }
    _ = process.wait_for_exit(1m)

    expect run_command(command).stdout
      .starts_with(heading + "     1       9        0        0          0           0        0\n")
    expect Exec.calls.size <= 9 + jobs
  })
}

test "whatever fails, the record can be carried on from" with scenarios {
  with_simulator(() => {
    Exec.register("./cell", says("lasted"))
    Exec.register("./cell", says("starved"), ["10", "2"])
    command = recorded("--from 10 --to 11 --seeds 2 --time-limit 5s -j 2")
    _ = simulate(() => run_command(command))

    swept = run_command(command)
    expect swept.exit_code == 0
    expect swept.stdout.starts_with(
      heading + """
            10       1        1        0          0           0        0  seed 2: starved
            11       2        0        0          0           0        0

        """
    )
  })
}
