// Processes that outlive their runs, and the slots that they take.
import exec { Exec, Orphan, Script }
import server/scenarios { run_command, start_command, wait }
import /src/main { Jobs, heading, says, with_tool }

type StrayCount = Int where 0 <= it <= 8

fn strays_of(count: Size) -> List<Orphan> {
  List.filled_by(count, index => Orphan { pid: 9000 + index, is_running: true })
}

test "whatever outlives its run keeps a slot until it's gone" (jobs: Jobs, strays: StrayCount)
    with scenarios {
  with_tool(() => {
    Exec.register("cell", Script { steps: [:sleep(10s), :stdout("lasted\n")] })
    process = start_command("cell --from 1 --to 1 --seeds 21 --time-limit 1m -j {jobs}")
    wait(5s)
    Exec.orphans = strays_of(strays)

    // The first runs end at 10s, and only the slots that the strays leave free are refilled.
    wait(10s)
    refilled = max(jobs - strays, 0)
    expect Exec.calls.size == jobs + refilled

    for edit stray in Exec.orphans { stray.is_running = false }
    wait(9s)
    expect Exec.calls.size == jobs + refilled + jobs
    expect process.wait_for_exit(5m) == 0
  })
}

test "strays that hold every slot for 10 seconds halt the sweep" with scenarios {
  with_tool(() => {
    Exec.register("cell", says("lasted"))
    process = start_command("cell --from 10 --to 11 --seeds 2 --time-limit 5s -j 2")
    wait(500ms)
    Exec.orphans = strays_of(2)
    wait(10s)
    expect process.stdout() == ""
    expect process.wait_for_exit(1s) == 2
    expect process.stdout()
      == heading + "    10       2        0        0          0           0        0\n"
    expect process.stderr()
      == "sweep: every slot is taken by a process that outlived its run, so no size is recommended\n"
  })
}

test "a signal ends the wait for strays" with scenarios {
  with_tool(() => {
    Exec.register("cell", says("lasted"))
    process = start_command("cell --from 10 --to 11 --seeds 1 --time-limit 5s -j 1")
    wait(500ms)
    Exec.orphans = strays_of(1)
    wait(2s)
    process.signal(:int)
    expect process.wait_for_exit(1s) == 130
    expect process.stderr() == "sweep: the sweep was interrupted, so no size is recommended\n"
  })
}

test "a stray doesn't hold up a sweep that has nothing left to start" with scenarios {
  with_tool(() => {
    Exec.register("cell", says("lasted"))
    process = start_command("cell --from 10 --to 10 --seeds 1 --time-limit 5s -j 1")
    wait(500ms)
    Exec.orphans = strays_of(1)
    expect process.wait_for_exit(1s) == 0
  })
}

test "nothing starts if the strays can't be counted, unless the system never could" with scenarios {
  with_tool(() => {
    Exec.register("cell", says("lasted"))
    command = "cell --from 10 --to 10 --seeds 1 --time-limit 5s"
    Exec.adopted.answer_next(:failed(:too_many))
    expect run_command(command).exit_code == 2

    Exec.adopted.answer_next(:ok([]))
    Exec.adopted.answer_next(:failed(:too_many))
    expect run_command(command).exit_code == 2
    expect Exec.calls.is_empty()

    Exec.adopt_orphans.answer_next(:failed(:unsupported))
    expect run_command(command).exit_code == 0
  })
}

test "a run is still timed while a stray holds the other slot" with scenarios {
  with_tool(() => {
    Exec.register("cell", says("lasted"))
    Exec.register("cell", Script { steps: [:sleep(4s), :stdout("lasted\n")] }, ["10", "2"])
    process = start_command("cell --from 10 --to 10 --seeds 3 --time-limit 5s -j 2")
    wait(500ms)
    Exec.orphans = strays_of(1)
    expect process.wait_for_exit(5s) == 0
  })
}
