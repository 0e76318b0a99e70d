// What runs write to standard error, and a reader of it that's slow, paused or gone.
import exec { Exec, Script }
import net { Conn, Net }
import tasks
import unix { SignalKind }
import server/scenarios { HostProcess, run_command, start_command, wait }
import /src/backlog { gap_notice }
import /src/main { FakeRun, Jobs, heading, says, script_for, with_tool }

type Kilobytes = Int where 0 <= it <= 70

// Starts a sweep whose standard error is a pipe that holds 64 KB, and returns both of its ends.
fn start_with_error_pipe(command: Str) -> (HostProcess, Conn, Conn) {
  :ok(reader, writer) = Exec.pipe() else panic("a fake pipe can be made")
  Exec.standard_stream.answer_next(:ok(writer.id()))
  (start_command(command), reader, writer)
}

// Reads until nothing has come for 10 seconds.
fn read_until_quiet(reader: Conn) -> List<u8> {
  var bytes = List<u8>()
  while tasks.limit_waits(10s, () => Net.read(reader, edit bytes, 65_536)) is :ok(_) {}
  bytes
}

fn logging(text: Text, script: Script) -> Script {
  Script { ..script, steps: [:stderr(text)] + script.steps }
}

test "what runs write to standard error arrives as it's written, in order" with scenarios {
  with_tool(() => {
    Exec.register("cell", Script { steps: [:stderr("a"), :sleep(2s), :stderr("c"), :sleep(1h)] })
    Exec.register("cell", Script { steps: [:sleep(1s), :stderr("b\r\n")], code: 3 }, ["11"])
    (process, reader, _writer) =
      start_with_error_pipe("cell --from 10 --to 11 --seeds 1 --time-limit 1m")
    expect read_until_quiet(reader) == "ab\r\nc".bytes
    expect process.exit_code() is none
  })
}

test "each run's standard error stays in order, as do runs that don't overlap" (
  kilobytes: [Kilobytes; 4],
  jobs: Jobs,
) with scenarios {
  with_tool(() => {
    // Each run has its own two letters.
    letters = [("a", "A"), ("b", "B"), ("c", "C"), ("d", "D")]
    var logs = List<Text>()
    for index, (first, second) in letters {
      log = first.repeat(kilobytes[index] * 1000) + second.repeat(kilobytes[index] * 1000)
      Exec.register("cell", Script { steps: [:stdout("lasted\n"), :stderr(log)] }, ["{10 + index}"])
      logs.push(log)
    }

    (process, reader, _writer) =
      start_with_error_pipe("cell --from 10 --to 13 --seeds 1 --time-limit 5s -j {jobs}")
    logged = read_until_quiet(reader)
    expect process.wait_for_exit(1m) == 0
    if jobs == 1 { expect logged == logs.join("").bytes }
    for index, (first, _) in letters {
      expect logged.filter(byte => byte.lower_ascii() == first[0]) == logs[index].bytes
    }
  })
}

test "a paused or closed standard error changes no report" (
  fakes: [(FakeRun, Kilobytes); 3],
  jobs: Jobs,
  pause_ms: u16,
  is_closed: Bool,
) with scenarios {
  with_tool(() => {
    command = "cell --from 10 --to 12 --seeds 1 --time-limit 5s -j {jobs}"
    for index, (fake, _) in fakes { Exec.register("cell", script_for(fake), ["{10 + index}"]) }
    quiet = run_command(command)

    for index, (fake, kilobytes) in fakes {
      log = "{index}".repeat(kilobytes * 1000)
      Exec.register("cell", logging(log, script_for(fake)), ["{10 + index}"])
    }

    (process, reader, _writer) = start_with_error_pipe(command)
    wait(Duration.from_ms(pause_ms))
    if is_closed {
      Net.close(reader)
    } else {
      logged = read_until_quiet(reader)
      expect logged.size == fakes.sum(fake => fake.1 * 1000)
    }

    expect process.wait_for_exit(1m) == quiet.exit_code
    expect process.stdout() == quiet.stdout
  })
}

test "while standard error is paused, runs go on and time out, and the table waits" with scenarios {
  with_tool(() => {
    Exec.register("cell", logging("x".repeat(100_000), says("lasted")))
    Exec.register("cell", logging("y".repeat(100_000), Script { steps: [:sleep(1h)] }), ["10"])
    (process, reader, _writer) =
      start_with_error_pipe("cell --from 10 --to 11 --seeds 1 --time-limit 5s -j 1")
    wait(5s + 200ms)
    expect Exec.calls.size == 2

    wait(10m)
    expect process.stdout() == ""
    expect read_until_quiet(reader) == concat(["y".repeat(100_000), "x".repeat(100_000)])
    expect process.exit_code() == 0
  })
}

test "nothing starts without a pipe for standard error" with scenarios {
  with_tool(() => {
    Exec.pipe.answer_next(:failed(:too_many))
    halted = run_command("cell --from 10 --to 10 --seeds 1 --time-limit 5s")
    expect halted.exit_code == 2 and halted.stdout == heading
  })
}

test "after a signal, a paused standard error doesn't hold back the table" with scenarios {
  (signal, exit_code) = each((SignalKind.int, 130), (SignalKind.term, 143), (SignalKind.hup, 129))

  // The signal comes during the run, or once it's over.
  (delay, ending) = each((500ms, "seed 1: aborted\n"), (1m, "Recommended buffer size: 10\n"))
  with_tool(() => {
    Exec.register("cell", logging("x".repeat(100_000), says("lasted")))
    (process, _reader, _writer) =
      start_with_error_pipe("cell --from 10 --to 10 --seeds 1 --time-limit 5s")
    wait(delay)
    process.signal(signal)
    expect process.wait_for_exit(1s) == exit_code
    expect process.stdout().ends_with(ending)
  })
}

test "after a signal, a reader that's a little slow gets everything, or else a notice"
    with scenarios {
  (delay, is_whole) = each((100ms, true), (400ms, false))
  with_tool(() => {
    Exec.register("cell", logging("x".repeat(100_000), Script { steps: [:sleep(1h)] }))
    (process, reader, _writer) =
      start_with_error_pipe("cell --from 10 --to 10 --seeds 1 --time-limit 5s")
    wait(1s)
    process.signal(:int)
    wait(delay)
    expect read_until_quiet(reader)
      == if is_whole {
        concat(["x".repeat(100_000)])
      } else {
        concat(["x".repeat(65_536), gap_notice])
      }
  })
}
