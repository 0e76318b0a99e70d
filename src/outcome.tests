fn judge_in_time(status: exec.ExitStatus, output: [u8]) -> Outcome {
  judge(exec.RunResult { status, complete: true }, output, Timing { elapsed: 1s }, 5s)
}

test "a clean exit is judged by its verdict" {
  ending = each("", "\n", "\r\n")
  expect judge_in_time(:exited(0), "lasted{ending}") == :lasted
  expect judge_in_time(:exited(0), "starved{ending}") == :starved
}

test "anything but one verdict is unreadable" {
  output =
    each("", "\n", "last", "LASTED", " lasted", "outlasted", "lasted 2h", "lasted\nstarved\n")
  expect judge_in_time(:exited(0), output) == :unreadable
  expect judge_in_time(:exited(0), [0xff, 0]) == :unreadable
}

test "a verdict doesn't save a run that ends badly" {
  expect judge_in_time(:exited(3), "lasted\n") == :crashed(:exit_code(3))
  expect judge_in_time(:killed(11), "lasted\n") == :crashed(:signal(11))
  expect judge_in_time(:timed_out, "lasted\n") == :timed_out
  expect judge_in_time(:canceled, "lasted\n") == :aborted
  expect judge_in_time(:needs_terminal, "lasted\n") == :aborted
  expect judge_in_time(:failed(:missing), "") == :aborted
}

test "a verdict doesn't count if more output might have followed" {
  end = exec.RunResult { status: :exited(0), complete: false }
  expect judge(end, "lasted\n", Timing { elapsed: 1s }, 5s) == :unreadable
}

test "a run may take all of its time limit, and no more" {
  end = exec.RunResult { status: :exited(0), complete: true }
  expect judge(end, "lasted\n", Timing { elapsed: 5s }, 5s) == :lasted
  expect judge(end, "lasted\n", Timing { elapsed: 5s + 1us }, 5s) == :timed_out
}

test "a verdict may come in pieces, but nothing may follow it" {
  var output = Output.new()
  output.add("las")
  output.add("ted\n")
  expect judge_in_time(:exited(0), output.bytes) == :lasted

  output.add(" ".repeat(100_000))
  expect judge_in_time(:exited(0), output.bytes) == :unreadable
  expect output.bytes.size == max_kept_bytes
}
