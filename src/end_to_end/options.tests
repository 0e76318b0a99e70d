// The command line, and the words that it gives each run.
import exec { Exec, Script }
import shlex
import server/scenarios { run_command, start_command, wait }
import /src/main { Jobs, says, with_tool }

test "bad options are refused before anything runs" with scenarios {
  (options, message) = each(
    ("--from 5 --to 4 --seeds 1 --time-limit 1s", "--from is above --to"),
    ("--from -1 --to 4 --seeds 1 --time-limit 1s", "can't be negative"),
    ("--from 1 --to 4 --seeds 0 --time-limit 1s", "at least 1"),
    ("--from 1 --to 4 --seeds 1 --time-limit 1s --step 0", "at least 1"),
    ("--from 1 --to 4 --seeds 1 --time-limit 1s --jobs 0", "at least 1"),
    ("--from 1 --to 4 --seeds 1 --time-limit 0s", "more than 0s"),
    ("--from 1 --to 4 --seeds 1", "--time-limit is needed"),
    ("--from 1 --to 4 --seeds 1 --time-limit 1s --depends-on rates", "needs --record"),
    ("--from 1 --to 4 --seeds 1 --time-limit 1s --ignore run.log", "--ignore needs --record"),
    ("--from 1 --to 4 --seeds 1 --time-limit 1s --arg", "--arg"),
    ("--arg --jobs=2 --from 1 --to 4 --seeds 1 --time-limit 1s", "--arg"),
    ("--arg --help --from 1 --to 4 --seeds 1 --time-limit 1s", "--arg"),
  )
  with_tool(() => {
    refusal = run_command("cell {options}")
    expect refusal.exit_code == 2 and refusal.stdout == ""
    expect refusal.stderr.contains(message)
    expect Exec.calls.is_empty()
  })
}

test "the step is 1 and four runs go at once, unless the options say otherwise" with scenarios {
  with_tool(() => {
    Exec.register("cell", Script { steps: [:sleep(10s), :stdout("lasted\n")] })
    process = start_command("cell --from 0 --to 5 --seeds 1 --time-limit 1m")
    wait(5s)
    expect Exec.calls.map(words => words[1]) == ["0", "1", "2", "3"]
    expect process.wait_for_exit(1m) == 0
    expect Exec.calls.size == 6
  })
}

test "the words come in the order given, wherever they are among the options" with scenarios {
  with_tool(() => {
    Exec.register("python3", says("lasted"))
    command = "--arg cell.py --from 40 --arg=--hours python3 --to 40 --seeds 2 --arg 10 -j 1"
    expect run_command("{command} --time-limit 5s").exit_code == 0
    expect Exec.calls.map(words => words.join("|"))
      == ["python3|cell.py|--hours|10|40|1", "python3|cell.py|--hours|10|40|2"]
  })
}

test "every run gets exactly the words, and then its size and seed" (texts: List<Text>, jobs: Jobs)
    with scenarios {
  // No command line can hold a zero byte.
  words = texts.map(text => text.replace("\0", ""))
  with_tool(() => {
    Exec.register("cell", says("lasted"))
    given = words.map(word => "--arg={shlex.quote(word)}").join(" ")
    swept = run_command("cell {given} --from 10 --to 11 --seeds 2 --time-limit 5s -j {jobs}")
    expect swept.exit_code == 0
    expect Exec.calls
      == [words + ["10", "1"], words + ["10", "2"], words + ["11", "1"], words + ["11", "2"]].map(
        arguments => ["cell"] + arguments
      )
  })
}
