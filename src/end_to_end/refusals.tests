// Which records and words a sweep refuses before any run.
import exec { Exec }
import file_details
import server/scenarios { main_host, run_command, set_disk_fault, start_command, wait, write_file }
import /src/main {
  expect_refusal, one_run, record_text, recorded, recorded_runs, says, with_simulator, with_tool,
}

// What a word or an option may say, and the ordinary file that this leads to.
table Spelling    | text: Str         | file: Str? {
  simulator       | "cell"            | "cell"
  script          | "cell.py"         | "cell.py"
  dotted_script   | "./cell.py"       | "cell.py"
  absolute_script | "/here/cell.py"   | "cell.py"
  roundabout      | "data/../cell.py" | "cell.py"
  soft_link       | "soft"            | "cell.py"
  hard_link       | "hard"            | "cell.py"
  namesake        | "data/cell.py"    | "data/cell.py"
  log             | "run.log"         | "run.log"
  folder          | "data"            | none
  device          | "/dev/null"       | none
  missing         | "nothing"         | none
  broken_link     | "broken"          | none
  looping_link    | "circle"          | none
  below_a_file    | "cell.py/x"       | none
  part_of_a_word  | "--model=cell.py" | none
}

// Every file has the same contents, so that those can't tell them apart.
fn write_spelled_files() {
  for name in ["cell", "cell.py", "data/cell.py", "run.log"] { write_file(name, "version 1") }
  main_host()
    .run_function(
      () => {
        file_details.make_symlink("cell.py", "soft")
        file_details.make_hard_link("cell.py", "hard")
        file_details.make_symlink("nothing", "broken")
        file_details.make_symlink("circle", "circle")
      } catch e {
        panic("a link can be made")
      }
    )
}

fn repeated(option: Str, spellings: [Spelling]) -> Text {
  spellings.map(spelling => "{option}={spelling.text}").join(" ")
}

test "a record of another simulator is refused, even if its last line was cut off" with scenarios {
  changed = each("cell", "rates")
  with_simulator(() => {
    Exec.register("./cell", says("lasted"))
    expect run_command(recorded(one_run)).exit_code == 0
    write_file("runs.csv", record_text() + "2,1,las")
    expect_refusal("./cell --record runs.csv {one_run}", "changed")
    expect_refusal(recorded("--depends-on rates {one_run}"), "changed")

    write_file(changed, "version 2")
    expect_refusal(recorded(one_run), "changed")
    expect Exec.calls.size == 1
  })
}

test "a record's runs are only reused with the same words" with scenarios {
  other = each(
    "",
    "--arg=--hours --arg 8",
    "--arg 10 --arg=--hours",
    "--arg=--hours10",
    "--arg=--hours --arg 10 --arg=",
  )
  with_simulator(() => {
    Exec.register("./cell", says("lasted"))
    expect run_command(recorded("--arg=--hours --arg 10 {one_run}")).exit_code == 0
    expect_refusal(recorded("{other} {one_run}"), "changed")

    again = run_command(recorded("--arg=--hours {one_run} --arg=10"))
    expect again.stdout.contains("Reused 1 of 1 runs.")
    expect Exec.calls.size == 1
  })
}

test "a refusal mentions the words only if there are some, and they may be its cause"
    with scenarios {
  changed = "sweep: the record can't be used: the simulator, or what it depends on, has changed since it was begun"
  with_simulator(() => {
    Exec.register("./cell", says("lasted"))
    expect run_command(recorded(one_run)).exit_code == 0
    expect_refusal(
      recorded("--arg 10 {one_run}"),
      "{changed}, or it was begun with other --arg words\n",
    )
    expect_refusal("./cell --record runs.csv {one_run}", "{changed}\n")

    write_file("runs.csv", "call the supplier")
    expect_refusal(recorded("--arg 10 {one_run}"), "isn't the start of a record\n")
  })
}

test "a file that isn't a record, or has a bad line, is refused" with scenarios {
  with_simulator(() => {
    Exec.register("./cell", says("lasted"))
    expect run_command(recorded(one_run)).exit_code == 0
    write_file("runs.csv", record_text() + "oops\n2,1,las")
    expect_refusal(recorded(one_run), "line 4")

    write_file("runs.csv", "call the supplier")
    expect_refusal(recorded(one_run), "line 1")
    expect Exec.calls.size == 1
  })
}

test "no record is made if a file can't be read or written" with scenarios {
  with_simulator(() => {
    Exec.register("./cell", says("lasted"))
    expect_refusal(recorded("--depends-on missing {one_run}"), "missing")
    expect_refusal(recorded("--depends-on . {one_run}"), "can't be read")
    expect_refusal("./missing --record runs.csv {one_run}", "missing")
    expect_refusal("missing --record runs.csv {one_run}", "missing")
    expect_refusal("./cell --record nowhere/runs.csv {one_run}", "the record can't")

    set_disk_fault(:full)
    expect_refusal(recorded(one_run), "the record can't")
    expect Exec.calls.is_empty()
  })
}

test "of sweeps that start together, one gets the record and the rest are refused" with scenarios {
  with_simulator(() => {
    Exec.register("./cell", says("lasted"))
    sweeps = List.filled_by(3, _ => start_command(recorded(one_run)))
    wait(500ms)
    expect_refusal(recorded(one_run), "in use")
    expect sweeps.filter_map(process => process.wait_for_exit(1m)).sorted() == [0, 2, 2]
    expect sweeps.count(process => process.stderr().contains("in use")) == 2
    expect recorded_runs() == ["1,1,lasted"]
  })
}

test "the runs of a script that has been edited aren't reused" with scenarios {
  with_simulator(() => {
    write_file("cell.py", "print('lasted')")
    Exec.register("./cell", says("lasted"))
    command = recorded("--arg cell.py --from 1 --to 2 --seeds 2 --time-limit 5s")
    _ = run_command(command)

    write_file("cell.py", "print('starved')")
    Exec.register("./cell", says("starved"))
    expect not run_command(command).stdout.contains("Recommended buffer size: 1")
    expect_refusal(command, "cell.py")
  })
}

test "a recorded sweep starts exactly when each file that a word names is accounted for" (
  some_words: [Spelling?; 3],
  some_sources: [Spelling?; 2],
  some_ignored: [Spelling?; 2],
) with scenarios {
  words = some_words.filter_map(word => word)
  depends_on = some_sources.filter_map(source => source).filter(source => source.file is not none)
  ignored = some_ignored.filter_map(path => path)
  known = [Spelling.simulator] + depends_on + ignored
  with_tool(() => {
    write_spelled_files()
    Exec.register("./cell", says("lasted"))
    plain = "./cell {repeated("--arg", words)} {one_run}"
    command = "{plain} --record runs.csv {repeated("--depends-on", depends_on)} {repeated("--ignore", ignored)}"
    unknown = words.filter(
      word => word.file is not none and not known.any(other => other.file == word.file)
    )
    if unknown.first() is some(word) {
      for reason in [word.text, "--depends-on", "--ignore"] { expect_refusal(command, reason) }
      expect Exec.calls.is_empty()
    } else {
      expect run_command(command).exit_code == 0
    }

    expect run_command(plain).exit_code == 0
  })
}

test "--ignore is no part of a record, and --depends-on outranks it" with scenarios {
  with_simulator(() => {
    Exec.register("./cell", says("lasted"))
    command = recorded("--arg rates --arg run.log {one_run}")
    process = start_command(command)
    wait(500ms)
    write_file("run.log", "1 1")
    expect process.wait_for_exit(1m) == 0

    write_file("runs.csv", record_text() + "2,1,las")
    expect_refusal(command, "run.log")

    ignoring = "{command} --ignore run.log --ignore rates --ignore not-there.log"
    write_file("run.log", "2 1")
    expect run_command(ignoring).stdout.contains("Reused 1 of 1 runs.")

    write_file("rates", "cycle 55")
    expect_refusal(ignoring, "changed")
  })
}
