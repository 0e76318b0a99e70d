// Words the table of outcomes and the recommendation.
import unicode
import ./outcome { Outcome }
import ./plan { BufferSize }
import ./selection { Table }

table Column | heading: Str {
  lasted     | "lasted"
  starved    | "starved"
  crashed    | "crashed"
  timed_out  | "timed out"
  unreadable | "unreadable"
  aborted    | "aborted"
}

table column_of(outcome: Outcome) -> Column {
  :lasted     => :lasted
  :starved    => :starved
  :crashed(_) => :crashed
  :timed_out  => :timed_out
  :unreadable => :unreadable
  :aborted    => :aborted
}

fn describe(outcome: Outcome) -> Text {
  match outcome {
    :crashed(:exit_code(code)) => "exited with code {code}"
    :crashed(:signal(signal)) => "killed by signal {signal}"
    else => column_of(outcome).heading
  }
}

// One line for each size, smallest first, whatever order the runs ended in.
pub fn tabulate(outcomes: Table) -> Text {
  counts = Column.all.map(column => "{column.heading}")
  var lines: List<List<Text>> = [["buffer"] + counts + ["first failure"]]
  entries = outcomes.entry_list().sorted_by(entry => (entry.key.buffer, entry.key.seed))
  for row in entries.chunks_by(entry => entry.key.buffer) {
    var cells: List<Text> = ["{row[0].key.buffer}"]
    for column in Column.all {
      cells.push("{row.count(entry => column_of(entry.value) == column)}")
    }

    if row.first_where(entry => entry.value is not :lasted) is some(failure) {
      cells.push("seed {failure.key.seed}: {describe(failure.value)}")
    }

    lines.push(cells)
  }

  unicode.format_table(lines, List.filled(1 + counts.size, unicode.Align.right))
}

pub fn advise(outcomes: Table, recommended: BufferSize?) -> Text {
  // The last line names the size, or says that there's none.
  claim if recommended is some(chosen) {
    line = "Recommended buffer size: {chosen}\n"
    result == line or result.ends_with("\n{line}")
  } else {
    result == "Recommended buffer size: none\n"
  }

  chosen = recommended else return "Recommended buffer size: none\n"
  advice = "Recommended buffer size: {chosen}\n"
  failed_above = outcomes.filter_map((run, outcome) => {
    if run.buffer > chosen and outcome is not :lasted { run.buffer } else { none }
  })

  larger = failed_above.min() else return advice
  "Warning: a run failed at the larger size {larger}.\n{advice}"
}
