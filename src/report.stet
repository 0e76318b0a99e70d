// Words the table of outcomes and the recommendation.
import unicode
import ./history { History }
import ./outcome { Column, Outcome, column_of }
import ./plan { BufferSize, Count, Run }
import ./selection { Table }

fn describe(outcome: Outcome) -> Text {
  match outcome {
    :crashed(:exit_code(code)) => "exited with code {code}"
    :crashed(:signal(signal)) => "killed by signal {signal}"
    else => column_of(outcome).heading
  }
}

type Entry = MapEntry<Run, Outcome>

// A line of the table, with a count for each column.
data Row { buffer: BufferSize, counts: List<Int>, first_failure: Entry? }

spec fn count_in(entries: [Entry], buffer: BufferSize, column: Column) -> Int {
  entries.count(entry => entry.key.buffer == buffer and column_of(entry.value) == column)
}

fn row_of(buffer: BufferSize, entries: [Entry]) -> Row {
  claim result.buffer == buffer
  claim every column: Column {
    result.counts.get(Int(column)) == entries.count(entry => column_of(entry.value) == column)
  }

  Row {
    buffer,
    counts: Column.all.map(column => entries.count(entry => column_of(entry.value) == column)),
    first_failure: entries.first_where(entry => entry.value is not :lasted),
  }
}

// One row for each size, smallest first, whatever order the runs ended in.
fn rows_of(outcomes: Table) -> List<Row> {
  // Every run is counted exactly once: its size has just one row, whose counts are exact.
  claim every run, _ in outcomes {
    any row in result { row.buffer == run.buffer }
  }

  claim every at, row in result {
    every earlier in 0..at { result[earlier].buffer != row.buffer }
  }

  claim every row in result {
    every column: Column {
      row.counts.get(Int(column)) == count_in(outcomes.entry_list(), row.buffer, column)
    }
  }

  entries = outcomes.entry_list().sorted_by(entry => (entry.key.buffer, entry.key.seed))
  entries.group_by(entry => entry.key.buffer).map((buffer, group) => row_of(buffer, group))
}

pub fn tabulate(outcomes: Table) -> Text {
  counts = Column.all.map(column => "{column.heading}")
  var lines: List<List<Text>> = [["buffer"] + counts + ["first failure"]]
  for row in rows_of(outcomes) {
    var cells: List<Text> = ["{row.buffer}"] + row.counts.map(count => "{count}")
    if row.first_failure is some(failure) {
      cells.push("seed {failure.key.seed}: {describe(failure.value)}")
    }

    lines.push(cells)
  }

  unicode.format_table(lines, List.filled(1 + counts.size, unicode.Align.right))
}

// What a sweep took from its record.
pub data Reuse { count: Size, seeds: Count, earlier: History }

pub fn advise(outcomes: Table, recommended: BufferSize?, reuse: Reuse? = none) -> Text {
  // The last line names the size, or says that there's none.
  claim if recommended is some(chosen) {
    line = "Recommended buffer size: {chosen}\n"
    result == line or result.ends_with("\n{line}")
  } else if reuse is some(used) {
    result == "Reused {used.count} of {outcomes.size} runs.\nRecommended buffer size: none\n"
  } else {
    result == "Recommended buffer size: none\n"
  }

  var advice = ""
  if reuse is some(used) { advice.add("Reused {used.count} of {outcomes.size} runs.\n") }

  chosen = recommended else return advice + "Recommended buffer size: none\n"
  failed_above = outcomes.filter_map((run, outcome) => {
    if run.buffer > chosen and outcome is not :lasted { run.buffer } else { none }
  })

  if failed_above.min() is some(larger) {
    advice.add("Warning: a run failed at the larger size {larger}.\n")
  }

  if reuse is some(used) and used.earlier.starved_above(chosen, used.seeds) is some(seed) {
    advice.add("Warning: size {chosen} starved with seed {seed} in an earlier sweep.\n")
  }

  advice + "Recommended buffer size: {chosen}\n"
}
