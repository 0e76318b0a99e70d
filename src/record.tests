const opening = "# Buffer sweep record for simulator c0de\nbuffer,seed,outcome,milliseconds\n"

fn read(text: Str) -> Contents { parse(text, "c0de") }

test "a line has the size, the seed, the column's heading and the time, rounded up" {
  run = Run { buffer: 40, seed: 13 }
  expect Line.of(run, :timed_out, 5002ms + 1us).text() == "40,13,timed out,5003\n"
  expect Line.of(run, :crashed(:signal(9)), 7ms).text() == "40,13,crashed,7\n"
  expect Line.of(run, :aborted, 0s).text() == "40,13,aborted,0\n"
}

test "a new record has just its header" {
  expect header("c0de") == opening
  expect read(opening) == Contents { lines: [], size: opening.size }
}

test "headings that have lost their line end are accepted" {
  cut = opening.trim_end()
  expect read(cut) == Contents { lines: [], size: cut.size, lacks_line_end: true }
}

test "whole lines read back, wherever the next was cut off" (
  lines: List<Line>,
  last: Line,
  cut: u8,
  zeros: u8,
  has_cr: Bool,
) {
  ending = if has_cr { "\r\n" } else { "\n" }
  whole = (opening + lines.map(line => line.text()).join("")).replace("\n", ending)
  next = last.text().replace("\n", ending)
  text = concat([whole, next.bytes[..Int(cut) % next.size], List.filled(Int(zeros), u8(0))])
  expect parse(text, "c0de") == Contents { lines, size: whole.size }
}

test "a line that a power cut left zeros in is passed over, and the rest are kept" {
  text = opening + each("", "1,1,lasted,5") + "\0\0\0,1,lasted,5\n2,2,starved,7\n"
  kept = Line { run: Run { buffer: 2, seed: 2 }, outcome: :starved, milliseconds: 7 }
  expect read(text) == Contents { lines: [kept], size: text.size }
  expect read(text + "oops\0\n") fails Problem.bad_line(5)
}

test "the first bad line is named" {
  bad = each(
    "",
    "1,1,lasted",
    "1,1,lasted,5,",
    "-1,1,lasted,5",
    "1,0,lasted,5",
    "1,1,Lasted,5",
    "1,1,timed_out,5",
    "1,1,lasted,-5",
    "1,1,lasted,5.5",
    "1,1,lasted,",
    "1,1,lasted,99999999999999999999",
    "1, 1,lasted,5",
    "# a note",
  )
  expect read("{opening}1,1,lasted,5\n{bad}\nworse\n") fails Problem.bad_line(4)
}

test "a last line is dropped if each of its fields could start a run's" {
  tail = each(",,,", "40,13,,", "40,0,lasted,5", "1,2,las,5")
  expect read(opening + tail) == Contents { lines: [], size: opening.size }
}

test "a last line that can't have been a run's isn't dropped" {
  tail = each("call the supplier", "1,1,fine", "1,1,lasted,5,6")
  expect read(opening + tail) fails Problem.bad_line(3)
}

test "a header has to be whole, and for this simulator" {
  expect read(
    each("call the supplier", "\n", "# my notes\n", title + "c0")
  ) fails Problem.not_a_record
  expect read(opening.replace("c0de", "c0df")) fails Problem.other_simulator
  expect read(
    opening.replace(headings + "\n", each("", "buffer,seed", "1,1,lasted,5\n"))
  ) fails Problem.bad_line(2)
}

test "no text makes it panic" (tail: List<u8>, has_header: Bool) {
  _ = parse(concat([if has_header { opening } else { "" }, tail]), "c0de") catch _ { return }
}
