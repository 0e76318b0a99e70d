// Passes on up to `limit` bytes, as a reader that then pauses would take them.
fn Backlog.read(edit self, limit: Size = Size.max_items()) -> List<u8> {
  var taken = List<u8>()
  while taken.size < limit and not @next().is_empty() {
    piece = copy @next().first_items(limit - taken.size)
    @advance(piece.size)
    taken.extend(piece)
  }

  taken
}

test "what's added comes out unchanged and in order" (steps: List<(List<u8>, u8)>) {
  var backlog = Backlog.new(), taken = List<u8>()
  for (chunk, limit) in steps {
    backlog.add(chunk)
    taken.extend(backlog.read(limit % 4))
  }

  expect taken + backlog.read() == steps.flat_map(step => step.0)
}

test "exactly as much as the limit is kept with no notice" {
  var backlog = Backlog.new()
  backlog.add("x".repeat(4_000_000))
  expect backlog.read().size == 4_000_000
}

test "one notice marks a gap, and what comes after the reader has caught up is kept" {
  var backlog = Backlog.new()
  backlog.add("first")
  for _ in 0..3 { backlog.add("x".repeat(3_000_000)) }
  backlog.add("lost")
  expect backlog.read(5) == "first".bytes
  backlog.add("last")
  expect backlog.read() == concat(["x".repeat(4_000_000), gap_notice, "last"])
}
