test "a start that's given up on is put down to a suspension, if there was one" {
  expect halt_for(:failed(:busy), true) == :suspended
  expect halt_for(:failed(:busy), false) == :cannot_start(:busy)
  expect halt_for(:failed(:missing), true) == :cannot_start(:missing)
}
