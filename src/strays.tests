import exec { FakeExec, FakeStreams, Orphan, Scripts }

with Exec, Scripts = FakeExec.new(), Net = FakeStreams.new()

test "only the running processes that came later are strays" {
  Exec.orphans = [Orphan { pid: 1, is_running: true }]
  strays = Strays.watch()
  expect strays.count() == 0

  Exec.orphans.append([Orphan { pid: 2, is_running: true }, Orphan { pid: 3, is_running: false }])
  expect strays.count() == 1
}

test "a stray that exits during a count can't hide its child" {
  strays = Strays.watch()
  Exec.orphans = [Orphan { pid: 1, is_running: false }, Orphan { pid: 2, is_running: true }]

  // At first 1 hasn't exited, and then the list is made just as it does, before 2 is adopted.
  Exec.unreaped.answer_next(:ok([]))
  Exec.adopted.answer_next(:ok([]))
  expect strays.count() == 1
}
