fn jammed_during(from: Int, to: Int) -> List<Bool> {
  List.filled_by(shift_length, second => from <= second < to)
}

test "with no jams, room for one part is enough" {
  expect run(0, jammed_during(0, 0)) == :starved
  expect run(1, jammed_during(0, 0)) == :lasted
}

test "a jam of ten minutes needs a part for each, and one to cover the restart" {
  expect run(10, jammed_during(3600, 4200)) == :starved
  expect run(11, jammed_during(3600, 4200)) == :lasted
}

test "with no feeder, the buffer has to hold the whole shift's parts" {
  expect run(479, jammed_during(0, shift_length)) == :starved
  expect run(480, jammed_during(0, shift_length)) == :lasted
}

test "a seed always gives the same night, and another seed gives another" {
  expect draw_jams(1) == draw_jams(1)
  expect draw_jams(1) != draw_jams(2)
}

test "a larger buffer never does worse on the same night" {
  night = draw_jams(each(1..=10))
  lasts = List.filled_by(60, size => run(size, night) is :lasted)
  expect lasts.is_sorted()
  expect lasts.last() == true
}
