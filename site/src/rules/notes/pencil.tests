test "crossing off the penciled habit clears the pencil, and penciling it in restores it" {
  var notes = Notes()
  notes.write_habit(:otto, :fives)
  notes.cross_off(:otto, :half)
  notes.cross_off(:ada, :fives)
  expect notes.habits.get(:otto) == :fives
  notes.cross_off(:otto, :fives)
  expect notes.habits.is_empty() and notes.crosses.size == 3

  notes.write_habit(:otto, :fives)
  notes.restore(:otto, :half)
  expect notes.habits.get(:otto) == :fives and notes.crosses.keys() == [(:ada, :fives)]
}
