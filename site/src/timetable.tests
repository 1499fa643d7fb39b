test "a train may follow at exactly the gap, and no closer" {
  var timetable = Timetable(3)
  expect timetable.add(Train(:down, :stopping, 0))

  // The first train leaves Matunga Road at 3, and one that started at 3 would be there at 5.
  expect not timetable.add(Train(:down, :stopping, 3))
  expect timetable.add(Train(:down, :stopping, 4))
  expect timetable.trains.size == 2
}

test "a fast train has to keep the gap all the way to the end of the line" {
  var timetable = Timetable(3)
  expect timetable.add(Train(:down, :stopping, 0))
  expect not timetable.add(Train(:down, :fast, 14))
  expect timetable.add(Train(:down, :fast, 15))
}

test "trains on opposite tracks need no gap, and each track numbers its own" {
  var timetable = Timetable(4)
  expect timetable.add(Train(:down, :fast, 0))
  expect timetable.add(Train(:up, :fast, 0))
  expect timetable.add(Train(:down, :stopping, 4))
  expect timetable.add(Train(:up, :stopping, 4))
  expect [0, 1, 2, 3].map(index => timetable.name(index)) == ["F1", "F2", "S3", "S4"]
}
