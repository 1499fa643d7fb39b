test "a train may follow at exactly the gap, and no closer" {
  var timetable = Timetable(3)
  expect timetable.add(Train(:down, :stopping, 0))

  // The first train leaves Matunga Road at 3, and one that started at 3 would be there at 5.
  expect not timetable.add(Train(:down, :stopping, 3))
  expect timetable.add(Train(:down, :stopping, 4))
  expect timetable.trains.size == 2
}

test "a fast train has to keep the gap all the way to the end of the line" {
  var timetable = Timetable(3)
  expect timetable.add(Train(:down, :stopping, 0))
  expect not timetable.add(Train(:down, :fast, 14))
  expect timetable.add(Train(:down, :fast, 15))
}

test "trains on opposite tracks need no gap, and each track numbers its own" {
  var timetable = Timetable(4)
  expect timetable.add(Train(:down, :fast, 0))
  expect timetable.add(Train(:up, :fast, 0))
  expect timetable.add(Train(:down, :stopping, 4))
  expect timetable.add(Train(:up, :stopping, 4))
  expect [0, 1, 2, 3].map(index => timetable.name(index)) == ["F1", "F2", "S3", "S4"]
}

test "trains on parallel tracks need no gap, and overtake freely" {
  var timetable = Timetable(3)
  expect timetable.add(Train(:down, :stopping, 0)) and not timetable.has_four_tracks()
  expect timetable.add(Train(:down, :fast, 1, route: :fast)) and timetable.has_four_tracks()
  expect not timetable.add(Train(:down, :fast, 4, route: :fast))
}

test "a crossing train keeps the gap on its old track before Bandra, and on its new one from there" {
  var timetable = Timetable(3)
  expect timetable.add(Train(:down, :stopping, 1))

  // The stopping train leaves Mahim at 7, and ends at 21.
  expect [7, 8].map(
    start => timetable.has_room_for(Train(:down, :fast, start, route: :slow_to_fast))
  ) == [false, true]
  expect [15, 16].map(
    start => timetable.has_room_for(Train(:down, :fast, start, route: :fast_to_slow))
  ) == [false, true]
}

test "trains are numbered as they start, though one overtakes and crosses in front" {
  var timetable = Timetable(3)
  expect timetable.add(Train(:down, :fast, 2, route: :fast_to_slow))
  expect timetable.add(Train(:down, :stopping, 1))
  expect [0, 1].map(index => timetable.name(index)) == ["F3", "S1"]
}
