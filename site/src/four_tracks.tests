import ./samples

test "a decoy is beside the late train, inside its gap, and before the first conflict" {
  // F7 is at Bandra too, but after the first conflict. F3 is at Mahim before the delay.
  expect decoys(samples.crossing_in_behind(9))
    == [Conflict { train: 1, station: :bandra, minute: 12 }]

  // F3 is at Khar Road before S1 has got there.
  expect decoys(samples.crossing_to_pass(:bandra, 5))
    == [Conflict { train: 1, station: :bandra, minute: 11 }]
  expect decoys(samples.crossing_to_pass(:mahim, 3)) == []
  expect decoys(samples.late_and_crossing()) == [Conflict { train: 1, station: :mahim, minute: 8 }]
  expect decoys(samples.fast_behind_stopping(5)) == []
}

test "the answer turns on a train that crosses in behind the late one, or away from it" {
  expect turns_on_the_crossing(samples.crossing_in_behind(9))
  expect turns_on_the_crossing(samples.crossing_to_pass(:bandra, 5))
  expect not turns_on_the_crossing(samples.crossing_to_pass(:mahim, 3))
}

test "the next train is the next to start, on either track" {
  expect holds_the_next_train(samples.late_and_crossing())
  expect not holds_the_next_train(samples.crossing_in_behind(9))
}

test "a late line hides another that's as steep, and starts just the delay after it" {
  delays = [7, 8, 9].map(minutes => Incident { ..samples.late_and_crossing(), minutes })
  expect delays.map(hides_a_line) == [false, true, false]
}

test "only fast trains use the fast tracks, at most one crosses, and none start together" (
  seed: Int,
  direction: Direction,
) {
  var rng = random.new(seed), timetable = Timetable(each(3, 4))
  book(edit rng, edit timetable, direction, 7, 4)
  trains = timetable.trains
  expect trains.count(train => train.direction == direction) == 7
  expect trains.all(train => train.service == :fast or train.route == :slow)
  expect trains.count(train => train.route.crosses()) <= 1
  expect not trains.any(train => train.starts_from_siding())
  expect Set.of(trains.map(train => (train.direction, train.first_call().leave))).size == 11
}
