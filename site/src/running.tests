import ./samples

test "a delay shrinks as it passes down a queue, by the slack between the trains" {
  expect knock_ons(samples.queue_of_stopping(1)) == []
  expect knock_ons(samples.queue_of_stopping(2)) == [KnockOn { train: 2, minutes: 1 }]
  expect knock_ons(samples.queue_of_stopping(6))
    == [KnockOn { train: 2, minutes: 5 }, KnockOn { train: 3, minutes: 4 }]
}

test "a fast train that has caught up is held again at each station" {
  actual = actual_trains(samples.fast_behind_stopping(5))
  expect actual[1].calls.map(call => call.arrive) == [16, 17, 18, 19, 21, 23, 26, 28]
}

test "a train on the other track runs as booked, however long the delay" {
  incident = samples.fast_behind_stopping(40)
  expect actual_trains(incident)[2] == incident.timetable.trains[2]
}

test "a second train waits at the platform while the first stands at the signal" {
  actual = actual_trains(samples.queue_of_stopping(6))
  expect actual[2].calls[2] == Call { station: :mahim, arrive: 19, leave: 20 }
  expect actual[3].calls[1] == Call { station: :matunga_road, arrive: 16, leave: 19 }
}

test "a train in the siding waits there for its turn" {
  expect actual_trains(samples.tie())[1].first_call().arrive == 12
}

test "a crossing train waits at its old track's signal, and keeps the next there at the platform" {
  incident = samples.crossing_in_behind(9)
  actual = actual_trains(incident)
  expect actual[2].calls[3] == Call { station: :bandra, arrive: 22, leave: 23 }
  expect actual[3].calls[2] == Call { station: :mahim, arrive: 21, leave: 22 }
  expect knock_ons(incident) == [KnockOn { train: 2, minutes: 9 }, KnockOn { train: 3, minutes: 1 }]
}

test "once it has crossed, it's in the way of nobody on its old track" {
  expect knock_ons(samples.crossing_in_behind(4)) == [KnockOn { train: 2, minutes: 4 }]
}

test "a train that's held before it crosses stays that late, and a late one touches both tracks" {
  expect knock_ons(samples.crossing_to_pass(:mahim, 3)) == [KnockOn { train: 1, minutes: 3 }]
  expect knock_ons(samples.late_and_crossing())
    == [KnockOn { train: 1, minutes: 3 }, KnockOn { train: 2, minutes: 1 }]
}

test "the next train on the new track goes up to its own signal while a crossing one is still out" {
  // F1 gets to Bandra at 13, and S3 has left Mahim on time.
  stopping = actual_trains(Incident { ..samples.late_and_crossing(), minutes: 9 })[1]
  expect stopping.calls[2..4].map(call => (call.arrive, call.leave)) == [(8, 9), (17, 18)]
}
