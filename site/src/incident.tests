import ./samples

test "the late train stands longer at one station, and is that late from there on" {
  calls = samples.fast_behind_stopping(4).late_train().calls
  expect calls[..4].map(call => (call.arrive, call.leave)) == [(0, 0), (2, 3), (5, 10), (12, 13)]
  expect calls[7].arrive == 24
}

test "a delay that leaves exactly the gap holds nobody, though the lines of two tracks cross" {
  expect samples.fast_behind_stopping(1).first_conflicts() == []
}

test "the longer the delay, the sooner the fast train catches up" {
  first = [2, 3, 4, 5, 6].map(minutes => samples.fast_behind_stopping(minutes).first_conflicts())
  expect first == [
    [Conflict { train: 1, station: :andheri, minute: 24 }],
    [Conflict { train: 1, station: :vile_parle, minute: 23 }],
    [Conflict { train: 1, station: :vile_parle, minute: 23 }],
    [Conflict { train: 1, station: :santacruz, minute: 22 }],
    [Conflict { train: 1, station: :santacruz, minute: 22 }],
  ]
}

test "a train can be held at the very station where the late one stands" {
  expect samples.queue_of_stopping(6).first_conflicts()
    == [Conflict { train: 2, station: :mahim, minute: 14 }]
}

test "two trains that are held in the same minute are both first" {
  expect samples.tie().first_conflicts() == [
    Conflict { train: 1, station: :bandra, minute: 8 },
    Conflict { train: 2, station: :mahim, minute: 8 },
  ]
}

test "the last train on a track holds nobody" {
  incident = Incident { ..samples.queue_of_stopping(30), late: 3 }
  expect incident.first_conflicts() == []
}

test "a train that crosses in behind the late one is held, and one that passes it isn't" {
  expect samples.crossing_in_behind(9).first_conflicts()
    == [Conflict { train: 2, station: :bandra, minute: 19 }]
  expect samples.crossing_in_behind(4).first_conflicts()
    == [Conflict { train: 2, station: :santacruz, minute: 22 }]
}

test "a train that crosses away from the late one can be held only before Bandra" {
  expect samples.crossing_to_pass(:bandra, 5).conflicts() == []
  expect samples.crossing_to_pass(:mahim, 3).conflicts()
    == [Conflict { train: 1, station: :mahim, minute: 10 }]
}

test "a late train that crosses over can hold a train on each track in the same minute" {
  expect samples.late_and_crossing().first_conflicts() == [
    Conflict { train: 1, station: :bandra, minute: 11 },
    Conflict { train: 2, station: :mahim, minute: 11 },
  ]
}
