fn times(train: Train) -> List<(Int, Int)> { train.calls.map(call => (call.arrive, call.leave)) }

test "a stopping train halts for a minute at each station on the way" {
  train = Train(:down, :stopping, 5)
  expect train.calls.map(call => call.station) == Station.all
  expect times(train)
    == [(5, 5), (7, 8), (10, 11), (13, 14), (16, 17), (19, 20), (22, 23), (25, 25)]
}

test "a fast train halts only at Bandra" {
  train = Train(:up, :fast, 0)
  expect train.first_call().station == :andheri and train.last_call().station == :dadar
  expect times(train) == [(0, 0), (1, 1), (2, 2), (3, 3), (4, 5), (6, 6), (7, 7), (8, 8)]
  expect not train.starts_from_siding()
}

test "a train can start from the siding at Bandra" {
  train = Train(:up, :stopping, 10, origin: :bandra)
  expect times(train) == [(10, 10), (12, 13), (15, 16), (18, 18)]
  expect train.starts_from_siding() and train.call_at(:khar_road) is none
}

test "a crossing train keeps its times, and changes track between Bandra and the signal outside" {
  train = Train(:up, :fast, 0, route: :fast_to_slow)
  expect train.calls == Train(:up, :fast, 0).calls
  expect train.calls.map(call => train.track_at(call.station).line)
    == [:fast, :fast, :fast, :fast, :slow, :slow, :slow, :slow]
  expect train.calls.map(call => train.signal_for(call.station).line)
    == [:fast, :fast, :fast, :fast, :fast, :slow, :slow, :slow]
}
