import ./running
import ./samples

fn corners(path: Path) -> List<(F64, F64)> { path.points.map(point => (point.minute, point.place)) }

test "a halt is a flat piece of the path" {
  path = Path.of(Train(:up, :fast, 0))
  expect corners(path.between(3, 6)) == [(3.0, 4.0), (4.0, 3.0), (5.0, 3.0), (6.0, 2.0)]
}

test "a train that's held waits at the signal outside the station" {
  held = running.actual_trains(samples.queue_of_stopping(6))[2]
  expect corners(Path.of(held).between(12, 19))
    == [(12.0, 1.0), (13.0, 1.5), (18.0, 1.5), (19.0, 2.0)]
}

test "a train moves along a slope, and stands still along a flat" {
  path = Path.of(Train(:down, :stopping, 10))
  expect [9.0, 11.0, 12.0, 12.5, 13.5, 31.0].map(minute => path.place_at(minute))
    == [none, some(0.5), some(1.0), some(1.0), some(1.25), none]
}

test "a crossing train's path is parted where it reaches Bandra, after any wait outside" {
  held = running.actual_trains(samples.crossing_in_behind(9))[2]
  parts = Path.of(held).between(18, 23).stretches(held)
  expect parts.map(part => (part.line, corners(part.path))) == [
    (Line.fast, [(18.0, 2.0), (18.5, 2.5), (21.5, 2.5), (22.0, 3.0)]),
    (Line.slow, [(22.0, 3.0), (23.0, 3.0)]),
  ]
  expect Path.of(held).between(0, 22).stretches(held).map(part => part.line) == [:fast]
}
