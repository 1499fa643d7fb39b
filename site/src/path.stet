// A train's way through time and along the line. The chart draws it, and the strips follow it.
import ./railway { Call, Direction, Line, Station, Train }

// `place` counts stations from Dadar, so 2.5 is halfway between Mahim and Bandra.
pub data Point { minute: F64, place: F64 }

pub data Path { points: List<Point> }

// A part of a path that's all on the slow track, or all on the fast.
pub data Stretch { line: Line, path: Path }

pub fn place_of(station: Station) -> F64 { F64(Int(station)) }

pub fn point_at(minute: Int, station: Station) -> Point {
  Point { minute: F64(minute), place: place_of(station) }
}

// Which way `place` changes as a train goes in this direction.
pub fn heading(direction: Direction) -> F64 {
  if direction == :down { 1.0 } else { -1.0 }
}

// How far short of its station a signal stands, in stations.
pub const signal_setback = 0.5

// Where a train stands while it's held outside this station.
pub fn signal_place(direction: Direction, station: Station) -> F64 {
  place_of(station) - heading(direction) * signal_setback
}

// How long a train takes to run in from a signal to its station.
pub fn minutes_from_signal(train: Train) -> F64 {
  F64(train.service.section_minutes) * signal_setback
}

// When a train stops at the signal before this call and when it moves off, if it `left` the station
// before in that minute.
pub fn wait_at_signal(train: Train, left: Int, call: Call) -> List<Point> {
  (place, to_go) = (signal_place(train.direction, call.station), minutes_from_signal(train))
  [
    Point { minute: F64(left + train.service.section_minutes) - to_go, place },
    Point { minute: F64(call.arrive) - to_go, place },
  ]
}

// A train that takes longer than usual between two stations spends the extra at the signal.
pub fn Path.of(train: Train) -> Path {
  usual = train.service.section_minutes
  var points = List<Point>()
  for stop, call in train.calls {
    if stop > 0 and call.arrive - train.calls[stop - 1].leave > usual {
      points.extend(wait_at_signal(train, train.calls[stop - 1].leave, call))
    }

    points.push(point_at(call.arrive, call.station))
    if call.leave > call.arrive { points.push(point_at(call.leave, call.station)) }
  }

  Path { points }
}

// The part that's run between these minutes, which have to be at corners of the path.
pub fn Path.between(self, from: Int, to: Int) -> Path {
  Path { points: @points.filter(point => F64(from) <= point.minute <= F64(to)) }
}

// If the train crosses over, its path is parted where it reaches Bandra.
pub fn Path.stretches(self, train: Train) -> List<Stretch> {
  route = train.route
  if not route.crosses() { return [Stretch { line: route.first, path: self }] }

  reaches = (train.call_at(:bandra) else panic("Every train calls at Bandra.")).arrive
  before = Path { points: @points.filter(point => point.minute <= F64(reaches)) }
  after = Path { points: @points.filter(point => point.minute >= F64(reaches)) }
  [Stretch { line: route.first, path: before }, Stretch { line: route.last, path: after }].filter(
    stretch => stretch.path.points.size > 1
  )
}

pub fn Path.later_by(self, minutes: Int) -> Path {
  Path { points: @points.map(point => Point { ..point, minute: point.minute + F64(minutes) }) }
}

// The path of a train that's never held between stations, however slowly it goes.
pub fn Path.unbroken(train: Train) -> Path {
  Path {
    points: train.calls.flat_map(call => [
      point_at(call.arrive, call.station),
      point_at(call.leave, call.station),
    ]),
  }
}

// Where the train is, or none if it hasn't begun or has ended.
pub fn Path.place_at(self, minute: F64) -> F64? {
  for i in 1..@points.size {
    (from, to) = (@points[i - 1], @points[i])
    if from.minute <= minute < to.minute {
      return from.place
        + (to.place - from.place) * (minute - from.minute) / (to.minute - from.minute)
    }
  }

  none
}
