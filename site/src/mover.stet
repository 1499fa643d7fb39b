// One train in a replay, from before it comes onto the strip until it has left.
import ./path { Path, Point }
import ./railway { Direction, Train }
import ./running

// How long a train stands in the siding, in view, before it's due out.
const siding_minutes = 3

pub data Mover {
  name: Text,
  booked: Train,
  // The times that it keeps in this replay, which `path` follows.
  actual: Train,
  path: Path,
  // The track that it's drawn on, which is its own unless the trainee has misread that.
  lane: Direction,
}

// It comes onto the strip only when those `ahead` have left its first signal free.
pub fn Mover.new(
  name: Text,
  booked: Train,
  actual: Train,
  route: Path,
  ahead: [Train] = [],
) -> Mover {
  end = path.point_at(actual.last_call().leave, actual.last_call().station)
  away = Point {
    minute: end.minute + pace(actual),
    place: end.place + path.heading(actual.direction),
  }

  Mover {
    name,
    booked,
    actual,
    path: Path { points: approach(booked, actual, ahead) + route.points + [away] },
    lane: actual.direction,
  }
}

fn pace(train: Train) -> F64 { F64(train.service.section_minutes) }

// A train begins in the siding, or runs in from beyond the strip as far as the first signal.
fn approach(booked: Train, actual: Train, ahead: [Train]) -> List<Point> {
  due = booked.first_call()
  if booked.starts_from_siding() {
    return [path.point_at(due.arrive - siding_minutes, due.station)]
  }

  (place, heading) = (path.place_of(due.station), path.heading(booked.direction))
  signal = place - heading / 2.0
  ready = due.arrive - booked.service.section_minutes
  sets_off = F64(running.released(ahead, booked, due.station, ready))
  [
    Point { minute: sets_off, place: place - heading },
    Point { minute: sets_off + pace(booked) / 2.0, place: signal },
    Point { minute: F64(actual.first_call().arrive) - pace(booked) / 2.0, place: signal },
  ]
}

// Where it's shown to be waiting, if it is. A wait may end in the very minute that the replay stops
// to show it, so it counts for a moment longer.
pub fn Mover.waits_at(self, minute: F64) -> F64? {
  @path.place_at(try [minute, minute - 0.02].first_where(moment => @is_waiting(moment)))
}

// Whether it's standing still where the timetable has it moving.
fn Mover.is_waiting(self, minute: F64) -> Bool {
  place = @path.place_at(minute) else return false
  if @path.place_at(minute + 0.01) != place { return false }

  stop = @actual.calls.find_where(call => path.place_of(call.station) == place) else return true
  (booked, actual) = (@booked.calls[stop], @actual.calls[stop])
  due_out = if stop == 0 { booked.leave } else { actual.arrive + booked.leave - booked.arrive }
  minute >= F64(due_out)
}

// How far it is into the siding, from 0 on the running line to 1.
pub fn Mover.siding_offset(self, place: F64) -> F64 {
  if not @booked.starts_from_siding() { return 0.0 }
  run = (place - path.place_of(@booked.first_call().station)).abs()
  (1.5 - run * 2.0).clamp(0.0, 1.0)
}
