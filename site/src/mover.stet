// One train in a replay, from before it comes onto the strip until it has left.
import ./path { Path, Point }
import ./railway { Direction, Line, Route, Station, Track, Train }
import ./running

// How long a train stands in the siding, in view, before it's due out.
const siding_minutes = 3

pub data Mover {
  name: Text,
  booked: Train,
  // The times that it keeps in this replay, which `path` follows.
  actual: Train,
  path: Path,
  // The tracks that it's drawn on, which are its own unless the trainee has misread that.
  side: Direction,
  route: Route,
}

// It comes onto the strip only when those `ahead` have left its first signal free.
pub fn Mover.new(
  name: Text,
  booked: Train,
  actual: Train,
  run: Path,
  ahead: [Train] = [],
) -> Mover {
  end = path.point_at(actual.last_call().leave, actual.last_call().station)
  away = Point {
    minute: end.minute + F64(actual.service.section_minutes),
    place: end.place + path.heading(actual.direction),
  }

  Mover {
    name,
    booked,
    actual,
    path: Path { points: approach(booked, actual, ahead) + run.points + [away] },
    side: actual.direction,
    route: actual.route,
  }
}

// A train begins in the siding, or runs in from beyond the strip as far as the first signal.
fn approach(booked: Train, actual: Train, ahead: [Train]) -> List<Point> {
  due = booked.first_call()
  if booked.starts_from_siding() {
    return [path.point_at(due.arrive - siding_minutes, due.station)]
  }

  ready = due.arrive - booked.service.section_minutes
  sets_off = running.released(ahead, booked, due.station, ready)
  beyond = path.place_of(due.station) - path.heading(booked.direction)
  [Point { minute: F64(sets_off), place: beyond }]
    + path.wait_at_signal(booked, sets_off, actual.first_call())
}

// Where it's shown to be waiting, if it is. A wait may end in the very minute that the replay stops
// to show it, so it counts for a moment longer.
pub fn Mover.waits_at(self, minute: F64) -> F64? {
  @path.place_at(try [minute, minute - 0.02].first_where(moment => @is_waiting(moment)))
}

// Whether it's waiting at this track's signal for this station. Its path has that very place from
// `signal_place`, and doesn't drift while it stands.
pub fn Mover.waits_at_signal(self, track: Track, station: Station, minute: F64) -> Bool {
  @signal_for(station) == track and @waits_at(minute) == path.signal_place(track.direction, station)
}

// Whether it's standing still where the timetable has it moving.
fn Mover.is_waiting(self, minute: F64) -> Bool {
  place = @path.place_at(minute) else return false
  if @path.place_at(minute + 0.01) != place { return false }

  stop = @actual.calls.find_where(call => path.place_of(call.station) == place) else return true
  (booked, actual) = (@booked.calls[stop], @actual.calls[stop])
  due_out = if stop == 0 { booked.leave } else { actual.arrive + booked.leave - booked.arrive }
  minute >= F64(due_out)
}

// How far it is into the siding, from 0 on the running line to 1.
pub fn Mover.siding_share(self, place: F64) -> F64 {
  if not @booked.starts_from_siding() { return 0.0 }
  run = (place - path.place_of(@booked.first_call().station)).abs()
  (1.5 - run * 2.0).clamp(0.0, 1.0)
}

// Draws it on this track from end to end.
pub fn Mover.put_on(edit self, track: Track) {
  @side = track.direction
  @route = Route.along(track.line)
}

pub fn Mover.track_at(self, station: Station) -> Track { @route.track_at(@side, station) }

pub fn Mover.signal_for(self, station: Station) -> Track { @route.signal_for(@side, station) }

// The track that it's on, or is nearer to while it crosses.
pub fn Mover.track_near(self, place: F64) -> Track {
  Track { direction: @side, line: if @fast_share(place) < 0.5 { :slow } else { :fast } }
}

// How far over it is, from 0 on the slow track to 1 on the fast. It crosses between the signal
// outside Bandra and the station.
pub fn Mover.fast_share(self, place: F64) -> F64 {
  to_go = (path.place_of(:bandra) - place) * path.heading(@side)
  (from, to) = (fast_share_of(@route.first), fast_share_of(@route.last))
  to + (from - to) * (to_go / path.signal_setback).clamp(0.0, 1.0)
}

pub fn fast_share_of(line: Line) -> F64 {
  if line == :slow { 0.0 } else { 1.0 }
}

// Whether it's on its way into Bandra by the crossover, with nothing left to wait for.
pub fn Mover.is_cleared_to_cross(self, minute: F64) -> Bool {
  call = @actual.call_at(:bandra) else return false
  @route.crosses()
    and F64(call.arrive - 1) <= minute < F64(call.arrive)
    and @waits_at(minute) is none
}
