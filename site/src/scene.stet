// What a track strip shows at each moment: the truth, or the world as an answer would have it.
import ./exercise { Exercise }
import ./incident { Incident }
import ./mover { Mover }
import ./path { Path }
import ./railway { Direction, Line, Service, Station, Track }
import ./running

// A hold that the strip rings, from its minute on.
pub data Hold { train: Size, station: Station, minute: F64 }

pub data Scene {
  movers: List<Mover>,
  late: Size,
  gap: Int,
  has_four_tracks: Bool,
  holds: List<Hold>,
  // An answer says nothing of what follows its hold, so its scene goes no further.
  ends: F64? = none,
  // The train that's taken to be coming head on at the late one, on its track, with no siding.
  oncoming: Size? = none,
}

pub table State | label: Str {
  running       | ""
  delayed       | "delayed"
  held          | "held"
  too_close     | "too close"
  head_on       | "head on"
}

pub data Sighting {
  key train: Size,
  name: Text,
  service: Service,
  direction: Direction,
  track: Track,
  place: F64,
  // How far over it is from the slow track to the fast one, and into the siding, each from 0 to 1.
  fast_share: F64,
  siding_share: F64,
  state: State,
}

pub fn Scene.of(incident: Incident, take movers: List<Mover>, take holds: List<Hold>) -> Scene {
  Scene {
    movers,
    late: incident.late,
    gap: incident.timetable.gap,
    has_four_tracks: incident.timetable.has_four_tracks(),
    holds,
  }
}

pub fn truth(exercise: Exercise) -> Scene {
  incident = exercise.incident
  actual = running.actual_trains(incident)
  movers = List.filled_by(actual.size, index => {
    Mover(
      exercise.name(index),
      incident.timetable.trains[index],
      actual[index],
      Path.of(actual[index]),
      ahead: actual[..index],
    )
  })

  holds = incident.first_conflicts()
    .map(first => Hold { train: first.train, station: first.station, minute: F64(first.minute) })
  Scene.of(incident, movers, holds)
}

// The minute that the scene shows when the replay's clock reads `minute`.
pub fn Scene.clock(self, minute: F64) -> F64 { min(minute, @ends else minute) }

// To someone who puts two trains head on, two tracks are one.
pub fn Scene.tracks(self) -> List<Track> {
  if @has_four_tracks {
    return Direction.all.flat_map(direction => Line.all.map(line => Track { direction, line }))
  }

  sides: List<Direction> = if @oncoming is none { Direction.all } else { [@movers[@late].side] }
  sides.map(direction => Track { direction, line: :slow })
}

// A head-on meeting leaves no room for bystanders, unless they have tracks of their own.
fn Scene.shows(self, train: Size) -> Bool {
  other = @oncoming else return true
  if train == other or train == @late { return true }
  @has_four_tracks and Station.all.all(station => {
    [@late, other].all(it => @movers[it].track_at(station) != @movers[train].track_at(station))
  })
}

// The train that the crossover is set for, if any.
pub fn Scene.crossing(self, minute: F64) -> read Mover? {
  train = try @movers.find_where(mover => mover.is_cleared_to_cross(minute))
  if @shows(train) { @movers[train] } else { none }
}

pub fn Scene.sightings(self, minute: F64) -> List<Sighting> {
  var seen = List<Sighting>()
  for train, mover in @movers {
    place = mover.path.place_at(minute) else continue
    if not @shows(train) { continue }
    seen.push(Sighting {
      train,
      name: mover.name,
      service: mover.actual.service,
      direction: mover.actual.direction,
      track: mover.track_near(place),
      place,
      fast_share: mover.fast_share(place),
      siding_share: if @oncoming is none { mover.siding_share(place) } else { 0.0 },
      state: @state(train, minute),
    })
  }

  seen
}

fn Scene.state(self, train: Size, minute: F64) -> State {
  if @oncoming == train and @ends == minute { return :head_on }
  if @movers[train].waits_at(minute) is not none {
    return if train == @late { :delayed } else { :held }
  }

  if @is_too_close(train, minute) { :too_close } else { :running }
}

// Whether the train reached its latest station inside the gap behind the late one, on its track.
fn Scene.is_too_close(self, train: Size, minute: F64) -> Bool {
  (late, follower) = (@movers[@late].actual, @movers[train].actual)
  if train <= @late { return false }
  call = follower.calls.last_where(call => F64(call.arrive) <= minute) else return false
  follower.shares_track(late, call.station)
    and @movers[train].track_at(call.station) == late.track_at(call.station)
    and late.call_at(call.station) is some(ahead)
    and call.arrive < ahead.leave + @gap
}

// A station's signal is red from when a train comes in until the next may pass it. That's a minute
// before the gap ends, since the signal stands short of the station, or when one that's held at it
// moves off. The train that has come in is no danger to one that the crossover takes away from it.
pub fn Scene.is_red(self, track: Track, station: Station, minute: F64) -> Bool {
  is_set_to_cross = station == :bandra and @crossing(minute)?.signal_for(station) == track
  @movers.any(mover => {
    call = mover.actual.call_at(station) else return false
    is_occupied = F64(call.arrive) <= minute < F64(call.leave + @gap - 1)
    (is_occupied and mover.track_at(station) == track and not is_set_to_cross)
      or mover.waits_at_signal(track, station, minute)
  })
}
