// What a track strip shows at each moment: the truth, or the world as an answer would have it.
import ./exercise { Exercise }
import ./mover { Mover }
import ./path { Path }
import ./railway { Service, Station, Direction }
import ./running

// A hold that the strip rings, from its minute on.
pub data Hold { train: Size, station: Station, minute: F64 }

pub data Scene {
  movers: List<Mover>,
  late: Size,
  gap: Int,
  holds: List<Hold>,
  // An answer says nothing of what follows its hold, so its scene goes no further.
  ends: F64? = none,
  // The train that's taken to be coming head on at the late one, on a single track with no siding.
  oncoming: Size? = none,
}

pub table State | label: Str {
  running       | ""
  delayed       | "delayed"
  held          | "held"
  too_close     | "too close"
  head_on       | "head on"
}

pub data Sighting {
  key train: Size,
  name: Text,
  service: Service,
  direction: Direction,
  lane: Direction,
  place: F64,
  siding_offset: F64,
  state: State,
}

pub fn truth(exercise: Exercise) -> Scene {
  incident = exercise.incident
  actual = running.actual_trains(incident)
  movers = List.filled_by(actual.size, index => {
    Mover(
      exercise.name(index),
      incident.timetable.trains[index],
      actual[index],
      Path.of(actual[index]),
      ahead: actual[..index],
    )
  })

  holds = incident.first_conflicts()
    .map(first => Hold { train: first.train, station: first.station, minute: F64(first.minute) })
  Scene { movers, late: incident.late, gap: incident.timetable.gap, holds }
}

// The minute that the scene shows when the replay's clock reads `minute`.
pub fn Scene.clock(self, minute: F64) -> F64 { min(minute, @ends else minute) }

pub fn Scene.sightings(self, minute: F64) -> List<Sighting> {
  var seen = List<Sighting>()
  for train, mover in @movers {
    place = mover.path.place_at(minute) else continue

    // A single track has no room for the bystanders.
    if @oncoming is some(other) and train != other and train != @late { continue }
    seen.push(Sighting {
      train,
      name: mover.name,
      service: mover.actual.service,
      direction: mover.actual.direction,
      lane: mover.lane,
      place,
      siding_offset: if @oncoming is none { mover.siding_offset(place) } else { 0.0 },
      state: @state(train, minute),
    })
  }

  seen
}

fn Scene.state(self, train: Size, minute: F64) -> State {
  if @oncoming == train and @ends == minute { return :head_on }
  if @movers[train].waits_at(minute) is not none {
    return if train == @late { :delayed } else { :held }
  }

  if @is_too_close(train, minute) { :too_close } else { :running }
}

// Whether the train reached its latest station inside the gap behind the late one.
fn Scene.is_too_close(self, train: Size, minute: F64) -> Bool {
  (late, follower) = (@movers[@late].actual, @movers[train].actual)
  if train <= @late or follower.direction != late.direction { return false }
  call = follower.calls.last_where(call => F64(call.arrive) <= minute) else return false
  late.call_at(call.station) is some(ahead) and call.arrive < ahead.leave + @gap
}

// A station's signal is red from when a train comes in until the next may pass it. That's a minute
// before the gap ends, since the signal stands short of the station, or when one that's held at it
// moves off.
pub fn Scene.is_red(self, direction: Direction, station: Station, minute: F64) -> Bool {
  signal = path.place_of(station) - path.heading(direction) / 2.0
  @movers.any(mover => {
    call = mover.actual.call_at(station) else return false
    is_occupied = F64(call.arrive) <= minute < F64(call.leave + @gap - 1)
    mover.lane == direction and (is_occupied or mover.waits_at(minute) == signal)
  })
}
