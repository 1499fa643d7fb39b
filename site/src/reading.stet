// Turns an answer into the scene that it implies, so that a misreading can be watched.
import ./exercise { Exercise }
import ./incident { Incident }
import ./mover { Mover }
import ./path { Path }
import ./railway { Call, Station, Train }
import ./scene { Hold, Scene }
import ./verdict { Answer, Verdict }

// Two trains are nose to nose when their middles are this many stations apart.
const nose_to_nose = 0.5

pub fn replay(exercise: Exercise, answer: Answer, outcome: Verdict) -> Scene {
  if outcome == :right { return scene.truth(exercise) }

  var imagined = unhindered(exercise, late_mover(exercise, answer, outcome))
  :held(train, station) = answer else return imagined
  if outcome == :misread(:opposite) and meeting(imagined, train, station) is some(minute) {
    late = imagined.movers[imagined.late]
    track = late.track_near(late.path.place_at(minute) else panic("It's there to be met."))
    imagined.movers[train].put_on(track)
    return Scene { ..imagined, ends: minute, oncoming: train }
  }

  hold(edit imagined, train, station)
  if outcome == :misread(:parallel) {
    imagined.movers[train].put_on(exercise.incident.booked_train().track_at(station))
  }

  imagined
}

// Every train but the late one runs as booked, since the answer says that nothing stops it sooner.
fn unhindered(exercise: Exercise, late: Mover) -> Scene {
  incident = exercise.incident
  movers = List.filled_by(incident.timetable.trains.size, index => {
    booked = incident.timetable.trains[index]
    if index == incident.late {
      late
    } else {
      Mover(exercise.name(index), booked, booked, Path.of(booked))
    }
  })

  Scene.of(incident, movers, [])
}

// The late train as the trainee saw it. To someone who reads its flat line as movement, it never
// stands at all.
fn late_mover(exercise: Exercise, answer: Answer, outcome: Verdict) -> Mover {
  incident = exercise.incident
  train = match (outcome, answer) {
    (:misread(:flat), :held(follower, station)) => rolling_on(incident, follower, station)
    (:misread(:flat), :nobody) => incident.booked_train()
    else => incident.late_train()
  }

  Mover(exercise.late_name(), incident.booked_train(), train, Path.unbroken(train))
}

// The late train leaves on time and loses ground on the move, so that the follower first comes
// inside the gap at `station`.
fn rolling_on(incident: Incident, follower: Size, station: Station) -> Train {
  booked = incident.booked_train()
  behind = incident.timetable.trains[follower]
  caught = booked.calls.find_where(call => call.station == station) else panic("It's on the way.")
  first_lead = due(behind, incident.booked_stop().station) - incident.booked_stop().leave
  lead_lost = first_lead - (incident.timetable.gap - 1)

  var calls = booked.calls[..=incident.stop].list()
  for stop in incident.stop + 1..booked.calls.size {
    here = booked.calls[stop].station
    lead = first_lead - lead_lost * (min(stop, caught) - incident.stop) / (caught - incident.stop)
    minute = due(behind, here) - lead
    calls.push(Call { station: here, arrive: minute, leave: minute })
  }

  Train { ..booked, calls }
}

fn due(train: Train, station: Station) -> Int {
  (train.call_at(station) else panic("A follower calls at every station from the delay on.")).arrive
}

// The minute at which this train and the late one come nose to nose, if that's beside `station`.
fn meeting(imagined: Scene, train: Size, station: Station) -> F64? {
  (late, other) = (imagined.movers[imagined.late], imagined.movers[train])

  // The search begins at the signal before its first station, since they may meet at that station.
  at_signal = F64(other.actual.first_call().arrive) - path.minutes_from_signal(other.actual)
  first_tick = (at_signal * 20.0).to_int() else panic("It's a minute of the chart.")
  var were_apart = false
  for tick in first_tick..other.actual.last_call().arrive * 20 {
    minute = F64(tick) / 20.0
    here = late.path.place_at(minute) else continue
    there = other.path.place_at(minute) else continue
    if (there - here) * path.heading(late.side) <= nose_to_nose {
      return if were_apart and (here - path.place_of(station)).abs() <= 1.5 { minute } else { none }
    }

    were_apart = true
  }

  none
}

// Stops the train short of the station, and ends the scene in the minute that it was due there. Any
// wait that outlasts the scene will do.
fn hold(edit imagined: Scene, train: Size, station: Station) {
  Mover { name, booked, .. } = copy imagined.movers[train]
  minute = due(booked, station)
  calls = booked.calls.map(call => {
    if call.arrive < minute {
      call
    } else {
      Call { ..call, arrive: call.arrive + 5, leave: call.leave + 5 }
    }
  })

  stopped = Train { ..booked, calls }
  imagined.movers[train] = Mover(name, booked, stopped, Path.of(stopped))
  imagined.holds = [Hold { train, station, minute: F64(minute) }]
  imagined.ends = F64(minute)
}
