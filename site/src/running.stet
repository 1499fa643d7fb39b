// How the trains really run after a delay, as each one waits for those ahead of it.
import ./incident { Incident }
import ./railway { Call, Station, Track, Train }
import ./timetable { Gap, keeps_gap }

// A train other than the late one that the delay touches, and how late it ends its run.
pub data KnockOn { train: Size, minutes: Int }

// The timetable's trains, in the same order, with the times that they really keep.
pub fn actual_trains(incident: Incident) -> List<Train> {
  claim result.size == incident.timetable.trains.size
  claim every later in 0..result.size {
    every earlier in 0..later {
      keeps_gap(result[earlier], result[later], incident.timetable.gap)
    }
  }

  var actual = List<Train>()
  for index, booked in incident.timetable.trains {
    train = if index == incident.late { incident.late_train() } else { booked }
    actual.push(run_behind(actual, train, incident.timetable.gap))
  }

  actual
}

pub fn knock_ons(incident: Incident) -> List<KnockOn> {
  var touched = List<KnockOn>()
  for index, train in actual_trains(incident) {
    minutes = train.last_call().arrive - incident.timetable.trains[index].last_call().arrive
    if index != incident.late and minutes > 0 { touched.push(KnockOn { train: index, minutes }) }
  }

  touched
}

// The train waits outside each station until the gap has passed, and makes up no time afterward.
fn run_behind(ahead: [Train], train: Train, gap: Gap) -> Train {
  claim every other in ahead { keeps_gap(other, result, gap) }

  var calls = List<Call>(), lateness = 0
  for stop, call in train.calls {
    arrive = admitted(ahead, train.track, call.station, call.arrive + lateness, gap)
    ready = arrive + call.leave - call.arrive
    leave = match train.calls.get(stop + 1) {
      some(next) => released(ahead, train.track, next.station, ready)
      none => ready
    }

    calls.push(Call { station: call.station, arrive, leave })
    lateness = leave - call.leave
  }

  Train { ..train, calls }
}

// The first minute, from `wanted` on, in which a train may reach this station.
fn admitted(ahead: [Train], track: Track, station: Station, wanted: Int, gap: Gap) -> Int {
  claim every other in ahead {
    every call in other.calls {
      if other.track == track and call.station == station { result >= call.leave + gap }
    }
  }

  var minute = wanted
  for other in ahead {
    for call in other.calls {
      if other.track == track and call.station == station { minute = max(minute, call.leave + gap) }
    }
  }

  minute
}

// There's room for one train at the signal outside a station, so the next waits at the platform
// before it. Returns the first minute, from `ready` on, in which it may set off toward `next`.
fn released(ahead: [Train], track: Track, next: Station, ready: Int) -> Int {
  var minute = ready
  for other in ahead {
    if other.track == track and other.call_at(next) is some(call) {
      minute = max(minute, call.arrive)
    }
  }

  minute
}
