// How the trains really run after a delay, as each one waits for those ahead of it.
import ./incident { Conflict, Incident, holds_up, is_delayed, is_real }
import ./railway { Call, Station, Track, Train, misses_no_station, runs_freely }
import ./timetable { Gap, keeps_gap }

part proofs/running

// A train other than the late one that the delay touches, and how late it ends its run.
pub data KnockOn { train: Size, minutes: Int }

// The rule for one call. A train comes and goes no sooner than its own running allows, and is later
// than that only to the very minute in which a train ahead of it, on its track, lets it go on.
spec fn waits_only_as_it_must(
  ahead: [Train],
  planned: Train,
  calls: [Call],
  stop: Int,
  gap: Int,
) -> Bool {
  (plan, call) = (planned.calls[stop], calls[stop])
  lateness = if stop == 0 { 0 } else { calls[stop - 1].leave - planned.calls[stop - 1].leave }
  (due, ready) = (plan.arrive + lateness, call.arrive + plan.leave - plan.arrive)
  call.station == plan.station
    and call.arrive >= due
    and (call.arrive == due
      or one_leaves(ahead, planned.track_at(call.station), call.station, call.arrive - gap))
    and call.leave >= ready
    and (call.leave == ready
      or (stop + 1 < planned.calls.size
        and one_arrives(ahead, planned, planned.calls[stop + 1].station, call.leave)))
}

spec fn one_leaves(trains: [Train], track: Track, station: Station, minute: Int) -> Bool {
  any train in trains {
    train.track_at(station) == track
      and any call in train.calls { call.station == station and call.leave == minute }
  }
}

spec fn one_arrives(trains: [Train], behind: Train, station: Station, minute: Int) -> Bool {
  any train in trains {
    share_the_way_in(train, behind, station)
      and any call in train.calls { call.station == station and call.arrive == minute }
  }
}

spec fn leaves_the_signal_to(ahead: Train, behind: Train) -> Bool {
  leaves_the_signal_within(ahead, behind, 0)
}

// The train behind would wait no more than these minutes at a platform, for the signal to be free.
spec fn leaves_the_signal_within(ahead: Train, behind: Train, minutes: Int) -> Bool {
  every stop in 1..behind.calls.size {
    every call in ahead.calls {
      if call.station == behind.calls[stop].station
          and share_the_way_in(ahead, behind, call.station) {
        behind.calls[stop - 1].leave + minutes >= call.arrive
      }
    }
  }
}

spec fn follows(ahead: [Train], planned: Train, actual: Train, gap: Int) -> Bool {
  actual.direction == planned.direction
    and actual.route == planned.route
    and actual.service == planned.service
    and actual.calls.size == planned.calls.size
    and every stop in 0..planned.calls.size {
      waits_only_as_it_must(ahead, planned, actual.calls, stop, gap)
    }
}

// At every call, the train is on time or up to `most` minutes late.
spec fn is_within(planned: Train, actual: Train, most: Int) -> Bool {
  actual.direction == planned.direction
    and actual.route == planned.route
    and actual.calls.size == planned.calls.size
    and every stop, plan in planned.calls {
      call = actual.calls[stop]
      call.station == plan.station
        and 0 <= call.arrive - plan.arrive <= call.leave - plan.leave <= most
    }
}

spec fn lateness_at(booked: Train, actual: Train, stop: Int) -> Int {
  actual.calls[stop].arrive - booked.calls[stop].arrive
}

spec fn makes_up_no_time(booked: Train, actual: Train) -> Bool {
  every later in 0..booked.calls.size {
    every earlier in 0..later {
      lateness_at(booked, actual, earlier) <= lateness_at(booked, actual, later)
    }
  }
}

spec fn holds_up_nobody(incident: Incident) -> Bool {
  every index, train in incident.timetable.trains {
    every call in train.calls { not holds_up(incident, index, call) }
  }
}

spec fn most_lateness(incident: Incident, index: Int) -> Int {
  trains = incident.timetable.trains
  is_exposed = index >= incident.late and trains[index].direction == trains[incident.late].direction
  if is_exposed { incident.minutes } else { 0 }
}

// The timetable's trains, in the same order, with the times that they really keep.
pub fn actual_trains(incident: Incident) -> List<Train> {
  claim result.size == incident.timetable.trains.size
  claim every later in 0..result.size {
    every earlier in 0..later {
      keeps_gap(result[earlier], result[later], incident.timetable.gap)
    }
  }

  // Only one train waits at a signal, so none sets off for a station before those ahead are in.
  claim every later in 0..result.size {
    every earlier in 0..later { leaves_the_signal_to(result[earlier], result[later]) }
  }

  // No train leaves early, and none waits longer than it must.
  claim every index, booked in incident.timetable.trains {
    index == incident.late
      or follows(result[..index], booked, result[index], incident.timetable.gap)
  }

  // The late train keeps the times that are drawn for it. No other is ever early, or later than the
  // delay itself, and one that's ahead of it or going the other way isn't late at all.
  claim is_delayed(incident, result[incident.late])
  claim every index, booked in incident.timetable.trains {
    is_within(booked, result[index], most_lateness(incident, index))
  }

  claim every index, booked in incident.timetable.trains { makes_up_no_time(booked, result[index]) }

  // If the late train is in nobody's way, everyone else is on time.
  claim if holds_up_nobody(incident) {
    every index, booked in incident.timetable.trains {
      index == incident.late or is_within(booked, result[index], 0)
    }
  }

  var actual = List<Train>()
  for index, booked in incident.timetable.trains {
    train = if index == incident.late { incident.late_train() } else { booked }
    kept = run_behind(actual, train, incident.timetable.gap)
    proof stays_within_the_delay(incident, actual, train, kept)
    proof stays_on_time(incident, actual, train, kept)
    actual.push(kept)
  }

  actual
}

pub fn knock_ons(incident: Incident) -> List<KnockOn> {
  spec booked = incident.timetable.trains
  spec actual = actual_trains(incident)

  // Each touched train is listed once, with how late it ends its run.
  claim every i in 1..result.size { result[i - 1].train < result[i].train }
  claim every knock_on in result {
    index = knock_on.train
    incident.late < index < booked.size
      and booked[index].direction == booked[incident.late].direction
      and 0 < knock_on.minutes <= incident.minutes
      and knock_on.minutes
        == lateness_at(booked[index], actual[index], booked[index].calls.size - 1)
  }

  // A train that's late anywhere is among them.
  claim every index, train in booked {
    every stop in 0..train.calls.size {
      if index != incident.late and lateness_at(train, actual[index], stop) != 0 {
        any knock_on in result { knock_on.train == index }
      }
    }
  }

  // They agree with the answer: whoever is held first is touched, and if nobody is held, nobody is.
  claim if incident.first_conflicts() returns firsts {
    result.is_empty() == firsts.is_empty() and every first in firsts {
      any knock_on in result { knock_on.train == first.train }
    }
  }

  var touched = List<KnockOn>()
  for index, train in actual_trains(incident) {
    invariant every done in 0..index {
      if done != incident.late
          and lateness_at(booked[done], actual[done], booked[done].calls.size - 1) > 0 {
        any knock_on in touched { knock_on.train == done }
      }
    }

    minutes = train.last_call().arrive - incident.timetable.trains[index].last_call().arrive
    if index != incident.late and minutes > 0 { touched.push(KnockOn { train: index, minutes }) }
  }

  prove every conflict: Conflict {
    if is_real(incident, conflict) {
      any knock_on in touched { knock_on.train == conflict.train }
    }
  } by {
    ends_late(incident, actual[incident.late], actual[conflict.train], conflict)
  }

  prove if holds_up_nobody(incident) { touched.is_empty() }
  touched
}

// Whether the train loses any time at this station, or at the signal outside it.
pub fn loses_time_at(incident: Incident, train: Size, station: Station) -> Bool {
  (booked, actual) = (incident.timetable.trains[train].calls, actual_trains(incident)[train].calls)
  stop = booked.find_where(call => call.station == station) else return false
  before = if stop == 0 { 0 } else { actual[stop - 1].leave - booked[stop - 1].leave }
  actual[stop].leave - booked[stop].leave > before
}

// The train waits outside each station until the gap has passed, and makes up no time afterward.
fn run_behind(ahead: [Train], train: Train, gap: Gap) -> Train {
  claim every other in ahead {
    keeps_gap(other, result, gap) and leaves_the_signal_to(other, result)
  }

  claim follows(ahead, train, result, gap)
  claim makes_up_no_time(train, result)

  var calls = List<Call>(), lateness = 0
  for stop, call in train.calls {
    invariant lateness
      == if stop == 0 { 0 } else { calls[stop - 1].leave - train.calls[stop - 1].leave }

    invariant every done in 0..stop { waits_only_as_it_must(ahead, train, calls, done, gap) }
    invariant every other in ahead {
      every done in 1..min(stop + 1, train.calls.size) {
        every theirs in other.calls {
          if theirs.station == train.calls[done].station
              and share_the_way_in(other, train, theirs.station) {
            calls[done - 1].leave >= theirs.arrive
          }
        }
      }
    }

    arrive =
      admitted(ahead, train.track_at(call.station), call.station, call.arrive + lateness, gap)
    ready = arrive + call.leave - call.arrive
    leave = match train.calls.get(stop + 1) {
      some(next) => released(ahead, train, next.station, ready)
      none => ready
    }

    calls.push(Call { station: call.station, arrive, leave })
    lateness = leave - call.leave
  }

  Train { ..train, calls }
}

// The first minute, from `wanted` on, in which a train may reach this station.
fn admitted(ahead: [Train], track: Track, station: Station, wanted: Int, gap: Gap) -> Int {
  claim every other in ahead {
    every call in other.calls {
      if call.station == station and other.track_at(station) == track { result >= call.leave + gap }
    }
  }

  claim result >= wanted
  claim result == wanted or one_leaves(ahead, track, station, result - gap)

  var minute = wanted
  for other in ahead {
    for call in other.calls {
      if call.station == station and other.track_at(station) == track {
        minute = max(minute, call.leave + gap)
      }
    }
  }

  minute
}

// There's room for one train at the signal outside a station, so the next waits at the platform
// before it. Returns the first minute, from `ready` on, in which it may set off toward `next`.
pub fn released(ahead: [Train], train: Train, next: Station, ready: Int) -> Int {
  claim every other in ahead {
    every call in other.calls {
      if call.station == next and share_the_way_in(other, train, next) { result >= call.arrive }
    }
  }

  claim result >= ready
  claim result == ready or one_arrives(ahead, train, next, result)

  var minute = ready
  for other in ahead {
    for call in other.calls {
      if call.station == next and share_the_way_in(other, train, next) {
        minute = max(minute, call.arrive)
      }
    }
  }

  minute
}

// Whether both come into the station by one signal. A train that starts there may come from the
// siding, and so counts by the track that it joins.
fn share_the_way_in(ahead: Train, behind: Train, station: Station) -> Bool {
  if ahead.calls.first()?.station == station { return ahead.shares_track(behind, station) }
  ahead.signal_for(station) == behind.signal_for(station)
}
