// A delay to one train, and where it first holds up another.
import ./railway { Call, Station, Train }
import ./timetable { Timetable }

// The train at index `late` stands for `minutes` longer than booked at its call number `stop`, and
// makes none of that up.
pub data Incident { timetable: Timetable, late: Size, stop: Size, minutes: Size }
  where late < timetable.trains.size and stop < timetable.trains[late].calls.size

// The train at this index is due at `station` in this minute, and can't be let in.
pub data Conflict { train: Size, station: Station, minute: Int }

pub fn Incident.booked_train(self) -> read Train { @timetable.trains[@late] }

// The call at which the train is delayed, with its booked times.
pub fn Incident.booked_stop(self) -> Call { @booked_train().calls[@stop] }

// The late train arrives on time where it's delayed, and is late by just the delay from there on.
pub spec fn is_delayed(incident: Incident, late: Train) -> Bool {
  booked = incident.timetable.trains[incident.late]
  (late.direction, late.route, late.service, late.calls.size)
      == (booked.direction, booked.route, booked.service, booked.calls.size)
    and every stop, call in booked.calls {
      late.calls[stop].station == call.station
        and late.calls[stop].arrive - call.arrive
          == (if stop <= incident.stop { 0 } else { incident.minutes })
        and late.calls[stop].leave - call.leave
          == (if stop < incident.stop { 0 } else { incident.minutes })
    }
}

pub fn Incident.late_train(self) -> Train {
  claim is_delayed(self, result)

  booked = @booked_train()
  Train { ..booked, calls: List.filled_by(booked.calls.size, stop => @late_call(stop)) }
}

fn Incident.late_call(self, stop: Size) -> Call {
  call = @booked_train().calls[stop]
  Call {
    station: call.station,
    arrive: if stop > @stop { call.arrive + @minutes } else { call.arrive },
    leave: if stop >= @stop { call.leave + @minutes } else { call.leave },
  }
}

// The rule: a train that's booked behind the late one, on its track at a station, is held up there
// if it's due less than the gap after the late train leaves.
pub spec fn holds_up(incident: Incident, index: Int, call: Call) -> Bool {
  trains = incident.timetable.trains
  late = trains[incident.late]
  index > incident.late
    and trains[index].track_at(call.station) == late.track_at(call.station)
    and any stop in 0..late.calls.size {
      lateness = if stop < incident.stop { 0 } else { incident.minutes }
      late.calls[stop].station == call.station
        and call.arrive - (late.calls[stop].leave + lateness) < incident.timetable.gap
    }
}

pub spec fn is_real(incident: Incident, conflict: Conflict) -> Bool {
  conflict.train < incident.timetable.trains.size
    and any call in incident.timetable.trains[conflict.train].calls {
      call.station == conflict.station
        and call.arrive == conflict.minute
        and holds_up(incident, conflict.train, call)
    }
}

// Every call that the late train is in the way of, if the others run as booked.
pub fn Incident.conflicts(self) -> List<Conflict> {
  claim every conflict in result { is_real(self, conflict) }
  claim every index in 0..@timetable.trains.size {
    every call in @timetable.trains[index].calls {
      if holds_up(self, index, call) {
        result.has(Conflict { train: index, station: call.station, minute: call.arrive })
      }
    }
  }

  late = @late_train()
  gap = @timetable.gap
  var found = List<Conflict>()
  for index, train in @timetable.trains {
    if index <= @late { continue }
    for call in train.calls {
      if not train.shares_track(late, call.station) { continue }
      if late.calls.any(
        ahead => ahead.station == call.station and call.arrive < ahead.leave + gap
      ) {
        found.push(Conflict { train: index, station: call.station, minute: call.arrive })
      }
    }
  }

  found
}

// The conflicts of the earliest minute that has any. There are several if they tie.
pub fn Incident.first_conflicts(self) -> List<Conflict> {
  claim every conflict in result { is_real(self, conflict) }
  claim every index in 0..@timetable.trains.size {
    every call in @timetable.trains[index].calls {
      if holds_up(self, index, call) {
        not result.is_empty() and every first in result {
          first.minute < call.arrive
            or (first.minute == call.arrive
              and result.has(Conflict { train: index, station: call.station, minute: call.arrive }))
        }
      }
    }
  }

  // However the lines cross, a train that's on another track at a station has no conflict there.
  claim every conflict in result {
    @timetable.trains[conflict.train].track_at(conflict.station)
      == @timetable.trains[@late].track_at(conflict.station)
  }

  // Nobody is asked to find a conflict that the delay didn't cause.
  claim if @minutes == 0 { result.is_empty() }

  all = @conflicts()
  earliest = all.min_by(conflict => conflict.minute) else return []
  all.filter(conflict => conflict.minute == earliest.minute)
}

// The minutes from the late train leaving a station to this train being due there. It's zero or
// less where their lines touch or have crossed, and none unless both call there.
pub fn Incident.headway(self, train: Size, station: Station) -> Int? {
  due = try @timetable.trains[train].call_at(station)
  ahead = try @late_train().call_at(station)
  due.arrive - ahead.leave
}
