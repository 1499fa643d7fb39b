// The lemmas behind running.stet's claims.
part of running

// If those ahead eat no more than `most` minutes into a train's gap, it's never later than that.
proof fn loses_at_most(ahead: [Train], planned: Train, actual: Train, gap: Gap, most: Size) {
  require follows(ahead, planned, actual, gap) and runs_freely(planned)
  require every other in ahead { keeps_gap(other, planned, gap - most) }
  require every other in ahead {
    every call in other.calls { call.arrive <= call.leave }
  }

  claim is_late_by(planned, actual, 0, most)

  prove every stop in 0..planned.calls.size {
    0
      <= actual.calls[stop].arrive - planned.calls[stop].arrive
      <= actual.calls[stop].leave - planned.calls[stop].leave
      <= most
  } by {
    loses_at_most_by(ahead, planned, actual, gap, most, stop)
  }
}

proof fn loses_at_most_by(
  ahead: [Train],
  planned: Train,
  actual: Train,
  gap: Gap,
  most: Size,
  stop: Int,
) {
  require follows(ahead, planned, actual, gap) and runs_freely(planned)
  require every other in ahead { keeps_gap(other, planned, gap - most) }
  require every other in ahead {
    every call in other.calls { call.arrive <= call.leave }
  }

  require 0 <= stop < planned.calls.size
  claim 0
    <= actual.calls[stop].arrive - planned.calls[stop].arrive
    <= actual.calls[stop].leave - planned.calls[stop].leave
    <= most

  if stop > 0 {
    loses_at_most_by(ahead, planned, actual, gap, most, stop - 1)
  }

  prove waits_only_as_it_must(ahead, planned, actual.calls, stop, gap)
  prove 0 <= actual.calls[stop].arrive - planned.calls[stop].arrive <= most
}

proof fn stays_within_the_delay(incident: Incident, ahead: [Train], planned: Train, actual: Train) {
  require ahead.size < incident.timetable.trains.size
  require every index, other in ahead {
    is_late_by(incident.timetable.trains[index], other, 0, most_lateness(incident, index))
  }

  require if ahead.size == incident.late {
    is_delayed(incident, planned)
  } else {
    planned == incident.timetable.trains[ahead.size]
  }

  require follows(ahead, planned, actual, incident.timetable.gap)
  claim is_late_by(
    incident.timetable.trains[ahead.size],
    actual,
    0,
    most_lateness(incident, ahead.size),
  )
  claim if ahead.size == incident.late { is_delayed(incident, actual) }

  most = if ahead.size == incident.late { 0 } else { most_lateness(incident, ahead.size) }
  prove runs_freely(incident.timetable.trains[ahead.size])
  prove runs_freely(planned)
  prove every index, other in ahead {
    keeps_gap(other, planned, incident.timetable.gap - most)
  } by {
    prove keeps_gap(
      incident.timetable.trains[index],
      incident.timetable.trains[ahead.size],
      incident.timetable.gap,
    )
  }

  prove every index, other in ahead {
    every call in other.calls { call.arrive <= call.leave }
  } by {
    prove runs_freely(incident.timetable.trains[index])
  }

  loses_at_most(ahead, planned, actual, incident.timetable.gap, most)
}

proof fn stays_on_time(incident: Incident, ahead: [Train], planned: Train, actual: Train) {
  spec booked = incident.timetable.trains

  require ahead.size < booked.size
  require ahead.size <= incident.late or is_delayed(incident, ahead[incident.late])
  require ahead.size == incident.late or planned == booked[ahead.size]
  require follows(ahead, planned, actual, incident.timetable.gap)
  require if holds_up_nobody(incident) {
    every index, other in ahead {
      index == incident.late or is_late_by(booked[index], other, 0, 0)
    }
  }

  claim if holds_up_nobody(incident) and ahead.size != incident.late {
    is_late_by(planned, actual, 0, 0)
  }

  if holds_up_nobody(incident) and ahead.size != incident.late {
    prove runs_freely(planned)
    prove every index, other in ahead { keeps_gap(other, planned, incident.timetable.gap) } by {
      prove keeps_gap(booked[index], planned, incident.timetable.gap)
      prove every call in planned.calls { not holds_up(incident, ahead.size, call) }
    }

    prove every index, other in ahead {
      every call in other.calls { call.arrive <= call.leave }
    } by {
      prove runs_freely(booked[index])
    }

    loses_at_most(ahead, planned, actual, incident.timetable.gap, 0)
  }
}
