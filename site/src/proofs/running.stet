// The lemmas behind running.stet's claims.
part of running

// Trains that keep the gap never meet at a signal. At the crossover, it's the gap at the station
// before that keeps them apart.
proof fn gap_frees_the_signal(ahead: Train, behind: Train, gap: Gap) {
  require runs_freely(ahead) and misses_no_station(ahead)
  require runs_freely(behind) and misses_no_station(behind)
  require keeps_gap(ahead, behind, gap)
  claim leaves_the_signal_to(ahead, behind)
}

// If those ahead eat no more than `most` minutes into a train's gap, it's never later than that.
proof fn loses_at_most(ahead: [Train], planned: Train, actual: Train, gap: Gap, most: Size) {
  require follows(ahead, planned, actual, gap) and runs_freely(planned)
  require every other in ahead { keeps_gap(other, planned, gap - most) }
  require every other in ahead { leaves_the_signal_within(other, planned, most) }

  claim is_within(planned, actual, most)
}

// The next train is no later than the delay allows, if none of those before it is.
proof fn stays_within_the_delay(incident: Incident, ahead: [Train], planned: Train, actual: Train) {
  require ahead.size < incident.timetable.trains.size
  require every index, other in ahead {
    is_within(incident.timetable.trains[index], other, most_lateness(incident, index))
  }

  require if ahead.size == incident.late {
    is_delayed(incident, planned)
  } else {
    planned == incident.timetable.trains[ahead.size]
  }

  require follows(ahead, planned, actual, incident.timetable.gap)
  claim is_within(
    incident.timetable.trains[ahead.size],
    actual,
    most_lateness(incident, ahead.size),
  )
  claim if ahead.size == incident.late { is_delayed(incident, actual) }

  // The timetable left the gap behind each train, so the next loses only as much as they have.
  most = if ahead.size == incident.late { 0 } else { most_lateness(incident, ahead.size) }

  spec booked = incident.timetable.trains
  prove every index in 0..ahead.size {
    leaves_the_signal_to(booked[index], booked[ahead.size])
  } by {
    gap_frees_the_signal(booked[index], booked[ahead.size], incident.timetable.gap)
  }

  loses_at_most(ahead, planned, actual, incident.timetable.gap, most)
}

// If the late train is in nobody's way, the next train is on time as those before it are.
proof fn stays_on_time(incident: Incident, ahead: [Train], planned: Train, actual: Train) {
  spec booked = incident.timetable.trains

  require ahead.size < booked.size
  require ahead.size <= incident.late or is_delayed(incident, ahead[incident.late])
  require ahead.size == incident.late or planned == booked[ahead.size]
  require follows(ahead, planned, actual, incident.timetable.gap)
  require if holds_up_nobody(incident) {
    every index, other in ahead { index == incident.late or is_within(booked[index], other, 0) }
  }

  claim if holds_up_nobody(incident) and ahead.size != incident.late {
    is_within(planned, actual, 0)
  }
}

// A train that's in a conflict has to wait for the gap, and never makes that up.
proof fn ends_late(incident: Incident, late: Train, held: Train, conflict: Conflict) {
  spec booked = incident.timetable.trains[conflict.train]

  require is_real(incident, conflict) and is_delayed(incident, late)
  require keeps_gap(late, held, incident.timetable.gap)
  require is_within(booked, held, most_lateness(incident, conflict.train))
  require makes_up_no_time(booked, held)

  claim lateness_at(booked, held, booked.calls.size - 1) > 0
}
