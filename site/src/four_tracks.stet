// What the generator needs for the charts that have a slow and a fast track each way.
//
// As in generator.stet, old links and saves depend on the order of the random draws here, and on
// which charts pass these checks.
import random { Rng }
import ./booking { Booking }
import ./incident { Conflict, Incident, holds_up }
import ./railway { Call, Direction, Route, Service, Train }
import ./timetable { Timetable }
import ./verdict

// Trains are named where they start, and this many minutes keep two names well apart on a phone.
const between_starts = 4

// Books these many trains going each way. Usually one of the late train's way crosses over.
pub fn book(
  edit rng: Rng,
  edit timetable: Timetable,
  late_direction: Direction,
  sharing: Size,
  opposing: Size,
) {
  claim timetable.trains.size == old timetable.trains.size + sharing + opposing

  crossing = if rng.chance(0.8) { rng.below(sharing) } else { -1 }
  for index in 0..sharing {
    book_on_four_tracks(edit rng, edit timetable, late_direction, 12, index == crossing)
  }

  for _ in 0..opposing {
    book_on_four_tracks(edit rng, edit timetable, late_direction.opposite(), 18, false)
  }
}

// Books a train as early as the gap allows, and then up to about `most_slack` minutes later.
fn book_on_four_tracks(
  edit rng: Rng,
  edit timetable: Timetable,
  direction: Direction,
  most_slack: Int,
  crosses: Bool,
) {
  claim timetable.trains.size == old timetable.trains.size + 1

  service = if crosses or rng.chance(0.55) { Service.fast } else { Service.stopping }
  route: Route = match service {
    :stopping => :slow
    :fast if crosses => if rng.chance(0.5) { :slow_to_fast } else { :fast_to_slow }
    :fast => if rng.chance(0.8) { :fast } else { :slow }
  }

  booking = Booking { direction, service, route }
  var start = booking.earliest_start(timetable)

  // Half of them follow closely, or a train would seldom have to wait behind a crossing one.
  if rng.chance(0.5) { start += rng.between(0, most_slack) }
  while starts_near(timetable.trains, direction, start) { start += 1 }
  booking.add_to(edit timetable, start)
}

fn starts_near(trains: [Train], direction: Direction, minute: Int) -> Bool {
  trains.any(train => {
    train.direction == direction and (train.first_call().leave - minute).abs() < between_starts
  })
}

// The rule: a decoy is on the parallel track, at the delay's station or beyond. It's due no earlier
// than the late train arrives, less than the gap after that leaves, and before any conflict.
pub spec fn is_decoy(incident: Incident, train: Train, call: Call) -> Bool {
  trains = incident.timetable.trains
  late = trains[incident.late]
  train.direction == late.direction
    and train.track_at(call.station) != late.track_at(call.station)
    and any stop in incident.stop..late.calls.size {
      booked = late.calls[stop]
      booked.station == call.station
        and call.arrive
          >= booked.arrive + (if stop == incident.stop { 0 } else { incident.minutes })
        and call.arrive < booked.leave + incident.minutes + incident.timetable.gap
    }
    and every index, other in trains {
      every held in other.calls {
        if holds_up(incident, index, held) { call.arrive < held.arrive }
      }
    }
}

pub spec fn has_decoy(incident: Incident) -> Bool {
  any train in incident.timetable.trains {
    any call in train.calls { is_decoy(incident, train, call) }
  }
}

// The calls that would be the first conflict, or before it, if parallel tracks were one.
pub fn decoys(incident: Incident) -> List<Conflict> {
  claim result.is_empty() or has_decoy(incident)

  (late, firsts) = (incident.late_train(), incident.first_conflicts())
  var found = List<Conflict>()
  for index, train in incident.timetable.trains {
    for call in train.calls {
      if train.is_beside(late, call.station)
          and firsts.all(first => call.arrive < first.minute)
          and late.calls[incident.stop..].any(ahead => {
            ahead.station == call.station
              and ahead.arrive <= call.arrive < ahead.leave + incident.timetable.gap
          }) {
        found.push(Conflict { train: index, station: call.station, minute: call.arrive })
      }
    }
  }

  found
}

// Whether the answer is sure to be different if the crossing train stays on its first track. It is
// if crossing brings a first conflict's trains together, or takes a decoy from behind the late one.
pub fn turns_on_the_crossing(incident: Incident) -> Bool {
  (trains, late) = (incident.timetable.trains, incident.booked_train())
  verdict.crossing_train(incident) is not none
    or decoys(incident).any(
      decoy => decoy.train > incident.late and trains[decoy.train].route.first == late.route.first
    )
}

// Whether the next train to start after the late one, going its way, is held first.
pub fn holds_the_next_train(incident: Incident) -> Bool {
  next = incident.timetable.number(incident.late) + 2
  incident.first_conflicts().any(first => incident.timetable.number(first.train) == next)
}

// Booked lines start in different minutes, so only the late one can slope along another.
pub fn hides_a_line(incident: Incident) -> Bool {
  late = incident.late_train()
  incident.timetable.trains.any(other => {
    (other.direction, other.service) == (late.direction, late.service)
      and other.last_call() == late.last_call()
  })
}

// With a train behind it at the end, the late one leaves room on the clock for the gap's band.
pub fn is_followed(incident: Incident) -> Bool {
  late = incident.booked_train()
  incident.timetable.trains[incident.late + 1..].any(
    other => other.shares_track(late, late.last_call().station)
  )
}
