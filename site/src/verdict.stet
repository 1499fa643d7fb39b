// Marks an answer, and works out which misreading would have led to a wrong one.
import json { Json }
import ./incident { Conflict, Incident, is_real }
import ./railway { Station }
import ./running

// A train is named by its index in the timetable.
pub type Answer = nobody | held(train: Size, station: Station)
pub Answer is Json

// The misreadings that the drill recognizes, and has charts to practise.
pub table Misreading | title: Str {
  flat               | "Flat lines"
  opposite           | "Opposite tracks"
  spacing            | "Spacing"
  parallel           | "Parallel tracks"
}

// Wrong answers that none of the misreadings explains.
pub type Slip = train_ahead | had_room | not_first | overlooked

pub type Verdict = right | misread(Misreading) | slip(Slip)
pub Verdict is Json
pub Misreading is Json
pub Slip is Json

// Whether the answer names a call that some other train than the late one makes.
pub fn can_answer(incident: Incident, answer: Answer) -> Bool {
  // The right answer can always be given.
  claim every conflict: Conflict {
    if is_real(incident, conflict) and answer == :held(conflict.train, conflict.station) { result }
  }

  :held(train, station) = answer else return true
  trains = incident.timetable.trains
  train < trains.size and train != incident.late and trains[train].call_at(station) is not none
}

// The minutes from the late train leaving a conflict's station to the other being due there.
spec fn minutes_behind(incident: Incident, conflict: Conflict) -> Int {
  calls = incident.timetable.trains[incident.late].calls
  stop = calls.find_where(call => call.station == conflict.station) else return 0
  conflict.minute - calls[stop].leave - if stop < incident.stop { 0 } else { incident.minutes }
}

// The answer is a train going the late one's way, at a station where they're on different tracks.
spec fn names_a_parallel_track(incident: Incident, answer: Answer) -> Bool {
  :held(train, station) = answer else return false
  (named, late) = (incident.timetable.trains[train], incident.timetable.trains[incident.late])
  named.direction == late.direction and named.track_at(station).line != late.track_at(station).line
}

// The answer is nobody, but a train that's held first set out on another track than the late one.
pub spec fn misses_a_crossing(incident: Incident, answer: Answer) -> Bool {
  trains = incident.timetable.trains
  answer == :nobody and any first in incident.first_conflicts() {
    trains[first.train].route.first != trains[incident.late].route.first
  }
}

// The follower meets the late train where it stands, but the answer is a station farther on, or
// nobody.
spec fn reads_flat_as_moving(incident: Incident, firsts: [Conflict], answer: Answer) -> Bool {
  calls = incident.timetable.trains[incident.late].calls
  any first in firsts {
    first.station == calls[incident.stop].station
      and minutes_behind(incident, first) <= 0
      and match answer {
        :nobody => true
        :held(train, station) => train == first.train
          and any stop in incident.stop + 1..calls.size { calls[stop].station == station }
      }
  }
}

// The lines are still apart at the first conflict, and the answer is one where they're closer, or
// nobody when they never touch.
spec fn forgets_spacing(
  incident: Incident,
  firsts: [Conflict],
  all: [Conflict],
  answer: Answer,
) -> Bool {
  :held(train, station) = answer
    else return every conflict in all { minutes_behind(incident, conflict) > 0 }
  any first in firsts {
    first.train == train and minutes_behind(incident, first) > 0 and any named in all {
      named.train == train
        and named.station == station
        and minutes_behind(incident, named) < minutes_behind(incident, first)
    }
  }
}

pub fn judge(incident: Incident, answer: Answer) -> Verdict {
  require can_answer(incident, answer)

  // Every conflict of the first minute is accepted, and nothing else is.
  claim (result == :right) == match answer {
    :nobody => incident.first_conflicts().is_empty()
    :held(train, station) => any first in incident.first_conflicts() {
      first.train == train and first.station == station
    }
  }

  // Naming a train that's going the other way is always caught as that, and so is never right.
  claim (result == :misread(:opposite))
    == (answer is :held(train, _)
      and incident.timetable.trains[train].direction
        != incident.timetable.trains[incident.late].direction)

  // So is naming one on the parallel track, but that's a slip if it really loses time there.
  claim if names_a_parallel_track(incident, answer) {
    answer is :held(train, station)
      and result
        == if running.loses_time_at(incident, train, station) {
          Verdict.slip(:had_room)
        } else {
          Verdict.misread(:parallel)
        }
  } else {
    result != :misread(:parallel)
  }

  // Whoever may just have missed the crossover is blamed for no misreading.
  spec is_excused = misses_a_crossing(incident, answer)
  claim if is_excused { result == :slip(:overlooked) }

  // Any other wrong answer is put down to a misreading in just these cases.
  claim if result != :right and not is_excused and not names_a_parallel_track(incident, answer) {
    (result == :misread(:flat))
      == reads_flat_as_moving(incident, incident.first_conflicts(), answer)
  }

  claim if result != :right and not is_excused and result != :misread(:flat) {
    (result == :misread(:spacing))
      == forgets_spacing(incident, incident.first_conflicts(), incident.conflicts(), answer)
  }

  firsts = incident.first_conflicts()
  match answer {
    :nobody if firsts.is_empty() => :right
    :nobody => explain_nobody(incident, firsts)
    :held(train, station)
      if firsts.any(first => first.train == train and first.station == station) => :right
    :held(train, station) => explain_hold(incident, firsts, train, station)
  }
}

fn explain_nobody(incident: Incident, firsts: [Conflict]) -> Verdict {
  if crossing_train(incident) is not none { return :slip(:overlooked) }
  if firsts.any(first => is_on_the_flat(incident, first)) { return :misread(:flat) }
  if incident.conflicts().all(conflict => has_daylight(incident, conflict)) {
    return :misread(:spacing)
  }

  :slip(:overlooked)
}

fn explain_hold(incident: Incident, firsts: [Conflict], train: Size, station: Station) -> Verdict {
  if incident.timetable.trains[train].direction != incident.booked_train().direction {
    return :misread(:opposite)
  }

  if incident.timetable.trains[train].is_beside(incident.booked_train(), station) {
    return if running.loses_time_at(incident, train, station) {
      :slip(:had_room)
    } else {
      :misread(:parallel)
    }
  }

  if train < incident.late { return :slip(:train_ahead) }

  // The right train at a station farther on suggests that the standing train was taken to move.
  is_farther = stop_at(incident, station) > incident.stop
  if is_farther and firsts.any(first => first.train == train and is_on_the_flat(incident, first)) {
    return :misread(:flat)
  }

  named = incident.conflicts().first_where(it => it.train == train and it.station == station)
    else return :slip(:had_room)

  // Whoever waits for the lines to close up further than they have to has left out the gap.
  is_tighter = firsts.any(first => {
    first.train == train
      and has_daylight(incident, first)
      and headway(incident, named) < headway(incident, first)
  })

  if is_tighter { :misread(:spacing) } else { :slip(:not_first) }
}

// The train that crosses over, if that's what brings a first conflict's two trains onto one track.
pub fn crossing_train(incident: Incident) -> Size? {
  claim (result is not none) == misses_a_crossing(incident, :nobody)
  claim if result is some(train) { incident.timetable.trains[train].route.crosses() }

  (trains, late) = (incident.timetable.trains, incident.booked_train())
  held = try incident.first_conflicts()
    .first_where(first => trains[first.train].route.first != late.route.first)
  if late.route.crosses() { incident.late } else { held.train }
}

// Whether the held train is due while the late one still stands where it was delayed.
pub fn is_on_the_flat(incident: Incident, conflict: Conflict) -> Bool {
  conflict.station == incident.booked_stop().station and not has_daylight(incident, conflict)
}

// Whether the two lines are still apart at this conflict, so that only the gap makes it one.
pub fn has_daylight(incident: Incident, conflict: Conflict) -> Bool {
  headway(incident, conflict) > 0
}

fn headway(incident: Incident, conflict: Conflict) -> Int {
  claim if is_real(incident, conflict) { result == minutes_behind(incident, conflict) }

  incident.headway(conflict.train, conflict.station) else panic("Both trains call at a conflict.")
}

// Which of the late train's calls is at this station, or -1 if it starts beyond it.
fn stop_at(incident: Incident, station: Station) -> Int {
  incident.booked_train().calls.find_where(call => call.station == station) else -1
}
