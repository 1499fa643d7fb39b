// The sentences that explain a chart's answer, and what went wrong with the trainee's.
import ./exercise { Exercise }
import ./forecast { Forecast }
import ./progress { Progress }
import ./railway { Station, Train }
import ./running
import ./verdict { Answer, Misreading, Verdict }

pub table headline(outcome: Verdict) -> Str {
  :right              => "Read correctly"
  :misread(:flat)     => "Flat line read as movement"
  :misread(:opposite) => "Opposite track read as a conflict"
  :misread(:spacing)  => "Spacing forgotten"
  :misread(:parallel) => "Parallel track read as a conflict"
  :slip(:train_ahead) => "That train is ahead"
  :slip(:had_room)    => "The late train left room there"
  :slip(:not_first)   => "A conflict, but not the first"
  :slip(:overlooked)  => "A conflict was overlooked"
}

pub fn minutes(count: Int) -> Text { count.with_noun("minute", "minutes") }

pub fn answer_text(exercise: Exercise, answer: Answer) -> Text {
  :held(train, station) = answer else return "Nobody is held"
  "{exercise.name(train)} at {station.title}"
}

// Which of the four tracks a train is booked on.
pub fn tracks(train: Train) -> Text {
  first = "on the {train.track_at(train.first_call().station).title()} track"
  if train.route.crosses() {
    "{first}, and crosses over to the {train.route.last.name} at Bandra"
  } else {
    first
  }
}

// Why the answer is wrong, or none if it's right.
pub fn correction(exercise: Exercise, answer: Answer, outcome: Verdict) -> Text? {
  late = exercise.late_name()
  gap = minutes(exercise.incident.timetable.gap)
  match (outcome, answer) {
    (:right, _) => none
    (:misread(:flat), _) => {
      stop = exercise.incident.booked_stop()
      until = exercise.clock(stop.leave + exercise.incident.minutes)
      "Along a flat line only the clock moves. {late} is still at {stop.station.title} at {until}."
    }
    (:misread(:spacing), _) =>
      "Lines needn't touch. A train is held once it's less than {gap} behind."
    (_, :nobody) if verdict.crossing_train(exercise.incident) is some(train) => {
      track = exercise.incident.timetable.trains[train].track_at(:bandra).title()
      "{exercise.name(train)} crosses over at Bandra, and is on the {track} track from there on."
    }
    (_, :nobody) => "Follow the next line behind {late}{on_its_track(exercise)}, and count the minutes between them at each station."
    (:misread(:opposite), :held(train, station)) => {
      timetable = exercise.incident.timetable
      track = timetable.trains[train].track_at(station)
      title = if timetable.has_four_tracks() { track.title() } else { "{track.direction.title}" }
      "{exercise.name(train)} slopes the other way, so it's on the {title} track and passes {late} freely."
    }
    (:misread(:parallel), :held(train, station)) =>
      "{both_tracks(exercise, train, station)} Trains on parallel tracks pass freely."
    (:slip(:train_ahead), :held(train, _)) => "{exercise.name(train)} runs in front of {late}, and a delay only spreads to the trains behind."
    (:slip(:had_room), :held(train, station))
        if running.loses_time_at(exercise.incident, train, station) => {
      incident = exercise.incident
      is_beside = incident.timetable.trains[train].is_beside(incident.booked_train(), station)
      room = if is_beside {
        both_tracks(exercise, train, station)
      } else {
        timing(exercise, train, station)
      }

      "{room} It's held there, but only as a knock-on from another train."
    }
    (:slip(_), :held(train, station)) => timing(exercise, train, station)
  }
}

fn both_tracks(exercise: Exercise, train: Size, station: Station) -> Text {
  named = exercise.incident.timetable.trains[train].track_at(station).title()
  late = exercise.incident.booked_train().track_at(station).title()
  "{exercise.name(train)} is on the {named} track at {station.title}, and {exercise.late_name()} is on the {late} track."
}

// With one track each way, this goes without saying.
fn on_its_track(exercise: Exercise) -> Str {
  if exercise.incident.timetable.has_four_tracks() { " on its track" } else { "" }
}

// What really happens, and why.
pub fn truth(exercise: Exercise) -> Text {
  firsts = exercise.incident.first_conflicts()
  if firsts.is_empty() {
    gap = minutes(exercise.incident.timetable.gap)
    return "Nobody is held. Every train behind {exercise.late_name()}{on_its_track(exercise)} stays at least {gap} clear of it."
  }

  reasons = firsts.map(first => timing(exercise, first.train, first.station)).join(" ")
  if firsts.size > 1 { "It's a tie, and either answer counts. {reasons}" } else { reasons }
}

// When a train is due at a station, compared with the late train.
fn timing(exercise: Exercise, train: Size, station: Station) -> Text {
  late = exercise.late_name()
  incident = exercise.incident
  headway =
    incident.headway(train, station) else return "{late} doesn't run through {station.title}."
  due = incident.timetable.trains[train].call_at(station) else panic("It has a headway there.")
  comparison = if headway > 0 {
    "{minutes(headway)} after {late} leaves"
  } else if headway == 0 {
    "just as {late} leaves"
  } else {
    "{minutes(-headway)} before {late} leaves"
  }

  "{exercise.name(train)} is due at {station.title} at {exercise.clock(due.arrive)}, {comparison}."
}

pub fn truth_text(exercise: Exercise) -> Text {
  firsts = exercise.incident.first_conflicts()
  if firsts.is_empty() { return answer_text(exercise, :nobody) }
  firsts.map(first => answer_text(exercise, :held(first.train, first.station))).join(", or ")
}

// Every train that the delay reaches in the end, or none if it reaches no other.
pub fn spread(exercise: Exercise) -> Text? {
  touched = running.knock_ons(exercise.incident)
  if touched.is_empty() { return none }
  "In all, the delay touches {listed(touched.map(it => "{exercise.name(it.train)} (+{it.minutes} min)"))}."
}

// How well the trainee foresaw those trains.
pub fn foresight(exercise: Exercise, answer: Answer, others: [Size]) -> Text {
  Forecast { missed, untouched } =
    forecast.compare(running.knock_ons(exercise.incident), answer, others)
  var faults = List<Text>()
  if not missed.is_empty() {
    faults.push("You missed {listed(missed.map(train => exercise.name(train)))}.")
  }

  if not untouched.is_empty() {
    faults.push("It doesn't reach {listed(untouched.map(train => exercise.name(train)))}.")
  }

  if faults.is_empty() { "You foresaw exactly that." } else { faults.join(" ") }
}

fn listed(items: [Text]) -> Text {
  last = items.size - 1
  if last <= 0 { items.join("") } else { "{items[..last].join(", ")} and {items[last]}" }
}

// What the answer has done to the trainee's progress, which is `standing` now.
pub fn consequence(standing: Progress, trap: Misreading, outcome: Verdict) -> Text {
  match outcome {
    :right if standing.has_mastered(trap) => "{trap.title}: mastered"
    :right => "{trap.title}: up to {standing.crowding(trap).trains} trains"
    :misread(skill) => "{skill.title} next, with {standing.crowding(skill).trains} trains"
    :slip(_) => "Another like this next"
  }
}
