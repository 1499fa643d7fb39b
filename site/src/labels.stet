// Where the chart's own labels go. They never move for an answer's tag, which goes round them.
import ./area { Area }
import ./exercise { Exercise }
import ./frame { Frame }
import ./incident { Incident }
import ./path
import ./railway { Train }

pub data Label { text: Text, area: Area }

// These are the largest sizes that chart.css gives to the lettering of each frame.
fn label(text: Text, frame: Frame, x: F64, y: F64) -> Label {
  Label { text, area: Area.of_text(text, if frame.is_narrow { 10.5 } else { 14.0 }, x, y) }
}

// Every train's name, and the delay's label.
pub fn all(exercise: Exercise, frame: Frame) -> List<Label> {
  List.filled_by(exercise.incident.timetable.trains.size, train => name(exercise, frame, train))
    + [delay(exercise.incident, frame)]
}

// A train is named where its line begins, on the side away from the line.
pub fn name(exercise: Exercise, frame: Frame, index: Size) -> Label {
  train = exercise.incident.timetable.trains[index]
  start = train.first_call()
  y = frame.row(start.station) - 15.0 * path.heading(train.direction)
  label(exercise.name(index), frame, frame.column(start.arrive), y)
}

pub fn delay(incident: Incident, frame: Frame) -> Label {
  y = frame.row(incident.booked_stop().station)
    - 13.0 * path.heading(incident.booked_train().direction)
  label("+{incident.minutes} min", frame, delay_x(incident, frame), y)
}

// It's over the middle of the flat, unless it has to make way for the name of a train that starts
// from the siding there.
fn delay_x(incident: Incident, frame: Frame) -> F64 {
  stop = incident.booked_stop()
  middle = frame.x(F64(stop.leave) + F64(incident.minutes) / 2.0)
  starts = incident.timetable.trains.map(train => train.first_call())
  start = starts.first_where(call => call.station == stop.station) else return middle
  (name_x, room) = (frame.column(start.arrive), if frame.is_narrow { 30.0 } else { 40.0 })
  if start.arrive > stop.leave { min(middle, name_x - room) } else { max(middle, name_x + room) }
}

// How late a held train is, beside the end of the line that it really runs. Trains on parallel
// tracks may end together, so the fast track's labels have a row of their own.
pub fn lateness(actual: Train, minutes: Int, frame: Frame) -> Label {
  end = actual.last_call()
  rise = if actual.route.last == :slow { 10.0 } else { 26.0 }
  y = frame.row(end.station) - rise * path.heading(actual.direction)
  label("+{minutes}", frame, frame.column(end.arrive) + 9.0, y)
}
