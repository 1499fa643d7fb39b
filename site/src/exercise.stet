// One chart as the trainee meets it: the incident, its clock, and how much help is drawn on it.
import ./generator { Recipe }
import ./incident { Incident }
import ./railway { Train }
import ./running

// The chart runs from minute 0 to minute `span`.
pub data Exercise { recipe: Recipe, incident: Incident, span: Int }

// Whether the clock ends at the first five-minute mark after any train could end its run, or at :55
// if that's sooner. It goes only by what's shown before the answer, and not by who is held.
spec fn is_set_by_what_is_shown(span: Int, incident: Incident) -> Bool {
  trains = incident.timetable.trains
  span % 5 == 0
    and span <= 55
    and (span == 55 or every train in trains { latest_end(incident, train) < span })
    and any train in trains { span - 5 <= latest_end(incident, train) }
}

spec fn latest_end(incident: Incident, train: Train) -> Int {
  is_exposed = train.direction == incident.timetable.trains[incident.late].direction
  train.calls[train.calls.size - 1].arrive + if is_exposed { incident.minutes } else { 0 }
}

pub fn Exercise.new(recipe: Recipe) -> Exercise {
  claim result.recipe == recipe and result.incident == generator.generate(recipe)
  claim result.incident.timetable.trains.size == recipe.crowding.trains
  claim is_set_by_what_is_shown(result.span, result.incident)

  // Every line ends on the chart, both as it's booked and as it's really run.
  claim every train in result.incident.timetable.trains { train.last_call().arrive < result.span }
  claim every train in running.actual_trains(result.incident) {
    train.last_call().arrive < result.span
  }

  incident = generator.generate(recipe)
  Exercise { recipe, incident, span: span_for(incident) }
}

// There's room for every train that's going the late one's way to lose the whole delay, held or
// not.
fn span_for(incident: Incident) -> Int {
  claim is_set_by_what_is_shown(result, incident)

  ends = incident.timetable.trains.map(train => {
    delay = if train.direction == incident.booked_train().direction { incident.minutes } else { 0 }
    train.last_call().arrive + delay
  })

  last = ends.max() else panic("The late train is among them.")
  min(last + 1, generator.last_minute).ceil_div(5) * 5
}

pub fn Exercise.clock(self, minute: Int) -> Text {
  "{@recipe.crowding.hour.zero_pad(2)}:{minute.zero_pad(2)}"
}

pub fn Exercise.clock_at(self, minute: F64) -> Text { @clock(minute.to_int_clamped(0, @span)) }

pub fn Exercise.name(self, train: Size) -> Text { @incident.timetable.name(train) }

pub fn Exercise.late_name(self) -> Text { @name(@incident.late) }

// The thinnest charts shade the gap behind the late train from the start.
pub fn Exercise.shades_gap(self) -> Bool { @recipe.crowding == :dawn }

// The busier ones also ask which other trains the delay will touch.
pub fn Exercise.asks_for_others(self) -> Bool { @recipe.crowding is :evening | :crush }

// The most crowded leave the trainee to carry the late line on from the end of its flat.
pub fn Exercise.draws_late_line(self) -> Bool { @recipe.crowding != :crush }

// The trains that might be held, Down before Up, since their booked order would point to the
// answer.
pub fn Exercise.other_trains(self) -> List<Size> {
  trains = @incident.timetable.trains
  others =
    List.filled_by(trains.size, index => Size(index)).filter(index => index != @incident.late)
  others.sorted_by(index => (Int(trains[index].direction), @incident.timetable.number(index)))
}
