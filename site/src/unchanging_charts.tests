// Links and logbooks keep only the recipe of each chart, so one that has been dealt must never
// change.
import codec
import sha256
import ./exercise { Exercise }
import ./generator { Crowding, Recipe }
import ./running
import ./samples { all_answers }
import ./series { Series }
import ./verdict
import ./wording

// A chart's clock, its trains as they're booked and as they run, and the verdict on every answer.
fn account_of(exercise: Exercise) -> Text {
  incident = exercise.incident
  var text = "{exercise.span} {incident.timetable.gap} {exercise.late_name()} {incident.minutes}"
  for trains in [incident.timetable.trains, running.actual_trains(incident)] {
    for index, train in trains {
      text += " {exercise.name(index)}"
      for call in train.calls { text += " {call.station.name} {call.arrive} {call.leave}" }
    }
  }

  // The verdict on a missed crossover has changed since these were taken.
  routes = incident.first_conflicts().map(first => incident.timetable.trains[first.train].route)
  turns_on_crossing = routes.any(route => route.first != incident.booked_train().route.first)
  for answer in all_answers(incident) {
    if answer == :nobody and turns_on_crossing { continue }
    text += " {wording.headline(verdict.judge(incident, answer))}"
  }

  text
}

fn fingerprint(series: Series) -> Text {
  accounts = List.filled_by(100, seed => {
    account_of(Exercise(Recipe.of(series, Crowding.all[seed % 4], seed)))
  })

  codec.hex(sha256.sha256(accounts.join("\n")))[..16]
}

// The first three were taken from the page as it was before it had four tracks.
test fingerprint {
  :plain_flat => "8549e52f5f3e5812"
  :opposite   => "47404a8b9685200f"
  :spacing    => "b00b33e55a833f48"
  :parallel   => "f576d20790a5c039"
  :mixed_flat => "c3c81f31972590da"
}
