// What the strips' signals show, beside what the strips say of the trains in front of them.
import ./exercise { Exercise }
import ./generator { Crowding, Recipe }
import ./path
import ./railway { Station, Track }
import ./reading
import ./samples { all_answers }
import ./scene { Scene }
import ./verdict

// A signal is halfway between two stations, and a platform or the siding is at one.
fn expect_red_for_the_held(shown: Scene, minute: F64) {
  for train in shown.sightings(minute) {
    if train.state != :held { continue }
    ahead = train.place + path.heading(train.direction) / 2.0
    for station in Station.all {
      if (path.place_of(station) - ahead).abs() < 0.25 {
        expect shown.is_red(train.track, station, minute)
      }
    }
  }
}

// The slider moves by quarters, but a replay that's playing or paused can be at any moment.
const moments = [0.0, 0.005, 0.015, 0.25, 0.495, 0.5, 0.515, 0.75, 0.995]

test "on the truth's strip, no train is ever marked as held at a green signal" (recipe: Recipe) {
  exercise = Exercise(recipe)
  truth = scene.truth(exercise)
  for minute in 0..exercise.span {
    for moment in moments { expect_red_for_the_held(truth, F64(minute) + moment) }
  }
}

test "nor on the trainee's, as it runs up to any answer" (recipe: Recipe) {
  exercise = Exercise(recipe)
  for answer in all_answers(exercise.incident) {
    yours = reading.replay(exercise, answer, verdict.judge(exercise.incident, answer))
    ends = yours.ends else continue
    for moment in moments { expect_red_for_the_held(yours, ends - moment) }
  }
}

test "on either strip, the signal before a lit crossover is green" (crowding: Crowding, seed: Int) {
  exercise = Exercise(Recipe { trap: :parallel, crowding, seed })
  for answer in all_answers(exercise.incident) {
    shown = reading.replay(exercise, answer, verdict.judge(exercise.incident, answer))
    crossing = shown.movers.first_where(mover => mover.route.crosses()) else continue
    arrival = crossing.actual.call_at(:bandra) else panic("Every train calls at Bandra.")
    for moment in moments {
      minute = shown.clock(F64(arrival.arrive - 1) + moment)
      if shown.crossing(minute) is none { continue }
      old_track = Track { direction: crossing.side, line: crossing.route.first }
      expect not shown.is_red(old_track, :bandra, minute)
    }
  }
}
