import ./generator { Recipe }
import ./incident { Incident }
import ./path
import ./samples { exercise_of }
import ./scene

fn correct(incident: Incident, answer: Answer) -> Text? {
  correction(exercise_of(incident), answer, verdict.judge(incident, answer))
}

test "the truth gives the minute, and how close the trains come" {
  expect truth(exercise_of(samples.queue_of_stopping(3)))
    == "S5 is due at Mahim at 05:14, 1 minute after S3 leaves."
  expect truth(exercise_of(samples.queue_of_stopping(4)))
    == "S5 is due at Mahim at 05:14, just as S3 leaves."
  expect truth(exercise_of(samples.queue_of_stopping(6)))
    == "S5 is due at Mahim at 05:14, 2 minutes before S3 leaves."
  expect truth(exercise_of(samples.queue_of_stopping(1)))
    == "Nobody is held. Every train behind S3 stays at least 3 minutes clear of it."
}

test "a tie names both answers" {
  expect truth_text(exercise_of(samples.tie())) == "F3 at Bandra, or S5 at Mahim"
  expect truth(exercise_of(samples.tie()))
    .starts_with("It's a tie, and either answer counts. F3 is due")
}

test "a correction speaks of the train that was named" {
  incident = samples.queue_of_stopping(6)
  expect correct(incident, :held(2, :mahim)) is none
  expect correct(incident, :held(2, :bandra))
    == "Along a flat line only the clock moves. S3 is still at Mahim at 05:16."
  expect correct(incident, :held(0, :bandra))
    == "F1 runs in front of S3, and a delay only spreads to the trains behind."
  expect correct(incident, :held(3, :dadar))
    == "S7 is due at Dadar at 05:14, 10 minutes after S3 leaves."
}

test "a station before the late train's siding has no headway to quote" {
  incident = Incident { ..samples.tie(), late: 1, stop: 1 }
  expect correct(incident, :held(2, :mahim)) == "F3 doesn't run through Mahim."
}

test "the spread lists each touched train with its lateness" {
  expect spread(exercise_of(samples.queue_of_stopping(6)))
    == "In all, the delay touches S5 (+5 min) and S7 (+4 min)."
  expect spread(exercise_of(samples.queue_of_stopping(1))) is none
}

test "foresight counts the first train, and names those missed and those untouched" {
  exercise = exercise_of(samples.queue_of_stopping(6))
  expect foresight(exercise, :held(2, :mahim), [3]) == "You foresaw exactly that."
  expect foresight(exercise, :held(2, :mahim), [0]) == "You missed S7. It doesn't reach F1."
  expect foresight(exercise, :nobody, []) == "You missed S5 and S7."
}

test headline {
  :right              => "Read correctly"
  :misread(:flat)     => "Flat line read as movement"
  :misread(:opposite) => "Opposite track read as a conflict"
  :misread(:spacing)  => "Spacing forgotten"
  :misread(:parallel) => "Parallel track read as a conflict"
  :slip(:train_ahead) => "That train is ahead"
  :slip(:had_room)    => "The late train left room there"
  :slip(:not_first)   => "A conflict, but not the first"
  :slip(:overlooked)  => "A conflict was overlooked"
}

test "a train that goes the other way is put on its own track, whichever that is" {
  incident = samples.fast_behind_stopping(5)
  expect correct(incident, :held(2, :bandra))
    == "S2 slopes the other way, so it's on the Up track and passes S1 freely."
  expect correct(Incident { ..incident, late: 2 }, :held(1, :bandra))
    == "F3 slopes the other way, so it's on the Down track and passes S2 freely."
}

test "the consequence gives the level of the skill that moved" {
  standing = Progress { flat: 3, opposite: 1, spacing: 4 }
  expect consequence(standing, :flat, :right) == "Flat lines: up to 11 trains"
  expect consequence(standing, :spacing, :right) == "Spacing: mastered"
  expect consequence(standing, :flat, :misread(:opposite)) == "Opposite tracks next, with 5 trains"
}

// S7 is well clear of S3 at Mahim, but waits outside it for S5.
test "a train that's held as a knock-on isn't said to have had room" {
  (incident, answer) = (samples.queue_of_stopping(6), Answer.held(3, :mahim))
  expect headline(verdict.judge(incident, answer)) == "The late train left room there"
  expect correct(incident, answer)
    == "S7 is due at Mahim at 05:19, 3 minutes after S3 leaves. "
      + "It's held there, but only as a knock-on from another train."
}

// Each train that the truth's strip ever shows as held, with the station that it's at or outside.
fn shown_as_held(exercise: Exercise) -> Set<(Size, Station)> {
  strip = scene.truth(exercise)
  var held = Set<(Size, Station)>()
  for tick in 0..exercise.span * 2 {
    for train in strip.sightings(F64(tick) / 2.0).filter(it => it.state == :held) {
      for station in Station.all {
        to_go = (path.place_of(station) - train.place) * path.heading(train.direction)
        if 0.0 <= to_go <= 0.5 { held.add((train.train, station)) }
      }
    }
  }

  held
}

test "what's said of a place with room agrees with what the truth's strip shows" (recipe: Recipe) {
  exercise = Exercise(recipe)
  held = shown_as_held(exercise)
  for train in exercise.other_trains() {
    for call in exercise.incident.timetable.trains[train].calls {
      answer = Answer.held(train, call.station)
      outcome = verdict.judge(exercise.incident, answer)
      if outcome is not :slip(:had_room)
          | :slip(:train_ahead)
          | :misread(:opposite)
          | :misread(:parallel) {
        continue
      }

      said = correction(exercise, answer, outcome) else ""
      expect said.contains("held there") == held.has((train, call.station))
    }
  }
}

test "on four tracks, a correction says which tracks the trains are on at that station" {
  incident = samples.crossing_in_behind(9)
  expect correct(incident, :held(1, :bandra))
    == "F3 is on the Down fast track at Bandra, and S1 is on the Down slow track. "
      + "Trains on parallel tracks pass freely."
  expect correct(incident, :held(3, :mahim))
    == "F7 is on the Down fast track at Mahim, and S1 is on the Down slow track. "
      + "It's held there, but only as a knock-on from another train."
  expect correct(incident, :held(4, :bandra))
    == "S2 slopes the other way, so it's on the Up slow track and passes S1 freely."
  expect correct(samples.late_and_crossing(), :held(1, :mahim))
    == "S3 is on the Down slow track at Mahim, and F1 is on the Down fast track. "
      + "Trains on parallel tracks pass freely."
}

test "on four tracks, only the trains on the late one's are said to stay clear of it" {
  expect truth(exercise_of(samples.crossing_to_pass(:bandra, 5)))
    == "Nobody is held. Every train behind S1 on its track stays at least 3 minutes clear of it."
  expect spread(exercise_of(samples.crossing_in_behind(9)))
    == "In all, the delay touches F5 (+9 min) and F7 (+1 min)."
}

test "a missed crossover's correction names the train that crosses, and its new track" {
  expect correct(samples.crossing_in_behind(9), :nobody)
    == "F5 crosses over at Bandra, and is on the Down slow track from there on."
  expect correct(samples.late_and_crossing(), :nobody)
    == "F1 crosses over at Bandra, and is on the Down slow track from there on."
}
