import ./reading
import ./samples { all_answers }
import ./verdict

test "the chart is wide enough for every train's real run, and stays in its hour" (recipe: Recipe) {
  exercise = Exercise(recipe)
  last = running.actual_trains(exercise.incident)
    .flat_map(train => train.calls.map(call => call.leave))
    .max()
  expect last is some(minute) and minute < exercise.span < 60
}

test "it's wide enough for the gap's band, and for a late train that's taken to roll on" (
  recipe: Recipe,
) {
  exercise = Exercise(recipe)
  incident = exercise.incident
  expect incident.late_train().last_call().leave + incident.timetable.gap < exercise.span
  for answer in all_answers(incident) {
    yours = reading.replay(exercise, answer, verdict.judge(incident, answer))
    expect yours.movers[yours.late].actual.last_call().leave < exercise.span
  }
}

test "every train but the late one can be chosen, Down before Up, by a name of its own" (
  recipe: Recipe,
) {
  exercise = Exercise(recipe)
  (trains, listed) = (exercise.incident.timetable.trains, exercise.other_trains())
  expect not listed.has(exercise.incident.late)
  expect Set.of(listed.map(train => exercise.name(train)) + [exercise.late_name()]).size
    == trains.size
  expect listed.size == trains.size - 1
  expect every i in 1..listed.size {
    not (trains[listed[i - 1]].direction == :up and trains[listed[i]].direction == :down)
  }
}

// F7 is booked to end at 27, on the track beside the late train's.
test "the clock adds the delay to every train that's going the late one's way" {
  expect [9, 4].map(minutes => span_for(samples.crossing_in_behind(minutes))) == [40, 35]
}
