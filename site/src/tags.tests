import ./generator { Crowding, Recipe }
import ./samples { all_answers }
import ./verdict

fn expect_clear(exercise: Exercise, frame: Frame, tags: [Tag]) {
  words = labels.all(exercise, frame).map(label => label.area)
  for nth, tag in tags {
    expect tag.plate.is_clear_of(words) and frame.holds(tag.plate)
    expect tag.plate.is_clear_of(tags.map(it => it.ring) + tags[..nth].map(it => it.plate))
  }
}

test "whatever the answer, each tag finds room on the chart, clear of the labels and the other tags" (
  recipe: Recipe,
  is_narrow: Bool,
) {
  exercise = Exercise(recipe)
  (incident, frame) = (exercise.incident, Frame.of(exercise, is_narrow))
  for answer in all_answers(incident) {
    is_right = verdict.judge(incident, answer) == :right
    marking = for_marking(exercise, frame, if is_right { none } else { answer })
    expect_clear(exercise, frame, marking.holds + [marking.said].filter_map(tag => tag))
    :held(train, station) = answer else continue
    call = incident.timetable.trains[train].call_at(station) else panic("It can be answered.")
    expect_clear(exercise, frame, [for_call(exercise, frame, train, call)])
  }
}

test "the labels of how late trains end keep apart, though parallel ones end together" (
  crowding: Crowding,
  seed: Int,
) {
  exercise = Exercise(Recipe { trap: :parallel, crowding, seed })
  (actual, frame) = (running.actual_trains(exercise.incident), Frame.of(exercise, true))
  ends = running.knock_ons(exercise.incident)
    .map(it => labels.lateness(actual[it.train], it.minutes, frame).area)
  for nth, area in ends { expect area.is_clear_of(ends[..nth]) }
}
