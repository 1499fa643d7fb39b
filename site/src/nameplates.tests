import ./exercise { Exercise }
import ./generator { Recipe }
import ./samples { all_answers, replay_of, stops_of }
import ./verdict { Answer }

fn expect_readable(trains: [Sighting], frame: Frame) {
  plates = arrange(trains, frame, frame.strip_width())
  expect plates.map(plate => plate.train) == trains
  for nth, plate in plates {
    others = plates.map(it => it.body) + plates[..nth].flat_map(it => it.areas())
    expect not plate.has_slid_off(frame)
    for area in plate.areas() {
      expect area.is_clear_of(others)
      expect max(-area.left(), area.right()) < frame.strip_width() / 2.0 + 0.01
      if frame.has_four_tracks { expect 0.0 <= area.top() and area.bottom() <= frame.height() }
    }
  }
}

test "whatever the answer, each plate is on the strip and clear of the rest at every stop" (
  recipe: Recipe,
  is_narrow: Bool,
) {
  exercise = Exercise(recipe)
  frame = Frame.of(exercise, is_narrow)
  unanswered: List<Answer?> = [none]
  for given in unanswered + all_answers(exercise.incident).map(answer => some(answer)) {
    film = replay_of(exercise, given)
    for shown in [film.truth, film.yours else film.truth] {
      for stop in stops_of(film) { expect_readable(shown.sightings(shown.clock(stop)), frame) }
    }
  }
}

test "a plate that has room stays beside its train, and a queue's are spread from its middle" {
  queue = scene.truth(samples.exercise_of(samples.queue_of_stopping(9)))
  phone = Frame { is_narrow: true, span: 40 }
  expect arrange(queue.sightings(9.5), phone, 200.0).map(it => it.slid) == [0.0, 0.0]

  // S3 stands at Mahim and S5 at its signal, and then S7 at Matunga Road. On a phone they're 22
  // apart, and a plate needs 28.
  expect arrange(queue.sightings(14.0), phone, 200.0).map(it => it.slid) == [3.0, -3.0, 0.0]
  expect arrange(queue.sightings(17.5), phone, 200.0).map(it => it.slid) == [6.0, 0.0, -6.0]
}

test "on four tracks the plates are outside them all, and a line leads across to a slow train" {
  exercise = samples.exercise_of(samples.crossing_in_behind(9))
  (trains, frame) = (scene.truth(exercise).sightings(12.0), Frame.of(exercise, each(false, true)))
  expect_readable(trains, frame)
  plates = arrange(trains, frame, frame.strip_width())
  expect plates.map(it => (it.train.name, it.body.x, it.body.x + it.x, it.is_adrift()))
    == [("S1", 15.0, 51.0, true), ("F3", 37.0, 51.0, false), ("S2", -15.0, -51.0, true)]
}
