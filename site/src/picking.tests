import ./exercise { Exercise }
import ./generator { Recipe }
import ./railway { Station }
import ./samples

fn pick_at(minute: F64, place: F64) -> (Size, Station)? {
  frame = Frame { is_narrow: false, span: 40 }
  found =
    try pick(samples.fast_behind_stopping(5), frame, Spot { x: frame.x(minute), y: frame.y(place) })
  (found.train, found.call.station)
}

test "pointing near a line picks its nearest station" {
  expect pick_at(22.3, 5.1) == (1, :santacruz)
  expect pick_at(22.6, 5.6) == (1, :vile_parle)
  expect pick_at(7.5, 5.0) == (2, :santacruz)
}

test "where two lines cross, each side of the crossing picks its own" {
  expect pick_at(17.2, 1.2) == (1, :matunga_road)
  expect pick_at(18.6, 1.2) == (2, :matunga_road)
}

test "the late train and empty paper pick nothing" {
  expect pick_at(2.5, 1.0) is none
  expect pick_at(35.0, 3.0) is none
}

test "a click within a few pixels of a first conflict picks it" (recipe: Recipe) {
  exercise = Exercise(recipe)
  frame = Frame.of(exercise, false)
  for first in exercise.incident.first_conflicts() {
    for (dx, dy) in [(0.0, 0.0), (3.0, 3.0), (3.0, -3.0), (-3.0, 3.0), (-3.0, -3.0)] {
      spot = Spot { x: frame.column(first.minute) + dx, y: frame.row(first.station) + dy }
      found = pick(exercise.incident, frame, spot)
      expect found?.train == first.train and found?.call.station == first.station
    }
  }
}
