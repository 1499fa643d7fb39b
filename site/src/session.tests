import ./generator { Crowding }
import ./samples { right_answer }
import ./saved { first_recipe }

fn newcomer() -> Session { Session.restore(Saved {}) }

fn record_right_answer(edit session: Session) {
  session.record(session.recipe, right_answer(session.recipe))
}

test "a misreading is named on the next chart, which is thinner" {
  var session = newcomer()
  session.record(first_recipe, :held(4, :khar_road))
  session.advance(7)
  expect session.recipe == Recipe { trap: :opposite, crowding: :dawn, seed: 7 }
    and session.is_trap_named
  record_right_answer(edit session)
  session.advance(9)
  expect session.recipe.crowding == :midday and not session.is_trap_named
  expect (session.right_count, session.answer_count) == (1, 2)
}

test "a chart can't be moved on from until it's answered" {
  var session = newcomer()
  session.advance(7)
  expect session == newcomer()
}

test "the logbook keeps the newest fifty, and the totals keep counting" {
  var session = newcomer()
  for seed in 0..60 {
    record_right_answer(edit session)
    session.advance(seed)
  }

  expect session.logbook.map(attempt => attempt.number) == List.filled_by(50, i => Size(60 - i))
  expect session.right_count == 60
}

test "a linked chart takes the desk only at its own skill's level" {
  before =
    Session.restore(Saved { progress: Progress { flat: 0, parallel: 4 }, is_trap_named: true })
  for (trap, level) in [
    (Misreading.flat, Crowding.dawn),
    (:spacing, :midday),
    (:parallel, :crush),
  ] {
    for crowding in Crowding.all {
      chart = Recipe { trap, crowding, seed: 7 }
      var session = copy before
      session.take_up(chart)
      expect if crowding == level {
        session.recipe == chart and not session.is_trap_named
      } else {
        session == before
      }
    }
  }
}

// A slip leaves the chart at the trainee's level, and shows them the truth.
test "a link gives no second try at a chart, on the desk or in the logbook" {
  var session = newcomer()
  session.record(first_recipe, :held(0, :mahim))
  if each(false, true) { session.advance(7) }
  before = copy session
  session.take_up(first_recipe)
  expect session == before and session.progress == Progress {}
}

test "Next chart deals the same Flat lines chart as Practise" {
  var session = Session.restore(Saved { progress: Progress { flat: 0 } })
  record_right_answer(edit session)
  var by_practise = copy session
  session.advance(7)
  by_practise.practise(:flat, 7)
  expect session.recipe == by_practise.recipe and session.recipe.series() == :mixed_flat
}

test "a seed whose chart has been answered deals another" {
  var session = newcomer()
  session.record(first_recipe, :nobody)
  if each(false, true) { session.advance(20) } else { session.practise(:spacing, 20) }
  expect session.recipe == Recipe { ..first_recipe, seed: 21 }
}
