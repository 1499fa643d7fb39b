test "a misreading is named on the next chart, which is thinner" {
  var session = Session {}
  session.record(first_recipe, :nobody, :misread(:flat))
  session.advance(7)
  expect session.recipe == Recipe { trap: :flat, crowding: :dawn, seed: 7 }
    and session.is_trap_named
  session.record(session.recipe, :nobody, :right)
  session.advance(9)
  expect session.recipe.crowding == :midday and not session.is_trap_named
  expect (session.right, session.answered) == (1, 2)
}

test "a chart can't be moved on from until it's answered" {
  var session = Session {}
  session.advance(7)
  expect session == Session {}
}

test "the logbook keeps the newest fifty, and the totals keep counting" {
  var session = Session {}
  for seed in 0..60 {
    session.record(session.recipe, :nobody, :right)
    session.advance(seed)
  }

  expect session.logbook.map(attempt => attempt.number) == List.filled_by(50, i => Size(60 - i))
  expect session.right == 60
}
