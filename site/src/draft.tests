import ./samples

test "there's no answer until both a train and a station are chosen" {
  incident = samples.tie()
  var draft = Draft {}
  draft.choose_station(:mahim)
  expect draft.answer(incident) is none
  draft.choose_train(2)
  expect draft.answer(incident) == Answer.held(2, :mahim)
}

test "choosing a train from the siding leaves no answer at a station that it never reaches" {
  incident = samples.tie()
  var draft = Draft { train: 2, station: :mahim }
  draft.choose_train(1)
  expect draft.answer(incident) is none
  expect draft.stations(incident) == [:bandra, :khar_road, :santacruz, :vile_parle, :andheri]
}

test "nobody replaces a train, and a train replaces nobody" {
  incident = samples.tie()
  var draft = Draft { train: 2, station: :mahim }
  draft.toggle_nobody()
  expect draft.answer(incident) == Answer.nobody
  draft.choose_train(2)
  expect draft.answer(incident) is none
}

test "the first train is never also one of the others, and nobody means no others" {
  var draft = Draft {}
  draft.toggle_other(1)
  draft.toggle_other(2)
  draft.choose_train(2)
  expect draft.touched_later() == [1]
  draft.toggle_nobody()
  expect draft.others == []
  draft.toggle_other(1)
  expect not draft.is_nobody
}
