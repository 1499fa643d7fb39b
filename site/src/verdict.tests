import ./samples

test "only the first conflict is right" {
  incident = samples.fast_behind_stopping(5)
  right = Station.all.filter(station => judge(incident, :held(1, station)) == :right)
  expect right == [:santacruz]
}

test "either side of a tie is right" {
  expect judge(samples.tie(), :held(1, :bandra)) == :right
  expect judge(samples.tie(), :held(2, :mahim)) == :right
  expect judge(samples.tie(), :held(2, :bandra)) != :right
}

test "nobody is right only when the delay is absorbed" {
  expect judge(samples.fast_behind_stopping(1), :nobody) == :right
  expect judge(samples.fast_behind_stopping(2), :nobody) != :right
}

test "a train on the other track is that misreading, wherever it is" {
  for station in Station.all {
    expect judge(samples.fast_behind_stopping(5), :held(2, station)) == :misread(:opposite)
  }
}

test "letting a standing train get away is reading its flat line as movement" {
  incident = samples.queue_of_stopping(6)
  expect judge(incident, :nobody) == :misread(:flat)
  expect judge(incident, :held(2, :khar_road)) == :misread(:flat)
  expect judge(incident, :held(2, :matunga_road)) == :slip(:had_room)
}

test "a train that's due in the minute that the late one leaves still meets it standing" {
  expect judge(samples.queue_of_stopping(4), :nobody) == :misread(:flat)
  expect judge(samples.queue_of_stopping(3), :nobody) == :misread(:spacing)
}

test "waiting for the lines to meet is forgetting the spacing" {
  expect judge(samples.fast_behind_stopping(5), :held(1, :vile_parle)) == :misread(:spacing)
  expect judge(samples.fast_behind_stopping(5), :held(1, :andheri)) == :misread(:spacing)
  expect judge(samples.fast_behind_stopping(2), :nobody) == :misread(:spacing)
}

test "other wrong answers aren't blamed on a misreading" {
  expect judge(samples.fast_behind_stopping(5), :nobody) == :slip(:overlooked)
  expect judge(samples.fast_behind_stopping(5), :held(1, :khar_road)) == :slip(:had_room)
  expect judge(samples.queue_of_stopping(6), :held(0, :bandra)) == :slip(:train_ahead)
  expect judge(samples.queue_of_stopping(3), :held(2, :bandra)) == :slip(:not_first)
  expect judge(samples.queue_of_stopping(9), :held(3, :mahim)) == :slip(:not_first)
}

test "an answer has to name a call of another train" {
  expect can_answer(samples.tie(), :held(1, :bandra)) and can_answer(samples.tie(), :nobody)
  expect not can_answer(samples.tie(), :held(0, :bandra))
  expect not can_answer(samples.tie(), :held(1, :mahim))
  expect not can_answer(samples.tie(), :held(3, :bandra))
}

test "a train on the parallel track is that misreading, unless it really loses time there" {
  incident = samples.crossing_in_behind(9)
  expect judge(incident, :held(2, :bandra)) == :right
  expect judge(incident, :held(1, :bandra)) == :misread(:parallel)
  expect judge(incident, :held(2, :mahim)) == :misread(:parallel)
  expect judge(incident, :held(3, :bandra)) == :misread(:parallel)
  expect judge(incident, :held(3, :mahim)) == :slip(:had_room)
  expect judge(samples.crossing_in_behind(4), :held(3, :mahim)) == :misread(:parallel)
}

test "the other misreadings are recognized on four tracks too" {
  incident = samples.crossing_in_behind(9)
  expect judge(incident, :held(2, :khar_road)) == :misread(:flat)
  expect judge(samples.crossing_to_pass(:mahim, 5), :nobody) == :misread(:flat)
  expect judge(incident, :held(4, :bandra)) == :misread(:opposite)
  expect judge(samples.crossing_in_behind(4), :held(2, :vile_parle)) == :misread(:spacing)
}

test "once a train has crossed away, naming it is the parallel track and not the flat line" {
  expect judge(samples.crossing_to_pass(:bandra, 5), :nobody) == :right
  expect judge(samples.crossing_to_pass(:bandra, 5), :held(1, :bandra)) == :misread(:parallel)
  expect judge(samples.crossing_to_pass(:mahim, 3), :held(1, :mahim)) == :right
  expect judge(samples.crossing_to_pass(:mahim, 3), :held(1, :khar_road)) == :misread(:parallel)
}

test "when the late train crosses, each of the others is parallel on one side of Bandra" {
  answers = [Answer.held(2, :mahim), :held(1, :bandra), :held(1, :mahim), :held(2, :bandra)]
  expect answers.map(answer => judge(samples.late_and_crossing(), answer))
    == [:right, :right, :misread(:parallel), :misread(:parallel)]
}

test "saying nobody is a slip if the held train set out on the other track, even in a tie" {
  incidents = [
    samples.crossing_in_behind(9), samples.crossing_in_behind(7), samples.late_and_crossing(),
  ]
  for incident in incidents { expect judge(incident, :nobody) == :slip(:overlooked) }
}
