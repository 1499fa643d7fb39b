import ./samples { all_answers }

// A slow model that shares no rule with the code. It steps through the minutes with a clock for
// each platform, and stops at the first minute in which a train finds its platform closed.
fn first_holds_by_the_minute(incident: Incident) -> List<Conflict> {
  var opens = Map<(Direction, Station), Int>()
  for minute in 0..=last_minute {
    var held = List<Conflict>()
    for index, train in incident.timetable.trains {
      for stop, call in train.calls {
        extra = if index == incident.late { incident.minutes } else { 0 }
        if call.arrive + (if stop > incident.stop { extra } else { 0 }) != minute { continue }
        if minute < (opens.get((train.direction, call.station)) else 0) {
          held.push(Conflict { train: index, station: call.station, minute })
        }

        leaves = call.leave + (if stop >= incident.stop { extra } else { 0 })
        opens[(train.direction, call.station)] = leaves + incident.timetable.gap
      }
    }

    if not held.is_empty() { return held }
  }

  []
}

// The calls of the first minute in which a train, other than the late one, isn't where it's booked.
fn first_missed_calls(incident: Incident) -> List<Conflict> {
  var missed = List<Conflict>()
  for index, train in running.actual_trains(incident) {
    for stop, call in incident.timetable.trains[index].calls {
      if index != incident.late and train.calls[stop].arrive != call.arrive {
        missed.push(Conflict { train: index, station: call.station, minute: call.arrive })
      }
    }
  }

  missed.filter(call => missed.all(other => call.minute <= other.minute))
}

test "the first conflict agrees with a model, and with how the trains really run" (recipe: Recipe) {
  incident = generate(recipe)
  expect incident.first_conflicts() == first_holds_by_the_minute(incident)
  expect incident.first_conflicts() == first_missed_calls(incident)
}

test "a chart has the promised trains, of both kinds, within the hour" (recipe: Recipe) {
  trains = generate(recipe).timetable.trains
  expect trains.size == recipe.crowding.trains
  expect trains.any(train => train.service == :fast)
    and trains.any(train => train.service == :stopping)
  expect trains.all(train => train.first_call().arrive > 0 and train.last_call().leave < 60)
}

test "every chart has a right answer, and one that shows its misreading" (recipe: Recipe) {
  incident = generate(recipe)
  verdicts = all_answers(incident).map(answer => verdict.judge(incident, answer))
  expect verdicts.count(it => it == :right) == max(1, incident.first_conflicts().size)
  expect verdicts.has(:misread(recipe.trap))
}

test "a delay touches only trains behind the late one, on its track" (recipe: Recipe) {
  incident = generate(recipe)
  for index, train in running.actual_trains(incident) {
    booked = incident.timetable.trains[index]
    if index < incident.late or train.direction != incident.booked_train().direction {
      expect train == booked
    }

    if index == incident.late { expect train == incident.late_train() }
  }
}

test "the charts include ties, delays that hold nobody, and both tracks" {
  incidents =
    List.filled_by(40, seed => generate(Recipe { trap: :opposite, crowding: :crush, seed }))
  expect incidents.any(incident => incident.first_conflicts().size > 1)
  expect incidents.any(incident => incident.first_conflicts().is_empty())
  expect Direction.all.all(
    direction => incidents.any(incident => incident.booked_train().direction == direction)
  )
}

// This once gave parallel lines, and a later train from the siding that touched the late line, so
// that no answer counted as forgetting the gap.
test "a spacing chart with a train from the siding can still show that misreading" {
  incident = generate(Recipe { trap: :spacing, crowding: :evening, seed: 1355 })
  expect all_answers(incident).any(answer => verdict.judge(incident, answer) == :misread(:spacing))
}
