import ./railway { Line, Route }
import ./samples { all_answers }

// A crossing train is on its new track from Bandra on.
fn line_at(train: Train, stop: Size) -> Line {
  has_crossed = train.calls[..=stop].any(call => call.station == :bandra)
  if has_crossed { train.route.last } else { train.route.first }
}

// A slow model that shares no rule with the code. It steps through the minutes with a clock for
// each platform, and stops at the first minute in which a train finds its platform closed.
fn first_holds_by_the_minute(incident: Incident) -> List<Conflict> {
  var opens = Map<(Direction, Line, Station), Int>()
  for minute in 0..=last_minute {
    var held = List<Conflict>()
    for index, train in incident.timetable.trains {
      for stop, call in train.calls {
        extra = if index == incident.late { incident.minutes } else { 0 }
        if call.arrive + (if stop > incident.stop { extra } else { 0 }) != minute { continue }
        platform = (train.direction, line_at(train, stop), call.station)
        if minute < (opens.get(platform) else 0) {
          held.push(Conflict { train: index, station: call.station, minute })
        }

        leaves = call.leave + (if stop >= incident.stop { extra } else { 0 })
        opens[platform] = leaves + incident.timetable.gap
      }
    }

    if not held.is_empty() { return held }
  }

  []
}

// The calls of the first minute in which a train, other than the late one, isn't where it's booked.
fn first_missed_calls(incident: Incident) -> List<Conflict> {
  var missed = List<Conflict>()
  for index, train in running.actual_trains(incident) {
    for stop, call in incident.timetable.trains[index].calls {
      if index != incident.late and train.calls[stop].arrive != call.arrive {
        missed.push(Conflict { train: index, station: call.station, minute: call.arrive })
      }
    }
  }

  missed.filter(call => missed.all(other => call.minute <= other.minute))
}

test "the first conflict agrees with a model, and with how the trains really run" (recipe: Recipe) {
  incident = generate(recipe)
  expect incident.first_conflicts() == first_holds_by_the_minute(incident)
  expect incident.first_conflicts() == first_missed_calls(incident)
}

test "a chart has the promised trains, of both kinds, within the hour" (recipe: Recipe) {
  trains = generate(recipe).timetable.trains
  expect trains.size == recipe.crowding.trains
  expect trains.any(train => train.service == :fast)
    and trains.any(train => train.service == :stopping)
  expect trains.all(train => train.first_call().arrive > 0 and train.last_call().leave < 60)
}

test "every chart has a right answer, and one that shows its misreading" (recipe: Recipe) {
  incident = generate(recipe)
  verdicts = all_answers(incident).map(answer => verdict.judge(incident, answer))
  expect verdicts.count(it => it == :right) == max(1, incident.first_conflicts().size)

  // On a mixed chart, there's a flat line to misread only if somebody is held at the delay.
  is_excused = recipe.series() == :mixed_flat
    and incident.first_conflicts().all(first => first.station != incident.booked_stop().station)
  expect is_excused or verdicts.has(:misread(recipe.trap))
}

test "a delay touches only trains behind the late one, going its way" (recipe: Recipe) {
  incident = generate(recipe)
  for index, train in running.actual_trains(incident) {
    booked = incident.timetable.trains[index]
    if index < incident.late or train.direction != incident.booked_train().direction {
      expect train == booked
    }

    if index == incident.late { expect train == incident.late_train() }
  }
}

test "the charts include ties, delays that hold nobody, and both tracks" {
  incidents =
    List.filled_by(40, seed => generate(Recipe { trap: :opposite, crowding: :crush, seed }))
  expect incidents.any(incident => incident.first_conflicts().size > 1)
  expect incidents.any(incident => incident.first_conflicts().is_empty())
  expect Direction.all.all(
    direction => incidents.any(incident => incident.booked_train().direction == direction)
  )
}

// This once gave parallel lines, and a later train from the siding that touched the late line, so
// that no answer counted as forgetting the gap.
test "a spacing chart with a train from the siding can still show that misreading" {
  incident = generate(Recipe { trap: :spacing, crowding: :evening, seed: 1355 })
  expect all_answers(incident).any(answer => verdict.judge(incident, answer) == :misread(:spacing))
}

// The right answers by README.md's rules, for trains that needn't keep their gap as booked.
fn right_answers(incident: Incident, trains: [Train]) -> List<(Size, Station)> {
  late = trains[incident.late]
  var held = List<Conflict>()
  for index in incident.late + 1..trains.size {
    for stop in incident.stop..8 {
      (train, call) = (trains[index], trains[index].calls[stop])
      if (train.direction, line_at(train, stop)) == (late.direction, line_at(late, stop))
          and call.arrive < late.calls[stop].leave + incident.minutes + incident.timetable.gap {
        held.push(Conflict { train: index, station: call.station, minute: call.arrive })
      }
    }
  }

  held.filter(it => held.all(other => it.minute <= other.minute)).map(it => (it.train, it.station))
}

fn without_crossing(train: Train) -> Train {
  Train { ..train, route: Route.along(train.route.first) }
}

test "whoever misses only the crossover is never blamed for another skill" (
  crowding: Crowding,
  seed: Int,
) {
  incident = generate(Recipe { trap: :parallel, crowding, seed })
  as_read = right_answers(incident, incident.timetable.trains.map(without_crossing))
  answers = as_read.map(((train, station)) => Answer.held(train, station))
  for answer in if answers.is_empty() { [Answer.nobody].list() } else { answers } {
    expect verdict.judge(incident, answer) is :right | :slip(_) | :misread(:parallel)
  }
}

fn next_to_start(incident: Incident) -> Train? {
  late = incident.booked_train()
  incident.timetable.trains
    .filter(
      train => train.direction == late.direction and train.calls[0].leave > late.calls[0].leave
    )
    .min_by(train => train.calls[0].leave)
}

test "at each level of Parallel tracks, who is held has to be worked out" {
  set_time_limit(120s)
  crowding = Crowding.all[each(0..4)]
  var nobody = 0, by_crossing = 0, next = 0
  for seed in 0..400 {
    incident = generate(Recipe { trap: :parallel, crowding, seed })
    trains = incident.timetable.trains
    right = right_answers(incident, trains)
    expect right == incident.first_conflicts().map(first => (first.train, first.station))
    expect not four_tracks.decoys(incident).is_empty()
    if right.is_empty() { nobody += 1 }
    if right != right_answers(incident, trains.map(without_crossing)) { by_crossing += 1 }
    if right.any(((train, _)) => trains[train] == next_to_start(incident)) { next += 1 }
  }

  expect 15 * 400 <= 100 * nobody <= 35 * 400
  expect 3 * by_crossing >= 400
  expect 25 * (400 - nobody) <= 100 * next <= 60 * (400 - nobody)
}

fn slopes(train: Train) -> List<(Station, Int, Station, Int)> {
  List.filled_by(train.calls.size - 1, stop => {
    (from, to) = (train.calls[stop], train.calls[stop + 1])
    (from.station, from.leave, to.station, to.arrive)
  })
}

test "on four tracks no slope hides another, and a right answer is fair and has its point to itself" (
  crowding: Crowding,
  seed: Int,
) {
  incident = generate(Recipe { trap: :parallel, crowding, seed })
  (trains, late) = (incident.timetable.trains, incident.late_train())
  drawn = trains.flat_map(slopes) + slopes(late)[incident.stop..]
  expect Set.of(drawn).size == drawn.size
  for first in incident.first_conflicts() {
    expect late.call_at(first.station) is some(call) and call.arrive <= first.minute
    for index, train in trains {
      call = train.call_at(first.station) else panic("There are no siding trains.")
      expect index == first.train or not (call.arrive <= first.minute <= call.leave)
    }
  }

  for decoy in four_tracks.decoys(incident) {
    expect verdict.judge(incident, :held(decoy.train, decoy.station)) == :misread(:parallel)
  }
}
