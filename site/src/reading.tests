import ./generator { Crowding, Recipe }
import ./samples
import ./scene { State }

fn replay_of(incident: Incident, answer: Answer) -> Scene {
  replay(samples.exercise_of(incident), answer, verdict.judge(incident, answer))
}

fn seen(imagined: Scene, minute: F64) -> List<(Text, F64, State)> {
  imagined.sightings(imagined.clock(minute)).map(train => (train.name, train.place, train.state))
}

test "a right answer replays as the truth" {
  incident = samples.queue_of_stopping(6)
  expect replay_of(incident, :held(2, :mahim)) == scene.truth(samples.exercise_of(incident))
}

test "with its flat line read as movement, the late train rolls on to the named station" {
  imagined = replay_of(samples.queue_of_stopping(6), :held(2, :khar_road))
  expect seen(imagined, 14.0)[..2] == [("S3", 3.0, :running), ("S5", 2.0, :running)]
  expect imagined.movers[1].actual.call_at(:khar_road)?.leave == 18
  expect imagined.ends == 20.0 and seen(imagined, 30.0)[1] == ("S5", 3.5, :held)
}

test "with the flat read as movement and nobody held, the late train gets clean away" {
  imagined = replay_of(samples.queue_of_stopping(6), :nobody)
  expect imagined.ends is none
    and seen(imagined, 15.0)[..2] == [("S3", 4.0, :running), ("S5", 2.0, :running)]
}

test "with the spacing forgotten, the follower runs too close before it's stopped" {
  imagined = replay_of(samples.fast_behind_stopping(5), :held(1, :andheri))
  expect seen(imagined, 21.0).has(("F3", 4.0, :running))
  expect seen(imagined, 22.0).has(("F3", 5.0, :too_close))
  expect seen(imagined, 40.0).has(("F3", 6.5, :held))
    and imagined.is_red(samples.down_slow, :andheri, 24.0)
}

test "with the tracks confused, two trains meet head on, on one track" {
  imagined = replay_of(samples.fast_behind_stopping(5), :held(2, :bandra))
  trains = imagined.sightings(imagined.clock(40.0))
  expect trains.map(train => (train.name, train.track.direction, train.state))
    == [("S1", :down, :running), ("S2", :down, :head_on)]
  expect 2.5 < trains[0].place < trains[1].place < 3.5
}

test "an opposite train that's named far from the crossing is stopped on its own track" {
  imagined = replay_of(samples.fast_behind_stopping(5), :held(2, :andheri))
  expect imagined.oncoming is none and seen(imagined, 40.0).has(("S2", 7.5, :held))
}

test "every answer can be replayed, and ends with its train stopped" (recipe: Recipe) {
  exercise = Exercise(recipe)
  for train in exercise.other_trains() {
    for call in exercise.incident.timetable.trains[train].calls {
      answer = Answer.held(train, call.station)
      imagined = replay(exercise, answer, verdict.judge(exercise.incident, answer))
      points = imagined.movers[imagined.late].path.points
      expect every i in 1..points.size { points[i - 1].minute <= points[i].minute }
      ends = imagined.ends else continue
      expect imagined.sightings(ends).any(it => it.train == train and it.state is :held | :head_on)
    }
  }
}

test "a train that rolls on is first caught inside the chart's gap at the named station" (
  recipe: Recipe,
) {
  exercise = Exercise(Recipe { ..recipe, trap: :flat })
  incident = exercise.incident
  for train in exercise.other_trains() {
    for call in incident.timetable.trains[train].calls {
      answer = Answer.held(train, call.station)
      if verdict.judge(incident, answer) != :misread(:flat) { continue }
      rolling = replay(exercise, answer, :misread(:flat)).movers[incident.late].actual
      caught = incident.timetable.trains[train].calls.first_where(behind => {
        rolling.call_at(behind.station) is some(ahead)
          and behind.arrive - ahead.leave < incident.timetable.gap
      })

      expect caught == call
      expect rolling.call_at(call.station)?.leave == call.arrive - (incident.timetable.gap - 1)
    }
  }
}

// How far in front of the late train the other is when they're stopped head on, if they are.
fn room_when_head_on(exercise: Exercise, train: Size, station: Station) -> F64? {
  imagined = replay(exercise, :held(train, station), :misread(:opposite))
  trains = imagined.sightings(imagined.clock(F64(exercise.span)))
  other = try trains.first_where(it => it.train == train and it.state == :head_on)
  late = trains.first_where(it => it.train == imagined.late) else panic("It meets nothing.")
  expect (late.track, late.siding_share) == (other.track, other.siding_share)
  (other.place - late.place) * path.heading(late.direction)
}

test "trains meet nose to nose at the end of the line, and where one comes from the siding" {
  (recipe, name, station) = each(
    // S4 sets out from Andheri in the minute that the late train gets there.
    (Recipe { trap: :flat, crowding: :midday, seed: 9 }, "S4", Station.andheri),
    // F5 passes the late train as it's pulling out of the siding.
    (Recipe { trap: :flat, crowding: :evening, seed: 1 }, "F5", Station.mahim),
    // S1 is at Bandra in the minute that the late train is due out there.
    (Recipe { trap: :flat, crowding: :evening, seed: 53 }, "S1", Station.bandra),
  )
  exercise = Exercise(recipe)
  train = exercise.other_trains().first_where(it => exercise.name(it) == name)
    else panic("No such train.")
  expect room_when_head_on(exercise, train, station) is some(room) and 0.39 < room <= 0.5
}

// Whether the two lines share this station in some minute, or cross on the way to it or from it.
fn cross_beside(late: Train, other: Train, station: Station) -> Bool {
  any stop, call in late.calls {
    theirs = other.call_at(call.station) else panic("Only the late track has a siding train.")
    (call.station == station and max(call.arrive, theirs.arrive) <= min(call.leave, theirs.leave))
      or (late.calls.get(stop + 1) is some(next)
        and (call.station == station or next.station == station)
        and call.leave < theirs.arrive
        and other.call_at(next.station) is some(before)
        and before.leave < next.arrive)
  }
}

test "trains that cross beside the named station meet head on, and always nose to nose" (
  recipe: Recipe,
) {
  exercise = Exercise(recipe)
  late = exercise.incident.late_train()
  for train, other in exercise.incident.timetable.trains {
    if other.direction == late.direction { continue }
    for station in Station.all {
      match room_when_head_on(exercise, train, station) {
        some(room) => expect 0.39 < room <= 0.5
        none => expect not cross_beside(late, other, station)
      }
    }
  }
}

test "on four tracks, a head-on meeting clears only the late train's" {
  imagined = replay_of(samples.crossing_in_behind(9), :held(4, :bandra))
  trains = imagined.sightings(imagined.clock(40.0))
  expect imagined.tracks().size == 4
  expect trains.map(train => (train.name, train.track, train.state)) == [
    ("S1", samples.down_slow, :delayed),
    ("F3", samples.down_fast, :running),
    ("S2", samples.down_slow, :head_on),
  ]
}

test "with parallel tracks confused, the named train is held on the late one's" {
  imagined = replay_of(samples.crossing_in_behind(9), :held(1, :bandra))
  expect imagined.ends == 12.0 and imagined.is_red(samples.down_slow, :bandra, 12.0)
  expect imagined.sightings(12.0)[..2].map(it => (it.name, it.track, it.place, it.state))
    == [("S1", samples.down_slow, 3.0, :delayed), ("F3", samples.down_slow, 2.5, :held)]
}

test "that's the track that the late train is on at the named station" (
  crowding: Crowding,
  seed: Int,
) {
  exercise = Exercise(Recipe { trap: :parallel, crowding, seed })
  for answer in samples.all_answers(exercise.incident) {
    :held(train, station) = answer else continue
    if verdict.judge(exercise.incident, answer) != :misread(:parallel) { continue }
    imagined = replay(exercise, answer, :misread(:parallel))
    named = imagined.sightings(imagined.clock(60.0)).first_where(it => it.train == train)
    expect named?.track == exercise.incident.booked_train().track_at(station)
      and named?.state == :held
  }
}
