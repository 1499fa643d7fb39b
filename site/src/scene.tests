import ./generator { Recipe }
import ./railway { Train }
import ./samples { down_fast, down_slow, up_slow }
import ./timetable { Gap, Timetable }

fn seen(scene: Scene, minute: F64) -> List<(Text, F64, State)> {
  scene.sightings(minute).map(train => (train.name, train.place, train.state))
}

test "in truth the late train stands, and those behind it queue" {
  scene = truth(samples.exercise_of(samples.queue_of_stopping(6)))
  expect seen(scene, 9.5) == [("S3", 2.0, :running), ("S5", 0.25, :running)]
  expect seen(scene, 14.0) == [("S3", 2.0, :delayed), ("S5", 1.5, :held), ("S7", 0.0, :running)]
  expect seen(scene, 17.5) == [("S3", 2.75, :running), ("S5", 1.5, :held), ("S7", 1.0, :held)]
}

test "a signal stays red until the held train may pass it" {
  scene = truth(samples.exercise_of(samples.queue_of_stopping(6)))
  expect [8.5, 9.0, 17.9, 18.0, 18.05].map(minute => scene.is_red(down_slow, :mahim, minute))
    == [false, true, true, true, false]
  expect not scene.is_red(up_slow, :mahim, 14.0)
}

test "a train that's held at a platform or in the siding turns no signal red" {
  // S7 is held at Matunga Road until 19, and S5 has passed the signal outside Mahim.
  queue = truth(samples.exercise_of(samples.queue_of_stopping(6)))
  expect seen(queue, 18.5).has(("S7", 1.0, :held)) and not queue.is_red(down_slow, :mahim, 18.5)

  // F3 is held in the siding until 12, and F1 left Bandra at 9.
  tie = truth(samples.exercise_of(samples.tie()))
  expect seen(tie, 11.5).has(("F3", 3.0, :held)) and not tie.is_red(down_slow, :bandra, 11.5)
}

test "a train in the siding is held only once it's due out" {
  scene = truth(samples.exercise_of(samples.tie()))
  expect seen(scene, 7.0).has(("F3", 3.0, :running)) and seen(scene, 8.0).has(("F3", 3.0, :held))
}

fn old_track(mover: Mover) -> Track {
  Track { direction: mover.actual.direction, line: mover.actual.route.first }
}

fn expect_safe_running(exercise: Exercise) {
  scene = truth(exercise)
  for tick in 0..exercise.span * 4 {
    minute = F64(tick) / 4.0
    trains = scene.sightings(minute).filter(train => train.siding_share < 1.0)
    for train in trains {
      expect train.state != :too_close

      // A train is half as wide as parallel tracks are apart.
      expect not trains.any(
        other => other.train < train.train
          and other.track.direction == train.track.direction
          and (other.fast_share - train.fast_share).abs() < 0.5
          and (other.place - train.place).abs() < 0.45
      )
      ahead = train.place + path.heading(train.direction) / 4.0
      if Station.all.first_where(station => path.place_of(station) == ahead) is some(station)
          and train.siding_share == 0.0 {
        // A crossing train goes by the signal of the track that it's leaving.
        is_crossing = 0.0 < train.fast_share < 1.0
        if is_crossing { expect scene.crossing(minute)?.name == train.name }
        track = if is_crossing { old_track(scene.movers[train.train]) } else { train.track }
        expect not scene.is_red(track, station, minute)
      }
    }
  }
}

test "in truth no train is ever too close, runs a red signal or overlaps another" (recipe: Recipe) {
  expect_safe_running(Exercise(recipe))
}

test "nor where one crosses in front of a train that's held for it" {
  expect_safe_running(Exercise(Recipe { trap: :parallel, crowding: :evening, seed: 23 }))
}

test "nor where one crosses over to pass a train at the platform" {
  expect_safe_running(Exercise(Recipe { trap: :parallel, crowding: :crush, seed: 11 }))
}

type Delay = Size where 2 <= it <= 9

// The generator rarely books trains this tightly, so its queues seldom reach the end of the line.
test "nor in a queue of trains that are booked as close as the gap allows" (
  direction: Direction,
  gap: Gap,
  services: [Service; 6],
  minutes: Delay,
) {
  var timetable = Timetable(gap), start = 1
  for service in services {
    while not timetable.add(Train(direction, service, start)) { start += 1 }
  }

  incident = Incident { timetable, late: 0, stop: each(1, 2), minutes }
  expect_safe_running(Exercise { ..samples.exercise_of(incident), span: start + 30 })
}

test "the strip shows a train as held in the minute of the first conflict" (recipe: Recipe) {
  scene = truth(Exercise(recipe))
  for hold in scene.holds {
    expect scene.sightings(hold.minute)
      .any(train => train.train == hold.train and train.state == :held)
  }
}

// Whether the train comes into this station in this minute, having lost time on the way in.
fn comes_from_signal(mover: Mover, station: Station, minute: Int) -> Bool {
  (calls, booked) = (mover.actual.calls, mover.booked)
  stop =
    calls.find_where(call => (call.station, call.arrive) == (station, minute)) else return false
  if stop == 0 {
    return minute > booked.first_call().arrive and not booked.starts_from_siding()
  }

  minute > calls[stop - 1].leave + booked.service.section_minutes
}

// Whether a train stands at this track's signal outside Bandra, having lost time on the way in.
fn stands_outside_bandra(mover: Mover, track: Track, minute: F64) -> Bool {
  (train, run) = (mover.actual, F64(mover.actual.service.section_minutes) / 2.0)
  stop = if train.direction == :down { 3 } else { 4 }
  (from, to) = (F64(train.calls[stop - 1].leave) + run, F64(train.calls[stop].arrive) - run)
  track == old_track(mover) and from < to and from <= minute <= to
}

test "a signal is red from each arrival until a minute before the gap ends, or a held train goes" (
  recipe: Recipe,
) {
  exercise = Exercise(recipe)
  (scene, gap) = (truth(exercise), exercise.incident.timetable.gap)
  for train in running.actual_trains(exercise.incident) {
    for call in train.calls {
      (arrives, clears) = (F64(call.arrive), F64(call.leave + gap - 1))
      holds_one = scene.movers.any(next => {
        next.signal_for(call.station) == train.track_at(call.station)
          and comes_from_signal(next, call.station, call.leave + gap)
      })

      track = train.track_at(call.station)
      for (minute, is_red) in [
        (arrives - 0.25, false),
        (arrives, true),
        (clears - 0.25, true),
        (clears, holds_one),
        (clears + 0.55, false),
      ] {
        // At the crossover, a train may also be waiting for one that uses the other track.
        holds_another = scene.has_four_tracks
          and call.station == :bandra
          and scene.movers.any(mover => stands_outside_bandra(mover, track, minute))
        lets_one_cross = call.station == :bandra
          and scene.crossing(minute) is some(crossing)
          and old_track(crossing) == track
        expect scene.is_red(track, call.station, minute)
          == ((is_red or holds_another) and not lets_one_cross)
      }
    }
  }
}

// S7 is held outside Dadar until 20, and S9 is due at that signal at 19.
test "a queue that reaches back past the first station doesn't put two trains at its signal" {
  scene = truth(Exercise(Recipe { trap: :flat, crowding: :crush, seed: 3285 }))
  at_signal = [19.0, 21.0].map(minute => seen(scene, minute).filter(train => train.1 == -0.5))
  expect at_signal[0] == [("S7", -0.5, :held)] and at_signal[1] == [("S9", -0.5, :held)]
}

fn where_is(scene: Scene, name: Str, minute: F64) -> (Track, F64, State)? {
  train = try scene.sightings(minute).first_where(it => it.name == name)
  (train.track, train.place, train.state)
}

test "a crossing train is held at its old track's signal, and reaches Bandra on its new track" {
  scene = truth(samples.exercise_of(samples.crossing_in_behind(9)))
  expect where_is(scene, "F5", 20.0) == (down_fast, 2.5, State.held)
  expect scene.is_red(down_fast, :bandra, 20.0)
  expect where_is(scene, "F5", 22.0) == (down_slow, 3.0, State.running)
  expect [21.5, 21.75, 22.0].map(minute => scene.sightings(minute)[1].fast_share) == [1.0, 0.5, 0.0]

  // F7 waits behind it at Mahim, and then has a clear signal.
  expect [21.0, 21.75].all(minute => where_is(scene, "F7", minute) == (down_fast, 2.0, State.held))
  expect where_is(scene, "F7", 22.25) == (down_fast, 2.25, State.running)
  expect scene.is_red(down_slow, :bandra, 22.25) and not scene.is_red(down_fast, :bandra, 22.25)
}

test "the crossover is set only as the train comes in over it, and never while it's held" {
  held = truth(samples.exercise_of(samples.crossing_in_behind(9)))
  expect [18.25, 20.0, 21.25, 21.75, 22.0].map(minute => held.crossing(minute) is not none)
    == [false, false, false, true, false]
}

// S1 stands at Bandra from 9 to 15, and F3 runs in beside it from Mahim, between 10 and 11.
test "the old track's signal clears for just as long as the crossover is lit" {
  passing = truth(samples.exercise_of(samples.crossing_to_pass(:bandra, 5)))
  for (minute, is_lit) in [
    (9.99, false), (10.0, true), (10.5, true), (10.99, true), (11.0, false),
  ] {
    expect (passing.crossing(minute)?.name == "F3") == is_lit
    expect passing.is_red(down_slow, :bandra, minute) == not is_lit
  }

  // The signals that F3 has passed stay red behind it.
  expect passing.is_red(down_slow, :mahim, 10.5)
}

test "a train that passes the late one on the next track isn't too close to it" {
  scene = truth(samples.exercise_of(samples.crossing_in_behind(9)))
  expect where_is(scene, "F3", 12.0) == (down_fast, 3.0, State.running)
  expect where_is(scene, "S1", 12.0) == (down_slow, 3.0, State.delayed)
}
