// A timetable, which can't be made to break its own gap.
import ./railway { Train, calls_once_at_each, misses_no_station, runs_freely }

// The least time from one train leaving a station to the next on its track reaching it.
pub type Gap = Int where 3 <= it <= 4

// Trains that are on one track at a station reach it in the order of `trains`.
pub type Timetable { pub readonly gap: Gap, pub readonly trains: List<Train> }
  claim every later in 0..@trains.size {
    every earlier in 0..later { keeps_gap(@trains[earlier], @trains[later], @gap) }
  }
  claim every train in @trains {
    runs_freely(train) and calls_once_at_each(train) and misses_no_station(train)
  }

pub spec fn keeps_gap(ahead: Train, behind: Train, gap: Int) -> Bool {
  every left in ahead.calls {
    every reached in behind.calls {
      if left.station == reached.station and ahead.shares_track(behind, left.station) {
        reached.arrive - left.leave >= gap
      }
    }
  }
}

pub fn Timetable.new(gap: Gap) -> Timetable { Timetable { gap, trains: [] } }

// Books a train behind all that share a track with it. Returns false if it would run too close to
// one.
pub fn Timetable.add(edit self, train: Train) -> Bool {
  proved require runs_freely(train) and calls_once_at_each(train) and misses_no_station(train)
  claim result == every ahead in old @trains { keeps_gap(ahead, train, @gap) }
  claim @gap == old @gap
  claim @trains == if result { old @trains + [train] } else { old @trains }

  if not @has_room_for(train) { return false }
  @trains.push(train)
  true
}

pub fn Timetable.has_room_for(self, train: Train) -> Bool {
  not @trains.any(ahead => is_too_close(ahead, train, @gap))
}

fn is_too_close(ahead: Train, behind: Train, gap: Gap) -> Bool {
  ahead.calls.any(left => {
    ahead.shares_track(behind, left.station)
      and behind.calls.any(call => call.station == left.station and call.arrive < left.leave + gap)
  })
}

pub fn Timetable.has_four_tracks(self) -> Bool { @trains.any(train => train.route != :slow) }

// A train's name, such as "F3".
pub fn Timetable.name(self, index: Int) -> Text {
  "{@trains[index].service.letter}{@number(index)}"
}

// As on the real line, Down trains are odd and Up trains are even. They're numbered in the order
// that they start, but one from the siding goes by its turn.
pub fn Timetable.number(self, index: Int) -> Int {
  train = @trains[index]
  var number = if train.direction == :down { 1 } else { 2 }
  for other_index, other in @trains {
    is_earlier = if train.starts_from_siding() or other.starts_from_siding() {
      other_index < index
    } else {
      other.first_call().leave < train.first_call().leave
    }

    if other.direction == train.direction and is_earlier { number += 2 }
  }

  number
}
