// A timetable, which can't be made to break its own gap.
import ./railway { Train, calls_once_at_each, runs_freely }

// The least time from one train leaving a station to the next on its track reaching it.
pub type Gap = Int where 3 <= it <= 4

// Trains on one track run in the order of `trains`, and never overtake each other.
pub type Timetable { pub readonly gap: Gap, pub readonly trains: List<Train> }
  claim every later in 0..@trains.size {
    every earlier in 0..later { keeps_gap(@trains[earlier], @trains[later], @gap) }
  }
  claim every train in @trains { runs_freely(train) and calls_once_at_each(train) }

pub spec fn keeps_gap(ahead: Train, behind: Train, gap: Int) -> Bool {
  ahead.direction != behind.direction or every left in ahead.calls {
    every reached in behind.calls {
      if left.station == reached.station { reached.arrive - left.leave >= gap }
    }
  }
}

pub fn Timetable.new(gap: Gap) -> Timetable { Timetable { gap, trains: [] } }

// Books a train behind all those on its track. Returns false if it would run too close to one.
pub fn Timetable.add(edit self, train: Train) -> Bool {
  proved require runs_freely(train) and calls_once_at_each(train)
  claim result == every ahead in old @trains { keeps_gap(ahead, train, @gap) }
  claim @gap == old @gap
  claim @trains == if result { old @trains + [train] } else { old @trains }

  if not @has_room_for(train) { return false }
  @trains.push(train)
  true
}

pub fn Timetable.has_room_for(self, train: Train) -> Bool {
  not @trains.any(ahead => is_too_close(ahead, train, @gap))
}

fn is_too_close(ahead: Train, behind: Train, gap: Gap) -> Bool {
  ahead.direction == behind.direction and ahead.calls.any(left => {
    behind.calls.any(call => call.station == left.station and call.arrive < left.leave + gap)
  })
}

// A train's name, such as "F3". As on the real line, Down trains are odd and Up trains are even.
pub fn Timetable.name(self, index: Int) -> Text {
  train = @trains[index]
  ahead = @trains[..index].count(other => other.direction == train.direction)
  "{train.service.letter}{2 * ahead + if train.direction == :down { 1 } else { 2 }}"
}
