// The stretch of line that every chart shows, and the trains that run on it.

// These are in order, going away from Churchgate. A fast train halts only at the major ones.
pub table Station | title: Str     | is_major: Bool {
  dadar           | "Dadar"        | true
  matunga_road    | "Matunga Road" | false
  mahim           | "Mahim"        | false
  bandra          | "Bandra"       | true
  khar_road       | "Khar Road"    | false
  santacruz       | "Santacruz"    | false
  vile_parle      | "Vile Parle"   | false
  andheri         | "Andheri"      | true
}

// Its name where there's little room.
pub fn Station.short_title(self) -> Text { @title.replace(" Road", "") }

// Down is away from Churchgate, which is also down the chart.
pub table Direction | title: Str {
  down              | "Down"
  up                | "Up"
}

pub fn Direction.opposite(self) -> Direction {
  if self == :down { :up } else { :down }
}

// The stations in the order that a train going this way reaches them.
pub fn Direction.stations(self) -> List<Station> {
  if self == :down { Station.all } else { Station.all.reversed() }
}

// Each direction has a slow line and a fast one. A chart with two tracks shows only the slow.
pub type Line = slow | fast

pub data Track { direction: Direction, line: Line }

pub fn Track.title(self) -> Text { "{@direction.title} {@line.name}" }

// The lines that a train begins and ends on. If they differ, it crosses over at Bandra.
pub table Route | first: Line | last: Line {
  slow          | :slow       | :slow
  fast          | :fast       | :fast
  slow_to_fast  | :slow       | :fast
  fast_to_slow  | :fast       | :slow
}

pub fn Route.along(line: Line) -> Route {
  if line == :slow { :slow } else { :fast }
}

pub fn Route.crosses(self) -> Bool { @first != @last }

pub fn Route.track_at(self, direction: Direction, station: Station) -> Track {
  spec is_short_of_bandra = match direction {
    :down => station is :dadar | :matunga_road | :mahim
    :up => station is :andheri | :vile_parle | :santacruz | :khar_road
  }

  claim result == Track { direction, line: if is_short_of_bandra { @first } else { @last } }

  beyond = Int(station) - Int(Station.bandra)
  has_crossed = if direction == :down { beyond >= 0 } else { beyond <= 0 }
  Track { direction, line: if has_crossed { @last } else { @first } }
}

// The track whose signal a train waits at, if it's held outside this station.
pub fn Route.signal_for(self, direction: Direction, station: Station) -> Track {
  // It's the one that it was on at the station before.
  claim every before: Station {
    if Int(station) - Int(before) == (if direction == :down { 1 } else { -1 }) {
      result == @track_at(direction, before)
    }
  }

  if station == :bandra { Track { direction, line: @first } } else { @track_at(direction, station) }
}

pub table Service | title: Str | letter: Str | section_minutes: Int {
  fast            | "Fast"     | "F"         | 1
  stopping        | "Stopping" | "S"         | 2
}

// A train's visit to a station, in whole minutes from the chart's left edge. One that runs through
// arrives and leaves in the same minute.
pub data Call { station: Station, arrive: Int, leave: Int }

pub data Train { direction: Direction, route: Route, service: Service, calls: List<Call> }

// A train that nothing holds up takes its service's time between stations.
pub spec fn runs_freely(train: Train) -> Bool {
  every stop, call in train.calls {
    call.arrive <= call.leave
      and (stop == 0 or call.arrive == train.calls[stop - 1].leave + train.service.section_minutes)
  }
}

pub spec fn calls_once_at_each(train: Train) -> Bool {
  every later in 0..train.calls.size {
    every earlier in 0..later { train.calls[earlier].station != train.calls[later].station }
  }
}

pub spec fn misses_no_station(train: Train) -> Bool {
  every stop in 1..train.calls.size {
    Int(train.calls[stop].station) - Int(train.calls[stop - 1].station)
      == if train.direction == :down { 1 } else { -1 }
  }
}

// Books a train from `origin` to the end of the line, with a minute for each halt on the way.
pub fn Train.new(
  direction: Direction,
  service: Service,
  start: Int,
  origin: Station? = none,
  route: Route = :slow,
) -> Train {
  claim runs_freely(result) and calls_once_at_each(result) and misses_no_station(result)

  stations = direction.stations()
  ahead = stations[stations.find(origin else stations[0]) else panic("It isn't on the line.")..]
  var calls = List<Call>(), minute = start
  for index, station in ahead {
    halts = 0 < index < ahead.size - 1 and (service == :stopping or station.is_major)
    leave = if halts { minute + 1 } else { minute }
    calls.push(Call { station, arrive: minute, leave })
    minute = leave + service.section_minutes
  }

  Train { direction, route, service, calls }
}

pub fn Train.call_at(self, station: Station) -> Call? {
  @calls.first_where(call => call.station == station)
}

pub fn Train.track_at(self, station: Station) -> Track { @route.track_at(@direction, station) }

pub fn Train.signal_for(self, station: Station) -> Track { @route.signal_for(@direction, station) }

pub fn Train.shares_track(self, other: Train, station: Station) -> Bool {
  @track_at(station) == other.track_at(station)
}

// Whether the two are on parallel tracks at this station.
pub fn Train.is_beside(self, other: Train, station: Station) -> Bool {
  @direction == other.direction and not @shares_track(other, station)
}

pub fn Train.first_call(self) -> Call { @calls[0] }

pub fn Train.last_call(self) -> Call { @calls[@calls.size - 1] }

pub fn Train.starts_from_siding(self) -> Bool { @calls.size < Station.all.size }
