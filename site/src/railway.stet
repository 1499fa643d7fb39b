// The stretch of line that every chart shows, and the trains that run on it.

// These are in order, going away from Churchgate. A fast train halts only at the major ones.
pub table Station | title: Str     | is_major: Bool {
  dadar           | "Dadar"        | true
  matunga_road    | "Matunga Road" | false
  mahim           | "Mahim"        | false
  bandra          | "Bandra"       | true
  khar_road       | "Khar Road"    | false
  santacruz       | "Santacruz"    | false
  vile_parle      | "Vile Parle"   | false
  andheri         | "Andheri"      | true
}

// Down is away from Churchgate, which is also down the chart.
pub table Direction | title: Str {
  down              | "Down"
  up                | "Up"
}

pub fn Direction.opposite(self) -> Direction {
  if self == :down { :up } else { :down }
}

// The stations in the order that a train going this way reaches them.
pub fn Direction.stations(self) -> List<Station> {
  if self == :down { Station.all } else { Station.all.reversed() }
}

pub table Service | title: Str | letter: Str | section_minutes: Int {
  fast            | "Fast"     | "F"         | 1
  stopping        | "Stopping" | "S"         | 2
}

// A train's visit to a station, in whole minutes from the chart's left edge. One that runs through
// arrives and leaves in the same minute.
pub data Call { station: Station, arrive: Int, leave: Int }

pub data Train { direction: Direction, service: Service, calls: List<Call> }

// A train that nothing holds up takes its service's time between stations.
pub spec fn runs_freely(train: Train) -> Bool {
  every stop, call in train.calls {
    call.arrive <= call.leave
      and (stop == 0 or call.arrive == train.calls[stop - 1].leave + train.service.section_minutes)
  }
}

pub spec fn calls_once_at_each(train: Train) -> Bool {
  every later in 0..train.calls.size {
    every earlier in 0..later { train.calls[earlier].station != train.calls[later].station }
  }
}

// Books a train from `origin` to the end of the line, with a minute for each halt on the way.
pub fn Train.new(
  direction: Direction,
  service: Service,
  start: Int,
  origin: Station? = none,
) -> Train {
  claim runs_freely(result) and calls_once_at_each(result)

  stations = direction.stations()
  route = stations[stations.find(origin else stations[0]) else panic("It isn't on the line.")..]
  var calls = List<Call>(), minute = start
  for index, station in route {
    halts = 0 < index < route.size - 1 and (service == :stopping or station.is_major)
    leave = if halts { minute + 1 } else { minute }
    calls.push(Call { station, arrive: minute, leave })
    minute = leave + service.section_minutes
  }

  Train { direction, service, calls }
}

pub fn Train.call_at(self, station: Station) -> Call? {
  @calls.first_where(call => call.station == station)
}

pub fn Train.first_call(self) -> Call { @calls[0] }

pub fn Train.last_call(self) -> Call { @calls[@calls.size - 1] }

pub fn Train.starts_from_siding(self) -> Bool { @calls.size < Station.all.size }
