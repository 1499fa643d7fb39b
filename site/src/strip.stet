// A track strip: the line seen from above, with its trains where they are at one moment.
import ./frame { Frame }
import ./path
import ./railway { Station, Track }
import ./scene { Scene, Sighting }

const lane_offset = 15.0
const siding_offset = 40.0

// A wide strip stands alone, and has room for the stations' names.
pub view Strip(shown: Scene, minute: F64, frame: Frame, is_wide: Bool, label: Str) {
  live width = frame.strip_width() * if is_wide { 2.0 } else { 1.0 }
  live lanes: List<Track> = if shown.oncoming is none {
    Track.all
  } else {
    [shown.movers[shown.late].lane]
  }

  <svg viewBox="{-@width / 2.0} 0 {@width} {frame.height()}" role="img" aria-label={label}>
    <Platforms frame={frame} width={@width}/>
    for lane in @lanes {
      <Rails shown={shown} frame={frame} lane={lane}/>
      for station in Station.all {
        <Signal
          frame={frame}
          lane={lane}
          station={station}
          is_red={shown.is_red(lane, station, minute)}
        />
      }
    }
    for hold in shown.holds key hold.train {
      if minute >= hold.minute {
        <circle
          class="ring"
          cx={lane_x(shown.movers[hold.train].lane)}
          cy={frame.row(hold.station)}
          r="11"
        />
      }
    }
    for train in shown.sightings(minute) {
      <Unit frame={frame} train={train} is_late={train.train == shown.late}/>
    }
  </svg>
}

// Trains keep left, so the Down track is on the right of the screen.
fn lane_x(lane: Track) -> F64 { path.heading(lane) * lane_offset }

view Platforms(frame: Frame, width: F64) {
  for station in Station.all {
    y = frame.row(station)
    <line class="level" x1={-width / 2.0} x2={width / 2.0} y1={y} y2={y}/>
    <rect
      class="platform"
      class.major={station.is_major}
      x="-5"
      y={y - 10.0}
      width="10"
      height="20"
      rx="2"
    />
    if frame.is_narrow or width > frame.strip_width() {
      <text class="station" x={8.0 - width / 2.0} y={y - 7.0}>
        {station.title.replace(" Road", "")}
      </text>
    }
  }
}

view Rails(shown: Scene, frame: Frame, lane: Track) {
  (x, heading) = (lane_x(lane), path.heading(lane))

  <line class="sleepers" x1={x} x2={x} y1="0" y2={frame.height()}/>
  <line class="rail" x1={x} x2={x} y1="0" y2={frame.height()}/>
  if shown.oncoming is none
      and shown.movers.any(mover => mover.lane == lane and mover.booked.starts_from_siding()) {
    (side, bandra) = (x + heading * siding_offset, path.place_of(:bandra))
    <polyline
      class="rail"
      points="{side},{frame.y(bandra - heading * 0.3)} {side},{frame.y(bandra + heading * 0.25)} {x},{frame.y(bandra + heading * 0.75)}"
    />
  }
}

view Signal(frame: Frame, lane: Track, station: Station, is_red: Bool) {
  y = frame.y(path.place_of(station) - path.heading(lane) * 0.29)

  <circle class="signal" class.red={is_red} cx={path.heading(lane) * 4.5} cy={y} r="2.6"/>
}

view Unit(frame: Frame, train: Sighting, is_late: Bool) {
  side = path.heading(train.lane)
  x = lane_x(train.lane) + side * siding_offset * train.siding_offset

  <g
    class="unit {train.service.name} {train.state.name}"
    class.late={is_late}
    data-train={train.name}
    transform="translate({x.to_fixed(1)} {frame.y(train.place).to_fixed(1)})"
  >
    <g transform="scale(1 {path.heading(train.track)})">
      <path class="beam" d="M-3 11 L-7 24 H7 L3 11 Z"/>
      <path class="body" d="M-5.5 -12 H5.5 V7 Q5.5 12 0 12 Q-5.5 12 -5.5 7 Z"/>
      <path class="joints" d="M-5.5 -5 H5.5 M-5.5 2 H5.5 M-3 8 H3"/>
    </g>
    <UnitLabel train={train}/>
  </g>
}

// A label is on the outer side of its train. The siding has no room there, so its label is ahead.
view UnitLabel(train: Sighting) {
  side = path.heading(train.lane)
  is_in_siding = train.siding_offset > 0.5
  (x, y) = if is_in_siding { (0.0, side * 27.0) } else { (side * 12.0, 0.0) }
  anchor: Literal = if is_in_siding { "middle" } else if side < 0.0 { "end" } else { "start" }

  <g text-anchor={anchor}>
    <text class="name" x={x} y={if train.state == :running { y } else { y - 6.0 }}>
      {train.name}
    </text>
    if train.state != :running {
      <text class="state" x={x} y={y + 7.0}>{train.state.label}</text>
    }
  </g>
}
