// A track strip: the line seen from above, with its trains where they are at one moment.
import ./frame { Frame }
import ./nameplates { Nameplate, lane_x, siding_offset }
import ./path
import ./railway { Station, Direction }
import ./scene { Scene }

// A wide strip stands alone, and has room for the stations' names.
pub view Strip(shown: Scene, minute: F64, frame: Frame, is_wide: Bool, label: Str) {
  live width = frame.strip_width() * if is_wide { 2.0 } else { 1.0 }
  live lanes: List<Direction> = if shown.oncoming is none {
    Direction.all
  } else {
    [shown.movers[shown.late].lane]
  }

  <svg viewBox="{-@width / 2.0} 0 {@width} {frame.height()}" role="img" aria-label={label}>
    <Platforms frame={frame} width={@width}/>
    for lane in @lanes {
      <Rails shown={shown} frame={frame} lane={lane}/>
      for station in Station.all {
        <Signal
          frame={frame}
          lane={lane}
          station={station}
          is_red={shown.is_red(lane, station, minute)}
        />
      }
    }
    for hold in shown.holds key hold.train {
      if minute >= hold.minute {
        <circle
          class="ring"
          cx={lane_x(shown.movers[hold.train].lane)}
          cy={frame.row(hold.station)}
          r="11"
        />
      }
    }
    for plate in nameplates.arrange(shown.sightings(minute), frame, @width) key plate.train.train {
      <Unit plate={plate} is_late={plate.train.train == shown.late}/>
    }
  </svg>
}

view Platforms(frame: Frame, width: F64) {
  for station in Station.all {
    y = frame.row(station)
    <line class="level" x1={-width / 2.0} x2={width / 2.0} y1={y} y2={y}/>
    <rect
      class="platform"
      class.major={station.is_major}
      x="-5"
      y={y - 10.0}
      width="10"
      height="20"
      rx="2"
    />
    if frame.is_narrow or width > frame.strip_width() {
      <text class="station" x={8.0 - width / 2.0} y={y - 7.0}>
        {station.title.replace(" Road", "")}
      </text>
    }
  }
}

view Rails(shown: Scene, frame: Frame, lane: Direction) {
  (x, heading) = (lane_x(lane), path.heading(lane))

  <line class="sleepers" x1={x} x2={x} y1="0" y2={frame.height()}/>
  <line class="rail" x1={x} x2={x} y1="0" y2={frame.height()}/>
  if shown.oncoming is none
      and shown.movers.any(mover => mover.lane == lane and mover.booked.starts_from_siding()) {
    (side, bandra) = (x + heading * siding_offset, path.place_of(:bandra))
    <polyline
      class="rail"
      points="{side},{frame.y(bandra - heading * 0.3)} {side},{frame.y(bandra + heading * 0.25)} {x},{frame.y(bandra + heading * 0.75)}"
    />
  }
}

view Signal(frame: Frame, lane: Direction, station: Station, is_red: Bool) {
  y = frame.y(path.place_of(station) - path.heading(lane) * 0.29)

  <circle class="signal" class.red={is_red} cx={path.heading(lane) * 4.5} cy={y} r="2.6"/>
}

view Unit(plate: Nameplate, is_late: Bool) {
  train = plate.train

  <g
    class="unit {train.service.name} {train.state.name}"
    class.late={is_late}
    data-train={train.name}
    transform="translate({plate.body.x.to_fixed(1)} {plate.body.y.to_fixed(1)})"
  >
    if plate.is_adrift() { <line class="leader" x2={plate.x} y2={plate.name_y()}/> }
    <g transform="scale(1 {path.heading(train.direction)})">
      <path class="beam" d="M-3 11 L-7 24 H7 L3 11 Z"/>
      <path class="body" d="M-5.5 -12 H5.5 V7 Q5.5 12 0 12 Q-5.5 12 -5.5 7 Z"/>
      <path class="joints" d="M-5.5 -5 H5.5 M-5.5 2 H5.5 M-3 8 H3"/>
    </g>
    <g text-anchor={plate.anchor.name}>
      <text class="name" x={plate.x} y={plate.name_y()}>{train.name}</text>
      if train.state != :running {
        <text class="state" x={plate.x} y={plate.state_y()}>{train.state.label}</text>
      }
    </g>
  </g>
}
