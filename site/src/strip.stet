// A track strip: the line seen from above, with its trains where they are at one moment.
import ./area { Area }
import ./frame { Frame }
import ./nameplates { Nameplate, siding_distance, track_x }
import ./path
import ./railway { Direction, Route, Station, Track }
import ./scene { Scene }

// A wide strip stands alone, and has room for the stations' names.
pub view Strip(shown: Scene, minute: F64, frame: Frame, is_wide: Bool, label: Str) {
  live width = frame.strip_width() * if is_wide { 2.0 } else { 1.0 }
  live plates = nameplates.arrange(shown.sightings(minute), frame, @width)

  <svg viewBox="{-@width / 2.0} 0 {@width} {frame.height()}" role="img" aria-label={label}>
    <Platforms frame={frame} width={@width} plates={@plates}/>
    for track in shown.tracks() key track {
      <Rails shown={shown} frame={frame} track={track}/>
      for station in Station.all {
        <Signal
          frame={frame}
          track={track}
          station={station}
          is_red={shown.is_red(track, station, minute)}
        />
      }
    }
    if shown.has_four_tracks {
      <Crossovers shown={shown} minute={minute} frame={frame}/>
    }
    for hold in shown.holds key hold.train {
      if minute >= hold.minute {
        <circle
          class="ring"
          cx={track_x(shown.movers[hold.train].track_at(hold.station))}
          cy={frame.row(hold.station)}
          r="11"
        />
      }
    }
    for plate in @plates key plate.train.train {
      <Unit plate={plate} is_late={plate.train.train == shown.late}/>
    }
  </svg>
}

view Platforms(frame: Frame, width: F64, plates: [Nameplate]) {
  margin = if frame.has_four_tracks and width == frame.strip_width() { 3.0 } else { 8.0 }

  for station in Station.all {
    y = frame.row(station)
    <line class="level" x1={-width / 2.0} x2={width / 2.0} y1={y} y2={y}/>
    <Platform station={station} x={0.0} y={y} width={10.0}/>
    if frame.has_four_tracks {
      for direction in Direction.all {
        <Platform
          station={station}
          x={signal_x(Track { direction, line: :fast })}
          y={y}
          width={4.0}
        />
      }
    }
    if frame.is_narrow or width > frame.strip_width() {
      <StationName station={station} frame={frame} x={margin - width / 2.0} plates={plates}/>
    }
  }
}

view Platform(station: Station, x: F64, y: F64, width: F64) {
  <rect
    class="platform"
    class.major={station.is_major}
    x={x - width / 2.0}
    y={y - 10.0}
    width={width}
    height="20"
    rx="2"
  />
}

// On a phone, four tracks push the Up trains' plates out among these names, which then give way.
view StationName(station: Station, frame: Frame, x: F64, plates: [Nameplate]) {
  (name, y) = (station.short_title(), frame.row(station) - 7.0)
  centered = Area.of_text(name, 10.5, x, y)
  area = Area { ..centered, x: x + centered.width / 2.0 }
  gives_way = frame.has_four_tracks and plates.any(plate => not area.is_clear_of(plate.areas()))

  <text class="station" class.giving-way={gives_way} x={x} y={y}>{name}</text>
}

// All four are always drawn, and one is lit while a train is cleared over it.
view Crossovers(shown: Scene, minute: F64, frame: Frame) {
  for direction in Direction.all {
    for route in Route.all.filter(it => it.crosses()) {
      <line
        class="crossover"
        class.set={
          shown.crossing(minute) is some(it) and it.side == direction and it.route == route
        }
        x1={track_x(Track { direction, line: route.first })}
        y1={frame.y(path.signal_place(direction, :bandra))}
        x2={track_x(Track { direction, line: route.last })}
        y2={frame.row(:bandra)}
      />
    }
  }
}

view Rails(shown: Scene, frame: Frame, track: Track) {
  (x, heading) = (track_x(track), path.heading(track.direction))

  <line class="sleepers" x1={x} x2={x} y1="0" y2={frame.height()}/>
  <line class="rail" class.double={track.line == :fast} x1={x} x2={x} y1="0" y2={frame.height()}/>
  if track.line == :fast {
    <line class="core" x1={x} x2={x} y1="0" y2={frame.height()}/>
  }
  if shown.oncoming is none
      and shown.movers.any(
        mover => mover.side == track.direction and mover.booked.starts_from_siding()
      ) {
    (side, bandra) = (x + heading * siding_distance, path.place_of(:bandra))
    <polyline
      class="rail"
      points="{side},{frame.y(bandra - heading * 0.3)} {side},{frame.y(bandra + heading * 0.25)} {x},{frame.y(bandra + heading * 0.75)}"
    />
  }
}

// A track's signals are in line with its platforms, inside a slow one and outside a fast one.
fn signal_x(track: Track) -> F64 {
  track_x(track) + path.heading(track.direction) * if track.line == :slow { -10.5 } else { 9.5 }
}

// The lamp is drawn nearer the station than `signal_place`, which is where a held train's middle
// is.
view Signal(frame: Frame, track: Track, station: Station, is_red: Bool) {
  y = frame.y(path.place_of(station) - path.heading(track.direction) * 0.29)

  <circle class="signal" class.red={is_red} cx={signal_x(track)} cy={y} r="2.6"/>
}

view Unit(plate: Nameplate, is_late: Bool) {
  train = plate.train

  <g
    class="unit {train.service.name} {train.state.name}"
    class.late={is_late}
    data-train={train.name}
    transform="translate({plate.body.x.to_fixed(1)} {plate.body.y.to_fixed(1)})"
  >
    if plate.is_adrift() { <line class="leader" x2={plate.x} y2={plate.name_y()}/> }
    <g transform="scale(1 {path.heading(train.direction)})">
      <path class="beam" d="M-3 11 L-7 24 H7 L3 11 Z"/>
      <path class="body" d="M-5.5 -12 H5.5 V7 Q5.5 12 0 12 Q-5.5 12 -5.5 7 Z"/>
      <path class="joints" d="M-5.5 -5 H5.5 M-5.5 2 H5.5 M-3 8 H3"/>
    </g>
    <g text-anchor={plate.anchor.name}>
      <text class="name" x={plate.x} y={plate.name_y()}>{train.name}</text>
      if train.state != :running {
        <text class="state" x={plate.x} y={plate.state_y()}>{train.state.label}</text>
      }
    </g>
  </g>
}
