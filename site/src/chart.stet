// The train graph: time runs across, the stations run down, and each train is a line.
import ./exercise { Exercise }
import ./frame { Frame }
import ./incident { Incident }
import ./labels { Label }
import ./path { Path }
import ./railway { Station, Train }
import ./strokes { Stroke }
import ./wording

// `children` are drawn over the lines. Once `is_revealed`, the chart holds back none of its help,
// and fades the trains that go the other way.
pub view Chart(exercise: Exercise, frame: Frame, is_revealed: Bool, children: view()) {
  incident = exercise.incident

  <svg
    class="chart"
    viewBox="0 0 {frame.width()} {frame.height()}"
    role="img"
    aria-label={description(exercise)}
  >
    <Grid exercise={exercise} frame={frame}/>
    if is_revealed or exercise.shades_gap() { <GapBand incident={incident} frame={frame}/> }
    <LateLine
      incident={incident}
      frame={frame}
      is_whole={is_revealed or exercise.draws_late_line()}
    />
    for index, train in incident.timetable.trains key index {
      <g
        class="train {train.service.name}"
        class.late={index == incident.late}
        class.faded={is_revealed and train.direction != incident.booked_train().direction}
        data-train={exercise.name(index)}
      >
        <Stroke kind="booked" way={Path.of(train)} train={train} frame={frame}/>
        <TrainLabel name={labels.name(exercise, frame, index)} train={train} frame={frame}/>
      </g>
    }
    <DelayLabel delay={labels.delay(incident, frame)}/>
    children()
  </svg>
}

view Grid(exercise: Exercise, frame: Frame) {
  <g class="grid">
    for minute in 0..=frame.span {
      x = frame.column(minute)
      <line class.major={minute % 5 == 0} x1={x} x2={x} y1={frame.top()} y2={frame.bottom()}/>
      if minute % (if frame.is_narrow { 10 } else { 5 }) == 0 {
        <text class="time" x={x} y="13">{exercise.clock(minute)}</text>
      }
    }
    for station in Station.all {
      y = frame.row(station)
      <line class="major" x1={frame.left()} x2={frame.right()} y1={y} y2={y}/>
      <text class="station" class.major={station.is_major} x={frame.left() - 8.0} y={y}>
        if frame.is_narrow { {station.short_title()} } else { {station.title} }
      </text>
    }
  </g>
}

view TrainLabel(name: Label, train: Train, frame: Frame) {
  start = train.first_call()

  <circle cx={frame.column(start.arrive)} cy={frame.row(start.station)} r="3"/>
  <text class="name" x={name.area.x} y={name.area.y}>{name.text}</text>
}

// A line that reaches a station inside this band is too close behind the late train.
view GapBand(incident: Incident, frame: Frame) {
  late = incident.late_train()
  edge = Path.of(late).between(late.calls[incident.stop].leave, late.last_call().arrive)
  far_edge = edge.later_by(incident.timetable.gap)

  <polygon
    class="gap-band"
    points={frame.outline(Path { points: edge.points + far_edge.points.reversed() })}
  />
}

// This goes under the other lines, since one of them may run exactly along it.
view LateLine(incident: Incident, frame: Frame, is_whole: Bool) {
  late = incident.late_train()
  stop = incident.booked_stop()
  moves_off = stop.leave + incident.minutes
  line = Path.of(late).between(0, if is_whole { late.last_call().arrive } else { moves_off })
  (from, to, y) = (frame.column(stop.leave), frame.column(moves_off), frame.row(stop.station))
  is_double = late.track_at(stop.station).line == :fast

  <g class="late-line">
    <Stroke way={line} train={late} frame={frame}/>
    <line class="flat" class.double={is_double} x1={from} x2={to} y1={y} y2={y}/>
    if is_double { <line class="core" x1={from} x2={to} y1={y} y2={y}/> }
  </g>
}

view DelayLabel(delay: Label) {
  <text class="delay" x={delay.area.x} y={delay.area.y}>{delay.text}</text>
}

// The booked times in words, so that the chart can be answered without seeing it.
fn description(exercise: Exercise) -> Text {
  var text = "A train graph."
  for index, train in exercise.incident.timetable.trains {
    start = train.first_call()
    text += " {exercise.name(index)}, {train.service.title}, {train.direction.title}, leaves {start.station.title}"
    text += " at {exercise.clock(start.leave)}"
    if exercise.incident.timetable.has_four_tracks() { text += ", {wording.tracks(train)}" }
    text += "."
  }

  text
    + " A fast train takes one minute between stations, and halts for one at Bandra."
    + " A stopping train takes two, and halts for one at each."
}
