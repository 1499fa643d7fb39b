// The train graph: time runs across, the stations run down, and each train is a line.
import ./exercise { Exercise }
import ./frame { Frame }
import ./incident { Incident }
import ./path { Path }
import ./railway { Station, Train }

// `children` are drawn over the lines. Once `is_revealed`, the chart holds back none of its help,
// and fades the other track.
pub view Chart(exercise: Exercise, frame: Frame, is_revealed: Bool, children: view()) {
  incident = exercise.incident

  <svg
    class="chart"
    viewBox="0 0 {frame.width()} {frame.height()}"
    role="img"
    aria-label={description(exercise)}
  >
    <Grid exercise={exercise} frame={frame}/>
    if is_revealed or exercise.shades_gap() { <GapBand incident={incident} frame={frame}/> }
    <LateLine
      incident={incident}
      frame={frame}
      is_whole={is_revealed or exercise.draws_late_line()}
    />
    for index, train in incident.timetable.trains key index {
      <g
        class="train {train.service.name}"
        class.late={index == incident.late}
        class.faded={is_revealed and train.track != incident.booked_train().track}
        data-train={exercise.name(index)}
      >
        <polyline class="booked" points={frame.outline(Path.of(train))}/>
        <TrainLabel name={exercise.name(index)} train={train} frame={frame}/>
      </g>
    }
    <DelayLabel incident={incident} frame={frame}/>
    children()
  </svg>
}

view Grid(exercise: Exercise, frame: Frame) {
  <g class="grid">
    for minute in 0..=frame.span {
      x = frame.column(minute)
      <line class.major={minute % 5 == 0} x1={x} x2={x} y1={frame.top()} y2={frame.bottom()}/>
      if minute % (if frame.is_narrow { 10 } else { 5 }) == 0 {
        <text class="time" x={x} y="13">{exercise.clock(minute)}</text>
      }
    }
    for station in Station.all {
      y = frame.row(station)
      <line class="major" x1={frame.left()} x2={frame.right()} y1={y} y2={y}/>
      <text class="station" class.major={station.is_major} x={frame.left() - 8.0} y={y}>
        if frame.is_narrow { {station.title.replace(" Road", "")} } else { {station.title} }
      </text>
    }
  </g>
}

// A train is named where its line begins, on the side away from the line.
view TrainLabel(name: Str, train: Train, frame: Frame) {
  start = train.first_call()
  (x, y) = (frame.column(start.arrive), frame.row(start.station))

  <circle cx={x} cy={y} r="3"/>
  <text class="name" x={x} y={y - 15.0 * path.heading(train.track)}>{name}</text>
}

// A line that reaches a station inside this band is too close behind the late train.
view GapBand(incident: Incident, frame: Frame) {
  late = incident.late_train()
  edge = Path.of(late).between(late.calls[incident.stop].leave, late.last_call().arrive)
  far_edge = edge.later_by(incident.timetable.gap)

  <polygon
    class="gap-band"
    points={frame.outline(Path { points: edge.points + far_edge.points.reversed() })}
  />
}

// This goes under the other lines, since one of them may run exactly along it.
view LateLine(incident: Incident, frame: Frame, is_whole: Bool) {
  late = incident.late_train()
  stop = incident.booked_stop()
  moves_off = stop.leave + incident.minutes
  line = Path.of(late).between(0, if is_whole { late.last_call().arrive } else { moves_off })
  (from, to, y) = (frame.column(stop.leave), frame.column(moves_off), frame.row(stop.station))

  <g class="late-line">
    <polyline points={frame.outline(line)}/>
    <line class="flat" x1={from} x2={to} y1={y} y2={y}/>
  </g>
}

view DelayLabel(incident: Incident, frame: Frame) {
  stop = incident.booked_stop()
  x = delay_label_x(incident, frame)
  y = frame.row(stop.station) - 13.0 * path.heading(incident.booked_train().track)

  <text class="delay" x={x} y={y}>"+{incident.minutes} min"</text>
}

// It's over the middle of the flat, unless it has to make way for the name of a train that starts
// from the siding there.
fn delay_label_x(incident: Incident, frame: Frame) -> F64 {
  stop = incident.booked_stop()
  middle = frame.x(F64(stop.leave) + F64(incident.minutes) / 2.0)
  starts = incident.timetable.trains.map(train => train.first_call())
  start = starts.first_where(call => call.station == stop.station) else return middle
  (name, room) = (frame.column(start.arrive), if frame.is_narrow { 30.0 } else { 40.0 })
  if start.arrive > stop.leave { min(middle, name - room) } else { max(middle, name + room) }
}

// The booked times in words, so that the chart can be answered without seeing it.
fn description(exercise: Exercise) -> Text {
  var text = "A train graph."
  for index, train in exercise.incident.timetable.trains {
    start = train.first_call()
    text += " {exercise.name(index)}, {train.service.title}, {train.track.title}, leaves {start.station.title}"
    text += " at {exercise.clock(start.leave)}."
  }

  text
    + " A fast train takes one minute between stations, and halts for one at Bandra."
    + " A stopping train takes two, and halts for one at each."
}
