// What's drawn over the chart: the answer as it's chosen, and afterward the truth beside it.
import ./exercise { Exercise }
import ./frame { Frame }
import ./labels
import ./path { Path }
import ./picking { Pick }
import ./running
import ./scene { Scene }
import ./strokes { Stroke }
import ./tags { Tag }
import ./verdict { Answer }

// The call under the pointer, with its whole line lit so that it's plain which train is meant.
pub view Pointed(exercise: Exercise, frame: Frame, pick: Pick) {
  <g class="mark pointed">
    <polyline points={frame.outline(Path.of(exercise.incident.timetable.trains[pick.train]))}/>
    <Pin tag={tags.for_call(exercise, frame, pick.train, pick.call)}/>
  </g>
}

pub view Chosen(exercise: Exercise, frame: Frame, answer: Answer) {
  :held(train, station) = answer else return
  call = exercise.incident.timetable.trains[train].call_at(station) else return

  <g class="mark yours"><Pin tag={tags.for_call(exercise, frame, train, call)}/></g>
}

// `wrong` is the trainee's answer, unless that was right.
pub view Truth(exercise: Exercise, frame: Frame, wrong: Answer?) {
  incident = exercise.incident
  actual = running.actual_trains(incident)
  marking = tags.for_marking(exercise, frame, wrong)

  for touched in running.knock_ons(incident) key touched.train {
    train = actual[touched.train]
    lateness = labels.lateness(train, touched.minutes, frame)
    <g class="knock-on {train.service.name}">
      <Stroke way={Path.of(train)} train={train} frame={frame}/>
      <text x={lateness.area.x} y={lateness.area.y}>{lateness.text}</text>
    </g>
  }
  for tag in marking.holds key tag.text {
    <g class="mark truth"><Pin tag={tag}/></g>
  }
  if marking.said is some(tag) { <g class="mark yours"><Pin tag={tag}/></g> }
}

// The slice of the chart that the strips are showing, with a dot where each train truly is.
pub view Cursor(truth: Scene, frame: Frame, minute: F64) {
  x = frame.x(minute)

  <g class="cursor">
    <line x1={x} x2={x} y1={frame.top() - 4.0} y2={frame.height()}/>
    for train in truth.sightings(minute) {
      if 0.0 <= train.place <= 7.0 and train.siding_share < 1.0 {
        <circle
          class={train.service.name}
          class.late={train.train == truth.late}
          cx={x}
          cy={frame.y(train.place)}
          r={if frame.is_narrow { 3.0 } else { 4.5 }}
        />
      }
    }
  </g>
}

// Where the late train would be if a flat line were movement.
pub view Imagined(yours: Scene, frame: Frame, exercise: Exercise) {
  late = yours.movers[yours.late].actual
  line = Path.unbroken(late).between(exercise.incident.booked_stop().leave, frame.span)

  <g class="rolling"><Stroke kind="imagined" way={line} train={late} frame={frame}/></g>
}

view Pin(tag: Tag) {
  ((x1, y1), (x2, y2)) = tag.leader()
  plate = tag.plate

  <line x1={x1} y1={y1} x2={x2} y2={y2}/>
  <circle cx={tag.ring.x} cy={tag.ring.y} r={tags.ring_radius}/>
  <rect x={plate.left()} y={plate.top()} width={plate.width} height={plate.height} rx="5"/>
  <text x={plate.x} y={plate.y}>{tag.text}</text>
}
