// What's drawn over the chart: the answer as it's chosen, and afterward the truth beside it.
import ./exercise { Exercise }
import ./frame { Frame }
import ./incident { Conflict }
import ./path { Path }
import ./picking { Pick }
import ./railway { Call }
import ./running
import ./scene { Scene }
import ./verdict { Answer }

// The call under the pointer, with its whole line lit so that it's plain which train is meant.
pub view Pointed(exercise: Exercise, frame: Frame, pick: Pick) {
  <g class="mark pointed">
    <polyline points={frame.outline(Path.of(exercise.incident.timetable.trains[pick.train]))}/>
    <Pin frame={frame} call={pick.call} text={call_text(exercise, pick.train, pick.call)}/>
  </g>
}

pub view Chosen(exercise: Exercise, frame: Frame, answer: Answer, is_marked: Bool) {
  :held(train, station) = answer else return
  call = exercise.incident.timetable.trains[train].call_at(station) else return

  <g class="mark yours">
    if is_marked {
      is_beside_truth = exercise.incident.first_conflicts().any(first => first.station == station)
      side = clear_side(exercise) * if is_beside_truth { -1.0 } else { 1.0 }
      <Pin frame={frame} call={call} text="You said" dx={-clearance(exercise, frame)} dy={side}/>
    } else {
      <Pin frame={frame} call={call} text={call_text(exercise, train, call)}/>
    }
  </g>
}

pub view Truth(exercise: Exercise, frame: Frame) {
  incident = exercise.incident
  actual = running.actual_trains(incident)

  for touched in running.knock_ons(incident) key touched.train {
    train = actual[touched.train]
    end = train.last_call()
    <g class="knock-on {train.service.name}">
      <polyline points={frame.outline(Path.of(train))}/>
      <text
        x={frame.column(end.arrive) + 9.0}
        y={frame.row(end.station) - 10.0 * path.heading(train.track)}
      >
        "+{touched.minutes}"
      </text>
    </g>
  }
  for first in incident.first_conflicts() key first.train {
    <FirstHold exercise={exercise} frame={frame} conflict={first}/>
  }
}

// The slice of the chart that the strips are showing, with a dot where each train truly is.
pub view Cursor(truth: Scene, frame: Frame, minute: F64) {
  x = frame.x(minute)

  <g class="cursor">
    <line x1={x} x2={x} y1={frame.top() - 4.0} y2={frame.height()}/>
    for train in truth.sightings(minute) {
      if 0.0 <= train.place <= 7.0 and train.siding_offset < 1.0 {
        <circle
          class={train.service.name}
          class.late={train.train == truth.late}
          cx={x}
          cy={frame.y(train.place)}
          r={if frame.is_narrow { 3.0 } else { 4.5 }}
        />
      }
    }
  </g>
}

// Where the late train would be if a flat line were movement.
pub view Imagined(yours: Scene, frame: Frame, exercise: Exercise) {
  late = yours.movers[yours.late].actual
  line = Path.unbroken(late).between(exercise.incident.booked_stop().leave, frame.span)

  <polyline class="imagined" points={frame.outline(line)}/>
}

view FirstHold(exercise: Exercise, frame: Frame, conflict: Conflict) {
  call = Call { station: conflict.station, arrive: conflict.minute, leave: conflict.minute }
  text = "{exercise.name(conflict.train)} held {exercise.clock(conflict.minute)}"

  <g class="mark truth">
    <Pin
      frame={frame}
      call={call}
      text={text}
      dx={-clearance(exercise, frame)}
      dy={clear_side(exercise)}
    />
  </g>
}

// The trains that a delay touches are all to the right of the late line, so once they're drawn, a
// label goes this far to the left, and on the side of its row that the late line has moved away to.
fn clearance(exercise: Exercise, frame: Frame) -> F64 {
  frame.column(exercise.incident.timetable.gap - 1) - frame.left()
}

fn clear_side(exercise: Exercise) -> F64 {
  18.0 * path.heading(exercise.incident.booked_train().track)
}

// A ring round a call, and a label that begins `dx` from it, or on its other side if it wouldn't
// fit.
view Pin(frame: Frame, call: Call, text: Str, dx: F64 = 14.0, dy: F64 = -17.0) {
  (x, y) = (frame.column(call.arrive), frame.row(call.station))
  width = F64(text.char_count()) * 6.6 + 14.0
  (leftward, rightward) = (x - dx.abs() - width, x + dx.abs())
  goes_left = if dx < 0.0 { leftward >= 0.0 } else { rightward + width > frame.width() }
  left = if goes_left { max(leftward, 0.0) } else { rightward }

  <line
    x1={x + if goes_left { -8.0 } else { 8.0 }}
    y1={y}
    x2={if goes_left { left + width } else { left }}
    y2={y + dy}
  />
  <circle cx={x} cy={y} r="8"/>
  <rect x={left} y={y + dy - 10.0} width={width} height="20" rx="5"/>
  <text x={left + width / 2.0} y={y + dy}>{text}</text>
}

fn call_text(exercise: Exercise, train: Size, call: Call) -> Text {
  "{exercise.name(train)} at {call.station.title}, {exercise.clock(call.arrive)}"
}
