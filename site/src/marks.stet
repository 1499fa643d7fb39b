// What's drawn over the chart: the answer as it's chosen, and afterward the truth beside it.
import ./exercise { Exercise }
import ./frame { Frame }
import ./incident { Conflict }
import ./path { Path }
import ./picking { Pick }
import ./railway { Call }
import ./running
import ./verdict { Answer }

// The call under the pointer, with its whole line lit so that it's plain which train is meant.
pub view Pointed(exercise: Exercise, frame: Frame, pick: Pick) {
  <g class="mark pointed">
    <polyline points={frame.outline(Path.of(exercise.incident.timetable.trains[pick.train]))}/>
    <Ring frame={frame} call={pick.call}/>
    <Tag
      frame={frame}
      call={pick.call}
      text={call_text(exercise, pick.train, pick.call)}
      is_below={false}
    />
  </g>
}

pub view Chosen(exercise: Exercise, frame: Frame, answer: Answer, is_marked: Bool) {
  :held(train, station) = answer else return
  call = exercise.incident.timetable.trains[train].call_at(station) else return
  text = if is_marked { "You said" } else { call_text(exercise, train, call) }

  <g class="mark yours">
    <Ring frame={frame} call={call}/>
    <Tag frame={frame} call={call} text={text} is_below={is_marked}/>
  </g>
}

pub view Truth(exercise: Exercise, frame: Frame) {
  incident = exercise.incident
  actual = running.actual_trains(incident)

  for touched in running.knock_ons(incident) key touched.train {
    train = actual[touched.train]
    end = train.last_call()
    <g class="knock-on {train.service.name}">
      <polyline points={frame.outline(Path.of(train))}/>
      <text
        x={frame.column(end.arrive)}
        y={frame.row(end.station) + 13.0 * path.heading(train.track)}
      >
        "+{touched.minutes}"
      </text>
    </g>
  }
  for first in incident.first_conflicts() key first.train {
    <FirstHold exercise={exercise} frame={frame} conflict={first}/>
  }
}

view FirstHold(exercise: Exercise, frame: Frame, conflict: Conflict) {
  call = Call { station: conflict.station, arrive: conflict.minute, leave: conflict.minute }

  <g class="mark truth">
    <Ring frame={frame} call={call}/>
    <Tag
      frame={frame}
      call={call}
      text="{exercise.name(conflict.train)} held {exercise.clock(conflict.minute)}"
      is_below={false}
    />
  </g>
}

view Ring(frame: Frame, call: Call) {
  <circle cx={frame.column(call.arrive)} cy={frame.row(call.station)} r="8"/>
}

// A label beside a ring. It goes to the right unless that would take it off the chart.
view Tag(frame: Frame, call: Call, text: Str, is_below: Bool) {
  width = F64(text.char_count()) * 6.6 + 14.0
  ring = frame.column(call.arrive)
  x = if ring + 12.0 + width < frame.width() { ring + 12.0 } else { max(ring - 12.0 - width, 0.0) }
  y = frame.row(call.station) + if is_below { 4.0 } else { -24.0 }

  <rect x={x} y={y} width={width} height="20" rx="5"/>
  <text x={x + width / 2.0} y={y + 10.0}>{text}</text>
}

fn call_text(exercise: Exercise, train: Size, call: Call) -> Text {
  "{exercise.name(train)} at {call.station.title}, {exercise.clock(call.arrive)}"
}
