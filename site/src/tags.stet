// Where the tags that mark an answer go, so that they cover none of the chart's labels.
import ./area { Area }
import ./exercise { Exercise }
import ./frame { Frame }
import ./labels
import ./path
import ./railway { Call, Station }
import ./running
import ./verdict { Answer }

pub const ring_radius = 8.0
const plate_height = 20.0

// A ring round a call, and the plate that has its words.
pub data Tag { text: Text, ring: Area, plate: Area }

// A tag for each first conflict, and one for a wrong answer that names a train.
pub data Marking { holds: List<Tag>, said: Tag? }

// The tag of a call that's being pointed at, or that has been chosen.
pub fn for_call(exercise: Exercise, frame: Frame, train: Size, call: Call) -> Tag {
  text = "{exercise.name(train)} at {call.station.title}, {exercise.clock(call.arrive)}"
  words = labels.all(exercise, frame).map(label => label.area)
  place(frame, text, ring_at(frame, call.arrive, call.station), 14.0, -17.0, words, [])
}

pub fn for_marking(exercise: Exercise, frame: Frame, wrong: Answer?) -> Marking {
  incident = exercise.incident
  (firsts, actual) = (incident.first_conflicts(), running.actual_trains(incident))
  named = if wrong is some(:held(train, station)) {
    incident.timetable.trains[train].call_at(station)
  } else {
    none
  }

  ends = running.knock_ons(incident).map(it => labels.lateness(actual[it.train], it.minutes, frame))
  words = (labels.all(exercise, frame) + ends).map(label => label.area)
  var marks = firsts.map(first => ring_at(frame, first.minute, first.station))
  if named is some(call) { marks.push(ring_at(frame, call.arrive, call.station)) }

  // The trains that a delay touches are all to the right of the late line, so a plate is best this
  // far to the left, and on the side of its row that the late line has moved away to.
  dx = frame.left() - frame.column(incident.timetable.gap - 1)
  dy = 18.0 * path.heading(incident.booked_train().direction)

  var holds = List<Tag>()
  for first in firsts {
    text = "{exercise.name(first.train)} held {exercise.clock(first.minute)}"
    tag = place(frame, text, ring_at(frame, first.minute, first.station), dx, dy, words, marks)
    marks.push(tag.plate)
    holds.push(tag)
  }

  said = named.map(call => {
    rise = if firsts.any(first => first.station == call.station) { -dy } else { dy }
    place(frame, "You said", ring_at(frame, call.arrive, call.station), dx, rise, words, marks)
  })

  Marking { holds, said }
}

// The ends of the line from the ring to the plate, each as its x and y.
pub fn Tag.leader(self) -> ((F64, F64), (F64, F64)) {
  if @plate.x < @ring.x {
    ((@ring.left(), @ring.y), (@plate.right(), @plate.y))
  } else {
    ((@ring.right(), @ring.y), (@plate.left(), @plate.y))
  }
}

fn Tag.leader_area(self) -> Area {
  ((x1, y1), (x2, y2)) = @leader()
  Area { x: (x1 + x2) / 2.0, y: (y1 + y2) / 2.0, width: (x2 - x1).abs(), height: (y2 - y1).abs() }
}

fn ring_at(frame: Frame, minute: Int, station: Station) -> Area {
  size = 2.0 * ring_radius
  Area { x: frame.column(minute), y: frame.row(station), width: size, height: size }
}

// The plate begins `dx` and `dy` from the ring if it can. If it would cover any of the `words` or
// `marks`, or leave the chart, it goes to another side of the ring, and then farther up or down.
fn place(
  frame: Frame,
  text: Text,
  ring: Area,
  dx: F64,
  dy: F64,
  words: [Area],
  marks: [Area],
) -> Tag {
  width = F64(text.char_count()) * 6.6 + 14.0
  across = dx + dx.sign() * width / 2.0
  for step in 0..50 {
    down = dy + dy.sign() * F64(step) * 4.0
    free = [(across, down), (across, -down), (-across, down), (-across, -down)]
      .map(((x, y)) => Area { x: ring.x + x, y: ring.y + y, width, height: plate_height })
      .filter(plate => frame.holds(plate) and plate.is_clear_of(words) and plate.is_clear_of(marks))
      .map(plate => Tag { text, ring, plate })

    // A leader is thin, so it crosses a label rather than send its plate farther away.
    if free.first_where(tag => tag.leader_area().is_clear_of(words)) is some(tag) { return tag }
    if free.first() is some(tag) { return tag }
  }

  panic("The labels lie along four of the chart's rows at most, which leaves room between.")
}
