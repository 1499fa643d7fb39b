// The chart, with the pointing that answers on it.
import ./chart { Chart }
import ./drill
import ./exercise { Exercise }
import ./frame { Frame }
import ./marks
import ./picking { Pick, Spot }
import ./session { Attempt }

const narrow_screen = "(width < 760px)"

var is_narrow = Window.matches_media(narrow_screen)

task follow_screen_width {
  loop {
    await Window.wait_for(["resize"])
    @is_narrow = Window.matches_media(narrow_screen)
  }
}

pub view Board(exercise: Exercise, attempt: Attempt?) {
  live frame = Frame { is_narrow: @is_narrow, span: exercise.span }

  <section class="board" aria-label="The chart">
    <div class="paper">
      <header>
        <h3>
          "{exercise.recipe.crowding.title}, {exercise.incident.timetable.trains.size} trains"
        </h3>
        <Legend exercise={exercise} is_revealed={attempt is not none}/>
      </header>
      if attempt is some(answered) {
        <MarkedChart exercise={exercise} frame={@frame} attempt={answered}/>
      } else {
        <OpenChart exercise={exercise} frame={@frame} key={exercise.recipe}/>
      }
    </div>
  </section>
}

view OpenChart(exercise: Exercise, frame: Frame) {
  var pointed: Pick? = none

  fn pick_at(event: PointerEvent) -> Pick? {
    scale = frame.width() / event.width
    picking.pick(exercise.incident, frame, Spot { x: event.x * scale, y: event.y * scale })
  }

  <Chart
    exercise={exercise}
    frame={frame}
    is_revealed={false}
    class.pointing={@pointed is not none}
    on.pointermove={@pointed = if event.touch { none } else { pick_at(event) }}
    on.pointerleave={@pointed = none}
    on.click={if pick_at(event) is some(pick) { drill.choose_call(pick.train, pick.call.station) }}
  >
    if @pointed is some(pick) {
      <marks.Pointed exercise={exercise} frame={frame} pick={pick}/>
    }
    if drill.drafted_answer is some(answer) {
      <marks.Chosen exercise={exercise} frame={frame} answer={answer} is_marked={false}/>
    }
  </Chart>
}

view MarkedChart(exercise: Exercise, frame: Frame, attempt: Attempt) {
  <Chart exercise={exercise} frame={frame} is_revealed={true}>
    <marks.Truth exercise={exercise} frame={frame}/>
    if attempt.verdict != :right {
      <marks.Chosen exercise={exercise} frame={frame} answer={attempt.answer} is_marked={true}/>
    }
  </Chart>
}

view Legend(exercise: Exercise, is_revealed: Bool) {
  <ul class="legend" aria-label="Key">
    <li class="fast">"Fast"</li>
    <li class="stopping">"Stopping"</li>
    <li class="late">"{exercise.late_name()}, late"</li>
    <li class="booked">"As booked"</li>
    if is_revealed or exercise.shades_gap() { <li class="band">"The gap"</li> }
    if is_revealed { <li class="knocked">"Held up"</li> }
  </ul>
}
