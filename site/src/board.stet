// The chart, with the pointing that answers on it, and the track strips beside it.
import ./attempt { Marked }
import ./chart { Chart }
import ./controls { Controls }
import ./drill
import ./exercise { Exercise }
import ./frame { Frame }
import ./marks
import ./panels { Panels }
import ./picking { Pick, Spot }
import ./playback
import ./replay { Replay }
import ./sharing { CopyLink }

const narrow_screen = "(width < 760px)"

var is_narrow = Window.matches_media(narrow_screen)

task follow_screen_width {
  loop {
    await Window.wait_for(["resize"])
    @is_narrow = Window.matches_media(narrow_screen)
  }
}

// Give it a key that changes with the chart or its answer, so that it starts its replay over.
pub view Board(exercise: Exercise, marked: Marked?) {
  live frame = Frame.of(exercise, @is_narrow)
  live film = Replay(exercise, marked)

  <section
    class="board"
    class.four-tracks={@frame.has_four_tracks}
    class.answered={marked is not none}
    aria-label="The chart and the track"
    on.mount={playback.autoplay(@film.start, @film.stops)}
  >
    <div class="paper">
      <header>
        <h3>
          "{exercise.recipe.crowding.title}, {exercise.incident.timetable.trains.size} trains"
        </h3>
        <CopyLink recipe={exercise.recipe}/>
        <Legend exercise={exercise} marked={marked}/>
      </header>
      if marked is some(answered) {
        <MarkedChart exercise={exercise} frame={@frame} film={@film} marked={answered}/>
      } else {
        <OpenChart exercise={exercise} frame={@frame} film={@film}/>
      }
      <Controls exercise={exercise} frame={@frame} film={@film}/>
    </div>
    <Panels exercise={exercise} frame={@frame} film={@film} marked={marked}/>
  </section>
}

view OpenChart(exercise: Exercise, frame: Frame, film: Replay) {
  var pointed: Pick? = none

  fn pick_at(event: PointerEvent) -> Pick? {
    scale = frame.width() / event.width
    picking.pick(exercise.incident, frame, Spot { x: event.x * scale, y: event.y * scale })
  }

  // Pointing is a shortcut. The form above the chart gives the same answers from a keyboard.
  <div
    role="presentation"
    class.pointing={@pointed is not none}
    on.pointermove={@pointed = if event.touch { none } else { pick_at(event) }}
    on.pointerleave={@pointed = none}
    on.click={if pick_at(event) is some(pick) { drill.choose_call(pick.train, pick.call.station) }}
  >
    <Chart exercise={exercise} frame={frame} is_revealed={false}>
      <marks.Cursor truth={film.truth} frame={frame} minute={playback.minute}/>
      if @pointed is some(pick) {
        <marks.Pointed exercise={exercise} frame={frame} pick={pick}/>
      }
      if drill.drafted_answer is some(answer) {
        <marks.Chosen exercise={exercise} frame={frame} answer={answer}/>
      }
    </Chart>
  </div>
}

view MarkedChart(exercise: Exercise, frame: Frame, film: Replay, marked: Marked) {
  <Chart exercise={exercise} frame={frame} is_revealed={true}>
    <marks.Cursor truth={film.truth} frame={frame} minute={playback.minute}/>
    if marked.verdict == :misread(:flat) and film.yours is some(yours) {
      <marks.Imagined yours={yours} frame={frame} exercise={exercise}/>
    }
    <marks.Truth
      exercise={exercise}
      frame={frame}
      wrong={if marked.verdict == :right { none } else { marked.answer }}
    />
  </Chart>
}

view Legend(exercise: Exercise, marked: Marked?) {
  is_revealed = marked is not none

  <ul class="legend" aria-label="Key">
    <li class="fast">"Fast"</li>
    <li class="stopping">"Stopping"</li>
    if exercise.incident.timetable.has_four_tracks() {
      <li class="slow-track">"Slow track"</li>
      <li class="fast-track">"Fast track"</li>
      <li class="crossing">"Crosses over"</li>
    }
    <li class="late">"{exercise.late_name()}, late"</li>
    <li class="booked">"As booked"</li>
    if is_revealed or exercise.shades_gap() { <li class="band">"The gap"</li> }
    if is_revealed { <li class="knocked">"Held up"</li> }
    if marked?.verdict == :misread(:flat) { <li class="as-read">"As you read it"</li> }
  </ul>
}
