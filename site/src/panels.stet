// The strips beside the chart, each with its title and its clock.
import icons { Icon }
import ./attempt { Marked }
import ./exercise { Exercise }
import ./frame { Frame }
import ./playback
import ./replay { Replay }
import ./scene { Scene }
import ./strip { Strip }
import ./wording

pub view Panels(exercise: Exercise, frame: Frame, film: Replay, marked: Marked?) {
  if marked is some(answered) and film.yours is some(yours) {
    <Panel class="yours" title="Your reading" exercise={exercise} frame={frame} shown={yours}>
      {wording.answer_text(exercise, answered.answer)}
    </Panel>
    <Panel class="truth" title="The truth" exercise={exercise} frame={frame} shown={film.truth}>
      {wording.truth_text(exercise)}
    </Panel>
  } else {
    <Panel
      class="so-far"
      title="The line so far"
      exercise={exercise}
      frame={frame}
      shown={film.truth}
      is_wide={true}
    >
      "Answer, and see what happens next."
    </Panel>
  }
}

view Panel(
  title: Str,
  exercise: Exercise,
  frame: Frame,
  shown: Scene,
  is_wide: Bool = false,
  children: view(),
  ...figure,
) {
  live now = shown.clock(playback.minute)
  live has_ended = @now < playback.minute

  <figure ...>
    <header>
      <h3>{title}</h3>
      <span class="clock" class.stopped={@has_ended}>{exercise.clock_at(@now)}</span>
    </header>
    <Strip
      shown={shown}
      minute={@now}
      frame={frame}
      is_wide={is_wide}
      label="{title}, as moving trains"
    />
    <figcaption>
      if @has_ended { <Icon name={icons.pause}/> }
      children()
    </figcaption>
  </figure>
}
