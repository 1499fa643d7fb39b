// The buttons and the slider under the chart, which lines up with its minutes.
import icons { Icon }
import ./exercise { Exercise }
import ./frame { Frame }
import ./playback
import ./replay { Replay }

pub view Controls(exercise: Exercise, frame: Frame, film: Replay) {
  fn play() {
    from = if playback.minute < film.limit { playback.minute } else { film.start }
    playback.play(from, film.stops_after(from))
  }

  <div class="controls">
    <div class="buttons" style.width="{percent(frame, frame.left())}%">
      <button
        type="button"
        class="ghost icon rewind"
        aria-label="Replay from the start"
        on.click={playback.play(film.start, film.stops)}
      >
        <Icon name={icons.rotate_ccw}/>
      </button>
      <button
        type="button"
        class="ghost icon"
        aria-label={if playback.is_playing { "Pause" } else { "Play" }}
        on.click={if playback.is_playing { playback.pause() } else { play() }}
      >
        <Icon name={if playback.is_playing { icons.pause } else { icons.play }}/>
      </button>
    </div>
    <div class="slider" style.width="{percent(frame, frame.x(film.limit) - frame.left())}%">
      <input
        type="range"
        aria-label="Time"
        aria-valuetext={exercise.clock_at(playback.minute)}
        min="0"
        max={film.limit}
        step="0.25"
        value={playback.minute}
        on.input={playback.seek(value)}
      />
    </div>
  </div>
}

fn percent(frame: Frame, width: F64) -> F64 { 100.0 * width / frame.width() }
