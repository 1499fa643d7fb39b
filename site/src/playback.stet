// The clock that the strips and the chart's cursor follow.

// These are minutes of the chart for each second. The clock slows as it nears a stop.
const cruising_speed = 3.0
const arriving_speed = 0.9
const pause_at_stop = 1.5s

pub var minute = 0.0
pub live is_playing = run_through.running

// Plays a stretch that nobody asked for, so whoever wants less motion just gets its end.
pub fn autoplay(from: F64, stops: List<F64>) {
  wants_stillness = Window.matches_media("(prefers-reduced-motion: reduce)")
  if wants_stillness { seek(stops.last() else from) } else { play(from, stops) }
}

// Runs to each stop in turn, and lingers at those before the last.
pub fn play(from: F64, stops: List<F64>) {
  @minute = from
  run_through(stops)
}

pub fn pause() { run_through.stop() }

pub fn seek(to: F64) {
  pause()
  @minute = to
}

action run_through(stops: List<F64>) {
  restart if running

  for index, stop in stops {
    if index > 0 { await sleep(pause_at_stop) }
    await run_to(stop)
  }
}

fn run_to(stop: F64) {
  var last_frame = await Window.next_frame()
  while @minute < stop {
    now = await Window.next_frame()

    // A hidden tab gets no frames, so a long gap counts as a short one.
    seconds = min(now - last_frame, 250.0) / 1000.0
    last_frame = now
    speed = min(cruising_speed, arriving_speed + (stop - @minute) / 2.0)
    @minute = min(@minute + speed * seconds, stop)
  }
}
