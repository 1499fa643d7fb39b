// The question about the chart on the desk, and the controls that answer it.
import icons { Icon }
import ./drill
import ./exercise { Exercise }
import ./railway { Station }
import ./wording

pub view Question(exercise: Exercise, is_trap_named: Bool) {
  incident = exercise.incident
  stop = incident.booked_stop()
  gap = incident.timetable.gap

  <section class="desk" aria-labelledby="prompt">
    <div class="words">
      if is_trap_named {
        <p class="practising">"Practising: {exercise.recipe.trap.title}"</p>
      }
      <h2 id="prompt" tabindex="-1">
        "Where does {exercise.late_name()} first hold up another train?"
      </h2>
      <p class="situation">
        "{exercise.late_name()} is kept at {stop.station.title} for {incident.minutes} extra minutes, "
        "until {exercise.clock(stop.leave + incident.minutes)}. "
        if incident.timetable.has_four_tracks() {
          late = incident.booked_train()
          "It's {wording.tracks(late)}"
          if late.route.crosses() { ". " } else { ", and doesn't cross over. " }
        }
        <strong>"The gap is {gap} minutes:"</strong>
        " no train may reach a station sooner than that after the one ahead on its track has left."
        if not exercise.draws_late_line() { " On this chart, you carry its line on yourself." }
      </p>
    </div>
    <AnswerForm exercise={exercise}/>
  </section>
}

view AnswerForm(exercise: Exercise) {
  <form on.submit={drill.submit()}>
    <p class="hint">"Click a line where it reaches a station, or choose here."</p>
    <div class="choices">
      <TrainField exercise={exercise}/>
      <StationField exercise={exercise}/>
      <button type="button" aria-pressed={drill.draft.is_nobody} on.click={drill.toggle_nobody()}>
        "Nobody is held"
      </button>
      <button class="primary" disabled={drill.drafted_answer is none}>
        <Icon name={icons.play}/>"Run the trains"
      </button>
    </div>
    if exercise.asks_for_others() { <OthersField exercise={exercise}/> }
  </form>
}

view OthersField(exercise: Exercise) {
  <div class="others" role="group" aria-labelledby="others">
    <span id="others" class="hint">"Who else will it touch?"</span>
    for index in exercise.other_trains() {
      <button
        type="button"
        aria-label="Also {exercise.name(index)}"
        aria-pressed={drill.draft.touched_later().has(index)}
        disabled={drill.draft.train == index}
        on.click={drill.toggle_other(index)}
      >
        {exercise.name(index)}
      </button>
    }
  </div>
}

view TrainField(exercise: Exercise) {
  live chosen = drill.draft.train.map(train => "{train}") else ""

  <select
    aria-label="Train"
    value={@chosen}
    on.change={drill.choose_train(Size.of(value.to_int() else -1))}
  >
    <option value="">"Train…"</option>
    for index in exercise.other_trains() {
      <option value="{index}">{exercise.name(index)}</option>
    }
  </select>
}

view StationField(exercise: Exercise) {
  live offered = drill.draft.stations(exercise.incident)

  // A train from the siding misses some stations, and the field is blank while it's chosen.
  live chosen = if drill.draft.station is some(station) and @offered.has(station) {
    "{station.name}"
  } else {
    ""
  }

  <select
    aria-label="Station"
    value={@chosen}
    on.change={drill.choose_station(Station.from_name(value))}
  >
    <option value="">"Station…"</option>
    for station in @offered {
      <option value={station.name}>{station.title}</option>
    }
  </select>
}
