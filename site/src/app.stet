import icons { Icon }
import widgets/dialog
import widgets/toasts
import ./address
import ./attempt { Marked }
import ./board { Board }
import ./debrief { Debrief }
import ./drill
import ./logbook { Logbook }
import ./masthead { Masthead }
import ./question { Question }
import ./skills { Passed, Skills }
import ./wording

// Progress is erased only once the trainee has said yes.
claim before drill.start_over() { dialog.confirm returned true }
claim never uses Storage.set except [drill.change_session, drill.start_over]

view Page() {
  live standing = drill.current.progress

  <main>
    <Masthead standing={@standing}/>
    if @standing.is_complete() {
      <Passed right={drill.current.right_count} answered={drill.current.answer_count}/>
    }
    <div id="desk"><Desk/></div>
    <Board
      exercise={drill.shown}
      marked={drill.marked}
      key={(drill.showing, drill.recipe, drill.marked)}
    />
    <Skills standing={@standing}/>
    <Logbook kept={drill.current}/>
    <toasts.ToastList/>
  </main>
}

view Desk() {
  if address.is_bad_link {
    <p class="alert warning" role="alert">
      <Icon name={icons.triangle_alert}/>"That link doesn't name a chart"
    </p>
  }
  if drill.worth != :counts { <JustForPractice is_repeat={drill.worth == :repeat}/> }
  if drill.is_unsaved {
    <p class="alert warning" role="alert">
      <Icon name={icons.triangle_alert}/>
      "Your latest progress isn't saved, and a reload would lose it. "
      "This browser's storage may be full or blocked, or another tab may have saved since."
    </p>
  }
  if drill.marked is some(marked) {
    <Debrief exercise={drill.shown} marked={marked}><Onward marked={marked}/></Debrief>
  } else {
    if drill.has_lost_progress {
      <p class="alert warning" role="status">
        <Icon name={icons.triangle_alert}/>
        "Your saved progress couldn't be read, so the drill has started afresh."
      </p>
    }
    <Question
      exercise={drill.shown}
      is_trap_named={drill.current.is_trap_named and drill.showing is :desk}
    />
  }
}

// What leads on from a verdict. For a link, that's the button in `JustForPractice`.
view Onward(marked: Marked) {
  match drill.showing {
    :desk => {
      <p class="consequence muted">
        {wording.consequence(drill.current.progress, marked.recipe.trap, marked.verdict)}
      </p>
      <button class="primary" on.click={drill.next_chart()}>
        "Next chart"<Icon name={icons.arrow_right}/>
      </button>
    }
    :replay(attempt) => {
      <p class="muted">"Replaying chart {attempt.number}"</p>
      <button class="primary" on.click={drill.return_to_drill()}>
        <Icon name={icons.arrow_left}/>"Back to the drill"
      </button>
    }
    :link(_) => {}
  }
}

// Its button stays clear of Run, so the second half of a double click can't skip the replay.
view JustForPractice(is_repeat: Bool) {
  <div class="just-for-practice">
    <p>
      <strong class="badge primary">"Just for practice"</strong>
      <span class="muted">
        if is_repeat { "You've answered this chart before. " }
        "It won't count, and all that's saved is that you answered it."
      </span>
    </p>
    <button
      type="button"
      class="small"
      class.primary={drill.marked is not none}
      on.click={drill.return_to_drill()}
    >
      <Icon name={icons.arrow_left}/>"Back to the drill"
    </button>
  </div>
}
