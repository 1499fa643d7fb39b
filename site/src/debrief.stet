// What the trainee is told once they've answered.
import icons { Icon }
import ./attempt { Marked }
import ./exercise { Exercise }
import ./wording

// `children` holds the button that leads on from here.
pub view Debrief(exercise: Exercise, marked: Marked, children: view()) {
  is_right = marked.verdict == :right

  <section class="desk" aria-labelledby="verdict">
    <div class="words">
      <h2 id="verdict" tabindex="-1" class.right={is_right}>
        <Icon name={if is_right { icons.circle_check } else { icons.triangle_alert }}/>
        {wording.headline(marked.verdict)}
      </h2>
      if wording.correction(exercise, marked.answer, marked.verdict) is some(correction) {
        <p class="correction">{correction}</p>
      }
      <p>
        <span class="reason">{wording.truth(exercise)}</span>
        if wording.spread(exercise) is some(spread) { " " <span class="spread">{spread}</span> }
        if exercise.asks_for_others() {
          " "
          <strong class="foresight">
            {wording.foresight(exercise, marked.answer, marked.others)}
          </strong>
        }
      </p>
    </div>
    <div class="onward">children()</div>
  </section>
}
