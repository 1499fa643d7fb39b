import ./chart { Chart }
import ./drill
import ./frame { Frame }
import ./question { Question }

view Page() {
  <main>
    <h1>"Reading the Train Graph"</h1>
    if drill.attempt is some(attempt) {
      <section class="desk">
        <h2>
          if attempt.verdict == :right { "Right" } else { "Wrong" }
        </h2>
        <button class="primary" on.click={drill.next_chart()}>"Next chart"</button>
      </section>
    } else {
      <Question exercise={drill.shown}/>
    }
    <Chart
      exercise={drill.shown}
      frame={Frame { is_narrow: false, span: drill.shown.span }}
      is_revealed={drill.attempt is not none}
      aria-label="The train graph"
    ></Chart>
  </main>
}
