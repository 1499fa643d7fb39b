import icons { Icon }
import ./chart { Chart }
import ./debrief { Debrief }
import ./drill
import ./frame { Frame }
import ./question { Question }

view Page() {
  <main>
    <h1>"Reading the Train Graph"</h1>
    if drill.attempt is some(attempt) {
      <Debrief exercise={drill.shown} attempt={attempt}>
        <button class="primary" on.click={drill.next_chart()}>
          "Next chart"<Icon name={icons.arrow_right}/>
        </button>
      </Debrief>
    } else {
      <Question exercise={drill.shown}/>
    }
    <Chart
      exercise={drill.shown}
      frame={Frame { is_narrow: false, span: drill.shown.span }}
      is_revealed={drill.attempt is not none}
      aria-label="The train graph"
    ></Chart>
  </main>
}
