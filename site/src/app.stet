import icons { Icon }
import ./board { Board }
import ./debrief { Debrief }
import ./drill
import ./question { Question }

view Page() {
  <main>
    <h1>"Reading the Train Graph"</h1>
    if drill.attempt is some(attempt) {
      <Debrief exercise={drill.shown} attempt={attempt}>
        <button class="primary" on.click={drill.next_chart()}>
          "Next chart"<Icon name={icons.arrow_right}/>
        </button>
      </Debrief>
    } else {
      <Question exercise={drill.shown}/>
    }
    <Board exercise={drill.shown} attempt={drill.attempt} key={(drill.recipe, drill.attempt)}/>
  </main>
}
