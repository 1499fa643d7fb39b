import ./chart { Chart }
import ./exercise { Exercise }
import ./frame { Frame }
import ./generator { Recipe }

live shown = Exercise(Recipe { trap: :spacing, crowding: :midday, seed: 20 })

view Page() {
  <main>
    <h1>"Reading the Train Graph"</h1>
    <Chart
      exercise={@shown}
      frame={Frame { is_narrow: false, span: @shown.span }}
      is_revealed={false}
      aria-label="The train graph"
    ></Chart>
  </main>
}
