// A train's line on the chart, which is double on a fast track and single on a slow one.
import ./frame { Frame }
import ./path { Path }
import ./railway { Train }

// A double line is a wide one with the paper's color down its middle. It inherits its color and any
// `--dashes`, the `--single` of a single line, and that of a double one's `--rail` and `--core`.
pub view Stroke(way: Path, train: Train, frame: Frame, kind: Literal = "actual") {
  <g class="stroke">
    for stretch in way.stretches(train) key stretch.line {
      points = frame.outline(stretch.path)
      <polyline class={kind} class.double={stretch.line == :fast} points={points}/>
      if stretch.line == :fast { <polyline class="core" points={points}/> }
    }
  </g>
}
