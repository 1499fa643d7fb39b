// Where minutes and places fall in a drawing. The chart and the strips share their heights, so a
// train on a strip is level with its line.
import ./area { Area }
import ./exercise { Exercise }
import ./path { Path }
import ./railway { Station }

const margin_top = 46.0
const margin_bottom = 42.0
const margin_right = 24.0

pub data Frame { is_narrow: Bool, span: Int, has_four_tracks: Bool = false }

pub fn Frame.of(exercise: Exercise, is_narrow: Bool) -> Frame {
  Frame {
    is_narrow,
    span: exercise.span,
    has_four_tracks: exercise.incident.timetable.has_four_tracks(),
  }
}

// On a wide screen, the chart has what its two strips leave.
pub fn Frame.width(self) -> F64 {
  if @is_narrow { 400.0 } else { 1204.0 - 2.0 * @strip_width() }
}

pub fn Frame.height(self) -> F64 {
  if @is_narrow { 400.0 } else { 452.0 }
}

// The width of one track strip. There's room for two.
pub fn Frame.strip_width(self) -> F64 {
  if @is_narrow or @has_four_tracks { 200.0 } else { 160.0 }
}

pub fn Frame.left(self) -> F64 {
  if @is_narrow { 58.0 } else { 104.0 }
}

pub fn Frame.right(self) -> F64 { @width() - margin_right }

pub fn Frame.top(self) -> F64 { margin_top }

pub fn Frame.bottom(self) -> F64 { @height() - margin_bottom }

pub fn Frame.x(self, minute: F64) -> F64 { @left() + (@right() - @left()) * minute / F64(@span) }

pub fn Frame.y(self, place: F64) -> F64 {
  @top() + (@bottom() - @top()) * place / F64(Station.all.size - 1)
}

pub fn Frame.column(self, minute: Int) -> F64 { @x(F64(minute)) }

pub fn Frame.row(self, station: Station) -> F64 { @y(path.place_of(station)) }

// Whether all of the area is on the chart.
pub fn Frame.holds(self, area: Area) -> Bool {
  area.left() >= 0.0
    and area.right() <= @width()
    and area.top() >= 0.0
    and area.bottom() <= @height()
}

// The path as the `points` of a polyline or a polygon.
pub fn Frame.outline(self, line: Path) -> Text {
  line.points.map(point => "{@x(point.minute).to_fixed(1)},{@y(point.place).to_fixed(1)}").join(" ")
}
