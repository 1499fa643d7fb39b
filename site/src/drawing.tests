// Reads a drawing back as a trainee would, by the labels on the chart's axes. It shares nothing
// with the code that draws it.
import test_tabs { BrowserTab, css }
import ./railway { Station, Direction }

pub data Axes { tab: BrowserTab, left: F64, per_minute: F64, top: F64, per_row: F64 }

pub fn axes_of(tab: BrowserTab) -> Axes {
  hour = tab.texts(css(".chart .time"))[0].cut(':').0
  left = number(tab, css(".chart .time", text: "{hour}:00"), "x")
  top = number(tab, css(".chart .station", text: "Dadar"), "y")
  Axes {
    tab,
    left,
    per_minute: (number(tab, css(".chart .time", text: "{hour}:10"), "x") - left) / 10.0,
    top,
    per_row: (number(tab, css(".chart .station", text: "Andheri"), "y") - top) / 7.0,
  }
}

// The first chart's axes on a wide screen, as worked out by hand.
pub fn first_axes(tab: BrowserTab) -> Axes {
  Axes { tab, left: 104.0, per_minute: 18.9, top: 46.0, per_row: 52.0 }
}

pub fn Axes.point_at(self, minute: F64, row: F64) {
  @tab.point_at(css(".chart"), @left + minute * @per_minute, @top + row * @per_row)
}

pub fn Axes.click_at(self, minute: F64, row: F64) {
  @point_at(minute, row)
  @tab.pointer_down()
  @tab.pointer_up()
}

pub fn number(tab: BrowserTab, target: Str, name: Str) -> F64 {
  tab.attribute(target, name)?.to_float() else panic("{target} has no {name}.")
}

// A point as a minute and a row, each to a tenth. Dadar is row 0, and Andheri is row 7.
pub fn Axes.at(self, x: F64, y: F64) -> (F64, F64) {
  (tenths((x - @left) / @per_minute), tenths((y - @top) / @per_row))
}

fn tenths(value: F64) -> F64 { (value * 10.0).round() / 10.0 }

pub fn Axes.corners(self, selector: Str) -> List<(F64, F64)> {
  points = @tab.attribute(css(selector), "points") else panic("{selector} has no points.")
  points.split(' ').list().map(point => {
    (x, y) = point.cut(',')
    @at(x.to_float() else panic("It has no x."), y?.to_float() else panic("It has no y."))
  })
}

// A strip's red signals, by the track that each stands beside and the station that it's nearest.
pub fn Axes.red_signals(self, strip: Str) -> List<(Direction, Station)> {
  var red = List<(Direction, Station)>()
  for nth in 1..=@tab.count(css("figure.{strip} .signal")) {
    signal = css("figure.{strip} > svg > .signal.red:nth-of-type({nth})")
    if @tab.count(signal) == 0 { continue }
    direction = if number(@tab, signal, "cx") > 0.0 { Direction.down } else { Direction.up }
    row = @at(0.0, number(@tab, signal, "cy")).1
    red.push((direction, Station.all[row.round().to_int_clamped(0, 7)]))
  }

  red
}

// A train's distance from the platforms, to the left for Up, and the chart's row that it's beside.
pub fn Axes.position(self, strip: Str, train: Str) -> (F64, F64) {
  shift = @tab.attribute(css("figure.{strip} [data-train={train}]"), "transform") else ""
  (x, y) = shift.trim_prefix("translate(").trim_suffix(")").cut(' ')
  (x.to_float() else panic("It has no x."), @at(0.0, y?.to_float() else panic("It has no y.")).1)
}

// Where a circle or a text is.
pub fn Axes.center(self, selector: Str) -> (F64, F64) {
  @at(number(@tab, css(selector), "cx"), number(@tab, css(selector), "cy"))
}

pub fn Axes.anchor(self, target: Str) -> (F64, F64) {
  @at(number(@tab, target, "x"), number(@tab, target, "y"))
}

pub fn Axes.ends(self, selector: Str) -> List<(F64, F64)> {
  ["1", "2"].map(end => {
    @at(number(@tab, css(selector), "x{end}"), number(@tab, css(selector), "y{end}"))
  })
}

// Which of these classes an element has.
pub fn classes(tab: BrowserTab, selector: Str, names: [Str]) -> List<Text> {
  all = tab.attribute(css(selector), "class") else ""
  names.filter(name => all.words().any(word => word == name)).map(name => "{name}")
}

pub fn spot(minute: Int, station: Station) -> (F64, F64) { (F64(minute), F64(Int(station))) }
