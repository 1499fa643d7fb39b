// Reads back the strips on a busy Up chart, on a wide screen and on a phone.
//
// F2 leaves Santacruz at 9 in place of 3. The Down trains F1, S3 and S5 start at 1, 5 and 10.
//
//               Andheri  Vile Parle  Santacruz  Khar   Bandra
//     F2, late  1        2           3-9        10     11-12
//     S4                                               11, from the siding
//     S6        6        8-9         11-12      14-15  17-18
import test_tabs { BrowserTab, css, wait }
import ./drawing { axes_of, classes, number }
import ./generator { Recipe }
import ./storing { open_chart }
import ./trainee { answer }

with test_tabs

fn open() -> BrowserTab {
  open_chart(Recipe { trap: :opposite, crowding: :evening, seed: 2 }, width: each(1280, 390))
}

test "each train is on its own track, level with its line, in its own color, facing its way" {
  tab = open()
  answer(tab, "S4", "Bandra")
  tab.type("Time", "11")
  axes = axes_of(tab)
  expect tab.texts(css("figure.truth .name")) == ["F2", "S4", "S6", "S3", "S5"]
  for (train, place, looks, facing) in [
    ("F2", (-15.0, 3.0), "fast late running", -1),
    ("S4", (-55.0, 3.0), "stopping held", -1),
    ("S6", (-15.0, 5.5), "stopping held", -1),
    ("S3", (15.0, 2.0), "stopping running", 1),
    ("S5", (15.0, 0.5), "stopping running", 1),
  ] {
    unit = "figure.truth [data-train={train}]"
    expect axes.position("truth", train) == place
    expect classes(tab, unit, ["fast", "stopping", "late", "running", "held"]).join(" ") == looks
    expect tab.attribute(css("{unit} > g[transform]"), "transform") == "scale(1 {facing})"
  }
}

test "each hold of a tie is ringed on its track, from its minute on" {
  tab = open()
  answer(tab, "S4", "Bandra")
  tab.type("Time", "10.75")
  expect tab.count(css(".ring")) == 0
  tab.type("Time", "11")
  axes = axes_of(tab)
  rings = [1, 2].map(nth => "figure.truth > svg > :nth-child({nth} of .ring)")
  expect rings.map(ring => (number(tab, css(ring), "cx"), axes.center(ring).1))
    == [(-15.0, 3.0), (-15.0, 5.0)]
}

test "a strip names its stations level with the chart's, and has its siding at Bandra" {
  tab = open()
  axes = axes_of(tab)
  names = tab.texts(css("figure.so-far .station"))
  expect names
    == ["Dadar", "Matunga", "Mahim", "Bandra", "Khar", "Santacruz", "Vile Parle", "Andheri"]
  for row, name in names {
    expect axes.anchor(css("figure.so-far .station", text: name)).1.round() == F64(row)
  }

  // It runs beside the Up track, and joins that on the way to Mahim.
  expect axes.corners("figure.so-far polyline.rail").map(corner => corner.1.round())
    == [3.0, 3.0, 2.0]
}

test "the chart's cursor has a dot for each train that's out on the line" {
  tab = open()
  answer(tab, "S4", "Bandra")
  tab.type("Time", "11")
  axes = axes_of(tab)
  dots =
    List.filled_by(tab.count(css(".cursor circle")), i => ".cursor circle:nth-of-type({i + 1})")
  expect axes.ends(".cursor line").map(end => end.0) == [11.0, 11.0]
  expect dots.map(dot => axes.center(dot)) == [(11.0, 3.0), (11.0, 5.5), (11.0, 2.0), (11.0, 0.5)]
  expect dots.map(dot => classes(tab, dot, ["fast", "stopping", "late"]).join(" "))
    == ["fast late", "stopping", "stopping", "stopping"]
}

test "a click chooses the call under it, at either scale" {
  tab = open()
  axes = axes_of(tab)
  axes.point_at(14.0, 4.0)
  expect axes.corners(".pointed polyline") == axes.corners(".chart [data-train=S6] .booked")
  axes.click_at(14.0, 4.0)
  expect tab.texts(css(".mark.yours text")) == ["S6 at Khar Road, 16:14"]
  expect axes.center(".mark.yours circle") == (14.0, 4.0)
}

test "a train that's marked as held at a signal has a red one in front of it, until it moves off" {
  tab = open()
  tab.set_frame_rate(5)
  answer(tab, "S6", "Santacruz")
  wait(20s)
  axes = axes_of(tab)
  expect tab.texts(css(".clock")) == ["16:11", "16:11"]
  for strip in ["yours", "truth"] {
    expect tab.texts(css("figure.{strip} [data-train=S6] .state")) == ["held"]
    expect axes.red_signals(strip).has((:up, :santacruz))
  }

  tab.type("Time", "12")
  expect axes.position("truth", "S6") == (-15.0, 5.0)
  expect tab.count(css("figure.truth [data-train=S6] .state")) == 0
}
