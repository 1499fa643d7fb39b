import test_tabs { BrowserTab, css, open_tab }
import ./trainee { answer, click_at, headline, point_at }

with test_tabs

// Reads a drawn line back as minutes and rows, on the first chart's grid.
fn corners(tab: BrowserTab, selector: Str) -> List<(F64, F64)> {
  points = tab.attribute(css(selector), "points") else ""
  points.split(' ').list().map(point => {
    (x, y) = point.cut(',')
    minute = ((x.to_float() else 0.0) - 104.0) / 18.9
    row = ((y?.to_float() else 0.0) - 46.0) / 52.0
    ((minute * 10.0).round() / 10.0, (row * 10.0).round() / 10.0)
  })
}

test "each line is drawn through its train's times" {
  tab = open_tab("/")
  expect tab.texts(css(".chart .name")) == ["F1", "S3", "F5", "F7", "S2"]
  expect corners(tab, "[data-train=F5] .booked") == [
    (21.0, 0.0), (22.0, 1.0), (23.0, 2.0), (24.0, 3.0), (25.0, 3.0), (26.0, 4.0), (27.0, 5.0),
    (28.0, 6.0), (29.0, 7.0),
  ]
  expect corners(tab, "[data-train=S2] .booked")[..3] == [(10.0, 7.0), (12.0, 6.0), (13.0, 6.0)]
  expect corners(tab, ".late-line polyline")[5..8] == [(13.0, 3.0), (18.0, 3.0), (20.0, 4.0)]
  expect tab.texts(css(".chart .delay")) == ["+4 min"]
}

test "pointing names a call, and clicking chooses it" {
  tab = open_tab("/")
  point_at(tab, 27.2, 5.1)
  expect tab.texts(css(".pointed text")) == ["F5 at Santacruz, 12:27"] and tab.value("Train") == ""
  click_at(tab, 28.0, 6.0)
  expect tab.texts(css(".mark.yours text")) == ["F5 at Vile Parle, 12:28"]
  expect tab.value("Station") == "vile_parle"

  // A click on empty paper leaves the answer alone.
  click_at(tab, 38.0, 1.0)
  tab.click("Run the trains")
  expect headline(tab) == "Read correctly"
}

test "the truth, the gap and the held train's new line are drawn only after the answer" {
  tab = open_tab("/")
  expect tab.count(css(".mark.truth, .gap-band, .knock-on")) == 0
  answer(tab, "F5", "Andheri")
  expect tab.texts(css(".mark text")) == ["F5 held 12:28", "You said"]
  expect tab.texts(css(".knock-on text")) == ["+3"]
  expect corners(tab, ".knock-on polyline")[6..10]
    == [(27.0, 5.0), (27.5, 5.5), (29.5, 5.5), (30.0, 6.0)]
  band = corners(tab, ".gap-band")
  expect band.first() == (18.0, 3.0) and band.last() == (21.0, 3.0) and band.has((32.0, 7.0))
}

// An attribute of a drawn shape, to the nearest unit.
fn number(tab: BrowserTab, target: Str, name: Str) -> Int? {
  value = try (try tab.attribute(target, name)).to_float()
  value.round().to_int()
}

test "the axes are labeled where their minutes and stations are" {
  tab = open_tab("/")
  expect tab.texts(css(".chart .time")) == List.filled_by(9, i => "12:{(i * 5).zero_pad(2)}")
  expect number(tab, css(".chart .time", text: "12:10"), "x") == 104 + 189
  expect number(tab, css(".chart .station", text: "Bandra"), "y") == 46 + 3 * 52
}

test "the heavy flat covers the delay, and each ring is on its call" {
  tab = open_tab("/")
  answer(tab, "F7", "Mahim")

  // Minutes 14, 18, 28 and 29 are at 369, 444, 633 and 652.
  expect ["x1", "x2", "y1"].map(name => number(tab, css(".late-line .flat"), name) else 0)
    == [369, 444, 202]
  expect ["cx", "cy"].map(name => number(tab, css(".mark.truth circle"), name) else 0) == [633, 358]
  expect ["cx", "cy"].map(name => number(tab, css(".mark.yours circle"), name) else 0) == [652, 150]
}
