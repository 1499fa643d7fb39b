import test_tabs { css, open_tab }
import ./drawing { first_axes, number }
import ./trainee { answer, headline }

with test_tabs

test "each line is drawn through its train's times" {
  tab = open_tab("/")
  axes = first_axes(tab)
  expect tab.texts(css(".chart .name")) == ["F1", "S3", "F5", "F7", "S2"]
  expect axes.corners("[data-train=F5] .booked") == [
    (21.0, 0.0), (22.0, 1.0), (23.0, 2.0), (24.0, 3.0), (25.0, 3.0), (26.0, 4.0), (27.0, 5.0),
    (28.0, 6.0), (29.0, 7.0),
  ]
  expect axes.corners("[data-train=S2] .booked")[..3] == [(10.0, 7.0), (12.0, 6.0), (13.0, 6.0)]
  expect axes.corners(".late-line polyline")[5..8] == [(13.0, 3.0), (18.0, 3.0), (20.0, 4.0)]
  expect tab.texts(css(".chart .delay")) == ["+4 min"]
}

test "pointing names a call, and clicking chooses it" {
  tab = open_tab("/")
  axes = first_axes(tab)
  axes.point_at(27.2, 5.1)
  expect tab.texts(css(".pointed text")) == ["F5 at Santacruz, 12:27"] and tab.value("Train") == ""
  axes.click_at(28.0, 6.0)
  expect tab.texts(css(".mark.yours text")) == ["F5 at Vile Parle, 12:28"]
  expect tab.value("Station") == "vile_parle"

  // A click on empty paper leaves the answer alone.
  axes.click_at(38.0, 1.0)
  tab.click("Run the trains")
  expect headline(tab) == "Read correctly"
}

test "the truth, the gap and the held train's new line are drawn only after the answer" {
  tab = open_tab("/")
  expect tab.count(css(".mark.truth, .gap-band, .knock-on")) == 0
  answer(tab, "F5", "Andheri")
  axes = first_axes(tab)
  expect tab.texts(css(".mark text")) == ["F5 held 12:28", "You said"]
  expect tab.texts(css(".knock-on text")) == ["+3"]
  expect axes.corners(".knock-on polyline")[6..10]
    == [(27.0, 5.0), (27.5, 5.5), (29.5, 5.5), (30.0, 6.0)]
  band = axes.corners(".gap-band")
  expect band.first() == (18.0, 3.0) and band.last() == (21.0, 3.0) and band.has((32.0, 7.0))
}

test "the axes are labeled where their minutes and stations are" {
  tab = open_tab("/")
  expect tab.texts(css(".chart .time")) == List.filled_by(9, i => "12:{(i * 5).zero_pad(2)}")
  expect number(tab, css(".chart .time", text: "12:10"), "x").round() == 104.0 + 189.0
  expect number(tab, css(".chart .station", text: "Bandra"), "y").round() == 46.0 + 3.0 * 52.0
}

test "the heavy flat covers the delay, and each ring is on its call" {
  tab = open_tab("/")
  answer(tab, "F7", "Mahim")

  // Minutes 14, 18, 28 and 29 are at 369, 444, 633 and 652.
  expect ["x1", "x2", "y1"].map(name => number(tab, css(".late-line .flat"), name).round())
    == [369.0, 444.0, 202.0]
  expect ["cx", "cy"].map(name => number(tab, css(".mark.truth circle"), name).round())
    == [633.0, 358.0]
  expect ["cx", "cy"].map(name => number(tab, css(".mark.yours circle"), name).round())
    == [652.0, 150.0]
}
