// Reads back a chart of four tracks and 11 trains, on a phone and on a wide screen.
//
// The gap is 4, and F3 leaves Bandra at 19 in place of 10. F7 waits outside until 23, and so does
// F9 at Mahim. The Up trains S6 and S8 start on the slow track at 14 and 19.
//
//                             Dadar  Matunga  Mahim  Bandra  Khar  Santacruz
//     F3, late  slow          6      7        8      9-19    20    21
//     F5        fast          10     11       12     13-14   15    16
//     F7        fast to slow  14     15       16     17-18   19    20
//     F9        fast          18     19       20     21-22   23    24
import test_tabs { BrowserTab, css }
import ./drawing { axes_of, number }
import ./generator { Recipe }
import ./storing { open_chart }
import ./trainee { answer, answer_nobody, headline }

with test_tabs

fn open() -> BrowserTab {
  tab = open_chart(Recipe { trap: :parallel, crowding: :crush, seed: 675 }, width: each(390, 1280))
  tab.set_reduced_motion(true)
  tab
}

// The x of each track on a strip, in the order Up fast, Up slow, Down slow and Down fast.
fn rails(tab: BrowserTab, strip: Str) -> List<F64> {
  List
    .filled_by(tab.count(css("figure.{strip} line.rail")), nth => {
      number(tab, css("figure.{strip} > svg > :nth-child({nth + 1} of .rail)"), "x1")
    })
    .sorted_by(x => x)
}

// The rows of the red signals that are nearer to this track than to any other.
fn red_rows(tab: BrowserTab, strip: Str, track: F64) -> List<F64> {
  (axes, tracks) = (axes_of(tab), rails(tab, strip))
  List
    .filled_by(tab.count(css("figure.{strip} .signal.red")), nth => {
      "figure.{strip} > svg > :nth-child({nth + 1} of .signal.red)"
    })
    .filter(lamp => {
      x = number(tab, css(lamp), "cx")
      tracks.min_by(rail => (rail - x).abs()) == track
    })
    .map(lamp => axes.center(lamp).1.round())
}

test "a click on the right answer's point chooses it, and the page never scrolls sideways" {
  set_time_limit(120s)
  tab = open()
  axes = axes_of(tab)
  expect not tab.overflows_horizontally(css("html"))
  expect tab.texts(css("select[aria-label=Train] option"))[1..]
    == ["F1", "F5", "F7", "F9", "F11", "F13", "F2", "F4", "S6", "S8"]
  axes.click_at(17.0, 3.0)
  expect tab.texts(css(".mark.yours text")) == ["F7 at Bandra, 18:17"]
  tab.click("Run the trains")
  expect headline(tab) == "Read correctly" and not tab.overflows_horizontally(css("html"))
  expect tab.texts(css(".spread")) == ["In all, the delay touches F7 (+6 min) and F9 (+3 min)."]
}

test "the crossing train waits at its old track's red signal, and is then seen to change track" {
  set_time_limit(120s)
  tab = open()
  answer(tab, "F7", "Bandra")
  [up_fast, up_slow, slow, fast] = rails(tab, "truth") else panic("There should be four tracks.")
  tab.type("Time", "21")
  expect ["F3", "F7", "F9"].map(train => axes_of(tab).position("truth", train))
    == [(slow, 5.0), (fast, 2.5), (fast, 2.0)]
  expect tab.texts(css("figure.truth .state")) == ["held", "held"]
  expect number(tab, css("figure.truth .ring"), "cx") == slow
  expect [up_fast, up_slow, slow, fast].map(track => red_rows(tab, "truth", track))
    == [[], [5.0, 6.0, 7.0], [3.0, 4.0, 5.0], [1.0, 2.0, 3.0]]
  expect tab.count(css(".crossover.set")) == 0

  tab.type("Time", "22.75")
  expect axes_of(tab).position("truth", "F7").0 == (slow + fast) / 2.0
  set = css("figure.truth .crossover.set")
  expect (number(tab, set, "x1"), number(tab, set, "x2")) == (fast, slow)
  tab.type("Time", "23")
  expect axes_of(tab).position("truth", "F7") == (slow, 3.0)
}

// On this other chart, S1 stands at Bandra from 9 to 17, and F3 crosses from the slow track to
// pass.
test "the signal behind a standing train clears while the crossover is lit for one that passes it" {
  tab = open_chart(Recipe { trap: :parallel, crowding: :crush, seed: 11 })
  answer_nobody(tab)
  [_, _, slow, _] = rails(tab, "truth") else panic("There should be four tracks.")
  for (minute, is_lit) in [("10", false), ("11.5", true), ("12", false)] {
    tab.type("Time", minute)
    expect axes_of(tab).position("truth", "S1") == (slow, 3.0)
    expect tab.count(css("figure.truth .crossover.set")) == if is_lit { 1 } else { 0 }
    expect red_rows(tab, "truth", slow).has(3.0) == not is_lit
  }
}

test "a crossing train's old signal stays red while it's held there" {
  tab = open_chart(Recipe { trap: :parallel, crowding: :crush, seed: 18 })
  answer(tab, "F8", "Bandra")
  [up_fast, _, _, _] = rails(tab, "truth") else panic("There should be four tracks.")
  tab.type("Time", "24")
  expect axes_of(tab).position("truth", "F8") == (up_fast, 3.5)
  expect tab.texts(css("figure.truth [data-train=F8] .state")) == ["held"]
  expect red_rows(tab, "truth", up_fast).has(3.0)
}

test "the decoy is held on the late train's track in your reading, and passes it in truth" {
  set_time_limit(120s)
  tab = open()
  answer(tab, "F5", "Bandra")
  expect headline(tab) == "Parallel track read as a conflict"
  expect tab.has_text(
    css(".correction"),
    "F5 is on the Down fast track at Bandra, and F3 is on the Down slow",
  )
  tab.type("Time", "13")
  [_, _, slow, fast] = rails(tab, "yours") else panic("There should be four tracks.")
  expect ["F3", "F5"].map(train => axes_of(tab).position("yours", train))
    == [(slow, 3.0), (slow, 2.5)]
  expect ["F3", "F5"].map(train => axes_of(tab).position("truth", train))
    == [(slow, 3.0), (fast, 3.0)]
  expect tab.texts(css("figure.yours [data-train=F5] .state")) == ["held"]
  expect red_rows(tab, "yours", slow).has(3.0)
}

test "on a phone, a station's name gives way to a train's" {
  tab = open_chart(Recipe { trap: :parallel, crowding: :crush, seed: 675 }, width: 390)
  answer(tab, "F7", "Bandra")

  // S6 is at Vile Parle, and F4 has run on to Mahim.
  tab.type("Time", "16")
  expect tab.texts(css("figure.truth .station.giving-way")) == ["Mahim", "Vile Parle"]
}

test "on a wide screen, the wider strips are still level with the chart" {
  tab = open_chart(Recipe { trap: :parallel, crowding: :crush, seed: 675 })
  answer(tab, "F7", "Bandra")
  (chart, strip) = (tab.bounding_box(css(".chart")), tab.bounding_box(css("figure.truth > svg")))
  expect (chart.y - strip.y).abs() < 1.0 and (chart.height - strip.height).abs() < 1.0
}
