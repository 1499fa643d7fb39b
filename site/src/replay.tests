import test_tabs { BrowserTab, css, open_tab, wait }
import ./generator { Recipe }
import ./storing { open_chart }
import ./trainee { answer, captions, move_on }

with test_tabs

fn open() -> BrowserTab {
  tab = open_tab("/")
  tab.set_frame_rate(5)
  tab
}

fn clocks(tab: BrowserTab) -> List<Text> { tab.texts(css(".clock")) }

// Where a train is drawn. The Down track is at x = 15, and the stations are 52 apart from y = 46.
fn position(tab: BrowserTab, strip: Str, train: Str) -> Text? {
  tab.attribute(css("figure.{strip} [data-train={train}]"), "transform")
}

test "before an answer, the strip runs up to the delay and no further" {
  tab = open()
  expect clocks(tab) == ["12:06"]
  wait(20s)
  expect clocks(tab) == ["12:14"] and tab.attribute("Time", "max") == "14"
  expect position(tab, "so-far", "S3") == "translate(15.0 202.0)"
  expect position(tab, "so-far", "S2") == "translate(-15.0 332.0)"
  expect tab.texts(css(".so-far .state")) == ["delayed"]
}

test "forgotten spacing replays as a train that runs too close, beside one that's held" {
  tab = open()
  answer(tab, "F5", "Andheri")
  tab.type("Time", "28")
  expect tab.texts(css("figure.yours .state")) == ["too close"]
  expect position(tab, "yours", "F5") == "translate(15.0 358.0)"
  expect tab.texts(css("figure.truth .state")) == ["held"]
  expect position(tab, "truth", "F5") == "translate(15.0 332.0)"
  expect captions(tab) == ["F5 at Andheri", "F5 at Vile Parle"]
}

test "a misread track replays as a head-on meeting, while in truth the trains pass" {
  tab = open()
  answer(tab, "S2", "Khar Road")
  tab.type("Time", "19.5")
  expect tab.texts(css("figure.yours .state")) == ["head on"]
  expect position(tab, "yours", "S2") == "translate(15.0 254.0)"
  expect position(tab, "truth", "S2") == "translate(-15.0 241.0)"
  expect position(tab, "truth", "S3") == "translate(15.0 241.0)"
}

test "the replay stops at the first hold, and Play carries on to the end and then starts over" {
  tab = open()
  answer(tab, "S2", "Khar Road")
  wait(30s)
  expect clocks(tab) == ["12:19", "12:28"]
  tab.click("Play")
  wait(30s)
  expect clocks(tab) == ["12:19", "12:40"]
  tab.click("Play")
  expect clocks(tab) == ["12:12", "12:12"]
}

test "pausing or moving the slider stops the clock" {
  tab = open()
  answer(tab, "F5", "Vile Parle")
  wait(1s)
  tab.click("Pause")
  paused = clocks(tab)
  wait(5s)
  expect clocks(tab) == paused and paused != ["12:12", "12:12"]
  tab.click("Replay from the start")
  tab.type("Time", "20")
  wait(5s)
  expect clocks(tab) == ["12:20", "12:20"] and tab.is_visible("Play")
}

test "moving on in the middle of a replay doesn't run the next chart past its delay" {
  tab = open()
  answer(tab, "F5", "Vile Parle")
  wait(2s)
  move_on(tab)
  wait(30s)
  expect tab.attribute("Time", "max") == tab.value("Time")
  expect tab.texts(css(".so-far .state")) == ["delayed"]
}

test "with reduced motion, the replay opens at the first hold" {
  tab = open()
  tab.set_reduced_motion(true)
  answer(tab, "F5", "Vile Parle")
  expect clocks(tab) == ["12:28", "12:28"] and tab.is_visible("Play")
}

test "the cursor's dots, the signals and the ring follow the truth" {
  tab = open()
  answer(tab, "F5", "Vile Parle")

  // S3 has just left Bandra, and S2 is at Khar Road, having left Santacruz at 16.
  tab.type("Time", "18.5")
  expect tab.attribute(css(".cursor .late"), "cy") == "215"
  expect tab.count(css("figure.truth .signal.red")) == 2
    and tab.count(css("figure.truth .ring")) == 0
  expect tab.attribute(css("figure.truth .signal.red[cx='4.5']"), "cy")?.starts_with("186.9")
    == true
  tab.type("Time", "28")
  expect tab.attribute(css("figure.truth .ring"), "cy") == "358"
}

test "a flat line read as movement replays as a train that rolls on while in truth it stands" {
  // F1 stands at Bandra from 6 until 14, and F3 is due there at 13.
  tab = open_chart(Recipe { trap: :flat, crowding: :dawn, seed: 2 })
  answer(tab, "F3", "Santacruz")
  tab.type("Time", "13")
  expect position(tab, "yours", "F1") == "translate(15.0 306.0)"
  expect position(tab, "truth", "F1") == "translate(15.0 202.0)"
  expect tab.texts(css("figure.truth .state")) == ["delayed", "held"]
}

test "the single track of a head-on meeting has no siding, even for a late train from there" {
  tab = open_chart(Recipe { trap: :flat, crowding: :evening, seed: 1 })
  answer(tab, "F5", "Mahim")
  tab.type("Time", "27")
  expect tab.texts(css("figure.yours .state")) == ["head on"]
  expect ["yours", "truth"].map(strip => tab.count(css("figure.{strip} polyline.rail"))) == [0, 1]
}
