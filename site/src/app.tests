import test_tabs { css, open_tab, wait }
import ./generator { Recipe }
import ./storing { open_chart }
import ./trainee { answer, answer_nobody, captions, headline, move_on, score }

with test_tabs

test "the first screen states the delay and the gap" {
  tab = open_tab("/")
  expect tab.is_visible("Where does S3 first hold up another train?")
  expect tab.has_text(
    css(".situation"),
    "S3 is kept at Bandra for 4 extra minutes, until 12:18. The gap is 3 minutes",
  )
  expect tab.texts(css("select[aria-label=Train] option")) == ["Train…", "F1", "F5", "F7", "S2"]
}

test "the example in README.md runs as shown" {
  tab = open_tab("/")
  expect tab.texts(css("#desk :is(h2, .situation)")) == [
    "Where does S3 first hold up another train?",
    "S3 is kept at Bandra for 4 extra minutes, until 12:18. The gap is 3 minutes: no train may "
      + "reach a station sooner than that after the one ahead on its track has left.",
  ]
  answer(tab, "F5", "Vile Parle")
  expect tab.texts(css("#desk :is(h2, p)")) == [
    "Read correctly",
    "F5 is due at Vile Parle at 12:28, 1 minute after S3 leaves. In all, the delay touches F5 (+3 min).",
    "Spacing: up to 8 trains",
  ]
}

test "half an answer can't be run" {
  tab = open_tab("/")
  tab.type("Train", "F5")
  expect tab.is_disabled("Run the trains")
  tab.type("Station", "Mahim")
  expect not tab.is_disabled("Run the trains")
  tab.type("Train", "Train…")
  expect tab.is_disabled("Run the trains")
}

test "choosing nobody clears the train, and can be taken back" {
  tab = open_tab("/")
  tab.type("Train", "F5")
  tab.click("Nobody is held")
  expect tab.value("Train") == "" and not tab.is_disabled("Run the trains")
  tab.click("Nobody is held")
  expect tab.is_disabled("Run the trains")
}

test "a reload gives no second try, and the next chart starts with an empty answer" {
  tab = open_tab("/")
  answer(tab, "F5", "Vile Parle")
  tab.reload()
  expect headline(tab) == "Read correctly" and not tab.is_visible("Run the trains")
  move_on(tab)
  expect tab.is_disabled("Run the trains") and tab.value("Train") == ""
}

test "a right answer is confirmed with its minute, and takes the focus" {
  tab = open_tab("/")
  answer(tab, "F5", "Vile Parle")
  expect tab.is_focused(css("h2", text: "Read correctly")) and tab.count(css(".correction")) == 0
  expect tab.is_visible("F5 is due at Vile Parle at 12:28, 1 minute after S3 leaves.")
  move_on(tab)
  expect tab.is_focused(css("#prompt"))
}

test "naming the place where the lines meet is forgetting the spacing" {
  tab = open_tab("/")
  answer(tab, "F5", "Andheri")
  expect headline(tab) == "Spacing forgotten"
  expect tab.has_text(css(".correction"), "once it's less than 3 minutes behind")
  expect captions(tab) == ["F5 at Andheri", "F5 at Vile Parle"]
}

test "naming the train that crosses the late line is misreading the opposite track" {
  tab = open_tab("/")
  answer(tab, "S2", "Khar Road")
  expect headline(tab) == "Opposite track read as a conflict"
  expect tab.is_visible("S2 slopes the other way, so it's on the Up track and passes S3 freely.")
}

test "the page fits a phone, where the replay comes before the chart" {
  tab = open_chart(Recipe { trap: :spacing, crowding: :crush, seed: 1 })
  tab.resize(360, 740)
  expect not tab.overflows_horizontally(css("html"))
  expect tab.bounding_box(css(".chart")).y < tab.bounding_box(css("figure")).y
  answer_nobody(tab)
  expect not tab.overflows_horizontally(css("html"))
  expect tab.bounding_box(css("figure.yours")).y < tab.bounding_box(css(".chart")).y
}

test "on a tablet, the four skills' lamps leave room for the guide's button beside them" {
  tab = open_tab("/")
  tab.resize(820, 900)
  (lamps, button) = (tab.bounding_box(css(".lamps")), tab.bounding_box(css(".masthead button")))
  expect button.x >= lamps.x + lamps.width
}

test "on a wide screen, the strips are level with the chart" {
  tab = open_tab("/")
  answer_nobody(tab)
  (chart, strip) = (tab.bounding_box(css(".chart")), tab.bounding_box(css("figure.truth > svg")))
  expect (chart.y - strip.y).abs() < 1.0 and (chart.height - strip.height).abs() < 1.0
}

test "a double click on Run doesn't fall through to Next, and skip the replay" {
  tab = open_tab("/")
  tab.click("Nobody is held")
  tab.click("Run the trains")
  wait(150ms)
  tab.click("Next chart")
  expect headline(tab) == "A conflict was overlooked" and score(tab) == "0 right out of 1"
}

test "clicking at random never breaks the page" {
  set_time_limit(120s)
  tab = open_tab("/")
  tab.set_frame_rate(2)
  answer_nobody(tab)
  tab.run_random_steps(80)
}
