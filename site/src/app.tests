import test_tabs { css, open_tab }
import ./trainee { answer }

with test_tabs

test "the first screen states the delay and the gap" {
  tab = open_tab("/")
  expect tab.is_visible("Where does S3 first hold up another train?")
  expect tab.has_text(
    css(".situation"),
    "S3 is kept at Bandra for 4 extra minutes, until 12:18. The gap is 3 minutes",
  )
  expect tab.texts(css("select[aria-label=Train] option")) == ["Train…", "F1", "F5", "F7", "S2"]
}

test "half an answer can't be run" {
  tab = open_tab("/")
  tab.type("Train", "F5")
  expect tab.is_disabled("Run the trains")
  tab.type("Station", "Mahim")
  expect not tab.is_disabled("Run the trains")
  tab.type("Train", "Train…")
  expect tab.is_disabled("Run the trains")
}

test "choosing nobody clears the train, and can be taken back" {
  tab = open_tab("/")
  tab.type("Train", "F5")
  tab.click("Nobody is held")
  expect tab.value("Train") == "" and not tab.is_disabled("Run the trains")
  tab.click("Nobody is held")
  expect tab.is_disabled("Run the trains")
}

test "a reload gives no second try, and the next chart starts with an empty answer" {
  tab = open_tab("/")
  answer(tab, "F5", "Vile Parle")
  tab.reload()
  expect tab.is_visible("Right") and not tab.is_visible("Run the trains")
  tab.click("Next chart")
  expect tab.is_disabled("Run the trains") and tab.value("Train") == ""
}

test "a second tab follows the first, and drops its half-made answer" {
  (first, second) = (open_tab("/"), open_tab("/"))
  second.click("Nobody is held")
  answer(first, "F5", "Vile Parle")
  expect second.is_visible("Right")
  first.click("Next chart")
  expect second.is_disabled("Run the trains")
}
