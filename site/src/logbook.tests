import test_tabs { css, open_tab }
import ./trainee {
  after_two_charts, answer, answer_rightly, captions, erase_progress, has_empty_logbook, move_on,
  results, score,
}

with test_tabs

test "the logbook starts empty" {
  tab = open_tab("/")
  expect has_empty_logbook(tab) and not tab.is_visible("Start over")
}

test "the logbook lists each chart, newest first, and outlasts a reload" {
  tab = after_two_charts()
  tab.reload()
  expect score(tab) == "1 right out of 2"
  expect results(tab) == ["Read correctly", "Spacing forgotten"]
  expect tab.has_text(css("tr", showing: "Read correctly"), "Dawn, 3 trains")
  expect tab.has_text(css("tr", showing: "Spacing forgotten"), "Midday, 5 trains")
}

test "a row gives the skill that its chart was set for, and only a right answer is marked so" {
  tab = open_tab("/")
  answer(tab, "S2", "Khar Road")
  expect tab.count(css("#verdict.right")) == 0
  move_on(tab)
  answer_rightly(tab)
  expect tab.count(css("#verdict.right")) == 1
  expect tab.texts(css(".logbook tbody tr")) == [
    "Read correctly 2 Dawn, 3 trains Opposite tracks Replay",
    "Opposite track read as a conflict 1 Midday, 5 trains Spacing Replay",
  ]
  expect tab.texts(css(".logbook .result.right")) == ["Read correctly"]
}

test "replaying an old chart changes nothing, and keeps a half-made answer" {
  tab = after_two_charts()
  prompt = tab.texts(css("#prompt"))
  tab.type("Station", "Mahim")
  tab.click("Replay chart 1")
  expect captions(tab) == ["F5 at Andheri", "F5 at Vile Parle"]
  expect tab.is_focused(css("#verdict")) and not tab.is_visible("Next chart")
  tab.click("Back to the drill")
  expect tab.texts(css("#prompt")) == prompt and tab.value("Station") == "mahim"
  expect score(tab) == "1 right out of 2"
}

test "pressing Practise ends a replay" {
  tab = after_two_charts()
  tab.click("Replay chart 1")
  tab.click("Practise Flat lines")
  expect tab.is_visible("Run the trains") and not tab.is_visible("Back to the drill")
}

test "starting over asks first, and then returns to the first chart" {
  tab = after_two_charts()
  tab.click("Start over")
  tab.click("Cancel")
  expect results(tab).size == 2
  erase_progress(tab)
  expect results(tab).size == 0 and tab.has_text(css(".situation"), "until 12:18")
}
