// A link whose chart is just for practice, so that its answer doesn't count. A chart from the
// Practise button does count, and is in skills.tests.
import json
import test_tabs { BrowserTab, css, open_tab }
import ./generator { Recipe }
import ./known_charts { crush_link, first_delay, midday_link }
import ./saved { Saved }
import ./storing { session_key, stored_text }
import ./trainee {
  answer, answer_rightly, captions, has_empty_logbook, headline, is_just_for_practice, levels,
  says_answered_before, score, situation,
}

with test_tabs

fn expect_a_newcomer(tab: BrowserTab) {
  expect situation(tab) == first_delay and tab.is_disabled("Run the trains")
  expect tab.address() == "/" and not is_just_for_practice(tab)
  expect levels(tab) == List.filled(4, "Midday, 5 trains")
  expect has_empty_logbook(tab)
}

test "a link at another level is marked and replayed, and all that's saved is that it was" {
  set_time_limit(120s)
  (train, station, verdict, foresight) = each(
    (
      "F6",
      "Santacruz",
      "Parallel track read as a conflict",
      "You missed F8. It doesn't reach F6 and F10.",
    ),
    ("F8", "Bandra", "Read correctly", "It doesn't reach F10."),
  )
  tab = open_tab(crush_link)
  expect tab.count(css(".chart .train")) == 11 and is_just_for_practice(tab)
  tab.click("Also F10")
  answer(tab, train, station)
  expect headline(tab) == verdict and is_just_for_practice(tab) and tab.address() == crush_link
  expect captions(tab) == ["{train} at {station}", "F8 at Bandra"]
  expect tab.has_text(css(".reason"), "F8 is due at Bandra at 18:24")
  expect tab.texts(css(".foresight")) == [foresight]
  expect not says_answered_before(tab)
  expect tab.count(css(".consequence")) == 0 and not tab.is_visible("Next chart")
  tab.click("Back to the drill")
  expect_a_newcomer(tab)
  answered_charts = Set.of([Recipe { trap: :parallel, crowding: :crush, seed: 18 }])
  expect tab.stored_keys(:local) == [session_key]
  expect stored_text(tab) == json.encode(Saved { answered_charts })
}

test "before the answer, Back to the drill and the browser's Back both leave it" {
  tab = open_tab("/")
  tab.visit(crush_link)
  tab.click("Nobody is held")
  if each(false, true) { tab.back() } else { tab.click("Back to the drill") }
  expect_a_newcomer(tab)
  expect tab.is_focused(css("#prompt")) and tab.stored_keys(:local).is_empty()
}

test "the trainee's own chart is kept as it was, with its skill's name and a half-made answer" {
  tab = open_tab("/")
  tab.click("Practise Flat lines")
  tab.type("Station", "Mahim")
  own = situation(tab)
  tab.visit(crush_link)
  expect tab.count(css(".practising")) == 0 and tab.value("Station") == ""
  answer(tab, "F8", "Bandra")
  tab.click("Back to the drill")
  expect situation(tab) == own and tab.value("Station") == "mahim"
  expect tab.is_visible("Practising: Flat lines")
}

test "opening the link again asks again, and a bad link leaves it as it was" {
  tab = open_tab(crush_link)
  answer(tab, "F8", "Bandra")
  tab.visit(crush_link)
  expect tab.is_disabled("Run the trains") and is_just_for_practice(tab)
  tab.type("Station", "Mahim")
  tab.visit("/#chart=")
  expect tab.is_visible("That link doesn't name a chart") and is_just_for_practice(tab)
  expect tab.value("Station") == "mahim" and tab.count(css(".chart .train")) == 11
}

test "a chart from Practise, a replay or a link that counts takes its place" {
  set_time_limit(120s)
  tab = open_tab("/")
  answer(tab, "F5", "Vile Parle")
  for button in ["Replay chart 1", "Practise Spacing"] {
    tab.visit(crush_link)
    expect is_just_for_practice(tab)
    tab.click(button)
    expect not is_just_for_practice(tab) and tab.address() == "/"
  }

  tab.visit(crush_link)
  tab.visit(midday_link)
  answer(tab, "F7", "Bandra")
  expect not is_just_for_practice(tab) and score(tab) == "2 right out of 2"
}

test "it fits a phone, and Back to the drill is never where Run was" {
  tab = open_tab(crush_link)
  tab.resize(each(360, 1280), 800)
  run = tab.bounding_box("Run the trains")
  expect not tab.overflows_horizontally(css("html"))
  answer(tab, "F8", "Bandra")
  expect not tab.overflows_horizontally(css("html"))
  expect not tab.bounding_box("Back to the drill").overlaps(run)
}

test "the right answer is the one to the link's chart, and not to the desk's" {
  tab = open_tab(crush_link)
  answer_rightly(tab)
  expect headline(tab) == "Read correctly" and captions(tab) == ["F8 at Bandra", "F8 at Bandra"]
}
