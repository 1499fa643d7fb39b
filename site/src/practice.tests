// Links that don't count.
import json
import test_tabs { BrowserTab, css, open_tab }
import ./generator { Recipe }
import ./known_charts { crush_link, first_delay, first_link, midday_link }
import ./progress { Progress }
import ./session { Saved }
import ./storing { session_key, store_session, stored_text }
import ./trainee {
  answer, answer_rightly, captions, has_empty_logbook, headline, is_just_for_practice, levels,
  move_on, says_answered_before, score, situation,
}

with test_tabs

fn expect_a_newcomer(tab: BrowserTab) {
  expect situation(tab) == first_delay and tab.is_disabled("Run the trains")
  expect tab.address() == "/" and not is_just_for_practice(tab)
  expect levels(tab) == List.filled(4, "Midday, 5 trains")
  expect has_empty_logbook(tab)
}

test "a link at another level is marked and replayed, and all that's saved is that it was" {
  set_time_limit(120s)
  (train, station, verdict, foresight) = each(
    (
      "F6",
      "Santacruz",
      "Parallel track read as a conflict",
      "You missed F8. It doesn't reach F6 and F10.",
    ),
    ("F8", "Bandra", "Read correctly", "It doesn't reach F10."),
  )
  tab = open_tab(crush_link)
  expect tab.count(css(".chart .train")) == 11 and is_just_for_practice(tab)
  tab.click("Also F10")
  answer(tab, train, station)
  expect headline(tab) == verdict and is_just_for_practice(tab) and tab.address() == crush_link
  expect captions(tab) == ["{train} at {station}", "F8 at Bandra"]
  expect tab.has_text(css(".reason"), "F8 is due at Bandra at 18:24")
  expect tab.texts(css(".foresight")) == [foresight]
  expect not says_answered_before(tab)
  expect tab.count(css(".consequence")) == 0 and not tab.is_visible("Next chart")
  tab.click("Back to the drill")
  expect_a_newcomer(tab)
  seen = Set.of([Recipe { trap: :parallel, crowding: :crush, seed: 18 }])
  expect tab.stored_keys(:local) == [session_key]
  expect stored_text(tab) == json.encode(Saved { seen })
}

test "before the answer, Back to the drill and the browser's Back both leave it" {
  tab = open_tab("/")
  tab.visit(crush_link)
  tab.click("Nobody is held")
  if each(false, true) { tab.back() } else { tab.click("Back to the drill") }
  expect_a_newcomer(tab)
  expect tab.is_focused(css("#prompt")) and tab.stored_keys(:local).is_empty()
}

test "the trainee's own chart is kept as it was, with its skill's name and a half-made answer" {
  tab = open_tab("/")
  tab.click("Practise Flat lines")
  tab.type("Station", "Mahim")
  own = situation(tab)
  tab.visit(crush_link)
  expect tab.count(css(".practising")) == 0 and tab.value("Station") == ""
  answer(tab, "F8", "Bandra")
  tab.click("Back to the drill")
  expect situation(tab) == own and tab.value("Station") == "mahim"
  expect tab.is_visible("Practising: Flat lines")
}

test "opening the link again asks again, and a bad link leaves it as it was" {
  tab = open_tab(crush_link)
  answer(tab, "F8", "Bandra")
  tab.visit(crush_link)
  expect tab.is_disabled("Run the trains") and is_just_for_practice(tab)
  tab.type("Station", "Mahim")
  tab.visit("/#chart=")
  expect tab.is_visible("That link doesn't name a chart") and is_just_for_practice(tab)
  expect tab.value("Station") == "mahim" and tab.count(css(".chart .train")) == 11
}

test "a practice, a replay or a link that counts takes its place" {
  set_time_limit(120s)
  tab = open_tab("/")
  answer(tab, "F5", "Vile Parle")
  for button in ["Replay chart 1", "Practise Spacing"] {
    tab.visit(crush_link)
    expect is_just_for_practice(tab)
    tab.click(button)
    expect not is_just_for_practice(tab) and tab.address() == "/"
  }

  tab.visit(crush_link)
  tab.visit(midday_link)
  answer(tab, "F7", "Bandra")
  expect not is_just_for_practice(tab) and score(tab) == "2 right out of 2"
}

// A slip leaves the chart at the trainee's level, and shows them the truth.
test "a chart that has been answered is just for practice, even at the trainee's level" {
  set_time_limit(120s)
  tab = open_tab("/")
  answer(tab, "F1", "Mahim")
  if each(false, true) { move_on(tab) }
  (own, stored) = (headline(tab), stored_text(tab))
  again = open_tab(first_link)
  expect situation(again) == first_delay and is_just_for_practice(again)
  expect says_answered_before(again)
  answer(again, "F5", "Vile Parle")
  expect headline(again) == "Read correctly" and stored_text(again) == stored
  again.click("Back to the drill")
  expect headline(again) == own and again.address() == "/"
}

test "a reload shows the verdict on a linked chart that counted, though the level has moved on" {
  tab = open_tab(midday_link)
  answer(tab, "F7", "Bandra")
  tab.reload()
  expect headline(tab) == "Read correctly" and not is_just_for_practice(tab)
  expect tab.is_visible("Next chart") and score(tab) == "1 right out of 1"
}

test "another tab's answers don't disturb it" {
  set_time_limit(120s)
  (tab, other) = (open_tab(crush_link), open_tab("/"))
  tab.type("Station", "Mahim")
  answer(other, "F5", "Vile Parle")
  move_on(other)
  expect is_just_for_practice(tab)
    and tab.value("Station") == "mahim"
    and tab.address() == crush_link
  tab.click("Back to the drill")
  expect situation(tab) == situation(other)
}

test "a tab that hasn't heard of a change of level still opens the link by the new one" {
  set_time_limit(120s)
  tab = open_tab("/")
  (rung, address, counts) =
    each((2, midday_link, false), (3, crush_link, true), (1, midday_link, true))
  store_session(tab, Saved { progress: Progress { flat: 0, parallel: rung } }, is_heard: false)
  tab.visit(address)
  expect is_just_for_practice(tab) != counts and tab.address() == address
  expect tab.count(css("figure line.rail")) == 4
}

test "it fits a phone, and Back to the drill is never where Run was" {
  tab = open_tab(crush_link)
  tab.resize(each(360, 1280), 800)
  run = tab.bounding_box("Run the trains")
  expect not tab.overflows_horizontally(css("html"))
  answer(tab, "F8", "Bandra")
  expect not tab.overflows_horizontally(css("html"))
  expect not tab.bounding_box("Back to the drill").overlaps(run)
}

test "the right answer is the one to the link's chart, and not to the desk's" {
  tab = open_tab(crush_link)
  answer_rightly(tab)
  expect headline(tab) == "Read correctly" and captions(tab) == ["F8 at Bandra", "F8 at Bandra"]
}
