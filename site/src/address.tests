// Opening a link that counts or a bad one, and how long its code stays in the address.
import test_tabs { css, open_tab }
import ./known_charts { first_delay, midday_delay, midday_link }
import ./storing { stored_session, stored_text }
import ./trainee {
  answer, captions, has_empty_logbook, headline, is_just_for_practice, move_on, score, situation,
}

with test_tabs

const bad_link_notice = "That link doesn't name a chart"

test "a link at the trainee's level is asked and counted, and its code goes with the next chart" {
  set_time_limit(120s)
  tab = open_tab(midday_link)
  expect situation(tab) == midday_delay and tab.texts(css(".chart .time")).last() == "12:30"
  expect tab.count(css(".practising, .alert")) == 0 and has_empty_logbook(tab)
  answer(tab, "F7", "Bandra")
  expect headline(tab) == "Read correctly" and tab.is_visible("Parallel tracks: up to 8 trains")
  expect score(tab) == "1 right out of 1" and tab.address() == midday_link
  move_on(tab)
  next = tab.name_of(css(".chart"))
  expect tab.address() == "/"
    and tab.is_focused(css("#prompt"))
    and stored_session(tab).recipe.seed != 15
  tab.reload()
  expect tab.name_of(css(".chart")) == next and tab.is_visible("Run the trains")
}

test "a link that's pasted over the page drops a half-made answer, and its row replays" {
  tab = open_tab("/")
  tab.type("Train", "F5")
  tab.visit(midday_link)
  expect situation(tab) == midday_delay and tab.value("Train") == ""
  answer(tab, "F7", "Mahim")
  expect headline(tab) == "Parallel track read as a conflict"
  expect tab.is_visible("Parallel tracks next, with 3 trains")
  tab.click("Replay chart 1")
  expect tab.is_visible("Replaying chart 1") and tab.address() == "/"
  expect captions(tab) == ["F7 at Mahim", "F7 at Bandra"]
}

test "a link ends a replay, and takes away the line that names the skill" {
  set_time_limit(120s)
  tab = open_tab("/")
  answer(tab, "F5", "Andheri")
  move_on(tab)
  expect tab.count(css(".practising")) == 1
  tab.click("Replay chart 1")
  tab.visit(midday_link)
  expect situation(tab) == midday_delay and tab.count(css(".practising")) == 0
  expect score(tab) == "0 right out of 1"

  // It's the chart on the desk now, with or without its code.
  expect situation(open_tab("/")) == midday_delay
}

test "a code that's cut short or can't be read is owned up to, and changes nothing" {
  set_time_limit(120s)
  tab = open_tab("/")
  answer(tab, "F5", "Vile Parle")
  stored = stored_text(tab)
  for fragment in ["chart=", "chart=no!such", "chart=15-8444", "chart", "chart=%ff%"] {
    tab.visit("/#logbook")
    expect not tab.is_visible(bad_link_notice)
    tab.visit("/#{fragment}")
    expect tab.is_visible(bad_link_notice) and headline(tab) == "Read correctly"
    expect score(tab) == "1 right out of 1"
    expect captions(tab) == ["F5 at Vile Parle", "F5 at Vile Parle"]
    expect stored_text(tab) == stored
  }

  move_on(tab)
  expect not tab.is_visible(bad_link_notice) and tab.address() == "/"
}

test "a bad link in a new tab shows the drill, and its notice goes with the next answer" {
  tab = open_tab("/#chart=15-8444")
  expect tab.is_visible(bad_link_notice) and situation(tab) == first_delay
  answer(tab, "F5", "Vile Parle")
  expect not tab.is_visible(bad_link_notice) and tab.address() == "/"
}

test "the code leaves the address, and the query stays, on pressing Practise" {
  (query, left) = each(("?class=7%20b", "/?class=7%20b"), (`?odd=\|%`, "/?odd=%5C|%"))
  tab = open_tab(midday_link.replace("#", "{query}#"))
  tab.click("Practise Flat lines")
  expect tab.address() == left and tab.is_visible("Practising: Flat lines")
}

test "a link that counts keeps its half-made answer through a replay" {
  tab = open_tab("/")
  answer(tab, "F5", "Vile Parle")
  tab.visit(midday_link)
  tab.type("Station", "Mahim")
  tab.click("Replay chart 1")
  tab.click("Back to the drill")
  expect situation(tab).starts_with("F5 is kept at Mahim") and tab.value("Station") == "mahim"
}

test "a reload shows the verdict on a linked chart that counted, though the level has moved on" {
  tab = open_tab(midday_link)
  answer(tab, "F7", "Bandra")
  tab.reload()
  expect headline(tab) == "Read correctly" and not is_just_for_practice(tab)
  expect tab.is_visible("Next chart") and score(tab) == "1 right out of 1"
}
